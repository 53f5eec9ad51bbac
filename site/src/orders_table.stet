// The assistants' table of orders.
import fields
import time { Date }
import extra/data_table { DataTable }
import ../../src/progress { OrderSummary }
import ./drawings { CoatStrip }
import ./order_parts { StandingBadge, standing_label }
import ./words

// The table only searches a row's fields, so each word that a cell shows has to be in one. The
// panel's number and the days are sorted by the order's own.
data Row {
  order: OrderSummary,
  size: Text,
  typed_size: Text,
  panel: Text,
  status: Text,
  ready_on: Text,
  closed_on: Text,
  needed_by: Text,
}

Row is fields.Fields

fn row_of(order: OrderSummary, today: Date) -> Row {
  Row {
    order,
    size: order.size.label(),
    typed_size: words.typed_size(order.size),
    panel: order.panel.map(number => "Panel {number}") else "",  // as it reads on a phone
    status: standing_label(order.standing),
    ready_on: day_or_blank(order.ready_on, today),
    closed_on: day_or_blank(order.closed_on, today),
    needed_by: day_or_blank(order.needed_by, today) + if order.is_late { " (late)" } else { "" },
  }
}

fn day_or_blank(date: Date?, today: Date) -> Text { date.map(it => words.day(it, today)) else "" }

pub view OrdersTable(orders: [OrderSummary], today: Date) {
  live rows = orders.map(order => row_of(order, today))
  live is_past = orders.any(order => order.closed_on is not none)
  live columns = [
    data_table.column("order.student", "Student"),
    data_table.column("order.finish_name", "Finish", filter: true),
    data_table.column("size", "Size", filter: true, also_shows: ["typed_size"]),
    data_table.column("order.panel", "Panel", also_shows: ["panel"]),
    data_table.column("coats", "Coats", cell_class: "wide-only", has_data: false),
    data_table.column("status", "Status", filter: true, cell_class: "card-top"),
    if @is_past {
      data_table.column("order.closed_on", "Closed", also_shows: ["closed_on"])
    } else {
      data_table.column("order.ready_on", "Ready", also_shows: ["ready_on"])
    },
    data_table.column("order.needed_by", "Needed by", also_shows: ["needed_by"]),
  ]
  live table = data_table.table(@rows, row => row.order.id, @columns)

  <DataTable table={@table} label="Orders">
    view cell(row, field) {
      order = row.order
      match field {
        "order.student" => <a class="row-link" href="/orders/{order.id}">{order.student}</a>
        "coats" => <CoatStrip layers={order.layers}/>
        "status" => <StandingBadge standing={order.standing}/>
        "order.panel" if order.panel is some(number) => "{number}"
        "order.ready_on" => "{row.ready_on}"
        "order.closed_on" => "{row.closed_on}"
        "order.needed_by" if order.needed_by is not none => <span class.danger={order.is_late}>
          {row.needed_by}
        </span>
        else => "{@table.cell_text(row, field)}"
      }
    }
  </DataTable>
}
