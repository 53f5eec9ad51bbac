// The assistants' table of orders.
import fields
import time { Date }
import extra/data_table { DataTable }
import ../../src/progress { OrderSummary }
import ./drawings { CoatStrip }
import ./order_parts { StandingBadge, standing_label }
import ./words

// The table searches and filters by the words that it shows.
data Row { order: OrderSummary, size: Text, status: Text }

Row is fields.Fields

pub view OrdersTable(orders: [OrderSummary], today: Date) {
  live rows = orders.map(order => Row {
    order,
    size: order.size.label(),
    status: standing_label(order.standing),
  })

  live is_past = orders.any(order => order.closed_on is not none)
  live columns = [
    data_table.column("order.student", "Student"),
    data_table.column("order.finish_name", "Finish", filter: true),
    data_table.column("size", "Size", filter: true),
    data_table.column("order.panel", "Panel"),
    data_table.column("coats", "Coats", cell_class: "wide-only", has_data: false),
    data_table.column("status", "Status", filter: true, cell_class: "card-top"),
    if @is_past {
      data_table.column("order.closed_on", "Closed")
    } else {
      data_table.column("order.ready_on", "Ready")
    },
    data_table.column("order.needed_by", "Needed by"),
  ]
  live table = data_table.table(@rows, row => row.order.id, @columns)

  <DataTable table={@table} label="Orders">
    view cell(row, field) {
      order = row.order
      match field {
        "order.student" => <a class="row-link" href="/orders/{order.id}">{order.student}</a>
        "coats" => <CoatStrip layers={order.layers}/>
        "status" => <StandingBadge standing={order.standing}/>
        "order.ready_on" => <Day date={order.ready_on} today={today}/>
        "order.closed_on" => <Day date={order.closed_on} today={today}/>
        "order.needed_by" if order.needed_by is not none => <span class.danger={order.is_late}>
          <Day date={order.needed_by} today={today}/>
          if order.is_late { " (late)" }
        </span>
        else => "{@table.cell_text(row, field)}"
      }
    }
  </DataTable>
}

view Day(date: Date?, today: Date) {
  if date is some(day) { {words.day(day, today)} }
}
