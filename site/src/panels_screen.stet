// The assistants' table of panels.
import fields
import icons { Icon }
import time { Date }
import extra/data_table { DataTable }
import widgets/tabs
import ../../src/inventory { PanelSummary }
import ../../src/kinds
import ../../src/sizes
import ./drawings { CoatStrip }
import ./layout { Shell }
import ./new_panels_dialog { NewPanelsDialog }
import ./panel_parts { UseBadge, purpose, surface, use_label }
import ./words

view PanelsScreen(edit gone: Bool = false) at "/panels" in Shell {
  live list = await Server.inventory.list(is_in_studio: not @gone)
  live offered = await Server.sizes.list()
  live all_kinds = await Server.kinds.list()
  var is_adding = false

  <title>"Panels"</title>
  <header>
    <h1>"Panels"</h1>
    <button class="primary" on.click={@is_adding = true}>
      <Icon name={icons.plus}/>"Add panels"
    </button>
  </header>
  <tabs.Tabs
    id="panels"
    aria-label="Which panels"
    items={[false, true]}
    selected={@gone}
    on.select={@gone = value}
  >
    view label(is_gone) {
      if is_gone { "Gone" } else { "In the studio" }
    }
  </tabs.Tabs>
  <tabs.Panel id="panels" class="stack">
    if @list.panels.is_empty() {
      <p class="empty">"There are no panels here."</p>
    } else {
      <PanelsTable key={@gone} panels={@list.panels} today={@list.today}/>
    }
  </tabs.Panel>
  if @is_adding {
    <NewPanelsDialog offered={@offered} all_kinds={@all_kinds} on.close={@is_adding = false}/>
  }
}

// The table only searches a row's fields, so each word that a cell shows has to be in one.
data Row {
  panel: PanelSummary,
  name: Text,
  size: Text,
  typed_size: Text,
  surface: Text,
  status: Text,
  purpose: Text,
}

Row is fields.Fields

view PanelsTable(panels: [PanelSummary], today: Date) {
  live rows = panels.map(panel => Row {
    panel,
    name: "Panel {panel.seen.number}",
    size: panel.size.label(),
    typed_size: words.typed_size(panel.size),
    surface: surface(panel, today),
    status: use_label(panel.use),
    purpose: purpose(panel),
  })

  live columns = [
    data_table.column("panel.seen.number", "Panel", also_shows: ["name"]),
    data_table.column("size", "Size", filter: true, also_shows: ["typed_size"]),
    data_table.column("coats", "Coats", cell_class: "wide-only", has_data: false),
    data_table.column("surface", "Surface"),
    data_table.column("status", "Status", filter: true, cell_class: "card-top"),
    data_table.column("purpose", "Order"),
  ]
  live table = data_table.table(@rows, row => "{row.panel.seen.number}", @columns)

  <DataTable table={@table} label="Panels">
    view cell(row, field) {
      number = row.panel.seen.number
      match field {
        "panel.seen.number" => <a class="row-link" href="/panels/{number}">{row.name}</a>
        "coats" => <CoatStrip layers={row.panel.layers}/>
        "status" => <UseBadge use={row.panel.use}/>
        else => "{@table.cell_text(row, field)}"
      }
    }
  </DataTable>
}
