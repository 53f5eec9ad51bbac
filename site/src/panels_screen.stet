// The assistants' table of panels.
import icons { Icon }
import extra/data_table { DataTable }
import ../../src/panels
import ../../src/sizes
import ./layout { Shell }
import ./new_panels_dialog { NewPanelsDialog }

view PanelsScreen() at "/panels" in Shell {
  live rows = await Server.panels.list()
  live offered = await Server.sizes.list()
  var is_adding = false
  live columns = [
    data_table.column("number", "Panel"),
    data_table.column("size", "Size", filter: true),
    data_table.column("added_on", "Added"),
  ]
  live table = data_table.table(@rows, row => "{row.number}", @columns)

  <title>"Panels"</title>
  <header>
    <hgroup><h1>"Panels"</h1><p>"Every panel, and how far along it is."</p></hgroup>
    <button class="primary" on.click={@is_adding = true}>
      <Icon name={icons.plus}/>"Add panels"
    </button>
  </header>
  <DataTable table={@table} label="Panels" empty="There are no panels here."/>
  if @is_adding {
    <NewPanelsDialog offered={@offered} on.close={@is_adding = false}/>
  }
}
