// Where assistants keep the coats and sizes that the studio offers.
import icons { Icon }
import extra/data_table
import ../../share/panel_size { PanelSize }
import ../../src/classics
import ../../src/kinds { Kind }
import ../../src/sizes
import ./drawings { CoatName }
import ./kind_dialog { EditKindDialog, NewKindDialog }
import ./layout { Field, Shell }

view CatalogScreen() at "/catalog" in Shell {
  live all_kinds = await Server.kinds.list()
  live offered = await Server.sizes.list()

  <title>"Catalog"</title>
  <header>
    <hgroup><h1>"Catalog"</h1><p>"What the studio's panels are made of."</p></hgroup>
  </header>
  if @all_kinds.is_empty() { <ClassicsOffer/> }
  <div class="columns">
    <Coats all_kinds={@all_kinds}/>
    <Sizes offered={@offered}/>
  </div>
}

view ClassicsOffer() {
  <div class="card stack offer">
    <h2>"A head start"</h2>
    <p>
      "Begin with six traditional finishes, their coats and three sizes. You can change them afterward."
    </p>
    <button class="primary" on.click={await Server.classics.load()}>
      "Start with the classic recipes"
    </button>
  </div>
}

view Coats(all_kinds: List<Kind>) {
  var is_adding = false
  var edited_id: Text? = none
  live columns = [
    data_table.column("name", "Coat"),
    data_table.column("drying_days", "Drying days"),
    data_table.actions_column("Edit"),
  ]
  live table = data_table.table(all_kinds, kind => kind.id, @columns, is_paged: false)

  <section class="stack">
    <header>
      <h2>"Coats"</h2>
      <button on.click={@is_adding = true}><Icon name={icons.plus}/>"New coat"</button>
    </header>
    <data_table.Table table={@table} label="Coats" empty="There are no coats yet." cards={false}>
      view cell(kind, field) {
        match field {
          "name" => <CoatName name={kind.name} tone={kind.tone}/>
          "actions" => <button
            class="ghost icon small"
            aria-label="Edit {kind.name}"
            on.click={@edited_id = kind.id}
          >
            <Icon name={icons.pencil}/>
          </button>
          else => "{@table.cell_text(kind, field)}"
        }
      }
    </data_table.Table>
    if @is_adding { <NewKindDialog on.close={@is_adding = false}/> }
    if all_kinds.first_where(kind => kind.id == @edited_id) is some(kind) {
      <EditKindDialog kind={kind} on.close={@edited_id = none}/>
    }
  </section>
}

view Sizes(offered: [PanelSize]) {
  <section class="stack">
    <h2>"Sizes"</h2>
    if offered.is_empty() {
      <p class="empty">"Add a size, so that students can order it."</p>
    }
    <ul class="size-chips">
      for size in offered key size.label() {
        <li>
          {size.label()}
          <button
            class="ghost icon small"
            aria-label="Stop offering {size.label()}"
            on.click={await Server.sizes.remove(size)}
          >
            <Icon name={icons.x}/>
          </button>
        </li>
      }
    </ul>
    <form
      class="row inline-form"
      on.submit={
        await Server.sizes.add(form)
        form.reset()
      }
    >
      <Field label="Width in cm" name="width" inputmode="numeric" required/>
      <Field label="Height in cm" name="height" inputmode="numeric" required/>
      <button>"Add size"</button>
    </form>
  </section>
}
