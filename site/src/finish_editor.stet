// Where assistants write a finish, by choosing its coats and putting them in order.
import editing { Draft }
import icons { Icon }
import router
import extra/sortable { Sortable }
import ../../src/finishes { FinishDetails }
import ../../src/kinds { Kind }
import ./drawings { CoatName, PanelPicture }
import ./layout { Field, FormButtons, Shell }
import ./words

view NewFinish() at "/finishes/new" in Shell {
  live all_kinds = await Server.kinds.list()
  var draft = Draft<FinishDetails>.blank()

  <title>"New finish"</title>
  <h1>"New finish"</h1>
  <form
    class="wide-form"
    edits={edit @draft}
    key="new"
    on.submit={
      await Server.finishes.add(form)
      router.push("/finishes")
    }
  >
    <FinishFields draft={edit @draft} all_kinds={@all_kinds}/>
    <FormButtons accept="Add finish" on.cancel={router.push("/finishes")}/>
  </form>
}

view EditFinish(id: Text) at "/finishes/{id}/edit" in Shell {
  live all_kinds = await Server.kinds.list()
  live saved = await Server.finishes.details(id)
  var draft = Draft.of(@saved)

  <title>"Edit a finish"</title>
  <hgroup>
    <h1>"Edit a finish"</h1>
    <p>"Orders that have been placed keep the coats that they asked for."</p>
  </hgroup>
  <form
    class="wide-form"
    edits={edit @draft}
    key={id}
    on.submit={
      await Server.finishes.update(id, form)
      router.push("/finishes")
    }
  >
    <FinishFields draft={edit @draft} all_kinds={@all_kinds}/>
    <FormButtons accept="Save" on.cancel={router.push("/finishes")}/>
  </form>
}

// A finish may have several coats of one kind, so `id` also counts the earlier ones.
data Row { id: Text, position: Int, kind: Kind }

fn rows_of(recipe: [Text], all_kinds: [Kind]) -> List<Row> {
  var rows = List<Row>()
  for position, kind_id in recipe {
    kind = all_kinds.first_where(it => it.id == kind_id) else continue
    repeats = recipe[..position].count(it => it == kind_id)
    rows.push(Row { id: "{kind_id} {repeats}", position, kind })
  }

  rows
}

view FinishFields(edit draft: Draft<FinishDetails>, all_kinds: [Kind]) {
  live rows = rows_of(@draft.recipe.map(coat => coat.text()), all_kinds)
  live drying_days = @rows.sum(row => Int(row.kind.drying_days))

  fn move_coat(move: sortable.Move<Text>) {
    coat = @draft.recipe.remove(move.from.index)
    @draft.recipe.insert(move.to.index, coat)
  }

  <div class="columns">
    <div class="stack">
      <Field label="Name" value={edit @draft.name} required/>
      <label>"What it's for" <textarea value={edit @draft.description}></textarea></label>
      <fieldset class="coat-choices">
        <legend>"Add a coat"</legend>
        if all_kinds.is_empty() {
          <a href="/catalog">"First add some coats to the catalog."</a>
        }
        for kind in all_kinds {
          <button
            type="button"
            aria-label="Add {kind.name}"
            on.click={@draft.recipe.add().set(kind.id)}
          >
            <CoatName name={kind.name} tone={kind.tone}/>
          </button>
        }
      </fieldset>
    </div>
    <div class="card stack" tabindex="-1" form-part={edit @draft.recipe}>
      <div class="pictured">
        <PanelPicture tones={@rows.map(row => row.kind.tone)}/>
        <div>
          <h2>"Coats, from the wood outward"</h2>
          <p class="total">
            "{words.coats(@rows.size)}, {words.days(@drying_days)} from bare wood"
          </p>
        </div>
      </div>
      <Sortable
        items={@rows}
        id={row => row.id}
        name={row => row.kind.name}
        label="Coats"
        on.move={move_coat(value)}
      >
        view row(row) {
          <CoatRow row={row} on.remove={_ = @draft.recipe.remove(row.position)}/>
        }
      </Sortable>
    </div>
  </div>
}

view CoatRow(row: Row, on.remove) {
  <div class="row coat-row">
    <CoatName name={row.kind.name} tone={row.kind.tone}/>
    <small class="muted end">{words.drying_time(row.kind.drying_days)}</small>
    <button
      type="button"
      class="ghost icon small"
      aria-label="Remove coat {row.position + 1}"
      on.click={on.remove()}
    >
      <Icon name={icons.x}/>
    </button>
  </div>
}
