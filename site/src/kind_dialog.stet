// The form that adds a kind of coat, or changes one.
import editing { Draft }
import widgets/dialog
import ../../share/tone { Tone }
import ../../src/kinds { Kind, KindDetails }
import ./drawings { Swatch }
import ./layout { Field, FormButtons }

pub view NewKindDialog(on.close) {
  var draft = Draft<KindDetails>.blank().preset((edit new) => new.tone.set(:chalk))

  <dialog.Dialog aria-label="New coat" on.close={on.close()}>
    <form
      edits={edit @draft}
      key="new"
      on.submit={
        await Server.kinds.add(form)
        on.close()
      }
    >
      <h2>"New coat"</h2>
      <KindFields draft={edit @draft}/>
      <FormButtons accept="Add coat" on.cancel={on.close()}/>
    </form>
  </dialog.Dialog>
}

pub view EditKindDialog(kind: Kind, on.close) {
  var draft =
    Draft.of(KindDetails { name: kind.name, drying_days: kind.drying_days, tone: kind.tone })

  <dialog.Dialog aria-label="Edit a coat" on.close={on.close()}>
    <form
      edits={edit @draft}
      key={kind.id}
      on.submit={
        await Server.kinds.update(kind.id, form)
        on.close()
      }
    >
      <h2>"Edit a coat"</h2>
      <KindFields draft={edit @draft}/>
      <p class="muted">"Coats that are already on a panel keep the drying days that they had."</p>
      <FormButtons accept="Save" on.cancel={on.close()}/>
    </form>
  </dialog.Dialog>
}

view KindFields(edit draft: Draft<KindDetails>) {
  <Field label="Name" value={edit @draft.name} required autofocus/>
  <Field label="Drying days" inputmode="numeric" value={edit @draft.drying_days} required/>
  <fieldset class="tones">
    <legend>"Color in the pictures"</legend>
    for tone in Tone.all key tone {
      <label>
        <input type="radio" name="tone" value={tone} checked={edit @draft.tone}/>
        <Swatch tone={tone}/>
        {tone.label}
      </label>
    }
  </fieldset>
}
