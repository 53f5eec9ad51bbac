// The form that brings panels into the studio, with any coats that they have.
import widgets/dialog
import widgets/toasts
import ../../share/panel_size { PanelSize }
import ../../src/kinds { Kind }
import ../../src/panels
import ./layout { Field, FormButtons }
import ./prior_coat_fields { PriorCoatFields }
import ./size_picker { SizePicker }

pub view NewPanelsDialog(offered: [PanelSize], all_kinds: [Kind], on.close) {
  var default_size: PanelSize? = offered.first()
  var picked: PanelSize? = none

  <dialog.Dialog aria-label="New panels" on.close={on.close()}>
    if (@picked else @default_size) is some(size) {
      // allow(unchecked-edit): The form only adds, and suggests a count of 1.
      <form
        on.submit={
          announce(await Server.panels.add(size, form))
          on.close()
        }
      >
        <h2>"New panels"</h2>
        <SizePicker offered={offered} chosen={size} on.pick={@picked = value}/>
        <Field label="How many" name="count" inputmode="numeric" value="1" required/>
        <PriorCoatFields all_kinds={all_kinds}/>
        <Field label="In the studio since" name="added_on" type="date"/>
        <p class="muted">
          "Leave it blank for the first coat's day, or for today if they're bare."
        </p>
        <FormButtons accept="Add" on.cancel={on.close()}/>
      </form>
    } else {
      <p>"First " <a href="/catalog">"add a size to the catalog"</a> "."</p>
    }
  </dialog.Dialog>
}

// The notice stays up while the assistant finds a pencil.
pub fn announce(numbers: [Int]) {
  (first, last) = (numbers.first() else return, numbers.last() else return)
  text = if first == last {
    "Added panel {first}. Write its number on the back."
  } else {
    "Added panels {first} to {last}. Write their numbers on the back."
  }

  toasts.show(text, kind: :success, duration: 15s)
}
