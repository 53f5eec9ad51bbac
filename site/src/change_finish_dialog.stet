// Where an open order is given another finish from the catalog.
import calls { Seen }
import widgets/dialog
import widgets/toasts
import ../../src/finishes { FinishChoice, ListedFinish }
import ../../src/orders { OrderDetails, OrderedFinish }
import ../../src/progress { OrderSummary }
import ./finish_option { FinishOption }
import ./words

pub view ChangeFinishDialog(details: OrderDetails, seen: Seen<OrderedFinish>, on.close) {
  live all_finishes = Server.finishes.list()
  var picked: FinishChoice? = none

  // On a phone, the button that this brings up could be out of sight.
  fn pick(choice: FinishChoice) {
    @picked = choice
    Window.scroll_into_view("save-finish")
  }

  <dialog.Dialog aria-label="Change finish" on.close={on.close()}>
    <div class="stack change-finish">
      <div class="row">
        <h2>"Change finish"</h2>
        <button class="small end" on.click={on.close()}>"Cancel"</button>
      </div>
      <p>
        "This order is for "
        <strong>{details.finish.name}</strong>
        ". {what_it_keeps(details.summary)}"
      </p>
      if @all_finishes is some(offered) {
        if offered.is_empty() {
          <p class="empty">"The studio isn't offering any finishes."</p>
        }
        <fieldset aria-label="New finish">
          for listed in offered key listed.choice.id {
            <Replacement
              finish={listed}
              details={details}
              seen={seen}
              is_chosen={listed.choice.id == @picked?.id}
              on.pick={pick(listed.choice)}
              on.save={on.close()}
            />
          }
        </fieldset>
        if @picked is some(choice) and not offered.any(it => it.choice.id == choice.id) {
          <p class="alert warning" role="status">"The studio no longer offers {choice.name}."</p>
        }
      }
    </div>
  </dialog.Dialog>
}

fn what_it_keeps(order: OrderSummary) -> Text {
  if order.closed_on is not none { return "It's no longer open, so it can't be changed." }
  number = order.panel else return "It keeps its place in line."
  "It keeps panel {number}, and the work carries on from there."
}

// Each finish has its own button, so that it's watched for changes from when it's first shown.
view Replacement(
  finish: ListedFinish,
  details: OrderDetails,
  seen: Seen<OrderedFinish>,
  is_chosen: Bool,
  on.pick,
  on.save,
) {
  live decision = calls.deciding_on(finish.choice)
  live coats_on = details.stages.filter(it => it.state is not :to_come).map(it => copy it.kind.id)
  live fits = finish.choice.recipe.starts_with(@coats_on)

  <div class="choice new-finish">
    <FinishOption
      finish={finish}
      size={details.summary.size}
      detail={finish.coats.map(kind => Text(kind.name)).join(", ")}
      is_chosen={is_chosen}
      is_disabled={not @fits}
      on.pick={on.pick()}
    >
      if not @fits {
        <span class="quote warning">"Doesn't begin with the coats on this panel"</span>
      } else if not @coats_on.is_empty() {
        <span class="quote success">{words.already_on(@coats_on.size, finish.coats.size)}</span>
      }
    </FinishOption>
    if is_chosen {
      <form
        id="save-finish"
        on.submit={
          await Server.orders.change_finish(seen, @decision.seen)
          toasts.show("Changed the finish to {finish.choice.name}.", kind: :success)
          await on.save()
        }
      >
        <button class="primary">"Change to {finish.choice.name}"</button>
      </form>
    }
  </div>
}
