// The presses on Today that change its lists of coats. A change that's made any other way counts as
// someone else's, and stops the next press that it affects.
import calls { Seen }
import locale
import widgets/toasts
import ../../share/panel_size { PanelSize }
import ../../src/bench { Batch, Bench }
import ../../src/coats
import ../../src/kinds { Kind }
import ../../src/panels { SeenPanel }
import ../../src/recipes { KindId }
import ./new_panels_dialog { announce }
import ./today_watch { Watch }

// This isn't in a view, since an Undo can outlast the screen that offered it.
var watch = Watch()

var recent_stop: calls.CallError? = none

// Draws nothing, and shows the watch each state of the screen.
pub view Watcher(work: Bench) {
  task start { @watch = Watch.starting_from(work) }

  task follow {
    restart on work

    @watch.see(work)
  }
}

pub fn record_one(press: PointerEvent, panel: SeenPanel, kind: Kind) {
  await record(press, [copy panel], kind, list: none)
}

pub fn record_batch(press: PointerEvent, batch: Batch) {
  oldest_first = batch.jobs.sorted_by(job => job.order.id[..]).map(job => copy job.panel)
  await record(press, oldest_first, batch.kind, list: batch.kind.id)
}

// `list` is none unless the press is for a whole list.
fn record(press: PointerEvent, shown: [SeenPanel], kind: Kind, list: KindId?) {
  // The rest of a double click, tap or Enter isn't an answer to the stop. The page only drops that
  // by itself after a call.
  if @recent_stop is some(again) and (press.click_count != 1 or press.touch) { fail copy again }

  // On a slow network, a panel is still listed while an earlier press is being saved.
  pressed = shown.filter(it => not @watch.is_saving(it.number))
  if pressed.is_empty() { return }

  numbers = pressed.map(it => it.number)
  is_list_changed = list is some(kind_id) and @watch.tell_of_list(kind_id)
  if @watch.tell_of_panels(numbers, list) is some(news) { fail stop(news) }
  if is_list_changed {
    fail stop("The list for {kind.name} has changed since you saw it.")
  }

  @watch.take_as_noticed(numbers)
  @watch.start_saving(numbers)

  // allow(unchecked-edit): The watch has just checked for what a refresh has changed.
  recorded = await Server.coats.record_all(Seen.of(pressed), kind.id) catch refusal {
    await next_draw()  // so that the watch has what came with the answer
    for number in numbers { @watch.end_saving(number, none) }
    if refusal.kind is not :invalid { fail refusal }

    // The server knew of a change before the page did, so this was the stop for it.
    if list is some(kind_id) { _ = @watch.tell_of_list(kind_id) }
    fail if @watch.tell_of_panels(numbers, list) is some(news) { stop(news) } else { refusal }
  }

  for panel in recorded { @watch.end_saving(panel.number, copy panel.coats) }
  offer_undo(recorded, kind)
}

fn stop(news: Str) -> calls.CallError {
  refusal = calls.invalid("{news} Nothing was recorded. Check what you put on, and try again.")
  hold_briefly(refusal)
  refusal
}

action hold_briefly(refusal: calls.CallError) {
  restart if running

  @recent_stop = refusal
  await sleep(500ms)
  @recent_stop = none
}

// The row leaves the list once its coat is recorded, so the notice offers the way back.
action offer_undo(recorded: List<SeenPanel>, kind: Kind) {
  overlap if running

  noun = if recorded.size == 1 { "panel" } else { "panels" }
  numbers = locale.list(recorded.map(panel => "{panel.number}"))
  if await toasts.show_with_button(
    "Recorded {kind.name} on {noun} {numbers}.",
    "Undo",
    kind: :success,
  ) {
    await undo(recorded)
  }
}

fn undo(recorded: List<SeenPanel>) {
  @watch.start_saving(recorded.map(it => it.number))

  // These buttons can't record a coat that displaces an order, so Undo has no move to report.
  // allow(unchecked-edit): These are the panels as the save left them, and no refresh changes that.
  _ = await Server.coats.take_back(Seen.of(recorded)) catch refusal {
    for panel in recorded { @watch.end_saving(panel.number, none) }
    fail refusal
  }

  for panel in recorded {
    @watch.end_saving(panel.number, copy panel.coats[..panel.coats.size - 1])
  }
}

pub fn add_bare_panel(size: PanelSize) {
  numbers = await Server.panels.add(size, 1, none)
  @watch.take_as_noticed(numbers)
  for number in numbers { @watch.end_saving(number, some([])) }
  announce(numbers)
}
