// The presses on Today that change its lists of coats. A change that's made any other way counts as
// someone else's, and today_watch.stet says which presses that stops.
import calls { CallError, Seen }
import locale
import widgets/toasts
import ../../share/panel_size { PanelSize }
import ../../src/bench { Batch, Bench }
import ../../src/coats
import ../../src/kinds { Kind }
import ../../src/panels { SeenPanel }
import ./new_panels_dialog { announce }
import ./today_watch { Press, Stop, Watch }

// This isn't in a view, since an Undo can outlast the screen that offered it.
var watch = Watch()

// Draws nothing, and shows the watch each state of the screen.
pub view Watcher(work: Bench) {
  task start { @watch = Watch.starting_from(work) }

  task follow {
    restart on work

    @watch.see(work)
  }
}

pub fn add_bare_panel(size: PanelSize) {
  numbers = await Server.panels.add(size, 1, none)
  @watch.added_bare(numbers)
  announce(numbers)
}

// ## Recording

pub fn record_one(event: PointerEvent, panel: SeenPanel, kind: Kind) {
  await record(event, Press { panels: [copy panel], kind, is_record_all: false })
}

pub fn record_batch(event: PointerEvent, batch: Batch) {
  oldest_first = batch.jobs.sorted_by(job => job.order.id[..]).map(job => copy job.panel)
  await record(event, Press { panels: oldest_first, kind: batch.kind, is_record_all: true })
}

fn record(event: PointerEvent, take press: Press) {
  check_not_double(event)

  // On a slow network, a panel is still listed while an earlier press is being saved.
  press.panels.retain(it => not @watch.is_saving(it.number))
  if press.panels.is_empty() { return }

  if @watch.stop_for(press) is some(stop) { fail tell(stop) }
  @watch.take_as_noticed(press.numbers())
  offer_undo(await save(press), press.kind)
}

// Returns the panels with their new coats.
fn save(press: Press) -> List<SeenPanel> {
  numbers = press.numbers()
  @watch.start_saving(numbers)

  // allow(unchecked-edit): The watch has just checked for what a refresh has changed.
  recorded = await Server.coats.record_all(Seen.of(press.panels), press.kind.id) catch refusal {
    await next_draw()  // so that the watch has what came with the answer
    @watch.end_saving(numbers, [])
    fail if refusal.kind is :invalid { explain(refusal, press) } else { refusal }
  }

  @watch.end_saving(numbers, recorded)
  recorded
}

// ## Stops

fn tell(stop: Stop) -> CallError {
  @watch.take_as_told(stop)
  refusal = calls.invalid("{stop.news} Nothing was recorded. Check what you put on, and try again.")
  hold_briefly(refusal)
  refusal
}

// If the server knew of a change before the page did, its refusal is the one stop for that. Its
// words name a panel, so they're better than the news that a list has changed.
fn explain(refusal: CallError, press: Press) -> CallError {
  stop = @watch.stop_for(press) else return refusal
  if not stop.changed_panels.is_empty() { return tell(stop) }
  @watch.take_as_told(stop)
  refusal
}

var recent_stop: CallError? = none

action hold_briefly(refusal: CallError) {
  restart if running

  @recent_stop = refusal
  await sleep(500ms)
  @recent_stop = none
}

// The rest of a double click, tap or Enter isn't an answer to a stop. The page only drops that by
// itself after a call.
fn check_not_double(event: PointerEvent) {
  if @recent_stop is some(again) and (event.click_count != 1 or event.touch) { fail copy again }
}

// ## Undo

// The row leaves the list once its coat is recorded, so the notice offers the way back.
action offer_undo(recorded: List<SeenPanel>, kind: Kind) {
  overlap if running

  noun = if recorded.size == 1 { "panel" } else { "panels" }
  numbers = locale.list(recorded.map(panel => "{panel.number}"))
  if await toasts.show_with_button(
    "Recorded {kind.name} on {noun} {numbers}.",
    "Undo",
    kind: :success,
  ) {
    await undo(recorded)
  }
}

fn undo(recorded: List<SeenPanel>) {
  numbers = recorded.map(it => it.number)
  @watch.start_saving(numbers)

  // These buttons can't record a coat that displaces an order, so Undo has no move to report.
  // allow(unchecked-edit): These are the panels as the save left them, and no refresh changes that.
  _ = await Server.coats.take_back(Seen.of(recorded)) catch refusal {
    @watch.end_saving(numbers, [])
    fail refusal
  }

  @watch.end_saving(numbers, recorded.map(without_top_coat))
}

fn without_top_coat(panel: SeenPanel) -> SeenPanel {
  SeenPanel { ..panel, coats: panel.coats[..panel.coats.size - 1] }
}
