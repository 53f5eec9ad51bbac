// When a press on Today is stopped. There are two reasons, and each stops just one press.
// - One of its panels has changed: `changes_the_offer` says what counts.
// - It's Record all, and its list has changed: `note_for_lists` says what counts.
//
// `calls.deciding_on` can't do this. It starts over when a panel's row moves to another list, and
// it takes a press on any other button for someone else's change.
import locale
import ../../src/bench { Bench }
import ../../src/kinds { Kind }
import ../../src/panels { SeenPanel }
import ../../src/recipes { KindId }
import ../../src/stock { PanelNumber }
import ./today_changes { Change, Sighting, Tracker }

pub data Press { panels: List<SeenPanel>, kind: Kind, is_record_all: Bool }

pub fn Press.numbers(self) -> List<PanelNumber> { @panels.map(it => it.number) }

// What Today has offered for a panel since the assistant's own last press on it. `latest` is from
// when it last had a button, and they may have brushed on any of `coats`.
data Offer { latest: Sighting, coats: Set<KindId> }

fn Offer.new(listed: Sighting) -> Offer {
  Offer { latest: listed, coats: Set.of(listed.buttons()) }
}

pub type Watch {
  tracker: Tracker = Tracker(),
  batches: Map<KindId, ShownBatch> = Map(),
  offers: Map<PanelNumber, Offer> = Map(),

  // What the assistant hasn't been told. A coat's list has the panels that have changed it.
  changed_panels: Set<PanelNumber> = Set(),
  changed_lists: Map<KindId, Set<PanelNumber>> = Map(),
}

data ShownBatch { coat_name: Text, has_record_all: Bool }

pub fn Watch.new() -> Watch { Watch {} }

// ## What counts as a change

// Nothing on a screen that has just been opened is a change.
pub fn Watch.starting_from(work: Bench) -> Watch {
  var watch = Watch()
  watch.see(work)
  watch.changed_lists.clear()
  watch
}

pub fn Watch.see(edit self, work: Bench) {
  for change in @tracker.see(work) {
    @note_for_panel(change)
    if not @has_dried_onto_short_list(change) { @note_for_lists(change) }
  }

  @batches = Map.of(
    work.batches,
    it => (
      copy it.kind.id,
      ShownBatch { coat_name: it.kind.name, has_record_all: it.jobs.size > 1 },
    ),
  )
}

fn Watch.note_for_panel(edit self, change: Change) {
  if change.is_own { _ = @offers.swap_remove(change.number) }
  now = change.now else return
  if now.place is :drying { return }

  edit offer = @offers.get_or_insert(change.number, Offer(now))
  if changes_the_offer(now, offer) { @changed_panels.add(change.number) }
  offer.latest = now
  for kind_id in now.buttons() { offer.coats.add(kind_id) }
}

fn changes_the_offer(now: Sighting, offer: Offer) -> Bool {
  was = offer.latest
  if now.panel.coats != was.panel.coats { return true }

  // A free panel's buttons name their coats, but Record doesn't.
  due = now.due_coat() else return false
  has_new_order = was.place is :due(_) and now.panel.order_id != was.panel.order_id
  has_new_order or offer.coats.any(it => it != due)
}

// Anything but the assistant's own work changes the list that a panel was on, and the one it's on.
fn Watch.note_for_lists(edit self, change: Change) {
  if change.is_own { return }
  for kind_id in [change.was?.due_coat(), change.now?.due_coat()].filter_map(it => copy it) {
    @changed_lists.get_or_insert(kind_id, Set()).add(change.number)
  }
}

// The list had no Record all, so a panel that has dried onto it overnight changes no button's work.
fn Watch.has_dried_onto_short_list(self, change: Change) -> Bool {
  (some(was), some(now)) = (change.was, change.now) else return false
  kind_id = now.due_coat() else return false
  was.place is :drying and now.panel == was.panel and @batches.get(kind_id)?.has_record_all != true
}

// ## Stopping a press

// `changed_list` is the coat whose Record all was pressed, if its list has changed.
pub data Stop { changed_panels: List<PanelNumber>, changed_list: KindId?, news: Text }

// Returns none if the press may go ahead.
pub fn Watch.stop_for(self, press: Press) -> Stop? {
  pressed = Set.of(press.numbers())
  changed_panels = @tracker.numbers().filter(number => {
    if not @changed_panels.has(number) { return false }
    now = @tracker.sighting(number) else return false
    is_on_the_list = press.is_record_all and now.due_coat() == press.kind.id
    now.place is not :drying and (pressed.has(number) or is_on_the_list)
  })

  has_list_changed = press.is_record_all and @changed_lists.get(press.kind.id)?.is_empty() == false
  news = if not changed_panels.is_empty() {
    @news_of(changed_panels)
  } else if has_list_changed {
    "The list for {press.kind.name} has changed since you saw it."
  } else {
    return none
  }

  Stop { changed_panels, changed_list: if has_list_changed { press.kind.id } else { none }, news }
}

// Has a sentence for each coat that these panels now need, and one for any that are free.
fn Watch.news_of(self, numbers: [PanelNumber]) -> Text {
  var by_coat = Map<KindId?, List<PanelNumber>>()
  for number in numbers { by_coat.get_or_insert(@due_coat_of(number), []).push(number) }
  by_coat.map((due_coat, changed) => @sentence_on(changed.sorted(), due_coat)).join(" ")
}

fn Watch.sentence_on(self, numbers: [PanelNumber], due_coat: KindId?) -> Text {
  listed = locale.list(numbers.map(it => "{it}"))
  (news, verb) = if numbers.size == 1 {
    ("Panel {listed} has changed since you saw it", "needs")
  } else {
    ("Panels {listed} have changed since you saw them", "need")
  }

  kind_id = due_coat else return "{news}."
  batch = @batches.get(kind_id) else panic("each list is on the screen")
  "{news}, and now {verb} {batch.coat_name}."
}

fn Watch.due_coat_of(self, number: PanelNumber) -> KindId? { @tracker.sighting(number)?.due_coat() }

// These changes stop no further press.
pub fn Watch.take_as_told(edit self, stop: Stop) {
  if stop.changed_list is some(kind_id) { _ = @changed_lists.swap_remove(kind_id) }
  for number in stop.changed_panels {
    _ = @changed_panels.swap_remove(number)
    @offers[number] = Offer(@tracker.sighting(number) else panic("it has a button"))
  }

  @take_as_noticed(stop.changed_panels)
}

// The assistant knows that these panels are on their lists, so that needn't stop Record all.
pub fn Watch.take_as_noticed(edit self, numbers: [PanelNumber]) {
  for number in numbers {
    kind_id = @due_coat_of(number) else continue
    if edit @changed_lists.get(kind_id) is some(changed) { _ = changed.swap_remove(number) }
  }
}

// ## The assistant's own work

pub fn Watch.is_saving(self, number: PanelNumber) -> Bool { @tracker.is_saving(number) }

pub fn Watch.start_saving(edit self, numbers: [PanelNumber]) {
  for number in numbers { @tracker.start_saving(number) }
}

// `saved` has the panels as the save left them, and is empty if it was refused.
pub fn Watch.end_saving(edit self, numbers: [PanelNumber], saved: [SeenPanel]) {
  for panel in saved { @tracker.expect_own(panel.number, copy panel.coats) }
  for number in numbers {
    change = @tracker.end_saving(number) else continue
    @note_for_panel(change)
    @note_for_lists(change)
  }
}

// The screen may show the new panels before this, or after.
pub fn Watch.added_bare(edit self, numbers: [PanelNumber]) {
  @take_as_noticed(numbers)
  for number in numbers { @tracker.expect_own(number, []) }
}
