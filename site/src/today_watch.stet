// What has changed on Today since it was opened, apart from the assistant's own work there.
//
// `calls.deciding_on` can't do this. It starts over when a panel's row moves to another list, and
// it takes a press on any other button for someone else's change.
import locale
import ../../src/bench { Bench }
import ../../src/panels { SeenPanel }
import ../../src/recipes { KindId }
import ../../src/stock { Coat, PanelNumber }

// An ordered panel is on one coat's list, and a free one has a button for each that it can take.
type Place = due(KindId) | free(List<KindId>) | drying

data Sighting { panel: SeenPanel, place: Place }

fn Sighting.list(self) -> KindId? {
  if @place is :due(kind_id) { copy kind_id } else { none }
}

fn Sighting.buttons(self) -> List<KindId> {
  match @place {
    :due(kind_id) => [copy kind_id]
    :free(kind_ids) => copy kind_ids
    :drying => []
  }
}

fn sightings(work: Bench) -> Map<PanelNumber, Sighting> {
  due = work.batches.flat_map(batch => batch.jobs.map(job => Sighting {
    panel: job.panel,
    place: :due(batch.kind.id),
  }))

  free = work.spares.map(it => Sighting {
    panel: it.panel.seen,
    place: :free(it.branches.map(branch => copy branch.kind.id)),
  })

  drying = work.drying.map(it => Sighting { panel: it.seen, place: :drying })
  Map.of(due + free + drying, it => (it.panel.number, copy it))
}

// ## One panel

data WatchedPanel {
  sighting: Sighting? = none,
  last_listed: Sighting? = none,  // when it last had a button, unless they've pressed one since
  offered: Set<KindId> = Set(),   // each coat that they may therefore have brushed on
  has_changed: Bool = false,
  changed_lists: Set<KindId> = Set(),  // those that it has joined or left, or has changed on
  is_saving: Bool = false,
  own_coats: List<Coat>? = none,  // as their last press left them, until it's seen dry
}

// A short list has no Record all, so a panel that dries onto one overnight changes no button's
// work.
fn WatchedPanel.see(edit self, now: Sighting?, joins_short_list: Bool) {
  // Whose work a change is can't be told until the press has been answered.
  if @is_saving or now == @sighting { return }

  is_own = @own_coats is some(coats) and (now is none or now?.panel.coats == coats)
  if is_own {
    @last_listed = none
    @offered.clear()
  } else if not (joins_short_list and @has_only_dried(now)) {
    for kind_id in [@sighting?.list(), now?.list()].filter_map(it => copy it) {
      @changed_lists.add(kind_id)
    }
  }

  if not is_own or now?.place != :drying { @own_coats = none }
  if now is some(listed) and listed.place is not :drying { @see_listed(listed) }
  @sighting = now
}

fn WatchedPanel.has_only_dried(self, now: Sighting?) -> Bool {
  @sighting is some(was) and was.place is :drying and now?.panel == was.panel
}

fn WatchedPanel.see_listed(edit self, now: Sighting) {
  if @last_listed is some(was) {
    is_still_ordered = was.place is :due(_) and now.place is :due(_)
    if was.panel.coats != now.panel.coats or (is_still_ordered and was != now) {
      @has_changed = true
    }
  }

  // A free panel's buttons name their coats, but Record doesn't.
  if now.list() is some(kind_id) and @offered.any(it => it != kind_id) { @has_changed = true }
  @last_listed = now
  for kind_id in now.buttons() { @offered.add(kind_id) }
}

// Returns whether a press has to be stopped, and if so takes the assistant to have been told.
fn WatchedPanel.tell(edit self) -> Bool {
  now = copy @sighting else return false
  if not @has_changed or now.place is :drying { return false }

  @has_changed = false
  @offered = Set.of(now.buttons())
  @forget_change_to_its_list()
  true
}

fn WatchedPanel.forget_change_to_its_list(edit self) {
  if @sighting?.list() is some(kind_id) { _ = @changed_lists.swap_remove(kind_id) }
}

// ## All of them

pub type Watch {
  shown: Map<PanelNumber, Sighting> = Map(),
  coat_names: Map<KindId, Text> = Map(),
  long_lists: Set<KindId> = Set(),  // those that have a Record all button
  panels: Map<PanelNumber, WatchedPanel> = Map(),
}

pub fn Watch.new() -> Watch { Watch {} }

// Nothing on a screen that has just been opened is a change.
pub fn Watch.starting_from(work: Bench) -> Watch {
  var watch = Watch()
  watch.see(work)
  for _, edit panel in watch.panels { panel.changed_lists.clear() }
  watch
}

pub fn Watch.see(edit self, work: Bench) {
  @shown = sightings(work)
  for number, _ in @shown { _ = @panels.get_or_insert(number, WatchedPanel {}) }
  for number, edit panel in @panels {
    now = copy @shown.get(number)
    panel.see(now, joins_short_list: now?.list() is some(kind_id) and not @long_lists.has(kind_id))
  }

  @coat_names = Map.of(work.batches, it => (copy it.kind.id, Text(it.kind.name)))
  @long_lists = Set.of(work.batches.filter(it => it.jobs.size > 1).map(it => copy it.kind.id))
}

// The assistant knows that these panels are on their lists, so that needn't stop Record all.
pub fn Watch.take_as_noticed(edit self, numbers: [PanelNumber]) {
  for number in numbers {
    if edit @panels.get(number) is some(panel) { panel.forget_change_to_its_list() }
  }
}

pub fn Watch.is_saving(self, number: PanelNumber) -> Bool { @panels.get(number)?.is_saving == true }

pub fn Watch.start_saving(edit self, numbers: [PanelNumber]) {
  for number in numbers {
    @panels.get_or_insert(number, WatchedPanel {}).is_saving = true
  }
}

// `coats` is what the assistant's press left on the panel, or none if it wasn't saved.
pub fn Watch.end_saving(edit self, number: PanelNumber, coats: List<Coat>?) {
  edit panel = @panels.get_or_insert(number, WatchedPanel {})
  panel.is_saving = false
  if coats is not none {
    panel.own_coats = if panel.sighting?.panel.coats == coats { none } else { coats }
  }

  panel.see(copy @shown.get(number), joins_short_list: false)
}

// Says what has happened to these panels, and to those on `list`, if that should stop a press.
// Each change is only told once.
pub fn Watch.tell_of_panels(edit self, numbers: [PanelNumber], list: KindId?) -> Text? {
  pressed = Set.of(numbers)
  var by_coat = Map<KindId?, List<PanelNumber>>()
  for number, edit panel in @panels {
    its_list = panel.sighting?.list()
    if (pressed.has(number) or (list is not none and its_list == list)) and panel.tell() {
      by_coat.get_or_insert(its_list, []).push(number)
    }
  }

  if by_coat.is_empty() { return none }
  by_coat.map((kind_id, changed) => @news_of(changed.sorted(), kind_id)).join(" ")
}

fn Watch.news_of(self, numbers: [PanelNumber], list: KindId?) -> Text {
  listed = locale.list(numbers.map(it => "{it}"))
  (news, verb) = if numbers.size == 1 {
    ("Panel {listed} has changed since you saw it", "needs")
  } else {
    ("Panels {listed} have changed since you saw them", "need")
  }

  kind_id = list else return "{news}."
  "{news}, and now {verb} {@coat_names.get(kind_id) else panic("each list is on the screen")}."
}

// Returns whether this coat's list has changed, which is also only told once.
pub fn Watch.tell_of_list(edit self, kind_id: KindId) -> Bool {
  var has_changed = false
  for _, edit panel in @panels {
    if panel.changed_lists.swap_remove(kind_id) { has_changed = true }
  }

  has_changed
}
