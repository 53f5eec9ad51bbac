// Follows each panel around Today, and tells the assistant's own work there from everything else.
import ../../src/bench { Bench }
import ../../src/panels { SeenPanel }
import ../../src/recipes { KindId }
import ../../src/stock { Coat, PanelNumber }

// An ordered panel is on one coat's list, and a free one has a button for each that it can take.
pub type Place = due(KindId) | free(List<KindId>) | drying

pub data Sighting { panel: SeenPanel, place: Place }

// The coat whose list the panel is on.
pub fn Sighting.due_coat(self) -> KindId? {
  if @place is :due(kind_id) { copy kind_id } else { none }
}

pub fn Sighting.buttons(self) -> List<KindId> {
  match @place {
    :due(kind_id) => [copy kind_id]
    :free(kind_ids) => copy kind_ids
    :drying => []
  }
}

fn sightings(work: Bench) -> Map<PanelNumber, Sighting> {
  due = work.batches.flat_map(batch => batch.jobs.map(job => Sighting {
    panel: job.panel,
    place: :due(batch.kind.id),
  }))

  free = work.spares.map(it => Sighting {
    panel: it.panel.seen,
    place: :free(it.branches.map(branch => copy branch.kind.id)),
  })

  drying = work.drying.map(it => Sighting { panel: it.seen, place: :drying })
  Map.of(due + free + drying, it => (it.panel.number, copy it))
}

// A sighting is none while the panel is in none of those places.
pub data Change { number: PanelNumber, was: Sighting?, now: Sighting?, is_own: Bool }

data TrackedPanel {
  sighting: Sighting? = none,
  is_saving: Bool = false,
  own_coats: List<Coat>? = none,  // as the assistant's last press left them, until it's seen dry
}

fn TrackedPanel.see(edit self, number: PanelNumber, now: Sighting?) -> Change? {
  // Whose work a change is can't be told until the press has been answered.
  if @is_saving or now == @sighting { return none }

  is_own = @own_coats is some(coats) and (now is none or now?.panel.coats == coats)
  if not is_own or now?.place != :drying { @own_coats = none }
  Change { number, was: replace(edit @sighting, copy now), now, is_own }
}

pub type Tracker {
  shown: Map<PanelNumber, Sighting> = Map(),
  panels: Map<PanelNumber, TrackedPanel> = Map(),
}

pub fn Tracker.new() -> Tracker { Tracker {} }

// Returns how this screen differs from the last, apart from the panels that are being saved.
pub fn Tracker.see(edit self, work: Bench) -> List<Change> {
  @shown = sightings(work)
  for number, _ in @shown { _ = @panels.get_or_insert(number, TrackedPanel {}) }

  var changes = List<Change>()
  for number, edit panel in @panels {
    if panel.see(number, copy @shown.get(number)) is some(change) { changes.push(change) }
  }

  changes
}

// In the order that they were first seen.
pub fn Tracker.numbers(self) -> List<PanelNumber> { @panels.keys() }

pub fn Tracker.sighting(self, number: PanelNumber) -> read Sighting? {
  @panels.get(number)?.sighting
}

pub fn Tracker.is_saving(self, number: PanelNumber) -> Bool {
  @panels.get(number)?.is_saving == true
}

pub fn Tracker.start_saving(edit self, number: PanelNumber) {
  @panels.get_or_insert(number, TrackedPanel {}).is_saving = true
}

// Returns any change that was shown while the panel was being saved.
pub fn Tracker.end_saving(edit self, number: PanelNumber) -> Change? {
  edit panel = @panels.get_or_insert(number, TrackedPanel {})
  panel.is_saving = false
  panel.see(number, copy @shown.get(number))
}

// The assistant has left the panel with these coats, so the change that shows them is their own.
pub fn Tracker.expect_own(edit self, number: PanelNumber, coats: List<Coat>) {
  edit panel = @panels.get_or_insert(number, TrackedPanel {})
  panel.own_coats = if panel.sighting?.panel.coats == coats { none } else { coats }
}
