// Chooses the panel for an order. Nothing here reads the store or the clock.
import time { Date }
import ../share/panel_size { PanelSize }
import ./recipes { DryingDays, KindId }
import ./schedule { Calendar }
import ./stock { Panel, PanelNumber }
import ./terms

// What an order asks for. `drying_days` has the days for each coat of the recipe.
pub data Wanted { size: PanelSize, recipe: List<KindId>, drying_days: List<DryingDays> }
  where recipe.size == drying_days.size

// The better match is the lesser, since these are compared field by field. `days_left` are those
// until the ready date.
pub data Match { days_left: Int, coats_left: Int, number: PanelNumber }

pub Match is Ordered

pub fn fits(panel: Panel, size: PanelSize, recipe: [KindId]) -> Bool {
  claim result
    == (panel.size == size
      and panel.coats.size <= recipe.size
      and every i in 0..panel.coats.size { panel.coats[i].kind_id == recipe[i] })

  if panel.size != size or panel.coats.size > recipe.size { return false }
  for i, coat in panel.coats {
    if coat.kind_id != recipe[i] { return false }
  }

  true
}

// Says how much this panel has left to do, or none if it doesn't fit.
pub fn measure(
  number: PanelNumber,
  panel: Panel,
  wanted: Wanted,
  calendar: Calendar,
  today: Date,
) -> Match? {
  claim (result is not none) == fits(panel, wanted.size, wanted.recipe)
  claim if result is some(left) {
    left.number == number and left.coats_left == wanted.recipe.size - panel.coats.size
  }

  // The wet coat dries, and then the coats to come go on on open days.
  claim if result is some(left) {
    today.day_number() + left.days_left == terms.ready_day(
      calendar,
      today.day_number() + terms.wet_days(panel, today),
      wanted.drying_days[panel.coats.size..],
    )
  }

  // Nobody is told that their panel will be ready before its last coat is dry.
  claim if result is some(left) { left.days_left >= panel.days_until_dry(today) }

  if not fits(panel, wanted.size, wanted.recipe) { return none }
  to_come = wanted.drying_days[panel.coats.size..]
  ready_day = calendar.ready_day(today.day_number() + panel.days_until_dry(today), to_come)
  Match { days_left: ready_day - today.day_number(), coats_left: to_come.size, number }
}

pub fn soonest(
  free: [(PanelNumber, Panel)],
  wanted: Wanted,
  calendar: Calendar,
  today: Date,
) -> Match? {
  claim if result is some(best) {
    any entry in free { measure(entry.0, entry.1, wanted, calendar, today) == best }
  }

  claim every entry in free {
    if measure(entry.0, entry.1, wanted, calendar, today) is some(other) {
      result is some(best) and best <= other
    }
  }

  free.filter_map(((number, panel)) => measure(number, panel, wanted, calendar, today)).min()
}
