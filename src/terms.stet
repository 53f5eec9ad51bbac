// What the claims mean by "fits", "dry" and "soonest", in terms of the saved rows. None of this
// runs, and it calls none of the code that it judges.
import time { Date }
import server/store
import ../share/panel_size { PanelSize }
import ./recipes { CoatKind, KindId }
import ./stock { Coat, Panel, PanelNumber }

pub type Kinds = store.Table<KindId, CoatKind>

// The panel's coats are exactly the beginning of the recipe.
pub spec fn begins(panel: Panel, recipe: [KindId]) -> Bool {
  panel.coats.size <= recipe.size
    and every i in 0..panel.coats.size { panel.coats[i].kind_id == recipe[i] }
}

pub spec fn comes_next(panel: Panel, recipe: [KindId], kind_id: KindId) -> Bool {
  begins(panel, recipe) and recipe.get(panel.coats.size) == kind_id
}

pub spec fn is_on_offer(panel: Panel, size: PanelSize, recipe: [KindId]) -> Bool {
  panel.status is :free and panel.size == size and begins(panel, recipe)
}

// The days until the top coat is dry, which are 0 if it is, or if the wood is bare.
pub spec fn wet_days(panel: Panel, today: Date) -> Int {
  top = panel.coats.last() else return 0
  max(0, top.applied_on.day_number() + top.drying_days - today.day_number())
}

// The wet coat's days, plus those that the catalog gives each coat to come.
pub spec fn days_left(kinds: Kinds, panel: Panel, recipe: [KindId], today: Date) -> Int {
  wet_days(panel, today) + recipe[panel.coats.size..].sum(id => drying_days(kinds, id))
}

pub spec fn drying_days(kinds: Kinds, id: KindId) -> Int { kinds.row(id)?.drying_days else 0 }

// The lesser is the better choice: the soonest, then the fewest coats left, then the lowest number.
pub spec fn rank(
  kinds: Kinds,
  number: PanelNumber,
  panel: Panel,
  recipe: [KindId],
  today: Date,
) -> (Int, Int, Int) {
  (days_left(kinds, panel, recipe, today), recipe.size - panel.coats.size, number)
}

// Nobody is promised a day that can't be met, or a later one than they need be. The day holds if
// the next coat goes on as soon as it may, and slips by just as many days as that coat is late.
pub proof fn ready_day_can_be_met(
  kinds: Kinds,
  recipe: [KindId],
  panel: Panel,
  today: Date,
  coated: Panel,
  coat: Coat,
) {
  require coated.coats == panel.coats + [coat] and begins(coated, recipe)
  require coat.drying_days == drying_days(kinds, coat.kind_id)

  spec first_chance = today.day_number() + wet_days(panel, today)
  spec delay = coat.applied_on.day_number() - first_chance
  claim coat.applied_on.day_number() + days_left(kinds, coated, recipe, coat.applied_on)
    == today.day_number() + days_left(kinds, panel, recipe, today) + delay
}
