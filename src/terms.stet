// What the claims mean by "fits", "dry", "open" and "soonest", in terms of the saved rows. None of
// this runs, and it calls none of the code that it judges.
import time { Date }
import server/store
import ../share/panel_size { PanelSize }
import ./recipes { CoatKind, DryingDays, KindId }
import ./schedule { Calendar, Closure }
import ./stock { Coat, Panel, PanelNumber }

pub type Kinds = store.Table<KindId, CoatKind>

// The panel's coats are exactly the beginning of the recipe.
pub spec fn begins(panel: Panel, recipe: [KindId]) -> Bool {
  panel.coats.size <= recipe.size
    and every i in 0..panel.coats.size { panel.coats[i].kind_id == recipe[i] }
}

pub spec fn comes_next(panel: Panel, recipe: [KindId], kind_id: KindId) -> Bool {
  begins(panel, recipe) and recipe.get(panel.coats.size) == kind_id
}

pub spec fn is_on_offer(panel: Panel, size: PanelSize, recipe: [KindId]) -> Bool {
  panel.status is :free and panel.size == size and begins(panel, recipe)
}

// The days until the top coat is dry, which are 0 if it is, or if the wood is bare.
pub spec fn wet_days(panel: Panel, today: Date) -> Int {
  top = panel.coats.last() else return 0
  max(0, top.applied_on.day_number() + top.drying_days - today.day_number())
}

// Days are counted from January 1, 1970, which was a Thursday. Monday is weekday 1.
pub spec fn weekday(day: Int) -> Int { (day + 3).floor_mod(7) + 1 }

pub spec fn is_open_weekday(calendar: Calendar, day: Int) -> Bool {
  any it in calendar.weekdays { it == weekday(day) }
}

pub spec fn covers(closure: Closure, day: Int) -> Bool {
  closure.first.day_number() <= day <= closure.last.day_number()
}

pub spec fn is_open(calendar: Calendar, day: Int) -> Bool {
  is_open_weekday(calendar, day) and every it in calendar.closures { not covers(it, day) }
}

// The first `count` closures all end before this day.
pub spec fn have_ended(calendar: Calendar, count: Int, day: Int) -> Bool {
  0 <= count <= calendar.closures.size
    and every i in 0..count { calendar.closures[i].last.day_number() < day }
}

pub spec fn first_open(calendar: Calendar, from: Int) -> Int {
  // No closure goes past the last date, and after that an open weekday comes around.
  decreases (max(0, 2_932_897 - from), (calendar.weekdays[0] - weekday(from)).floor_mod(7))
  claim result >= from and is_open(calendar, result)
  claim every day in from..result { not is_open(calendar, day) }

  if is_open(calendar, from) { from } else { first_open(calendar, from + 1) }
}

// The first open day when the last of these coats is dry, if each goes on the first open day when
// the one beneath is dry. That's also the day that's planned for a coat that follows them.
pub spec fn ready_day(calendar: Calendar, from: Int, to_come: [DryingDays]) -> Int {
  claim result >= from and is_open(calendar, result)

  last = to_come.last() else return first_open(calendar, from)
  first_open(calendar, ready_day(calendar, from, to_come[..to_come.size - 1]) + last)
}

// The days until the panel's ready date. Each coat to come dries for as long as the catalog says.
pub spec fn days_left(
  kinds: Kinds,
  calendar: Calendar,
  panel: Panel,
  recipe: [KindId],
  today: Date,
) -> Int {
  dry_day = today.day_number() + wet_days(panel, today)
  ready_day(calendar, dry_day, days_of(kinds, recipe[panel.coats.size..])) - today.day_number()
}

pub spec fn days_of(kinds: Kinds, coats: [KindId]) -> [DryingDays] {
  coats.map(id => drying_days(kinds, id))
}

pub spec fn drying_days(kinds: Kinds, id: KindId) -> DryingDays {
  kinds.row(id)?.drying_days else 0
}

// The ready day that the panel would have if its next coat went on that day.
pub spec fn ready_if_coated(
  kinds: Kinds,
  calendar: Calendar,
  panel: Panel,
  recipe: [KindId],
  day: Int,
) -> Int {
  dry_day = day + drying_days(kinds, recipe[panel.coats.size])
  ready_day(calendar, dry_day, days_of(kinds, recipe[panel.coats.size + 1..]))
}

// The lesser is the better choice: the soonest, then the fewest coats left, then the lowest number.
pub spec fn rank(
  kinds: Kinds,
  calendar: Calendar,
  number: PanelNumber,
  panel: Panel,
  recipe: [KindId],
  today: Date,
) -> (Int, Int, Int) {
  (days_left(kinds, calendar, panel, recipe, today), recipe.size - panel.coats.size, number)
}

// Nobody is promised a day that can't be met, or a later one than they need be. The day holds if
// the next coat goes on as planned. If no day is closed, it slips by just as many days as that coat
// is late.
pub proof fn ready_day_can_be_met(
  kinds: Kinds,
  calendar: Calendar,
  recipe: [KindId],
  panel: Panel,
  today: Date,
  coated: Panel,
  coat: Coat,
) {
  require coated.coats == panel.coats + [coat] and begins(coated, recipe)
  require coat.drying_days == drying_days(kinds, coat.kind_id)

  spec planned = first_open(calendar, today.day_number() + wet_days(panel, today))
  spec delay = coat.applied_on.day_number() - planned
  spec promised = today.day_number() + days_left(kinds, calendar, panel, recipe, today)
  spec now =
    coat.applied_on.day_number() + days_left(kinds, calendar, coated, recipe, coat.applied_on)
  claim now == ready_if_coated(kinds, calendar, panel, recipe, coat.applied_on.day_number())
  claim if delay == 0 { now == promised }
  claim if calendar == Calendar {} { now == promised + delay }
}

// Nor does it move while the panel waits for that coat's day, or for its ready day.
pub proof fn ready_day_holds_meanwhile(
  kinds: Kinds,
  calendar: Calendar,
  recipe: [KindId],
  panel: Panel,
  today: Date,
  later: Date,
) {
  require begins(panel, recipe)
  require today.day_number()
    <= later.day_number()
    <= first_open(calendar, today.day_number() + wet_days(panel, today))
  claim later.day_number() + days_left(kinds, calendar, panel, recipe, later)
    == today.day_number() + days_left(kinds, calendar, panel, recipe, today)
}

// No other way of working on open days is quicker. `days` has one for each coat, and then the day
// that the panel is collected.
pub proof fn ready_day_is_the_earliest(
  calendar: Calendar,
  from: Int,
  to_come: [DryingDays],
  days: [Int],
) {
  require days.size == to_come.size + 1 and days[0] >= from
  require every day in days { is_open(calendar, day) }
  require every i, wait in to_come { days[i + 1] >= days[i] + wait }
  claim ready_day(calendar, from, to_come) <= days[to_come.size]

  if to_come.size > 0 {
    ready_day_is_the_earliest(calendar, from, to_come[..to_come.size - 1], days[..to_come.size])
  }
}

// A coat that goes on on an open day leaves the rest of the work to begin once it's dry.
pub proof fn first_coat_goes_on(calendar: Calendar, day: Int, to_come: [DryingDays]) {
  require is_open(calendar, day) and to_come.size > 0
  claim ready_day(calendar, day, to_come) == ready_day(calendar, day + to_come[0], to_come[1..])

  if to_come.size > 1 {
    first_coat_goes_on(calendar, day, to_come[..to_come.size - 1])
  }
}
