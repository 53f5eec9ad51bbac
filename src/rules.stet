// The tests behind the rules in guards.stet. They're written apart from the code that
// they check, so that one slip can't change both. Most are about one row, as it `was` before a
// change and as it is `now`, either of which is none if the row isn't there.
import time { Date }
import ./ledger { Order, OrderId, max_open_orders }
import ./schedule { Calendar }
import ./state { State }
import ./stock { Coat, Panel, PanelNumber }
import ./terms
import ./turns

// ## Coats

// The coats that were there still are, unless the latest was recorded today and is taken back.
pub fn keeps_coats(was: Panel?, now: Panel?, today: Date) -> Bool {
  before = was else return true
  after = now else return false
  count = before.coats.size
  if after.coats.size >= count { return after.coats[..count] == before.coats }
  after.coats == before.coats[..count - 1] and before.coats[count - 1].recorded_on == today
}

// Each new coat is for a day that has come, and on which the one beneath it was dry. Only a new
// panel gets several at once.
pub fn coats_only_when_dry(was: Panel?, now: Panel?, today: Date) -> Bool {
  after = now else return true
  before = was else return all_went_on_dry(after.coats, today)
  if after.coats.size <= before.coats.size { return true }
  added = after.coats[after.coats.size - 1]
  after.coats.size == before.coats.size + 1
    and added.applied_on.day_number() <= today.day_number()
    and is_dry(before.coats, added.applied_on)
}

fn all_went_on_dry(coats: [Coat], today: Date) -> Bool {
  claim result == every i, coat in coats {
    coat.applied_on <= today
      and (i == 0
        or coat.applied_on.day_number() - coats[i - 1].applied_on.day_number()
          >= coats[i - 1].drying_days)
  }

  for i, coat in coats {
    if coat.applied_on > today or not is_dry(coats[..i], coat.applied_on) { return false }
  }

  true
}

// A new coat has its kind's drying days, which the rule above goes by, and says who recorded it
// and when, which decides whether it can be taken back.
pub fn coat_is_truthful(db: State, was: Panel?, now: Panel?, user_id: Str, today: Date) -> Bool {
  after = now else return true
  all_new_coats(was, after, added => {
    db.kinds.get(added.kind_id)?.drying_days == added.drying_days
      and added.recorded_on == today
      and added.recorded_by == user_id
  })
}

// A new coat names the order that no longer fits the panel and has lost it, and no other.
pub fn coat_names_whom_it_displaced(db: State, was: Panel?, now: Panel?) -> Bool {
  after = now else return true
  is_spoiled = was?.order_id() is some(id)
    and after.order_id() != id
    and db.orders.get(id) is some(order)
    and not fits(after, order)
  displaced = if is_spoiled { was?.order_id() } else { none }
  all_new_coats(was, after, coat => coat.displaced == displaced)
}

// Only a new panel has more than one, as `coats_only_when_dry` checks.
fn all_new_coats(was: Panel?, now: Panel, test: fn(Coat) -> Bool) -> Bool {
  before = was else return now.coats.all(test)
  now.coats.size <= before.coats.size or test(now.coats[now.coats.size - 1])
}

fn is_dry(coats: [Coat], day: Date) -> Bool {
  top = coats.last() else return true
  day.day_number() - top.applied_on.day_number() >= top.drying_days
}

// ## Ties between panels and orders

// If the panel names an order, that order names the panel.
pub fn is_panel_tied(db: State, number: PanelNumber) -> Bool {
  panel = db.panels.get(number) else return true
  match panel.status {
    :reserved(id) => db.orders.get(id)?.status == :matched(number)
    :collected(id) =>
      db.orders.get(id)?.status is some(:collected(its_panel, _)) and its_panel == number
    :free | :discarded => true
  }
}

// If the order names a panel, that panel names the order.
pub fn is_order_tied(db: State, id: OrderId) -> Bool {
  order = db.orders.get(id) else return true
  match order.status {
    :matched(number) => db.panels.get(number)?.status == :reserved(id)
    :collected(number, _) => db.panels.get(number)?.status == :collected(id)
    :waiting | :canceled(_) => true
  }
}

// If the order has a panel, that panel fits it.
pub fn has_fitting_panel(db: State, id: OrderId) -> Bool {
  order = db.orders.get(id) else return true
  number = order.panel_number() else return true
  db.panels.get(number) is some(panel) and fits(panel, order)
}

fn fits(panel: Panel, order: Order) -> Bool {
  claim result
    == (panel.size == order.size
      and every i, coat in panel.coats { order.recipe.get(i) == coat.kind_id })

  for i, coat in panel.coats {
    if order.recipe.get(i) != coat.kind_id { return false }
  }

  panel.size == order.size
}

// ## Matching

// An order that has just been given a panel wouldn't do better with one that's still free.
pub fn got_soonest_panel(before: State, after: State, id: OrderId, today: Date) -> Bool {
  claim if turns.had_its_turn(before, after, id, today) { result }

  order = after.orders.get(id) else return true
  number = new_match(before.orders.get(id), order) else return true
  free_fits(after, order).all(other => is_no_worse(after, order, number, other, today))
}

// An order that has just been given a panel didn't take it from an older one that was choosing too.
pub fn took_its_turn(before: State, after: State, id: OrderId, today: Date) -> Bool {
  claim if before.is_valid()
      and after.is_valid()
      and turns.all_had_their_turn(before, after, today) {
    result
  }

  order = after.orders.get(id) else return true
  number = new_match(before.orders.get(id), order) else return true
  panel = after.panels.get(number) else return false
  after.orders.all_with_key(it => it.is_open, true).to_list().all(((older_id, older)) => {
    if older_id >= id or not fits(panel, older) { return true }
    if older.status is :waiting { return false }
    its_panel = new_match(before.orders.get(older_id), older) else return true
    is_no_worse(after, older, its_panel, number, today)
  })
}

// An open order only loses its panel if that's discarded, or gets a coat that the order doesn't
// call for. It only leaves it for a sooner one, as a coat that displaced it is taken back.
pub fn keeps_its_panel(before: State, after: State, id: OrderId, today: Date) -> Bool {
  some(:matched(number)) = before.orders.get(id)?.status else return true
  order = after.orders.get(id) else return true
  if order.status is :canceled(_) or order.panel_number() == number { return true }
  panel = after.panels.get(number) else return false
  if panel.status is :discarded or not fits(panel, order) { return true }

  :matched(chosen) = order.status else return false
  is_sooner(after, order, chosen, number, today) and was_given_back(before, after, id)
}

fn was_given_back(before: State, after: State, id: OrderId) -> Bool {
  claim result == any number: PanelNumber { turns.gave_back(before, after, number, id) }

  before.panels
    .all_with_key(it => it.is_in_studio, true)
    .keys()
    .any(
      number => displaced_by_lost_coat(before.panels.get(number), after.panels.get(number)) == id
    )
}

// If a panel has lost the coat that displaced an order, that order isn't left with a later panel
// than one that's free, or that a later order has just been given.
pub fn displaced_order_chose_again(
  before: State,
  after: State,
  was: Panel?,
  now: Panel?,
  today: Date,
) -> Bool {
  id = displaced_by_lost_coat(was, now) else return true
  has_nothing_sooner(before, after, id, today)
}

fn has_nothing_sooner(before: State, after: State, id: OrderId, today: Date) -> Bool {
  claim if before.is_valid()
      and after.is_valid()
      and turns.missed_nothing_sooner(before, after, id, today) {
    result
  }

  order = after.orders.get(id) else return true
  :matched(own) = order.status else return true
  if free_fits(after, order).any(other => is_sooner(after, order, other, own, today)) {
    return false
  }

  after.orders.all_with_key(it => it.is_open, true).to_list().all(((later_id, later)) => {
    if later_id <= id { return true }
    its_panel = new_match(before.orders.get(later_id), later) else return true
    not is_sooner(after, order, its_panel, own, today)
  })
}

fn displaced_by_lost_coat(was: Panel?, now: Panel?) -> OrderId? {
  (before, after) = (try was, try now)
  if after.coats.size < before.coats.size { before.coats.last()?.displaced } else { none }
}

pub fn all_wait_only_if_they_must(db: State) -> Bool {
  claim result == turns.nobody_waits_needlessly(db)

  open_orders = db.orders.all_with_key(it => it.is_open, true).values()
  open_orders.all(order => order.status is not :waiting or free_fits(db, order).is_empty())
}

// The panel that the order has just been given, if any.
fn new_match(was: Order?, now: Order) -> PanelNumber? {
  if now.status is :matched(number) and was?.status != now.status { number } else { none }
}

fn free_fits(db: State, order: Order) -> List<PanelNumber> {
  claim every number: PanelNumber {
    result.has(number)
      == (db.panels.row(number) is some(panel)
        and terms.is_on_offer(panel, order.size, order.recipe))
  }

  db.panels
    .all_with_key(it => it.free, order.size)
    .keys()
    .filter(number => db.panels.get(number) is some(panel) and fits(panel, order))
}

// Of panels that would be ready on the same day, the one with more coats on wins, and then the one
// with the lower number.
fn is_no_worse(
  db: State,
  order: Order,
  chosen: PanelNumber,
  other: PanelNumber,
  today: Date,
) -> Bool {
  claim if db.panels.row(chosen) is some(a)
      and db.panels.row(other) is some(b)
      and terms.begins(a, order.recipe)
      and terms.begins(b, order.recipe) {
    result
      == (terms.rank(db.kinds, db.calendar, chosen, a, order.recipe, today)
        <= terms.rank(db.kinds, db.calendar, other, b, order.recipe, today))
  }

  (some(mine), some(theirs)) = (db.panels.get(chosen), db.panels.get(other)) else return false
  (ready_day(db, mine, order, today), theirs.coats.size, chosen)
    <= (ready_day(db, theirs, order, today), mine.coats.size, other)
}

fn is_sooner(db: State, order: Order, number: PanelNumber, than: PanelNumber, today: Date) -> Bool {
  claim result == turns.is_sooner(db, order, number, than, today)

  (some(panel), some(other)) = (db.panels.get(number), db.panels.get(than)) else return false
  fits(panel, order)
    and fits(other, order)
    and ready_day(db, panel, order, today) < ready_day(db, other, order, today)
}

fn ready_day(db: State, panel: Panel, order: Order, today: Date) -> Int {
  claim if terms.begins(panel, order.recipe) {
    result
      == today.day_number() + terms.days_left(db.kinds, db.calendar, panel, order.recipe, today)
  }

  var day: Int = today.day_number()
  if panel.coats.last() is some(top) {
    day = max(day, top.applied_on.day_number() + top.drying_days)
  }

  var passed = 0
  day = open_day_from(db.calendar, day, edit passed)
  for i in panel.coats.size..order.recipe.size {
    invariant terms.have_ended(db.calendar, passed, day)
    invariant if terms.begins(panel, order.recipe) {
      day - today.day_number()
        == terms.days_left(db.kinds, db.calendar, panel, order.recipe[..i], today)
    }

    day += db.kinds.get(order.recipe[i])?.drying_days else panic("kinds are never removed")
    day = open_day_from(db.calendar, day, edit passed)
  }

  day
}

// `passed` counts the closures that are known to end before the day.
fn open_day_from(calendar: Calendar, from: Int, edit passed: Int) -> Int {
  proved require terms.have_ended(calendar, passed, from)
  claim result == terms.first_open(calendar, from) and terms.have_ended(calendar, passed, result)

  var day = from
  loop {
    invariant day >= from and terms.have_ended(calendar, passed, day)
    invariant every it in from..day { not terms.is_open(calendar, it) }

    if calendar.closures.get(passed) is some(next) and next.first.day_number() <= day {
      day = max(day, next.last.day_number() + 1)
      passed += 1
    } else if calendar.weekdays.has(Date.from_day_number(day).weekday()) {
      return day
    } else {
      day += 1
    }
  }
}

// ## How orders and panels end

pub fn cancels_with_coats_intact(before: State, after: State, was: Order?, now: Order?) -> Bool {
  (some(:matched(number)), some(:canceled(_))) = (was?.status, now?.status) else return true
  panel = after.panels.get(number) else return false
  panel.is_in_studio() and before.panels.get(number)?.coats == panel.coats
}

pub fn hands_over_only_when_ready(db: State, now: Order?, today: Date) -> Bool {
  order = now else return true
  :collected(number, _) = order.status else return true
  panel = db.panels.get(number) else return false
  panel.coats.size == order.recipe.size and is_dry(panel.coats, today)
}

// Only an order's status and its finish change, and only while it's open.
pub fn keeps_order(was: Order?, now: Order?) -> Bool {
  before = was else return true
  after = now else return false
  before.is_open()
    and after == Order {
      ..before,
      status: after.status,
      finish_name: after.finish_name,
      recipe: after.recipe,
    }
}

// A panel keeps its size, and doesn't change at all once it has left the studio.
pub fn keeps_panel(was: Panel?, now: Panel?) -> Bool {
  before = was else return true
  after = now else return false
  before.is_in_studio() and after.size == before.size
}

// ## Changes of finish

pub fn keeps_finish(was: Order?, now: Order?) -> Bool {
  (some(before), some(after)) = (was, now) else return true
  after.finish_name == before.finish_name and after.recipe == before.recipe
}

// The order is still open, and has the name and recipe of one finish in the catalog.
pub fn is_open_for_listed_finish(db: State, now: Order?) -> Bool {
  order = now else return false
  order.is_open()
    and db.finishes.all()
      .values()
      .any(it => it.name == order.finish_name and it.recipe == order.recipe)
}

// No coat changes, and every order that had a panel still has it.
pub fn leaves_work_alone(before: State, after: State) -> Bool {
  after.panels.all_changes(before.panels, (_, was, now) => was?.coats == now?.coats)
    and after.orders.all_changes(
      before.orders,
      (_, was, now) => was?.status is not some(:matched(_)) or now?.status == was?.status,
    )
}

// ## What a student can do

// Placing or canceling an order may reserve a panel or free it.
pub fn may_student_change_panel(was: Panel?, now: Panel?) -> Bool {
  (some(before), some(after)) = (was, now) else return false
  after.coats == before.coats and after.is_in_studio()
}

// Canceling may also pass the panel on to someone else's order.
pub fn may_student_change_order(student_id: Str, was: Order?, now: Order?) -> Bool {
  order = now else return false
  if order.student_id == student_id { return order.status is not :collected(_, _) }
  was?.status == :waiting and order.status is :matched(_)
}

// Someone who is already over the limit, as a former assistant may be, can still cancel.
pub fn has_few_orders(before: State, after: State, student_id: Text) -> Bool {
  had = before.orders.count_by(it => it.open_for, student_id)
  after.orders.count_by(it => it.open_for, student_id) <= max(had, max_open_orders)
}
