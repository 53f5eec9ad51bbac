// Ties orders to panels, and unties them. A mutation that leaves an order waiting, or changes which
// panels are free, ends with `match_waiting`.
import time { Date }
import ../share/panel_size { PanelSize }
import ./ledger { Order, OrderId }
import ./matching { Match, Wanted }
import ./recipes { DryingDays, KindId }
import ./state { State }
import ./stock { Panel, PanelNumber }
import ./terms
import ./turns

part proofs/reservations

pub fn wanted(db: State, size: PanelSize, recipe: [KindId]) -> Wanted {
  claim result.size == size and result.recipe == recipe
  claim every i, id in recipe { db.kinds.row(id)?.drying_days == result.drying_days[i] }

  Wanted { size, recipe, drying_days: drying_days(db, recipe) }
}

pub fn drying_days(db: State, coats: [KindId]) -> List<DryingDays> {
  coats.map(id => db.kinds.get(id)?.drying_days else panic("kinds are never removed"))
}

// The days until a bare panel would be ready.
pub fn days_from_bare(db: State, recipe: [KindId], today: Date) -> Int {
  db.calendar.ready_day(today.day_number(), drying_days(db, recipe)) - today.day_number()
}

pub fn best_free_panel(db: State, size: PanelSize, recipe: [KindId], today: Date) -> Match? {
  claim if result is some(best) {
    db.panels.row(best.number) is some(panel)
      and terms.is_on_offer(panel, size, recipe)
      and (best.days_left, best.coats_left, best.number)
        == terms.rank(db.kinds, db.calendar, best.number, panel, recipe, today)
  }

  // No free panel that fits is passed over, or would be a better choice.
  claim every number: PanelNumber {
    if db.panels.row(number) is some(panel) and terms.is_on_offer(panel, size, recipe) {
      result is some(best)
        and (best.days_left, best.coats_left, best.number)
          <= terms.rank(db.kinds, db.calendar, number, panel, recipe, today)
    }
  }

  free = db.panels.all_with_key(it => it.free, size).to_list()
  asked = wanted(db, size, recipe)
  found = matching.soonest(free, asked, db.calendar, today)
  prove every entry in free {
    if terms.is_on_offer(entry.1, size, recipe) {
      matching.measure(entry.0, entry.1, asked, db.calendar, today) is some(other)
        and (other.days_left, other.coats_left, other.number)
          == terms.rank(db.kinds, db.calendar, entry.0, entry.1, recipe, today)
    }
  }

  found
}

// The oldest order chooses first. The `displaced` orders take their turns among those that wait,
// even if they have panels.
pub fn match_waiting(edit db: State, today: Date, displaced: [OrderId] = []) {
  claim only_matches(old db, db, displaced, today)
  claim if (old db).is_valid() { db.is_valid() }
  claim turns.all_had_their_turn(old db, db, today)
  claim every id in displaced { turns.missed_nothing_sooner(old db, db, id, today) }
  claim turns.nobody_waits_needlessly(db)
  claim has_as_many_open(old db, db)

  before = copy db
  queue = db.orders
    .all_with_key(it => it.is_open, true)
    .keys()
    .filter(id => db.orders.get(id)?.status == :waiting or displaced.has(id))

  prove every i in 0..queue.size {
    every j in 0..i { queue[j] < queue[i] }
  }

  prove every it: OrderId { queue.has(it) == is_choosing(before, displaced, it) }

  var turn = 0
  while turn < queue.size {
    invariant 0 <= turn <= queue.size
    invariant only_matches(before, db, displaced, today)
    invariant if before.is_valid() { db.is_valid() }
    invariant has_as_many_open(before, db)

    // An order that has had its turn wants no free panel, and none wants what a later one took.
    invariant every i in 0..turn { wants_no_free_panel(before, db, queue[i], today) }
    invariant every it in queue { was_not_passed_over(before, db, it, today) }

    id = queue[turn]
    turn += 1
    number = better_panel(before, db, id, today) else continue
    spec last = db

    // A panel that it leaves is offered to the whole queue, since that may suit an older order.
    if db.orders.get(id)?.status is some(:matched(_)) { turn = 0 }
    move_order(edit db, id, number)

    proof move_only_matches(before, last, db, displaced, id, number, today)
    proof move_stays_valid(before, last, db, id, number, today)
    prove every it in queue {
      if it < id { wants_no_free_panel(before, last, it, today) }
    }

    prove every it in queue { was_not_passed_over(before, db, it, today) } by {
      move_passes_nobody_over(before, last, db, displaced, id, number, it, today)
    }

    prove every i in 0..turn { wants_no_free_panel(before, db, queue[i], today) } by {
      first_match_ends_turn(before, last, db, displaced, id, number, queue[i], today)
    }
  }

  prove every it in queue { wants_no_free_panel(before, db, it, today) }
  prove every id: OrderId { was_treated_fairly(before, db, displaced, id, today) } by {
    all_turns_were_fair(before, db, displaced, id, today)
  }
}

// Returns the best free panel, if the order would rather have that than what it has. It only gives
// up the panel that it had `before` for an earlier day. One that it has picked since isn't final.
fn better_panel(before: State, db: State, id: OrderId, today: Date) -> PanelNumber? {
  proved require only_statuses_differ(before, db) and db.orders.row(id)?.is_open() == true
  claim if result is none { wants_no_free_panel(before, db, id, today) }
  claim if result is some(number) { is_its_choice(before, db, id, number, today) }

  order = db.orders.get(id) else panic("orders are never removed")
  prove every number: PanelNumber { agrees(before, db, id, number, today) }

  best = try best_free_panel(db, order.size, order.recipe, today)
  own = work_left(db, order, today) else return best.number
  is_kept = before.orders.get(id)?.status == order.status
  is_better = if is_kept { best.days_left < own.days_left } else { best < own }
  if is_better { best.number } else { none }
}

// Returns none if the order has no panel in the studio.
pub fn work_left(db: State, order: Order, today: Date) -> Match? {
  claim (result is not none) == (order.status is :matched(_))
  claim if result is some(left) {
    order.status == :matched(left.number)
      and db.panels.row(left.number) is some(panel)
      and terms.begins(panel, order.recipe)
      and (left.days_left, left.coats_left, left.number)
        == terms.rank(db.kinds, db.calendar, left.number, panel, order.recipe, today)
  }

  :matched(number) = order.status else return none
  panel = db.panels.get(number) else panic("panels are never removed")
  asked = wanted(db, order.size, order.recipe)
  matching.measure(number, panel, asked, db.calendar, today) else panic("an order's panel fits it")
}

// The panel has all of its coats, and is dry. It may still have days left, until the studio opens.
pub fn is_done(db: State, left: Match, today: Date) -> Bool {
  left.coats_left == 0 and db.panels.get(left.number)?.days_until_dry(today) == 0
}

// Gives the order this free panel, and frees the one that it had.
fn move_order(edit db: State, id: OrderId, number: PanelNumber) {
  proved require db.panels.row(number)?.status == :free and db.orders.row(id)?.is_open() == true
  claim is_move(old db, db, id, number)
  claim has_as_many_open(old db, db)

  var order = db.orders.get(id) else panic("orders are never removed")
  var panel = db.panels.get(number) else panic("it was just found")
  if order.status is :matched(left) {
    var its_panel = db.panels.get(left) else panic("panels are never removed")
    if its_panel.status != :reserved(id) { panic("an order's panel names it") }
    its_panel.status = :free
    db.panels.put(left, its_panel)
  }

  panel.status = :reserved(id)
  order.status = :matched(number)
  db.panels.put(number, panel)
  db.orders.put(id, order)
}

// Waiting orders may be matched, and displaced ones moved to sooner panels. Nothing else changes,
// apart from whom those panels serve.
spec fn only_matches(before: State, after: State, displaced: [OrderId], today: Date) -> Bool {
  identical(after, State { ..before, panels: after.panels, orders: after.orders })
    and every number: PanelNumber {
      identical(after.panels.row(number), before.panels.row(number))
        or (before.panels.row(number) is some(was)
          and after.panels.row(number) is some(now)
          and may_change_hands(was, displaced)
          and now.is_in_studio()
          and identical(now, Panel { ..was, status: now.status }))
    }
    and every id: OrderId {
      identical(after.orders.row(id), before.orders.row(id))
        or (before.orders.row(id) is some(was)
          and after.orders.row(id) is some(now)
          and now.status is :matched(number)
          and identical(now, Order { ..was, status: now.status })
          and before.panels.row(number) is some(panel)
          and may_change_hands(panel, displaced)
          and panel.size == was.size
          and terms.begins(panel, was.recipe)
          and (was.status is :waiting
            or (was.status is :matched(left)
              and displaced.has(id)
              and turns.is_sooner(before, was, number, left, today))))
    }
}

spec fn may_change_hands(panel: Panel, displaced: [OrderId]) -> Bool {
  panel.status is :free or (panel.status is :reserved(id) and displaced.has(id))
}

spec fn has_as_many_open(before: State, after: State) -> Bool {
  every student_id: Text {
    after.orders.rows_with(it => it.open_for, student_id).size()
      == before.orders.rows_with(it => it.open_for, student_id).size()
  }
}

// Frees the panel, and leaves its order waiting, if it has one.
pub fn release(edit db: State, number: PanelNumber) {
  var panel = db.panels.get(number) else return
  :reserved(id) = copy panel.status else return
  var order = db.orders.get(id) else panic("orders are never removed")
  panel.status = :free
  order.status = :waiting
  db.panels.put(number, panel)
  db.orders.put(id, order)
}
