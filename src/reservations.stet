// Ties orders to panels, and unties them. A mutation that leaves an order waiting, or changes which
// panels are free, ends with `match_waiting`.
import time { Date }
import ../share/panel_size { PanelSize }
import ./ledger { Order, OrderId }
import ./matching { Match, Wanted }
import ./recipes { KindId }
import ./state { State }
import ./stock { Panel, PanelNumber }
import ./terms
import ./turns

pub fn wanted(db: State, size: PanelSize, recipe: [KindId]) -> Wanted {
  claim result.size == size and result.recipe == recipe
  claim every i, id in recipe { db.kinds.row(id)?.drying_days == result.drying_days[i] }

  drying_days =
    recipe.map(id => db.kinds.get(id)?.drying_days else panic("kinds are never removed"))
  Wanted { size, recipe, drying_days }
}

pub fn best_free_panel(db: State, size: PanelSize, recipe: [KindId], today: Date) -> Match? {
  claim if result is some(best) {
    db.panels.row(best.number) is some(panel)
      and terms.is_on_offer(panel, size, recipe)
      and (best.days_left, best.coats_left, best.number)
        == terms.rank(db.kinds, best.number, panel, recipe, today)
  }

  // No free panel that fits is passed over, or would be a better choice.
  claim every number: PanelNumber {
    if db.panels.row(number) is some(panel) and terms.is_on_offer(panel, size, recipe) {
      result is some(best)
        and (best.days_left, best.coats_left, best.number)
          <= terms.rank(db.kinds, number, panel, recipe, today)
    }
  }

  free = db.panels.all_with_key(it => it.free, size).to_list()
  asked = wanted(db, size, recipe)
  found = matching.soonest(free, asked, today)
  prove every entry in free {
    if terms.is_on_offer(entry.1, size, recipe) {
      matching.measure(entry.0, entry.1, asked, today) is some(other)
        and (other.days_left, other.coats_left, other.number)
          == terms.rank(db.kinds, entry.0, entry.1, recipe, today)
    }
  }

  found
}

// The oldest order chooses first. The `displaced` orders take their turns among those that wait,
// even if they have panels.
pub fn match_waiting(edit db: State, today: Date, displaced: [OrderId] = []) {
  claim only_matches(old db, db, displaced, today)
  claim if (old db).is_valid() { db.is_valid() }
  claim turns.all_had_their_turn(old db, db, today)
  claim every id in displaced { turns.missed_nothing_sooner(old db, db, id, today) }
  claim turns.nobody_waits_needlessly(db)
  claim has_as_many_open(old db, db)

  before = copy db
  queue = db.orders
    .all_with_key(it => it.is_open, true)
    .keys()
    .filter(id => db.orders.get(id)?.status == :waiting or displaced.has(id))

  var turn = 0
  while turn < queue.size {
    id = queue[turn]
    turn += 1
    number = better_panel(before, db, id, today) else continue

    // The panel that it leaves is offered to the whole queue, since it may suit an older order.
    if db.orders.get(id)?.status is some(:matched(left)) {
      release(edit db, left)
      turn = 0
    }

    reserve(edit db, number, id)
  }
}

// Returns the best free panel, if the order would rather have that than what it has. It only gives
// up the panel that it had `before` for an earlier day. One that it has picked since isn't final.
fn better_panel(before: State, db: State, id: OrderId, today: Date) -> PanelNumber? {
  order = db.orders.get(id) else panic("orders are never removed")
  best = try best_free_panel(db, order.size, order.recipe, today)
  own = work_left(db, order, today) else return best.number
  is_kept = before.orders.get(id)?.status == order.status
  is_better = if is_kept { best.days_left < own.days_left } else { best < own }
  if is_better { best.number } else { none }
}

// Returns none if the order has no panel in the studio.
pub fn work_left(db: State, order: Order, today: Date) -> Match? {
  :matched(number) = order.status else return none
  panel = db.panels.get(number) else panic("panels are never removed")
  asked = wanted(db, order.size, order.recipe)
  matching.measure(number, panel, asked, today) else panic("an order's panel fits it")
}

fn reserve(edit db: State, number: PanelNumber, id: OrderId) {
  var panel = db.panels.get(number) else panic("panels are never removed")
  var order = db.orders.get(id) else panic("orders are never removed")
  panel.status = :reserved(id)
  order.status = :matched(number)
  db.panels.put(number, panel)
  db.orders.put(id, order)
}

// Waiting orders may be matched, and displaced ones moved to sooner panels. Nothing else changes,
// apart from whom those panels serve.
spec fn only_matches(before: State, after: State, displaced: [OrderId], today: Date) -> Bool {
  identical(after, State { ..before, panels: after.panels, orders: after.orders })
    and every number: PanelNumber {
      identical(after.panels.row(number), before.panels.row(number))
        or (before.panels.row(number) is some(was)
          and after.panels.row(number) is some(now)
          and (was.status is :free or (was.status is :reserved(id) and displaced.has(id)))
          and now.is_in_studio()
          and identical(now, Panel { ..was, status: now.status }))
    }
    and every id: OrderId {
      identical(after.orders.row(id), before.orders.row(id))
        or (before.orders.row(id) is some(was)
          and after.orders.row(id) is some(now)
          and now.status is :matched(number)
          and identical(now, Order { ..was, status: now.status })
          and (was.status is :waiting
            or (was.status is :matched(left)
              and displaced.has(id)
              and turns.is_sooner(before, was, number, left, today))))
    }
}

spec fn has_as_many_open(before: State, after: State) -> Bool {
  every student_id: Text {
    after.orders.rows_with(it => it.open_for, student_id).size()
      == before.orders.rows_with(it => it.open_for, student_id).size()
  }
}

// Frees the panel, and leaves its order waiting, if it has one.
pub fn release(edit db: State, number: PanelNumber) {
  var panel = db.panels.get(number) else return
  :reserved(id) = copy panel.status else return
  var order = db.orders.get(id) else panic("orders are never removed")
  panel.status = :free
  order.status = :waiting
  db.panels.put(number, panel)
  db.orders.put(id, order)
}
