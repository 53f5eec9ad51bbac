// Ties orders to panels, and unties them. A mutation that leaves an order waiting, or changes which
// panels are free, ends with `match_waiting`.
import time { Date }
import ../share/panel_size { PanelSize }
import ./ledger { Order, OrderId }
import ./matching { Match, Wanted }
import ./recipes { KindId }
import ./state { State }
import ./stock { Panel, PanelNumber }
import ./terms
import ./turns

pub fn wanted(db: State, size: PanelSize, recipe: [KindId]) -> Wanted {
  claim result.size == size and result.recipe == recipe
  claim every i, id in recipe { db.kinds.row(id)?.drying_days == result.drying_days[i] }

  drying_days =
    recipe.map(id => db.kinds.get(id)?.drying_days else panic("kinds are never removed"))
  Wanted { size, recipe, drying_days }
}

pub fn best_free_panel(db: State, size: PanelSize, recipe: [KindId], today: Date) -> Match? {
  claim if result is some(best) {
    db.panels.row(best.number) is some(panel)
      and terms.is_on_offer(panel, size, recipe)
      and (best.days_left, best.coats_left, best.number)
        == terms.rank(db.kinds, best.number, panel, recipe, today)
  }

  // No free panel that fits is passed over, or would be a better choice.
  claim every number: PanelNumber {
    if db.panels.row(number) is some(panel) and terms.is_on_offer(panel, size, recipe) {
      result is some(best)
        and (best.days_left, best.coats_left, best.number)
          <= terms.rank(db.kinds, number, panel, recipe, today)
    }
  }

  free = db.panels.all_with_key(it => it.free, size).to_list()
  asked = wanted(db, size, recipe)
  found = matching.soonest(free, asked, today)
  prove every entry in free {
    if terms.is_on_offer(entry.1, size, recipe) {
      matching.measure(entry.0, entry.1, asked, today) is some(other)
        and (other.days_left, other.coats_left, other.number)
          == terms.rank(db.kinds, entry.0, entry.1, recipe, today)
    }
  }

  found
}

// The oldest order chooses first.
pub fn match_waiting(edit db: State, today: Date) {
  claim only_matches(old db, db)
  claim if (old db).is_valid() { db.is_valid() }
  claim turns.all_had_their_turn(old db, db, today)
  claim turns.nobody_waits_needlessly(db)
  claim has_as_many_open(old db, db)

  queue = db.orders.all_with_key(it => it.is_open, true).keys()
  prove every i in 0..queue.size {
    every j in 0..i { queue[j] < queue[i] }
  }

  for done, id in queue {
    invariant only_matches(old db, db)
    invariant has_as_many_open(old db, db)
    invariant every i in 0..done { turns.had_its_turn(old db, db, queue[i], today) }
    invariant every i in done..queue.size {
      identical(db.orders.row(queue[i]), (old db).orders.row(queue[i]))
    }

    invariant every number: PanelNumber {
      if db.panels.row(number)?.status is some(:reserved(taker))
          and (old db).panels.row(number)?.status == :free {
        every i in done..queue.size { taker < queue[i] }
      }
    }

    match_order(edit db, id, today)
  }
}

fn match_order(edit db: State, id: OrderId, today: Date) {
  claim only_matches(old db, db)
  claim if (old db).is_valid() { db.is_valid() }
  claim db.orders.differs_only_at((old db).orders, id)
  claim every number: PanelNumber {
    identical(db.panels.row(number), (old db).panels.row(number))
      or db.panels.row(number)?.status == :reserved(id)
  }

  claim turns.had_its_turn(old db, db, id, today)
  claim has_as_many_open(old db, db)

  var order = db.orders.get(id) else return
  if order.status is not :waiting { return }
  best = best_free_panel(db, order.size, order.recipe, today) else return
  var panel = db.panels.get(best.number) else panic("it was just found")
  panel.status = :reserved(id)
  order.status = :matched(best.number)
  db.panels.put(best.number, panel)
  db.orders.put(id, order)
}

// Free panels may be reserved and waiting orders matched, and nothing else changes.
spec fn only_matches(before: State, after: State) -> Bool {
  identical(after, State { ..before, panels: after.panels, orders: after.orders })
    and every number: PanelNumber {
      identical(after.panels.row(number), before.panels.row(number))
        or (before.panels.row(number) is some(was)
          and after.panels.row(number) is some(now)
          and was.status is :free
          and now.status is :reserved(_)
          and identical(now, Panel { ..was, status: now.status }))
    }
    and every id: OrderId {
      identical(after.orders.row(id), before.orders.row(id))
        or (before.orders.row(id) is some(was)
          and after.orders.row(id) is some(now)
          and was.status is :waiting
          and now.status is :matched(_)
          and identical(now, Order { ..was, status: now.status }))
    }
}

spec fn has_as_many_open(before: State, after: State) -> Bool {
  every student_id: Text {
    after.orders.rows_with(it => it.open_for, student_id).size()
      == before.orders.rows_with(it => it.open_for, student_id).size()
  }
}

// Frees the panel, and leaves its order waiting, if it has one.
pub fn release(edit db: State, number: PanelNumber) {
  var panel = db.panels.get(number) else return
  :reserved(id) = copy panel.status else return
  var order = db.orders.get(id) else panic("orders are never removed")
  panel.status = :free
  order.status = :waiting
  db.panels.put(number, panel)
  db.orders.put(id, order)
}
