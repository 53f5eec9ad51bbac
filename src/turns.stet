// What it means for orders to be matched fairly. guards.stet proves it of every mutation.
import time { Date }
import ./ledger { Order, OrderId }
import ./state { State }
import ./stock { PanelNumber }
import ./terms

pub spec fn nobody_waits_needlessly(db: State) -> Bool {
  every id: OrderId {
    every number: PanelNumber {
      if db.orders.row(id) is some(order)
          and order.status is :waiting
          and db.panels.row(number) is some(panel) {
        not terms.is_on_offer(panel, order.size, order.recipe)
      }
    }
  }
}

pub spec fn all_had_their_turn(before: State, after: State, today: Date) -> Bool {
  every id: OrderId { had_its_turn(before, after, id, today) }
}

// If an order could have had a panel in this change, it got one that's at least as good.
pub spec fn had_its_turn(before: State, after: State, id: OrderId, today: Date) -> Bool {
  order = after.orders.row(id) else return true
  every number: PanelNumber {
    if could_have_had(before, after, id, number) and after.panels.row(number) is some(other) {
      order.status is :matched(chosen)
        and after.panels.row(chosen) is some(panel)
        and terms.begins(panel, order.recipe)
        and terms.rank(after.kinds, after.calendar, chosen, panel, order.recipe, today)
          <= terms.rank(after.kinds, after.calendar, number, other, order.recipe, today)
    }
  }
}

// The order is waiting or has just been matched, and the panel fits it and was there for it.
spec fn could_have_had(before: State, after: State, id: OrderId, number: PanelNumber) -> Bool {
  order = after.orders.row(id) else return false
  panel = after.panels.row(number) else return false
  was_choosing = order.status is :waiting
    or (order.status is :matched(_) and before.orders.row(id)?.status != order.status)
  was_choosing
    and was_there(before, after, id, number)
    and panel.size == order.size
    and terms.begins(panel, order.recipe)
}

// The panel is free, or has just gone to an order that's later than this one.
spec fn was_there(before: State, after: State, id: OrderId, number: PanelNumber) -> Bool {
  panel = after.panels.row(number) else return false
  panel.status is :free
    or (panel.status is :reserved(taker)
      and taker > id
      and before.panels.row(number)?.status != panel.status)
}

// The panel has just lost the coat that displaced this order.
pub spec fn gave_back(before: State, after: State, number: PanelNumber, id: OrderId) -> Bool {
  (some(was), some(now)) = (before.panels.row(number), after.panels.row(number)) else return false
  was.is_in_studio() and now.coats.size < was.coats.size and was.coats.last()?.displaced == id
}

// If the order had a panel, it still has that one, or else a sooner one now that a coat which
// displaced it has gone.
pub spec fn stayed_or_moved_up(before: State, after: State, id: OrderId, today: Date) -> Bool {
  some(:matched(left)) = before.orders.row(id)?.status else return true
  order = after.orders.row(id) else return false
  :matched(own) = order.status else return false
  own == left
    or (is_sooner(after, order, own, left, today)
      and any number: PanelNumber { gave_back(before, after, number, id) })
}

// No panel that the order could have had in this change would be ready on an earlier day than its
// own.
pub spec fn missed_nothing_sooner(before: State, after: State, id: OrderId, today: Date) -> Bool {
  order = after.orders.row(id) else return true
  :matched(own) = order.status else return true
  every number: PanelNumber {
    if was_there(before, after, id, number) { not is_sooner(after, order, number, own, today) }
  }
}

// Both panels fit the order, and the first would be ready on an earlier day.
pub spec fn is_sooner(
  db: State,
  order: Order,
  number: PanelNumber,
  than: PanelNumber,
  today: Date,
) -> Bool {
  (some(panel), some(other)) = (db.panels.row(number), db.panels.row(than)) else return false
  panel.size == order.size
    and other.size == order.size
    and terms.begins(panel, order.recipe)
    and terms.begins(other, order.recipe)
    and terms.days_left(db.kinds, db.calendar, panel, order.recipe, today)
      < terms.days_left(db.kinds, db.calendar, other, order.recipe, today)
}
