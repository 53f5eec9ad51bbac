// Ties orders to panels, and unties them. A mutation that leaves an order waiting, or changes which
// panels are free, ends with `match_waiting`.
import time { Date }
import ../share/panel_size { PanelSize }
import ./ledger { OrderId }
import ./matching { Match, Wanted }
import ./recipes { KindId }
import ./state { State }
import ./stock { PanelNumber }

pub fn wanted(db: State, size: PanelSize, recipe: [KindId]) -> Wanted {
  drying_days =
    recipe.map(id => db.kinds.get(id)?.drying_days else panic("kinds are never removed"))
  Wanted { size, recipe, drying_days }
}

pub fn best_free_panel(db: State, size: PanelSize, recipe: [KindId], today: Date) -> Match? {
  free = db.panels.all_with_key(it => it.free, size).to_list()
  matching.soonest(free, wanted(db, size, recipe), today)
}

// The oldest order chooses first.
pub fn match_waiting(edit db: State, today: Date) {
  for id in db.orders.all_with_key(it => it.is_open, true).keys() {
    match_order(edit db, id, today)
  }
}

fn match_order(edit db: State, id: OrderId, today: Date) {
  var order = db.orders.get(id) else return
  if order.status is not :waiting { return }
  best = best_free_panel(db, order.size, order.recipe, today) else return
  var panel = db.panels.get(best.number) else panic("it was just found")
  panel.status = :reserved(id)
  order.status = :matched(best.number)
  db.panels.put(best.number, panel)
  db.orders.put(id, order)
}

// Frees the panel, and leaves its order waiting, if it has one.
pub fn release(edit db: State, number: PanelNumber) {
  var panel = db.panels.get(number) else return
  :reserved(id) = copy panel.status else return
  var order = db.orders.get(id) else panic("orders are never removed")
  panel.status = :free
  order.status = :waiting
  db.panels.put(number, panel)
  db.orders.put(id, order)
}
