// Placing orders, following them, changing their finishes and canceling them.
import calls { Seen }
import time { Date }
import server/backend { Now, Staff, Tx, User }
import server/private_rows { Private }
import ../share/panel_size { PanelSize }
import ./access
import ./dates
import ./finishes { FinishChoice }
import ./ledger { Note, Order, OrderId, max_open_orders }
import ./matching
import ./progress { OrderSummary }
import ./reservations
import ./roles { Role }
import ./stages { Stage }
import ./state { State }
import ./stock { PanelNumber }
import ./terms
import ./turns

// allow(mass-assignment): The size has to be one of those that are offered.
export mutation place(
  user: User,
  edit db: State,
  edit tx: Tx,
  size: PanelSize,
  seen: Seen<FinishChoice>,
  needed_by: Date?,
  note: Note,
) -> OrderId {
  // The order that's saved is the one that was asked for.
  claim if succeeds {
    db.orders.row(result) is some(order)
      and order.student_id == user.id
      and order.size == size
      and (old db).finishes.row(seen.value.id)?.recipe == order.recipe
      and order.is_open()
  }

  today = dates.today(tx.now)
  finish = finishes.chosen(db, seen)
  if not db.sizes.has(size) {
    fail calls.invalid("The studio no longer offers {size.label()}.")
  }

  if needed_by is some(day) and day < today {
    fail calls.invalid("That day has already passed.", field: "needed_by")
  }

  if not access.may_place_order(db, user) {
    fail calls.invalid(
      "You already have {max_open_orders} open orders. Collect or cancel one first."
    )
  }

  id = tx.new_id()
  db.orders.insert(id, Order {
    student_id: user.id,
    size,
    finish_name: finish.name,
    recipe: finish.recipe,
    placed_on: today,
    needed_by,
  })

  db.notes.insert(id, Private(user.id, note))
  reservations.match_waiting(edit db, today)
  id
}

// What someone goes by when they change an order's finish. Its work may move on meanwhile.
pub data OrderedFinish { order_id: OrderId, name: Text, recipe: List<Text> }

fn finish_of(id: OrderId, order: Order) -> OrderedFinish {
  OrderedFinish { order_id: id, name: order.finish_name, recipe: order.recipe }
}

// The order keeps its id, which is its place in line, and any panel that it has.
export mutation change_finish(
  user: User,
  edit db: State,
  edit tx: Tx,
  seen: Seen<OrderedFinish>,
  choice: Seen<FinishChoice>,
) {
  claim if (old db).is_valid() {
    succeeds == may_change(old db, user, seen.value, choice.value)
  }

  // It's the same order, with the finish that was asked for, and with any panel that it had.
  claim if succeeds {
    (old db).orders.row(seen.value.order_id) is some(was)
      and db.orders.row(seen.value.order_id) is some(now)
      and now.finish_name == choice.value.name
      and now.recipe == choice.value.recipe
      and identical(now, Order {
        ..was,
        finish_name: now.finish_name,
        recipe: now.recipe,
        status: now.status,
      })
      and (now.status == was.status or (was.status is :waiting and now.status is :matched(_)))
  }

  // Nobody else's order is any different for it.
  claim if succeeds and turns.nobody_waits_needlessly(old db) {
    every other: OrderId {
      other == seen.value.order_id or identical(db.orders.row(other), (old db).orders.row(other))
    }
  }

  id = seen.value.order_id
  var order = access.find_order(db, user, id)
  check_open(order)
  seen.check_unchanged(
    finish_of(id, order),
    message: "This order's finish has changed since you saw it. Check it, and try again.",
  )

  finish = finishes.chosen(db, choice)
  if order.status is :matched(number) {
    panel = db.panels.get(number) else panic("panels are never removed")
    if not matching.fits(panel, order.size, finish.recipe) {
      fail calls.invalid(
        "{finish.name} doesn't begin with the coats that are already on panel {number}."
      )
    }
  }

  order.finish_name = finish.name
  order.recipe = finish.recipe
  db.orders.put(id, order)
  reservations.match_waiting(edit db, dates.today(tx.now))
}

// The order is theirs to change, both finishes are as they saw them, and any panel can go on.
spec fn may_change(db: State, user: User, seen: OrderedFinish, choice: FinishChoice) -> Bool {
  (some(order), some(finish)) =
    (db.orders.row(seen.order_id), db.finishes.row(choice.id)) else return false
  can_go_on = match order.status {
    :waiting => true
    :matched(number) => db.panels.row(number) is some(panel) and terms.begins(panel, finish.recipe)
    :collected(_, _) | :canceled(_) => false
  }

  can_go_on
    and (order.student_id == user.id or user.role >= Role.assistant.rank())
    and seen.name == order.finish_name
    and seen.recipe == order.recipe
    and choice.name == finish.name
    and choice.recipe == finish.recipe
}

fn check_open(order: Order, if_canceled: Str = "That order has already been canceled.") {
  match order.status {
    :waiting | :matched(_) => {}
    :collected(_, _) => fail calls.invalid("That panel has already been collected.")
    :canceled(_) => fail calls.invalid(if_canceled)
  }
}

// An order can be canceled at any stage, so it doesn't matter if it has moved on since it was seen.
export mutation cancel(user: User, edit db: State, edit tx: Tx, id: OrderId) {
  claim succeeds
    == ((old db).orders.row(id) is some(was)
      and was.status is :waiting | :matched(_)
      and (was.student_id == user.id or user.role >= Role.assistant.rank()))
  claim if succeeds { db.orders.row(id)?.status is some(:canceled(_)) }

  today = dates.today(tx.now)
  var order = access.find_order(db, user, id)
  check_open(order)
  if order.status is :matched(number) { reservations.release(edit db, number) }
  order.status = :canceled(today)
  db.orders.put(id, order)
  reservations.match_waiting(edit db, today)
}

// `number` is the panel that the assistant has in their hand.
export mutation hand_over(_: Staff, edit db: State, edit tx: Tx, id: OrderId, number: PanelNumber) {
  claim if (old db).is_valid() {
    succeeds
      == ((old db).orders.row(id) is some(was)
        and was.status == :matched(number)
        and (old db).panels.row(number) is some(its_panel)
        and its_panel.coats.size == was.recipe.size
        and terms.wet_days(its_panel, dates.today(tx.now)) == 0)
  }

  claim if succeeds {
    db.orders.row(id)?.status == :collected(number, dates.today(tx.now))
  }

  today = dates.today(tx.now)
  var order = db.orders.get(id) else fail calls.not_found("There's no such order.")
  check_open(order, if_canceled: "That order has been canceled.")
  if order.status != :matched(number) {
    fail calls.invalid("That order no longer has panel {number}.")
  }

  left = reservations.work_left(db, order, today) else panic("the order has a panel")
  if not reservations.is_done(db, left, today) {
    fail calls.invalid("Panel {number} isn't ready yet.")
  }

  var panel = db.panels.get(number) else panic("panels are never removed")
  panel.status = :collected(id)
  order.status = :collected(number, today)
  db.panels.put(number, panel)
  db.orders.put(id, order)
}

pub data OrderDetails {
  summary: OrderSummary,
  finish: OrderedFinish,
  note: Text,
  stages: List<Stage>,
  today: Date,
}

export query one(user: User, db: State, now: Now, id: OrderId) -> OrderDetails {
  today = dates.today(now)
  order = access.find_order(db, user, id)
  OrderDetails {
    summary: progress.summary(db, id, order, today),
    finish: finish_of(id, order),
    note: access.read_note(db, user, id) else "",
    stages: progress.stages_of(db, order, today),
    today,
  }
}

pub data OrderList { orders: List<OrderSummary>, today: Date }

// Open orders come oldest first, which is their place in line, and closed ones newest first.
export query list(user: User, db: State, now: Now, is_open: Bool) -> OrderList {
  claim if succeeds and user.role < Role.assistant.rank() {
    every it in result.orders {
      db.orders.row(it.id)?.student_id == user.id and it.student == (db.names.row(user.id) else "")
    }
  }

  today = dates.today(now)
  var orders = access.list_orders(db, user, is_open)
    .map(((id, order)) => progress.summary(db, id, order, today))
  if not is_open { orders.reverse() }
  OrderList { orders, today }
}
