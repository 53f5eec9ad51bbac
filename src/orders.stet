// Placing orders, following them and canceling them.
import calls { Seen }
import time { Date }
import server/backend { Now, Tx, User }
import server/private_rows { Private }
import ../share/panel_size { PanelSize }
import ./access
import ./calendar
import ./finishes { FinishChoice }
import ./ledger { Note, Order, OrderId }
import ./progress { ShownOrder }
import ./reservations
import ./state { State }

// allow(mass-assignment): The size has to be one of those that are offered.
export mutation place(
  user: User,
  edit db: State,
  edit tx: Tx,
  size: PanelSize,
  seen: Seen<FinishChoice>,
  needed_by: Date?,
  note: Note,
) -> OrderId {
  today = calendar.today(tx.now)
  finish = finishes.chosen(db, seen)
  if not db.sizes.has(size) {
    fail calls.invalid("The studio no longer offers {size.label()}.")
  }

  if needed_by is some(day) and day < today {
    fail calls.invalid("That day has already passed.", field: "needed_by")
  }

  id = tx.new_id()
  db.orders.insert(id, Order {
    student_id: user.id,
    size,
    finish_name: finish.name,
    recipe: finish.recipe,
    placed_on: today,
    needed_by,
  })

  db.notes.insert(id, Private(user.id, note))
  reservations.match_waiting(edit db, today)
  id
}

// An order can be canceled at any stage, so it doesn't matter if it has moved on since it was seen.
export mutation cancel(user: User, edit db: State, edit tx: Tx, id: OrderId) {
  today = calendar.today(tx.now)
  var order = access.order(db, user, id)
  match order.status {
    :waiting => {}
    :matched(number) => reservations.release(edit db, number)
    :canceled(_) => fail calls.invalid("That order has already been canceled.")
  }

  order.status = :canceled(today)
  db.orders.put(id, order)
  reservations.match_waiting(edit db, today)
}

export query one(user: User, db: State, now: Now, id: OrderId) -> ShownOrder {
  progress.shown_order(db, user, id, calendar.today(now))
}
