// Who may see and do what. An export that's only for assistants takes `Staff`. The others get
// their rows from these functions, and don't test the user themselves.
import calls
import server/backend { User }
import server/private_rows
import ./ledger { Order, OrderId, max_open_orders }
import ./roles { Role }
import ./state { State }

pub fn is_assistant(user: User) -> Bool { user.role >= Role.assistant.rank() }

pub fn may_place_order(db: State, user: User) -> Bool {
  is_assistant(user) or db.orders.count_by(it => it.open_for, user.id) < max_open_orders
}

// Whoever may see an order may change or cancel it. Anyone else can't tell that it exists.
pub fn find_order(db: State, user: User, id: OrderId) -> Order {
  claim succeeds
    == (db.orders.row(id) is some(saved)
      and (saved.student_id == user.id or user.role >= Role.assistant.rank()))

  if db.orders.get(id) is some(found) and (found.student_id == user.id or is_assistant(user)) {
    return found
  }

  fail calls.not_found("There's no such order.")
}

// Returns the open orders that the user may see, or the closed ones, oldest first.
pub fn list_orders(db: State, user: User, is_open: Bool) -> List<(OrderId, Order)> {
  claim every entry in result {
    entry.1.student_id == user.id or user.role >= Role.assistant.rank()
  }

  if is_assistant(user) {
    return db.orders.all_with_key(it => it.is_open, is_open).to_list()
  }

  own = db.orders.all_with_key(it => it.student, user.id).to_list()
  own.filter(((_, it)) => it.is_open() == is_open)
}

pub fn read_note(db: State, user: User, id: OrderId) -> Text? {
  claim if result is not none {
    db.notes.row(id)?.owner == user.id or user.role >= Role.assistant.rank()
  }

  stored = try db.notes.get(id)
  reader = private_rows.read_as(if is_assistant(user) { stored.owner } else { user.id })
  Text(try stored.read(reader))
}
