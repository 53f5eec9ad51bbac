// Proves that the queries about orders and panels that a student may call tell them nothing of who
// else has ordered, or what they wrote. Nothing calls this code.
import calls { CallError }
import error
import server/backend { Now, User }
import server/private_rows { Private }
import ./ledger { Note, Order, OrderId }
import ./orders { OrderDetails, OrderList }
import ./quotes { Quotes }
import ./roles { Role }
import ./state { State }

// Add a case for each new query that a student may call, if it reads orders or notes.
pub type Query = one(OrderId) | list(is_open: Bool) | quotes

type Reply =
  | one(OrderDetails)
  | list(OrderList)
  | quotes(Quotes)
  | refused(CallError)
  | failed(error.Error)

fn reply_to(user: User, db: State, now: Now, query: Query) -> Reply {
  match query {
    :one(id) => Reply.one(orders.one(user, db, now, id))
    :list(is_open) => Reply.list(orders.list(user, db, now, is_open))
    :quotes => Reply.quotes(quotes.list(user, db, now))
  } catch failure {
    match failure {
      CallError(refusal) => :refused(refusal)
      error.Error(fault) => :failed(fault)
    }
  }
}

// Someone else's order could have any other note, and no reply or refusal would differ.
pub fn hides_notes(
  edit db: State,
  user: User,
  now: Now,
  query: Query,
  id: OrderId,
  note: Private<Note>,
) -> ProofOnly<Bool> fails nothing {
  claim result

  order = db.orders.get(id) else return proof_only(true)
  if user.role >= Role.assistant.rank() or order.student_id == user.id { return proof_only(true) }

  before = reply_to(user, db, now, query)
  db.notes.put(id, note)
  after = reply_to(user, db, now, query)
  proof_only(identical(before, after))
}

// Nor would one if it were a third person's order, or another order altogether. A proof can't tell
// that an index gives the same rows afterward, so `orders.list` has a claim of its own instead.
pub fn hides_orders(
  edit db: State,
  user: User,
  now: Now,
  query: Query,
  id: OrderId,
  other: Order,
) -> ProofOnly<Bool> fails nothing {
  claim result

  if user.role >= Role.assistant.rank() or query is :list(_) { return proof_only(true) }
  if db.orders.get(id)?.student_id == user.id or other.student_id == user.id {
    return proof_only(true)
  }

  before = reply_to(user, db, now, query)
  db.orders.put(id, other)
  after = reply_to(user, db, now, query)
  proof_only(identical(before, after))
}
