// Reading and changing the studio's calendar.
import calls { Seen }
import time { Date }
import server/backend { Now, Staff, Tx, User }
import ../share/panel_size { PanelSize }
import ./calendar
import ./ledger { OrderId }
import ./progress
import ./recipes { Name }
import ./schedule { Calendar, Closure, Weekdays, max_closures }
import ./state { State }

const max_days_ahead = 730

pub data ListedClosure { key id: Text, name: Text, first: Date, last: Date }

pub data OpenDays { weekdays: Weekdays, closures: List<ListedClosure>, today: Date }

export query list(_user: User, db: State, now: Now) -> OpenDays {
  today = calendar.today(now)
  closures = db.calendar.closures_from(today)
    .map(it => ListedClosure { id: it.id, name: it.name, first: it.first, last: it.last })
  OpenDays { weekdays: db.calendar.weekdays, closures, today }
}

pub data LateOrder { key id: OrderId, student: Text, finish_name: Text, size: PanelSize }

export mutation set_weekdays(
  _: Staff,
  edit db: State,
  edit tx: Tx,
  seen: Seen<Weekdays>,
  weekdays: Weekdays,
) -> List<LateOrder> {
  seen.check_unchanged(
    db.calendar.weekdays,
    message: "The open weekdays have changed since you saw them. Check them, and try again.",
  )
  save(edit db, Calendar { ..db.calendar, weekdays: weekdays.sorted() }, calendar.today(tx.now))
}

export mutation add_closure(
  _: Staff,
  edit db: State,
  edit tx: Tx,
  name: Name,
  first: Date,
  last: Date,
) -> List<LateOrder> {
  today = calendar.today(tx.now)
  if last < first { fail bad_last_day("The last day can't be before the first.") }
  if last < today { fail bad_last_day("That day has already passed.") }
  if time.days_between(today, last) > max_days_ahead {
    fail bad_last_day("The last day can't be more than {max_days_ahead} days ahead.")
  }

  // Those that have ended no longer affect any date, so they're dropped.
  var closures = db.calendar.closures_from(today)
  if closures.size >= max_closures {
    fail calls.invalid("There are already {max_closures} closures. Remove one first.")
  }

  closures.push(Closure { id: tx.new_id(), name, first, last })
  closures.sort_by(it => it.first.day_number())
  save(edit db, Calendar { ..db.calendar, closures }, today)
}

fn bad_last_day(why: Str) -> calls.CallError { calls.invalid(why, field: "last") }

// A closure never changes, so its id says all that the assistant saw. Opening a day makes no order
// late.
export mutation remove_closure(_: Staff, edit db: State, id: Text) {
  db.calendar = Calendar { ..db.calendar, closures: db.calendar.closures.filter(it => it.id != id) }
}

// Returns the orders that weren't late and now are, oldest first.
fn save(edit db: State, changed: Calendar, today: Date) -> List<LateOrder> {
  open_orders = db.orders.all_with_key(it => it.is_open, true).to_list()
  in_time = open_orders.filter(((id, order)) => not progress.summary(db, id, order, today).is_late)
  db.calendar = changed
  in_time
    .map(((id, order)) => progress.summary(db, id, order, today))
    .filter(it => it.is_late)
    .map(it => LateOrder {
      id: it.id,
      student: it.student,
      finish_name: it.finish_name,
      size: it.size,
    })
}
