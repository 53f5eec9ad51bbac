// The calls that read and change the studio's calendar, which is schedule.stet's `Calendar`.
import calls { Seen }
import time { Date }
import server/backend { Now, Staff, Tx, User }
import ../share/panel_size { PanelSize }
import ./dates
import ./ledger { OrderId }
import ./progress
import ./recipes { Name }
import ./schedule { Calendar, Closure, Weekdays, max_closures }
import ./state { State }
import ./terms

const max_days_ahead = 730

pub data ListedClosure { key id: Text, name: Text, first: Date, last: Date }

pub data OpenDays { weekdays: Weekdays, closures: List<ListedClosure>, today: Date }

export query list(_user: User, db: State, now: Now) -> OpenDays {
  today = dates.today(now)
  closures = db.calendar.closures_from(today)
    .map(it => ListedClosure { id: it.id, name: it.name, first: it.first, last: it.last })
  OpenDays { weekdays: db.calendar.weekdays, closures, today }
}

pub data LateOrder { key id: OrderId, student: Text, finish_name: Text, size: PanelSize }

export mutation set_weekdays(
  _: Staff,
  edit db: State,
  edit tx: Tx,
  seen: Seen<Weekdays>,
  weekdays: Weekdays,
) -> List<LateOrder> {
  claim succeeds == (seen.value == (old db).calendar.weekdays)
  claim if succeeds {
    names_the_newly_late(old db, db, result, dates.today(tx.now))
  }

  claim if succeeds {
    db.calendar.closures == (old db).calendar.closures
      and is_permutation(db.calendar.weekdays, weekdays)
  }

  seen.check_unchanged(
    db.calendar.weekdays,
    message: "The open weekdays have changed since you saw them. Check them, and try again.",
  )
  save(edit db, Calendar { ..db.calendar, weekdays: weekdays.sorted() }, dates.today(tx.now))
}

export mutation add_closure(
  _: Staff,
  edit db: State,
  edit tx: Tx,
  name: Name,
  first: Date,
  last: Date,
) -> List<LateOrder> {
  spec now = dates.today((old tx).now)
  claim succeeds == may_close((old db).calendar, first, last, now)
  claim if succeeds { names_the_newly_late(old db, db, result, now) }

  // From today on, just these days are newly closed, and none is newly open.
  claim if succeeds {
    every day: Int {
      if day >= now.day_number() {
        terms.is_open(db.calendar, day)
          == (terms.is_open((old db).calendar, day)
            and not (first.day_number() <= day <= last.day_number()))
      }
    }
  }

  today = dates.today(tx.now)
  if last < first { fail bad_last_day("The last day can't be before the first.") }
  if last < today { fail bad_last_day("That day has already passed.") }
  if time.days_between(today, last) > max_days_ahead {
    fail bad_last_day("The last day can't be more than {max_days_ahead} days ahead.")
  }

  // Those that have ended no longer affect any date, so they're dropped.
  var closures = db.calendar.closures_from(today)
  if closures.size >= max_closures {
    fail calls.invalid("There are already {max_closures} closures. Remove one first.")
  }

  closures.push(Closure { id: tx.new_id(), name, first, last })
  closures.sort_by(it => it.first.day_number())
  prove every it in db.calendar.closures {
    it.last.day_number() < today.day_number() or any kept in closures { identical(kept, it) }
  }

  // allow(slow-guard): Checking the closures' order is one pass over at most 100.
  save(edit db, Calendar { ..db.calendar, closures }, today)
}

fn bad_last_day(why: Str) -> calls.CallError { calls.invalid(why, field: "last") }

// A closure never changes, so its id says all that the assistant saw. Opening a day makes no order
// late.
export mutation remove_closure(_: Staff, edit db: State, id: Text) {
  // allow(slow-guard): Checking the closures' order is one pass over at most 100, as the filter is.
  db.calendar = Calendar { ..db.calendar, closures: db.calendar.closures.filter(it => it.id != id) }
}

// Returns the orders that weren't late and now are, oldest first.
fn save(edit db: State, changed: Calendar, today: Date) -> List<LateOrder> {
  claim identical(db, State { ..old db, calendar: changed })
  claim names_the_newly_late(old db, db, result, today)

  were_late = Set.of(late_orders(db, today).map(it => copy it.id))
  db.calendar = changed
  late_orders(db, today).filter(it => not were_late.has(it.id))
}

fn late_orders(db: State, today: Date) -> List<LateOrder> {
  claim every id: OrderId {
    (any it in result { it.id == id })
      == (db.orders.row(id) is some(order) and progress.is_late(db, order, today))
  }

  db.orders.all_with_key(it => it.is_open, true).to_list().filter_map(((id, order)) => {
    summary = progress.summary(db, id, order, today)
    if not summary.is_late { return none }
    some(LateOrder {
      id,
      student: summary.student,
      finish_name: order.finish_name,
      size: order.size,
    })
  })
}

// ## What the claims mean

spec fn may_close(saved: Calendar, first: Date, last: Date, today: Date) -> Bool {
  first <= last
    and 0 <= last.day_number() - today.day_number() <= 730
    and saved.closures.count(it => it.last >= today) < 100
}

spec fn names_the_newly_late(before: State, after: State, named: [LateOrder], today: Date) -> Bool {
  every id: OrderId {
    (any it in named { it.id == id })
      == (before.orders.row(id) is some(order)
        and not progress.is_late(before, order, today)
        and progress.is_late(after, order, today))
  }
}
