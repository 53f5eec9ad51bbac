// Recording the coats that go on panels.
import calls { Seen }
import time { Date }
import server/backend { Staff, Tx }
import ./calendar
import ./kinds
import ./matching
import ./panels { SeenPanel }
import ./recipes { KindId }
import ./reservations
import ./state { State }
import ./stock { Coat, Panel }

// `applied_on` is none for today. If the wrong coat has gone on an ordered panel, it still has to
// be recorded, and `releases_order` confirms that the order will need another panel.
export mutation record(
  _: Staff,
  edit db: State,
  edit tx: Tx,
  seen: Seen<SeenPanel>,
  kind_id: KindId,
  applied_on: Date?,
  releases_order: Bool = false,
) {
  today = calendar.today(tx.now)
  var panel = panels.to_work_on(db, seen)
  day = applied_on else today
  check_day(panel, day, today)
  panel.coats.push(Coat {
    kind_id,
    applied_on: day,
    drying_days: kinds.find(db, kind_id).drying_days,
    recorded_on: today,
    recorded_by: tx.user_id,
  })

  number = seen.value.number
  is_astray = not fits_its_order(db, panel)
  if is_astray and not releases_order {
    fail calls.invalid("The order for panel {number} doesn't call for that coat.")
  }

  db.panels.put(number, panel)
  if is_astray { reservations.release(edit db, number) }
  reservations.match_waiting(edit db, today)
}

// True of a panel that has no order.
fn fits_its_order(db: State, panel: Panel) -> Bool {
  :reserved(id) = panel.status else return true
  order = db.orders.get(id) else panic("orders are never removed")
  matching.fits(panel, order.size, order.recipe)
}

fn check_day(panel: Panel, day: Date, today: Date) {
  // The rules would all hold if every coat were refused, so this says just when one is accepted.
  claim succeeds == (panel.added_on <= day <= today and panel.days_until_dry(day) == 0)

  if day > today { fail refusal("That day hasn't come yet.") }
  if day < panel.added_on {
    fail refusal("The panel only came to the studio on {calendar.in_words(panel.added_on)}.")
  }

  wait = panel.days_until_dry(day)
  if wait > 0 {
    fail refusal("The last coat isn't dry until {calendar.in_words(calendar.after(day, wait))}.")
  }
}

fn refusal(why: Str) -> calls.CallError { calls.invalid(why, field: "applied_on") }

// For a coat that was recorded by mistake.
export mutation take_back(_: Staff, edit db: State, edit tx: Tx, seen: Seen<SeenPanel>) {
  today = calendar.today(tx.now)
  var panel = panels.to_work_on(db, seen)
  coat = panel.coats.pop() else fail calls.invalid("That panel has no coats.")
  if coat.recorded_on != today {
    fail calls.invalid("A coat can only be taken back on the day that it was recorded.")
  }

  db.panels.put(seen.value.number, panel)
  reservations.match_waiting(edit db, today)
}
