// Recording the coats that go on panels.
import calls { Seen }
import time { Date }
import server/backend { Staff, Tx }
import ./calendar
import ./kinds
import ./panels { SeenPanel }
import ./recipes { KindId }
import ./state { State }
import ./stock { Coat, Panel }

// `applied_on` is none for today.
export mutation record(
  _: Staff,
  edit db: State,
  edit tx: Tx,
  seen: Seen<SeenPanel>,
  kind_id: KindId,
  applied_on: Date?,
) {
  today = calendar.today(tx.now)
  var panel = panels.to_work_on(db, seen)
  day = applied_on else today
  check_day(panel, day, today)
  panel.coats.push(Coat {
    kind_id,
    applied_on: day,
    drying_days: kinds.find(db, kind_id).drying_days,
    recorded_on: today,
    recorded_by: tx.user_id,
  })

  db.panels.put(seen.value.number, panel)
}

fn check_day(panel: Panel, day: Date, today: Date) {
  // The rules would all hold if every coat were refused, so this says just when one is accepted.
  claim succeeds == (panel.added_on <= day <= today and panel.days_until_dry(day) == 0)

  if day > today { fail refusal("That day hasn't come yet.") }
  if day < panel.added_on {
    fail refusal("The panel only came to the studio on {calendar.in_words(panel.added_on)}.")
  }

  wait = panel.days_until_dry(day)
  if wait > 0 {
    fail refusal("The last coat isn't dry until {calendar.in_words(calendar.after(day, wait))}.")
  }
}

fn refusal(why: Str) -> calls.CallError { calls.invalid(why, field: "applied_on") }

// For a coat that was recorded by mistake.
export mutation take_back(_: Staff, edit db: State, edit tx: Tx, seen: Seen<SeenPanel>) {
  var panel = panels.to_work_on(db, seen)
  coat = panel.coats.pop() else fail calls.invalid("That panel has no coats.")
  if coat.recorded_on != calendar.today(tx.now) {
    fail calls.invalid("A coat can only be taken back on the day that it was recorded.")
  }

  db.panels.put(seen.value.number, panel)
}
