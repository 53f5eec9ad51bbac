// Making a coat and checking its day, both for recording it and for adding a panel that has it.
import time { Date }
import server/backend { Tx }
import ./dates
import ./kinds
import ./recipes { KindId }
import ./state { State }
import ./stock { Coat, Panel }

pub fn make(db: State, tx: Tx, kind_id: KindId, applied_on: Date) -> Coat {
  Coat {
    kind_id,
    applied_on,
    drying_days: kinds.find(db, kind_id).drying_days,
    recorded_on: dates.today(tx.now),
    recorded_by: tx.user_id,
  }
}

// Says why the panel's next coat can't have gone on that day.
pub fn objection(panel: Panel, day: Date, today: Date, is_new_panel: Bool) -> Text? {
  // The rules would all hold if every coat were refused, so this says just when one is accepted.
  claim (result is none) == (panel.added_on <= day <= today and panel.days_until_dry(day) == 0)

  if day > today { return "That day hasn't come yet." }

  // On a new panel a wet coat is blamed first, since the assistant may have left `added_on` blank.
  wait = panel.days_until_dry(day)
  if day < panel.added_on and not (is_new_panel and wait > 0) {
    return "The panel only came to the studio on {dates.in_words(panel.added_on)}."
  }

  if wait == 0 { return none }
  wet_coat = if is_new_panel { "Coat {panel.coats.size}" } else { "The last coat" }
  "{wet_coat} isn't dry until {dates.in_words(dates.after(day, wait))}."
}
