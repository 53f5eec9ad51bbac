// The tests behind `State.rules`. They're written apart from the code that they check, so that one
// slip can't change both.
import time { Date }
import ./stock { Coat, Panel }

// The coats that were there still are, unless the latest was recorded today and is taken back.
pub fn keeps_coats(was: [Coat], now: [Coat], today: Date) -> Bool {
  if now.size >= was.size { return now[..was.size] == was }
  now == was[..was.size - 1] and was[was.size - 1].recorded_on == today
}

// At most one coat is added, for a day that has come and on which the one beneath it was dry.
pub fn adds_only_over_dry_coat(was: [Coat], now: [Coat], today: Date) -> Bool {
  if now.size <= was.size { return true }
  added = now[now.size - 1]
  if now.size > was.size + 1 or added.applied_on > today { return false }
  beneath = was.last() else return true
  added.applied_on.day_number() - beneath.applied_on.day_number() >= beneath.drying_days
}

pub fn coats_of(panel: Panel?) -> List<Coat> { panel?.coats else [] }

pub fn is_only_reserved_or_freed(was: Panel?, now: Panel?) -> Bool {
  (some(before), some(after)) = (was, now) else return false
  after.coats == before.coats and after.is_in_studio()
}
