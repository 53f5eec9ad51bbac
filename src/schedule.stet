// What's saved about the days that the studio is open.
import time { Date }
import ./recipes { Name }

// From 1 for Monday to 7 for Sunday.
pub type Weekday = Int where 1 <= it <= 7

pub type Weekdays = List<Weekday> where 1 <= it.size <= 7, "Choose at least one day."

// It covers its first day, its last, and those between.
pub data Closure { key id: Text, name: Name, first: Date, last: Date }

pub const max_closures = 100

// The closures are in the order of their first days. Some may have ended.
pub data Calendar { weekdays: Weekdays = [1, 2, 3, 4, 5, 6, 7], closures: List<Closure> = [] }
  where closures.size <= max_closures and closures.is_sorted_by(it => it.first.day_number())

// Those that are current or to come.
pub fn Calendar.closures_from(self, today: Date) -> List<Closure> {
  @closures.filter(it => it.last >= today)
}
