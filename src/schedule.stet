// What's saved about the days that the studio is open, and how work fits into them. A day that's an
// Int here is a date's `day_number`.
import time { Date }
import ./recipes { DryingDays, Name }
import ./terms

// From 1 for Monday to 7 for Sunday.
pub type Weekday = Int where 1 <= it <= 7

pub type Weekdays = List<Weekday> where 1 <= it.size <= 7, "Choose at least one day."

// It covers its first day, its last, and those between.
pub data Closure { key id: Text, name: Name, first: Date, last: Date }

pub const max_closures = 100

// The closures are in the order of their first days. Some may have ended.
pub data Calendar { weekdays: Weekdays = [1, 2, 3, 4, 5, 6, 7], closures: List<Closure> = [] }
  where closures.size <= max_closures and closures.is_sorted_by(it => it.first.day_number())

// Those that are current or to come.
pub fn Calendar.closures_from(self, today: Date) -> List<Closure> {
  @closures.filter(it => it.last >= today)
}

fn Calendar.has_weekday_of(self, day: Int) -> Bool {
  @weekdays.any(it => it == (day + 3).floor_mod(7) + 1)  // Day 0 was a Thursday.
}

// The first open day that's `from` or later.
pub fn Calendar.first_open(self, from: Int) -> Int {
  claim result == terms.first_open(self, from)

  var day = @first_open_weekday(from)
  for closure in @closures {
    if closure.first.day_number() > day { break }
    if closure.last.day_number() >= day { day = @first_open_weekday(closure.last.day_number() + 1) }
  }

  day
}

fn Calendar.first_open_weekday(self, from: Int) -> Int {
  var day = from
  while not @has_weekday_of(day) { day += 1 }
  day
}

pub fn Calendar.first_open_date(self, from: Date) -> Date {
  claim result.day_number() == terms.first_open(self, from.day_number())

  Date.from_day_number(@first_open(from.day_number()))
}

// When a panel that's dry on `from` is ready, if it still needs coats with these drying days.
pub fn Calendar.ready_day(self, from: Int, to_come: [DryingDays]) -> Int {
  claim result == terms.ready_day(self, from, to_come)

  var day = @first_open(from)
  for days in to_come { day = @first_open(day + days) }
  day
}

// The latest day on which the first of these coats can go on, for a ready date by `needed_by`.
pub fn Calendar.last_start(self, needed_by: Int, to_come: [DryingDays]) -> Int {
  claim terms.is_open(self, result)
  claim every day: Int {
    (terms.ready_day(self, day, to_come) <= needed_by) == (day <= result)
  }

  var last = @last_open(needed_by)
  for days in reverse to_come { last = @last_open(last - days) }
  last
}

// The last open day that's `until` or earlier.
fn Calendar.last_open(self, until: Int) -> Int {
  claim result <= until and terms.is_open(self, result)
  claim every it in result + 1..until + 1 { not terms.is_open(self, it) }

  var day = @last_open_weekday(until)
  for closure in reverse @closures {
    if closure.first.day_number() <= day <= closure.last.day_number() {
      day = @last_open_weekday(closure.first.day_number() - 1)
    }
  }

  day
}

fn Calendar.last_open_weekday(self, until: Int) -> Int {
  var day = until
  while not @has_weekday_of(day) { day -= 1 }
  day
}
