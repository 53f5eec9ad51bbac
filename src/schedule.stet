// What's saved about the days that the studio is open, and how work fits into them. A day that's an
// Int here is a date's `day_number`.
import time { Date }
import ./recipes { DryingDays, Name }
import ./terms

// From 1 for Monday to 7 for Sunday.
pub type Weekday = Int where 1 <= it <= 7

pub type Weekdays = List<Weekday> where 1 <= it.size <= 7, "Choose at least one day."

// It covers its first day, its last, and those between.
pub data Closure { key id: Text, name: Name, first: Date, last: Date }

pub const max_closures = 100

// The closures are in the order of their first days. Some may have ended.
pub data Calendar { weekdays: Weekdays = [1, 2, 3, 4, 5, 6, 7], closures: List<Closure> = [] }
  where closures.size <= max_closures and closures.is_sorted_by(it => it.first.day_number())

// Those that are current or to come.
pub fn Calendar.closures_from(self, today: Date) -> List<Closure> {
  @closures.filter(it => it.last >= today)
}

fn Calendar.has_weekday_of(self, day: Int) -> Bool {
  weekday = (day + 3).floor_mod(7) + 1  // Day 0 was a Thursday.
  @weekdays.any(it => it == weekday)
}

// The first open day that's `from` or later.
pub fn Calendar.first_open(self, from: Date) -> Date {
  claim result.day_number() == terms.first_open(self, from.day_number())

  Date.from_day_number(@ready_day(from.day_number(), []))
}

// When a panel that's dry on `from` is ready, if it still needs coats with these drying days.
pub fn Calendar.ready_day(self, from: Int, to_come: [DryingDays]) -> Int {
  claim result == terms.ready_day(self, from, to_come)

  var passed = 0
  var day = @next_open(from, edit passed)
  for i, wait in to_come {
    invariant day == terms.ready_day(self, from, to_come[..i])
      and terms.have_ended(self, passed, day)

    day = @next_open(day + wait, edit passed)
  }

  day
}

// The day that's planned for each of those coats, and then the ready day.
pub fn Calendar.planned_days(self, from: Int, to_come: [DryingDays]) -> List<Int> {
  claim result.size == to_come.size + 1
  claim every i, day in result { day == terms.ready_day(self, from, to_come[..i]) }

  var passed = 0
  var days: List<Int> = [@next_open(from, edit passed)]
  for i, wait in to_come {
    invariant days.size == i + 1 and terms.have_ended(self, passed, days[i])
    invariant every j, day in days { day == terms.ready_day(self, from, to_come[..j]) }

    days.push(@next_open(days[i] + wait, edit passed))
  }

  days
}

// The first `passed` closures end before `from`, and are skipped, so a recipe reads each just once.
fn Calendar.next_open(self, from: Int, edit passed: Int) -> Int {
  proved require terms.have_ended(self, passed, from)
  claim result == terms.first_open(self, from) and terms.have_ended(self, passed, result)

  var day = @first_open_weekday(from)
  while @closures.get(passed) is some(closure) and closure.first.day_number() <= day {
    invariant day >= from
      and terms.is_open_weekday(self, day)
      and terms.have_ended(self, passed, day)
    invariant every it in from..day { not terms.is_open(self, it) }

    last = closure.last.day_number()
    if last >= day { day = @first_open_weekday(last + 1) }
    passed += 1
  }

  day
}

fn Calendar.first_open_weekday(self, from: Int) -> Int {
  claim result >= from and terms.is_open_weekday(self, result)
  claim every it in from..result { not terms.is_open_weekday(self, it) }

  var day = from
  while not @has_weekday_of(day) { day += 1 }
  day
}

// The latest day on which the first of these coats can go on, for a ready date by `needed_by`.
pub fn Calendar.last_start(self, needed_by: Int, to_come: [DryingDays]) -> Int {
  claim terms.is_open(self, result)
  claim every day: Int {
    (terms.ready_day(self, day, to_come) <= needed_by) == (day <= result)
  }

  var last = @last_open(needed_by)
  for at, days in reverse to_come {
    invariant terms.is_open(self, last)
    invariant every day: Int {
      (terms.ready_day(self, day, to_come) <= needed_by)
        == (terms.ready_day(self, day, to_come[..at]) <= last)
    }

    last = @last_open(last - days)
  }

  last
}

// The last open day that's `until` or earlier.
fn Calendar.last_open(self, until: Int) -> Int {
  claim result <= until and terms.is_open(self, result)
  claim every it in result + 1..until + 1 { not terms.is_open(self, it) }

  var day = @last_open_weekday(until)
  for at, closure in reverse @closures {
    invariant day <= until and terms.is_open_weekday(self, day)
    invariant every it in day + 1..until + 1 { not terms.is_open(self, it) }
    invariant every i in at..@closures.size { not terms.covers(@closures[i], day) }

    if closure.first.day_number() <= day <= closure.last.day_number() {
      day = @last_open_weekday(closure.first.day_number() - 1)
    }
  }

  day
}

fn Calendar.last_open_weekday(self, until: Int) -> Int {
  claim result <= until and terms.is_open_weekday(self, result)
  claim every it in result + 1..until + 1 { not terms.is_open_weekday(self, it) }

  var day = until
  while not @has_weekday_of(day) { day -= 1 }
  day
}
