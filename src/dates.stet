// Today's date, and sums and words for dates. A day begins at midnight in Florence, wherever the
// server or the reader is.
import time { Date }
import tzdata
import zone

pub fn today(now: Moment) -> Date {
  florence = tzdata.load("Europe/Rome") else panic("the zone is built in")
  florence.to_local(now).date
}

pub fn after(day: Date, days: Int) -> Date {
  day.plus_days(days) else panic("no finish takes until the year 10000")
}

// For the server's refusals. The page writes dates in the reader's own way.
pub fn in_words(day: Date) -> Text { zone.format("%B %-d, %Y", day.start_of_day()) }

test "a day begins at midnight in Florence, in winter and in summer" {
  for (moment, day) in [
    ("2027-03-01T22:59:59Z", "2027-03-01"),
    ("2027-03-01T23:00:00Z", "2027-03-02"),
    ("2027-07-01T21:59:59Z", "2027-07-01"),
    ("2027-07-01T22:00:00Z", "2027-07-02"),
  ] {
    expect "{today(time.parse(moment) else panic("a moment"))}" == day
  }
}
