// Phrases that several screens use.
import locale
import time { Date }
import ../../share/panel_size { PanelSize }

pub fn days(count: Int) -> Text { count.with_noun("day", "days") }

pub fn drying_time(count: Int) -> Text {
  if count == 0 { "No wait" } else { "Dries {days(count)}" }
}

pub fn coats(count: Int) -> Text { count.with_noun("coat", "coats") }

pub fn already_on(count: Int, total: Int) -> Text { "{count} of {coats(total)} already on" }

// The other ways that people write a size, for a search to find it by.
pub fn typed_size(size: PanelSize) -> Text { "{size.plain()}cm {size.short}×{size.long}cm" }

// `today` is the studio's, which may not be the reader's.
pub fn day(date: Date, today: Date) -> Text {
  match date.day_number() - today.day_number() {
    -1 => "yesterday"
    0 => "today"
    1 => "tomorrow"
    else => full_day(date, today)
  }
}

// For a day to come, as in "It opens tomorrow" or "It opens on Mon, Mar 8".
pub fn on_day(date: Date, today: Date) -> Text {
  if date.day_number() - today.day_number() > 1 {
    "on {day(date, today)}"
  } else {
    day(date, today)
  }
}

// This writes out the date even if it's near.
pub fn full_day(date: Date, today: Date) -> Text {
  if (date.day_number() - today.day_number()).abs() > 180 { return locale.date(date) }
  "{locale.date(date, :short_weekday)}, {locale.date(date, :month_and_day)}"
}
