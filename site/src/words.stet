// Phrases that several screens use.

pub fn days(count: Int) -> Text { count.with_noun("day", "days") }

pub fn drying_time(count: Int) -> Text {
  if count == 0 { "No wait" } else { "Dries {days(count)}" }
}

pub fn coats(count: Int) -> Text { count.with_noun("coat", "coats") }
