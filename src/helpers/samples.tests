// Sizes, days and coats that many tests use. Each scene starts on Monday, March 1, 2027.
import time { Date }
import ../../share/panel_size { PanelSize }

// The classic catalog offers these, and a form starts with the first selected.
pub const small = PanelSize(18, 24)
pub const medium = PanelSize(30, 40)

pub fn date(text: Str) -> Date { Date.parse(text) else panic("not a date") }

pub fn march(day: Int) -> Date { Date.of(2027, 3, day) else panic("not in March") }

pub const finished_gesso: List<(Str, Str)> = [
  ("Glue size", "2027-02-22"), ("Chalk ground", "2027-02-23"), ("Chalk ground", "2027-02-25"),
]

pub const chalked: List<(Str, Str)> = [("Glue size", "2027-02-22"), ("Chalk ground", "2027-02-23")]

pub const twice_glued: List<(Str, Str)> = [("Glue size", "2027-02-22"), ("Glue size", "2027-02-23")]
