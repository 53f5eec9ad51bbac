// Sizes, days and coats that many tests use. Each scene starts on Monday, March 1, 2027.
import time { Date }
import ../../share/panel_size { PanelSize }

// The classic catalog offers these, and a form starts with the first selected.
pub const small = PanelSize(18, 24)
pub const medium = PanelSize(30, 40)

pub fn date(text: Str) -> Date { Date.parse(text) else panic("not a date") }

pub fn march(day: Int) -> Date { Date.of(2027, 3, day) else panic("not in March") }

// A panel's coats, each with its name and the day that it went on.
pub type History = List<(Str, Str)>

// All of these dried long ago.
pub const glued: History = [("Glue size", "2027-02-01")]
pub const twice_glued: History = glued + [("Glue size", "2027-02-05")]
pub const chalked: History = glued + [("Chalk ground", "2027-02-05")]
pub const finished_gesso: History = chalked + [("Chalk ground", "2027-02-09")]
pub const finished_silverpoint: History = chalked + [("Bone ash", "2027-02-09")]
