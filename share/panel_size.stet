// The size of a panel, which the server matches by and the page shows.
import json { Json }

pub type Centimeters = Int where 1 <= it <= 1_000, "Enter a whole number from 1 to 1,000."

// A panel can be turned, so the shorter side always comes first.
pub data PanelSize { short: Centimeters, long: Centimeters } where short <= long

pub PanelSize is Ordered, Json

pub fn PanelSize.new(width: Centimeters, height: Centimeters) -> PanelSize {
  if width <= height {
    PanelSize { short: width, long: height }
  } else {
    PanelSize { short: height, long: width }
  }
}

pub fn PanelSize.label(self) -> Text { "{@short} × {@long} cm" }

// As it's written in an address, or on a keyboard that has no ×.
pub fn PanelSize.plain(self) -> Text { "{@short}x{@long}" }

pub fn PanelSize.from_plain(text: Str) -> PanelSize? {
  (width, some(height)) = text.cut('x') else return none
  PanelSize(try Centimeters.of(try width.to_int()), try Centimeters.of(try height.to_int()))
}

test "a size reads back as it was written" (size: PanelSize) {
  expect PanelSize.from_plain(size.plain()) == size
}

expect ["", "30", "0x40", "30x1001", "30x40x50"].all(it => PanelSize.from_plain(it) is none)
expect PanelSize(40, 30) == PanelSize(30, 40)
expect PanelSize(40, 30).label() == "30 × 40 cm"
