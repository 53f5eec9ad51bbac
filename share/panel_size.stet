// The size of a panel, which the server matches by and the page shows.
import json { Json }

pub type Centimeters = Int where 1 <= it <= 1_000, "Enter a whole number from 1 to 1,000."

// A panel can be turned, so the shorter side always comes first.
pub data PanelSize { short: Centimeters, long: Centimeters } where short <= long

pub PanelSize is Ordered, Json

pub fn PanelSize.new(width: Centimeters, height: Centimeters) -> PanelSize {
  if width <= height {
    PanelSize { short: width, long: height }
  } else {
    PanelSize { short: height, long: width }
  }
}

pub fn PanelSize.label(self) -> Text { "{@short} × {@long} cm" }

expect PanelSize(40, 30) == PanelSize(30, 40)
expect PanelSize(40, 30).label() == "30 × 40 cm"
