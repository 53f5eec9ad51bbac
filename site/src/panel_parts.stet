// The parts of a panel that several screens show.
import time { Date }
import ../../src/inventory { PanelSummary, Use }
import ./words

pub table use_label(use: Use) -> Str {
  :free      => "Free"
  :reserved  => "Reserved"
  :collected => "Collected"
  :discarded => "Discarded"
}

pub view UseBadge(use: Use) {
  <span class="badge" class.success={use is :free} class.underway={use is :reserved}>
    {use_label(use)}
  </span>
}

pub fn surface(panel: PanelSummary, today: Date) -> Text {
  if panel.top_coat.is_empty() { return "Bare wood" }
  dry_on = panel.wet_until else return copy panel.top_coat
  "{panel.top_coat}, dry {words.day(dry_on, today)}"
}

pub fn purpose(panel: PanelSummary) -> Text {
  holder = panel.holder else return ""
  "{holder.finish_name} for {holder.student}"
}
