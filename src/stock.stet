// What's saved about each panel, and how its coats dry.
import time { Date }
import server/store
import ../share/panel_size { PanelSize }
import ./ledger { OrderId }
import ./recipes { DryingDays, KindId }

// The assistant writes this on the panel's back. It's never used again.
pub type PanelNumber = Int

// A coat keeps the drying days that its kind had when it was recorded.
pub data Coat {
  kind_id: KindId,
  applied_on: Date,
  drying_days: DryingDays,
  recorded_on: Date,
  recorded_by: Text,
  displaced: OrderId? = none,  // the order that lost the panel because of this coat
}

pub type PanelStatus = free | reserved(OrderId) | collected(OrderId) | discarded

pub data Panel {
  size: PanelSize,
  added_on: Date,
  coats: List<Coat> = [],
  status: PanelStatus = :free,
}

pub fn Panel.order_id(self) -> OrderId? {
  if @status is :reserved(id) | :collected(id) { id } else { none }
}

pub fn Panel.is_in_studio(self) -> Bool { @status is :free | :reserved(_) }

// Returns 0 if the panel is bare, or its last coat is dry on that day.
pub fn Panel.days_until_dry(self, day: Date) -> Int {
  claim result >= 0
  claim (result == 0)
    == (@coats.is_empty()
      or (@coats.last() is some(top)
        and day.day_number() >= top.applied_on.day_number() + top.drying_days))

  last = @coats.last() else return 0
  max(0, last.applied_on.day_number() + last.drying_days - day.day_number())
}

pub data PanelIndexes { free: store.Index<PanelSize>, is_in_studio: store.Index<Bool> }

pub PanelIndexes is store.Indexes<PanelNumber, Panel> {
  fn add_keys(edit self, _number: PanelNumber, panel: Panel) {
    if panel.status is :free { @free.add(panel.size) }
    @is_in_studio.add(panel.is_in_studio())
  }
}
