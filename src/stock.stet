// What's saved about each panel.
import time { Date }
import ../share/panel_size { PanelSize }

// The assistant writes this on the panel's back. It's never used again.
pub type PanelNumber = Int

pub type PanelStatus = free | discarded

pub data Panel { size: PanelSize, added_on: Date, status: PanelStatus = :free }
