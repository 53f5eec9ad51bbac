// The studio's panels, which only assistants see.
import calls
import fields
import time { Date }
import server/backend { Staff, Tx }
import ../share/panel_size { PanelSize }
import ./calendar
import ./state { State }
import ./stock { Panel, PanelNumber }

pub type BatchSize = Int where 1 <= it <= 50, "Add from 1 to 50 panels at a time."

pub data PanelRow { number: PanelNumber, size: Text, added_on: Date }

pub PanelRow is fields.Fields

export query list(_: Staff, db: State) -> List<PanelRow> {
  db.panels.all().to_list().map(((number, panel)) => PanelRow {
    number,
    size: panel.size.label(),
    added_on: panel.added_on,
  })
}

// Returns the new panels' numbers. An earlier `added_on` lets the coats that they already have be
// recorded with their real dates.
// allow(mass-assignment): The size is the assistant's to choose.
export mutation add(
  _: Staff,
  edit db: State,
  edit tx: Tx,
  size: PanelSize,
  count: BatchSize,
  added_on: Date?,
) -> List<PanelNumber> {
  today = calendar.today(tx.now)
  day = added_on else today
  if day > today {
    fail calls.invalid("That day hasn't come yet.", field: "added_on")
  }

  var numbers = List<PanelNumber>()
  for _ in 0..count {
    number = db.panels.size() + 1
    db.panels.insert(number, Panel { size, added_on: day })
    numbers.push(number)
  }

  numbers
}
