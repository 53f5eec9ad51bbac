// Bringing panels into the studio, and discarding them.
import calls { Seen }
import time { Date }
import server/backend { Staff, Tx }
import ../share/panel_size { PanelSize }
import ./calendar
import ./ledger { OrderId }
import ./reservations
import ./state { State }
import ./stock { Coat, Panel, PanelNumber }

pub type BatchSize = Int where 1 <= it <= 50, "Add from 1 to 50 panels at a time."

// What an assistant goes by when they work on a panel. If it has changed since, they're stopped,
// so two people can't both record the same coat, and nobody takes back one that they haven't seen.
pub data SeenPanel { number: PanelNumber, coats: List<Coat>, order_id: OrderId? }

pub fn find(db: State, number: PanelNumber) -> Panel {
  db.panels.get(number) else fail calls.not_found("There's no panel {number}.")
}

pub fn as_seen(number: PanelNumber, panel: Panel) -> SeenPanel {
  SeenPanel { number, coats: panel.coats, order_id: panel.order_id() }
}

// If a panel looks as it did, it has the very same coats, with the same days and recorders.
pub proof fn seen_coats_are_the_saved_ones(number: PanelNumber, was: Panel, now: Panel) {
  claim if as_seen(number, was) == as_seen(number, now) { was.coats == now.coats }
}

// Returns the panel, unless it has changed since the assistant saw it.
pub fn to_work_on(db: State, seen: SeenPanel) -> Panel {
  number = seen.number
  panel = find(db, number)
  if not panel.is_in_studio() { fail calls.invalid("Panel {number} has left the studio.") }
  Seen.of(seen).check_unchanged(
    as_seen(number, panel),
    message: "Panel {number} has changed since you saw it. Check it, and try again.",
  )
  panel
}

// Returns the new panels' numbers. An earlier `added_on` lets the coats that they already have be
// recorded with their real dates.
// allow(mass-assignment): The size is the assistant's to choose.
export mutation add(
  _: Staff,
  edit db: State,
  edit tx: Tx,
  size: PanelSize,
  count: BatchSize,
  added_on: Date?,
) -> List<PanelNumber> {
  today = calendar.today(tx.now)
  day = added_on else today
  if day > today {
    fail calls.invalid("That day hasn't come yet.", field: "added_on")
  }

  var numbers = List<PanelNumber>()
  for _ in 0..count {
    // Without these, the search for a proof of the store's rules is too long to rely on.
    invariant if (old db).is_valid() { db.is_valid() }
    invariant every other: PanelNumber {
      identical(db.panels.row(other), (old db).panels.row(other))
        or ((old db).panels.row(other) is none
          and db.panels.row(other) is some(added)
          and added.status is :free
          and added.coats.is_empty())
    }

    number = db.panels.size() + 1
    db.panels.insert(number, Panel { size, added_on: day })
    numbers.push(number)
  }

  reservations.match_waiting(edit db, today)
  numbers
}

// For a panel that has cracked, warped or been lost.
export mutation discard(_: Staff, edit db: State, edit tx: Tx, seen: Seen<SeenPanel>) {
  number = seen.value.number
  var panel = to_work_on(db, seen.value)
  reservations.release(edit db, number)
  panel.status = :discarded
  db.panels.put(number, panel)
  reservations.match_waiting(edit db, calendar.today(tx.now))
}
