// Bringing panels into the studio, and discarding them.
import calls { Seen }
import time { Date }
import server/backend { Staff, Tx }
import ../share/panel_size { PanelSize }
import ../share/prior_coats { max_prior_coats }
import ./calendar
import ./coats
import ./kinds
import ./ledger { OrderId }
import ./recipes { KindId }
import ./reservations
import ./state { State }
import ./stock { Coat, Panel, PanelNumber }

pub type BatchSize = Int where 1 <= it <= 50, "Add from 1 to 50 panels at a time."

// A coat that a panel already has when it's added.
pub data PriorCoat { kind_id: KindId, applied_on: Date }

pub type PriorCoats = List<PriorCoat> where it.size <= max_prior_coats, "Enter up to 60 coats."

// What an assistant goes by when they work on a panel. If it has changed since, they're stopped,
// so two people can't both record the same coat, and nobody takes back one that they haven't seen.
pub data SeenPanel { number: PanelNumber, coats: List<Coat>, order_id: OrderId? }

pub fn find(db: State, number: PanelNumber) -> Panel {
  db.panels.get(number) else fail calls.not_found("There's no panel {number}.")
}

pub fn as_seen(number: PanelNumber, panel: Panel) -> SeenPanel {
  SeenPanel { number, coats: panel.coats, order_id: panel.order_id() }
}

// If a panel looks as it did, it has the very same coats, with the same days and recorders.
pub proof fn seen_coats_are_the_saved_ones(number: PanelNumber, was: Panel, now: Panel) {
  claim if as_seen(number, was) == as_seen(number, now) { was.coats == now.coats }
}

// Returns the panel, unless it has changed since the assistant saw it.
pub fn to_work_on(db: State, seen: SeenPanel) -> Panel {
  number = seen.number
  panel = find(db, number)
  if not panel.is_in_studio() { fail calls.invalid("Panel {number} has left the studio.") }
  Seen.of(seen).check_unchanged(
    as_seen(number, panel),
    message: "Panel {number} has changed since you saw it. Check it, and try again.",
  )
  panel
}

// Returns the new panels' numbers. Each has all of `prior_coats` before any order can choose it.
// `added_on` is none for the first coat's day, or for today if they're bare.
// allow(mass-assignment): The size is the assistant's to choose.
export mutation add(
  _: Staff,
  edit db: State,
  edit tx: Tx,
  size: PanelSize,
  count: BatchSize,
  added_on: Date?,
  prior_coats: PriorCoats = [],
) -> List<PanelNumber> {
  today = calendar.today(tx.now)
  if added_on is some(day) and day > today {
    fail calls.invalid("That day hasn't come yet.", field: "added_on")
  }

  since = added_on else (prior_coats.first()?.applied_on else today)
  panel = with_prior_coats(db, tx, Panel { size, added_on: since }, prior_coats)
  var numbers = List<PanelNumber>()
  for _ in 0..count {
    // Without these, the search for a proof of the store's rules is too long to rely on.
    invariant if (old db).is_valid() { db.is_valid() }
    invariant every other: PanelNumber {
      identical(db.panels.row(other), (old db).panels.row(other))
        or ((old db).panels.row(other) is none and identical(db.panels.row(other), some(panel)))
    }

    number = db.panels.size() + 1
    db.panels.insert(number, panel)
    numbers.push(number)
  }

  reservations.match_waiting(edit db, today)
  numbers
}

fn with_prior_coats(db: State, tx: Tx, take panel: Panel, prior_coats: [PriorCoat]) -> Panel {
  for i, prior in prior_coats {
    coat = coats.new_coat(db, tx, prior.kind_id, prior.applied_on)
    if objection(panel, coat.applied_on, coat.recorded_on) is some(why) {
      fail calls.invalid(
        "Coat {i + 1} ({kinds.shown(db, coat.kind_id).name}): {why}",
        field: "prior_coats[{i}].applied_on",
      )
    }

    panel.coats.push(coat)
  }

  panel
}

// Says why the next of a new panel's coats can't have gone on that day. Drying comes before
// `added_on`, which the assistant may have left blank.
fn objection(panel: Panel, day: Date, today: Date) -> Text? {
  if day > today { return "That day hasn't come yet." }
  wait = panel.days_until_dry(day)
  if wait > 0 {
    return "Coat {panel.coats.size} isn't dry until {calendar.in_words(calendar.after(day, wait))}."
  }

  if day < panel.added_on {
    return "The panel only came to the studio on {calendar.in_words(panel.added_on)}."
  }

  none
}

// For a panel that has cracked, warped or been lost.
export mutation discard(_: Staff, edit db: State, edit tx: Tx, seen: Seen<SeenPanel>) {
  number = seen.value.number
  var panel = to_work_on(db, seen.value)
  reservations.release(edit db, number)
  panel.status = :discarded
  db.panels.put(number, panel)
  reservations.match_waiting(edit db, calendar.today(tx.now))
}
