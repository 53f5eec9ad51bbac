// Bringing panels into the studio, and discarding them.
import calls { Seen }
import time { Date }
import server/backend { Staff, Tx }
import ../share/panel_size { PanelSize }
import ../share/prior_coats { max_prior_coats }
import ./dates
import ./kinds
import ./ledger { OrderId }
import ./new_coats
import ./recipes { KindId }
import ./reservations
import ./state { State }
import ./stock { Coat, Panel, PanelNumber }
import ./terms

pub type BatchSize = Int where 1 <= it <= 50, "Add from 1 to 50 panels at a time."

// A coat that a panel already has when it's added.
pub data PriorCoat { kind_id: KindId, applied_on: Date }

pub type PriorCoats = List<PriorCoat> where it.size <= max_prior_coats, "Enter up to 60 coats."

// What an assistant goes by when they work on a panel. If it has changed since, they're stopped,
// so two people can't both record the same coat, and nobody takes back one that they haven't seen.
pub data SeenPanel { number: PanelNumber, coats: List<Coat>, order_id: OrderId? }

pub fn find(db: State, number: PanelNumber) -> Panel {
  db.panels.get(number) else fail calls.not_found("There's no panel {number}.")
}

pub fn as_seen(number: PanelNumber, panel: Panel) -> SeenPanel {
  SeenPanel { number, coats: panel.coats, order_id: panel.order_id() }
}

// If a panel looks as it did, it has the very same coats, with the same days and recorders.
pub proof fn seen_coats_are_the_saved_ones(number: PanelNumber, was: Panel, now: Panel) {
  claim if as_seen(number, was) == as_seen(number, now) { was.coats == now.coats }
}

// Returns the panel, unless it has changed since the assistant saw it.
pub fn to_work_on(db: State, seen: SeenPanel) -> Panel {
  number = seen.number
  panel = find(db, number)
  if not panel.is_in_studio() { fail calls.invalid("Panel {number} has left the studio.") }
  Seen.of(seen).check_unchanged(
    as_seen(number, panel),
    message: "Panel {number} has changed since you saw it. Check it, and try again.",
  )
  panel
}

// Returns the new panels' numbers. Each has all of `prior_coats` before any order can choose it.
// `added_on` is none for the first coat's day, or for today if they're bare.
// allow(mass-assignment): The size is the assistant's to choose.
export mutation add(
  _: Staff,
  edit db: State,
  edit tx: Tx,
  size: PanelSize,
  count: BatchSize,
  added_on: Date?,
  prior_coats: PriorCoats = [],
) -> List<PanelNumber> {
  spec now = dates.today((old tx).now)
  spec first = first_day(added_on, prior_coats, now)
  claim succeeds == (first <= now and could_have_had((old db).kinds, prior_coats, first, now))

  // Each panel is saved as it was described, so that's what orders are matched by.
  claim if succeeds {
    result.size == count and every number in result {
      (old db).panels.row(number) is none
        and db.panels.row(number) is some(saved)
        and saved.size == size
        and saved.added_on == first
        and has_just(saved, prior_coats)
    }
  }

  today = dates.today(tx.now)
  if added_on is some(day) and day > today {
    fail calls.invalid("That day hasn't come yet.", field: "added_on")
  }

  since = added_on else (prior_coats.first()?.applied_on else today)
  panel = new_panel(db, tx, size, since, prior_coats)
  var numbers = List<PanelNumber>()
  for done in 0..count {
    invariant numbers.size == done
    invariant every it in numbers {
      (old db).panels.row(it) is none and db.panels.row(it) is not none
    }

    // Without these, the search for a proof of the store's rules is too long to rely on.
    invariant if (old db).is_valid() { db.is_valid() }
    invariant every other: PanelNumber {
      identical(db.panels.row(other), (old db).panels.row(other))
        or ((old db).panels.row(other) is none and identical(db.panels.row(other), some(panel)))
    }

    number = db.panels.size() + 1
    db.panels.insert(number, panel)
    numbers.push(number)
  }

  reservations.match_waiting(edit db, today)
  numbers
}

spec fn first_day(added_on: Date?, prior_coats: [PriorCoat], today: Date) -> Date {
  if added_on is some(day) {
    day
  } else if prior_coats.is_empty() {
    today
  } else {
    prior_coats[0].applied_on
  }
}

// Each coat is in the catalog, and went on between these days, once the one before it had dried.
spec fn could_have_had(
  catalog: terms.Kinds,
  prior_coats: [PriorCoat],
  first: Date,
  last: Date,
) -> Bool {
  every i, prior in prior_coats {
    catalog.row(prior.kind_id) is not none
      and first <= prior.applied_on <= last
      and (i == 0
        or prior.applied_on.day_number() - prior_coats[i - 1].applied_on.day_number()
          >= terms.drying_days(catalog, prior_coats[i - 1].kind_id))
  }
}

// The panel has these coats, and no others.
spec fn has_just(panel: Panel, prior_coats: [PriorCoat]) -> Bool {
  panel.coats.size == prior_coats.size and every i, coat in panel.coats {
    coat.kind_id == prior_coats[i].kind_id and coat.applied_on == prior_coats[i].applied_on
  }
}

fn new_panel(
  db: State,
  tx: Tx,
  size: PanelSize,
  added_on: Date,
  prior_coats: [PriorCoat],
) -> Panel {
  spec today = dates.today(tx.now)
  claim succeeds == could_have_had(db.kinds, prior_coats, added_on, today)
  claim if succeeds {
    identical(result, Panel { size, added_on, coats: result.coats })
      and has_just(result, prior_coats)
      and are_ordinary(db, result.coats, tx.user_id, today)
  }

  var panel = Panel { size, added_on }
  for i, prior in prior_coats {
    invariant has_just(panel, prior_coats[..i]) and are_ordinary(db, panel.coats, tx.user_id, today)
    invariant could_have_had(db.kinds, prior_coats[..i], added_on, today)

    coat = new_coats.make(db, tx, prior.kind_id, prior.applied_on)
    if new_coats.objection(panel, coat.applied_on, coat.recorded_on, is_new_panel: true)
        is some(why) {
      fail calls.invalid(
        "Coat {i + 1} ({kinds.shown(db, coat.kind_id).name}): {why}",
        field: "prior_coats[{i}].applied_on",
      )
    }

    panel.coats.push(coat)
  }

  panel
}

spec fn are_ordinary(db: State, recorded: [Coat], user_id: Str, today: Date) -> Bool {
  every coat in recorded {
    db.kinds.row(coat.kind_id)?.drying_days == coat.drying_days
      and coat.recorded_on == today
      and coat.recorded_by == user_id
      and coat.displaced is none
  }
}

// For a panel that has cracked, warped or been lost.
export mutation discard(_: Staff, edit db: State, edit tx: Tx, seen: Seen<SeenPanel>) {
  number = seen.value.number
  var panel = to_work_on(db, seen.value)
  reservations.release(edit db, number)
  panel.status = :discarded
  db.panels.put(number, panel)
  reservations.match_waiting(edit db, dates.today(tx.now))
}
