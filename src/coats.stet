// Recording the coats that go on panels.
import calls { Seen }
import time { Date }
import server/backend { Staff, Tx }
import ./account
import ./dates
import ./ledger { OrderId }
import ./matching
import ./new_coats
import ./panels { SeenPanel }
import ./recipes { KindId }
import ./reservations
import ./rules
import ./state { State }
import ./stock { Coat, Panel, PanelNumber }
import ./terms
import ./turns

// `applied_on` is none for today. If the wrong coat has gone on an ordered panel, it still has to
// be recorded, and `releases_order` confirms that the order will need another panel.
export mutation record(
  _: Staff,
  edit db: State,
  edit tx: Tx,
  seen: Seen<SeenPanel>,
  kind_id: KindId,
  applied_on: Date?,
  releases_order: Bool = false,
) {
  claim if (old db).is_valid() {
    succeeds
      == may_record(old db, seen.value, kind_id, applied_on, releases_order, dates.today(tx.now))
  }

  // The coat that's saved is the one that was asked for.
  claim if succeeds {
    (old db).panels.row(seen.value.number) is some(was)
      and db.panels.row(seen.value.number) is some(now)
      and now.coats.size == was.coats.size + 1
      and now.coats[was.coats.size].kind_id == kind_id
      and now.coats[was.coats.size].applied_on == (applied_on else dates.today(tx.now))
  }

  // No order loses its panel without the assistant's say-so.
  claim if succeeds and not releases_order { identical(db.orders, (old db).orders) }

  // Without these, the search for a proof of the store's rules is too long to rely on.
  spec was_accepted = succeeds and (old db).is_valid()
  claim if was_accepted { db.is_valid() }
  claim if was_accepted {
    every it: PanelNumber {
      rules.coat_names_whom_it_displaced(old db, (old db).panels.row(it), db.panels.row(it))
    }
  }

  claim if was_accepted {
    every id: OrderId { rules.keeps_its_panel(old db, db, id, dates.today(tx.now)) }
  }

  today = dates.today(tx.now)
  number = seen.value.number
  var panel = with_coat(db, seen.value, new_coats.make(db, tx, kind_id, applied_on else today))
  if fits_its_order(db, panel) { return db.panels.put(number, panel) }
  if not releases_order { fail not_called_for(number) }

  panel.coats[panel.coats.size - 1].displaced = panel.order_id()
  reservations.release(edit db, number)
  db.panels.put(number, Panel { ..panel, status: :free })
  reservations.match_waiting(edit db, today)
}

spec fn may_record(
  db: State,
  seen: SeenPanel,
  kind_id: KindId,
  applied_on: Date?,
  releases_order: Bool,
  today: Date,
) -> Bool {
  panel = db.panels.row(seen.number) else return false
  day = applied_on else today
  is_allowed = match panel.status {
    :free => true
    :reserved(id) => releases_order
      or (db.orders.row(id) is some(order) and terms.comes_next(panel, order.recipe, kind_id))
    :collected(_) | :discarded => false
  }

  is_allowed
    and seen == panels.as_seen(seen.number, panel)
    and db.kinds.row(kind_id) is not none
    and panel.added_on <= day <= today
    and terms.wet_days(panel, day) == 0
}

// Records today's coat on all of the panels, or on none. Returns them as they are now, for Undo.
export mutation record_all(
  _: Staff,
  edit db: State,
  edit tx: Tx,
  seen: Seen<List<SeenPanel>>,
  kind_id: KindId,
) -> List<SeenPanel> {
  claim if succeeds {
    every it in seen.value { gained_a_coat(old db, db, it, kind_id, dates.today(tx.now)) }
  }

  coat = new_coats.make(db, tx, kind_id, dates.today(tx.now))
  before = copy db
  var recorded = List<SeenPanel>()
  for done, as_seen in seen.value {
    invariant every i in 0..done {
      gained_a_coat(before, db, seen.value[i], kind_id, coat.applied_on)
    }

    invariant every number: PanelNumber {
      identical(db.panels.row(number), before.panels.row(number))
        or (before.panels.row(number) is some(was)
          and db.panels.row(number) is some(now)
          and was.is_in_studio()
          and terms.wet_days(was, coat.applied_on) == 0
          and identical(now, Panel { ..was, coats: now.coats })
          and now.coats == was.coats + [coat])
    }

    panel = with_coat(before, as_seen, coat)
    if not fits_its_order(before, panel) { fail not_called_for(as_seen.number) }
    recorded.push(panels.as_seen(as_seen.number, panel))
    db.panels.put(as_seen.number, panel)
  }

  recorded
}

// The panel was as the assistant saw it, and has one more coat, of this kind and day.
spec fn gained_a_coat(
  before: State,
  after: State,
  seen: SeenPanel,
  kind_id: KindId,
  day: Date,
) -> Bool {
  before.panels.row(seen.number) is some(was)
    and seen == panels.as_seen(seen.number, was)
    and after.panels.row(seen.number) is some(now)
    and now.coats.size == was.coats.size + 1
    and now.coats[was.coats.size].kind_id == kind_id
    and now.coats[was.coats.size].applied_on == day
}

// An order that a take-back has given another panel.
pub data Move { student: Text, finish_name: Text, panel: PanelNumber }

// Takes back each panel's last coat, which was recorded by mistake. An order that one of them
// displaced chooses again, and is in the result if it moves.
export mutation take_back(
  _: Staff,
  edit db: State,
  edit tx: Tx,
  seen: Seen<List<SeenPanel>>,
) -> List<Move> {
  claim if succeeds {
    every it in seen.value { lost_its_top_coat(old db, db, it) }
  }

  // No order is left without a panel, or with a later one.
  claim if succeeds {
    every id: OrderId {
      turns.stayed_or_moved_up(old db, db, id, dates.today(tx.now))
    }
  }

  // Nobody whom a lost coat displaced is kept from a sooner panel that was there for them.
  claim if succeeds {
    every number: PanelNumber {
      every id: OrderId {
        if turns.gave_back(old db, db, number, id) {
          turns.missed_nothing_sooner(old db, db, id, dates.today(tx.now))
        }
      }
    }
  }

  today = dates.today(tx.now)
  before = copy db
  var displaced = List<OrderId>()
  for done, as_seen in seen.value {
    invariant every i in 0..done { lost_its_top_coat(before, db, seen.value[i]) }
    invariant if before.is_valid() { db.is_valid() }
    invariant every number: PanelNumber {
      identical(db.panels.row(number), before.panels.row(number))
        or (before.panels.row(number) is some(was)
          and was.is_in_studio()
          and was.coats.last()?.recorded_on == today
          and identical(
            db.panels.row(number),
            some(Panel { ..was, coats: was.coats[..was.coats.size - 1] }),
          ))
    }

    // These are exactly the orders that the lost coats displaced.
    invariant every it in displaced {
      any number: PanelNumber { turns.gave_back(before, db, number, it) }
    }

    invariant every number: PanelNumber {
      every it: OrderId {
        if turns.gave_back(before, db, number, it) { displaced.has(it) }
      }
    }

    var panel = panels.to_work_on(before, as_seen)
    coat = panel.coats.pop() else fail calls.invalid("That panel has no coats.")
    if coat.recorded_on != today {
      fail calls.invalid("A coat can only be taken back on the day that it was recorded.")
    }

    if coat.displaced is some(id) and not displaced.has(id) { displaced.push(id) }
    db.panels.put(as_seen.number, panel)
  }

  spec stripped = db
  reservations.match_waiting(edit db, today, displaced)
  prove every number: PanelNumber {
    every id: OrderId {
      turns.gave_back(before, db, number, id) == turns.gave_back(before, stripped, number, id)
    }
  }

  prove every id in displaced { turns.missed_nothing_sooner(before, db, id, today) }
  displaced.filter_map(id => move_of(before, db, id))
}

fn move_of(before: State, after: State, id: OrderId) -> Move? {
  order = try after.orders.get(id)
  if before.orders.get(id)?.status == order.status { return none }
  student = account.name_of(after, order.student_id)
  Move { student, finish_name: order.finish_name, panel: try order.panel_number() }
}

// The panel was as the assistant saw it, and only its last coat has gone.
spec fn lost_its_top_coat(before: State, after: State, seen: SeenPanel) -> Bool {
  before.panels.row(seen.number) is some(was)
    and seen == panels.as_seen(seen.number, was)
    and not was.coats.is_empty()
    and after.panels.row(seen.number)?.coats == was.coats[..was.coats.size - 1]
}

fn with_coat(db: State, seen: SeenPanel, coat: Coat) -> Panel {
  var panel = panels.to_work_on(db, seen)
  if new_coats.objection(panel, coat.applied_on, coat.recorded_on, is_new_panel: false)
      is some(why) {
    fail calls.invalid(why, field: "applied_on")
  }

  panel.coats.push(coat)
  panel
}

fn not_called_for(number: PanelNumber) -> calls.CallError {
  calls.invalid("The order for panel {number} doesn't call for that coat.")
}

// True of a panel that has no order.
fn fits_its_order(db: State, panel: Panel) -> Bool {
  :reserved(id) = panel.status else return true
  order = db.orders.get(id) else panic("orders are never removed")
  matching.fits(panel, order.size, order.recipe)
}
