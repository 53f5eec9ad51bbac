// Why `match_waiting` is fair. Matching only changes statuses, so what an order thinks of a panel
// is fixed by how things stood `before`. An order only moves to a panel that it would rather have,
// and only while every older order is content.
part of reservations

// ## What an order wants

spec fn is_choosing(before: State, displaced: [OrderId], id: OrderId) -> Bool {
  status = before.orders.row(id)?.status else return false
  status is :waiting or (status is :matched(_) and displaced.has(id))
}

spec fn suits(db: State, id: OrderId, number: PanelNumber) -> Bool {
  opaque

  (some(order), some(panel)) = (db.orders.row(id), db.panels.row(number)) else return false
  panel.size == order.size and terms.begins(panel, order.recipe)
}

spec fn rank(db: State, id: OrderId, number: PanelNumber, today: Date) -> (Int, Int, Int) {
  opaque

  (some(order), some(panel)) = (db.orders.row(id), db.panels.row(number)) else return (0, 0, 0)
  if not terms.begins(panel, order.recipe) { return (0, 0, 0) }
  terms.rank(db.kinds, db.calendar, number, panel, order.recipe, today)
}

spec fn would_rather(
  before: State,
  db: State,
  id: OrderId,
  number: PanelNumber,
  today: Date,
) -> Bool {
  status = db.orders.row(id)?.status else return false
  if not suits(before, id, number) { return false }
  :matched(own) = status else return status is :waiting
  if not suits(before, id, own) { return false }
  (its, other) = (rank(before, id, own, today), rank(before, id, number, today))
  if before.orders.row(id)?.status == status { other.0 < its.0 } else { other < its }
}

spec fn wants_no_free_panel(before: State, db: State, id: OrderId, today: Date) -> Bool {
  every number: PanelNumber {
    if db.panels.row(number)?.status == :free { not would_rather(before, db, id, number, today) }
  }
}

spec fn was_not_passed_over(before: State, db: State, id: OrderId, today: Date) -> Bool {
  every number: PanelNumber {
    if db.panels.row(number)?.status is some(:reserved(taker))
        and taker > id
        and before.panels.row(number)?.status != :reserved(taker) {
      not would_rather(before, db, id, number, today)
    }
  }
}

// The order would rather have this panel, which is the best of the free ones.
spec fn is_its_choice(
  before: State,
  db: State,
  id: OrderId,
  number: PanelNumber,
  today: Date,
) -> Bool {
  db.panels.row(number)?.status == :free
    and would_rather(before, db, id, number, today)
    and every other: PanelNumber {
      if db.panels.row(other)?.status == :free and suits(before, id, other) {
        rank(before, id, number, today) <= rank(before, id, other, today)
      }
    }
}

spec fn only_statuses_differ(before: State, db: State) -> Bool {
  identical(db.kinds, before.kinds)
    and identical(db.calendar, before.calendar)
    and every number: PanelNumber {
      identical(db.panels.row(number), before.panels.row(number))
        or (before.panels.row(number) is some(was)
          and db.panels.row(number) is some(now)
          and identical(now, Panel { ..was, status: now.status }))
    }
    and every id: OrderId {
      identical(db.orders.row(id), before.orders.row(id))
        or (before.orders.row(id) is some(was)
          and db.orders.row(id) is some(now)
          and identical(now, Order { ..was, status: now.status }))
    }
}

// `suits` and `rank` say the same of `before` as src/terms.stet does of `db`.
spec fn agrees(before: State, db: State, id: OrderId, number: PanelNumber, today: Date) -> Bool {
  (some(order), some(panel)) =
    (db.orders.row(id), db.panels.row(number)) else return not suits(before, id, number)
  if panel.size != order.size or not terms.begins(panel, order.recipe) {
    return not suits(before, id, number)
  }

  suits(before, id, number)
    and rank(before, id, number, today)
      == terms.rank(db.kinds, db.calendar, number, panel, order.recipe, today)
}

proof fn statuses_do_not_matter(
  before: State,
  db: State,
  id: OrderId,
  number: PanelNumber,
  today: Date,
) {
  require only_statuses_differ(before, db)
  claim agrees(before, db, id, number, today)
}

// ## One move

spec fn is_move(last: State, db: State, id: OrderId, number: PanelNumber) -> Bool {
  order = last.orders.row(id) else return false
  identical(db, State { ..last, panels: db.panels, orders: db.orders })
    and db.orders.differs_only_at(last.orders, id)
    and identical(db.orders.row(id), some(Order { ..order, status: :matched(number) }))
    and (order.status is not :matched(left) or last.panels.row(left)?.status == :reserved(id))
    and every other: PanelNumber {
      if other == number or order.status == :matched(other) {
        last.panels.row(other) is some(was)
          and identical(
            db.panels.row(other),
            some(Panel { ..was, status: if other == number { :reserved(id) } else { :free } }),
          )
      } else {
        identical(db.panels.row(other), last.panels.row(other))
      }
    }
}

proof fn move_only_matches(
  before: State,
  last: State,
  db: State,
  displaced: [OrderId],
  id: OrderId,
  number: PanelNumber,
  today: Date,
) {
  require only_matches(before, last, displaced, today) and is_choosing(before, displaced, id)
  require is_its_choice(before, last, id, number, today) and is_move(last, db, id, number)
  claim only_matches(before, db, displaced, today)

  statuses_do_not_matter(before, before, id, number, today)

  if last.orders.row(id)?.status is some(:matched(left)) {
    statuses_do_not_matter(before, before, id, left, today)
  }
}

proof fn move_stays_valid(
  before: State,
  last: State,
  db: State,
  id: OrderId,
  number: PanelNumber,
  today: Date,
) {
  require only_statuses_differ(before, last)
  require is_its_choice(before, last, id, number, today) and is_move(last, db, id, number)
  claim if last.is_valid() { db.is_valid() }

  statuses_do_not_matter(before, last, id, number, today)
}

proof fn move_passes_nobody_over(
  before: State,
  last: State,
  db: State,
  displaced: [OrderId],
  id: OrderId,
  number: PanelNumber,
  other: OrderId,
  today: Date,
) {
  require only_matches(before, last, displaced, today)
  require is_its_choice(before, last, id, number, today) and is_move(last, db, id, number)
  require was_not_passed_over(before, last, other, today)
  require if other < id { wants_no_free_panel(before, last, other, today) }
  claim was_not_passed_over(before, db, other, today)
}

// An order that was waiting frees no panel, so it and the orders ahead of it are content.
proof fn first_match_ends_turn(
  before: State,
  last: State,
  db: State,
  displaced: [OrderId],
  id: OrderId,
  number: PanelNumber,
  other: OrderId,
  today: Date,
) {
  require last.orders.row(id)?.status == :waiting
  require is_its_choice(before, last, id, number, today) and is_move(last, db, id, number)
  require other == id or wants_no_free_panel(before, last, other, today)
  claim wants_no_free_panel(before, db, other, today)
}

// ## The end

spec fn was_treated_fairly(
  before: State,
  db: State,
  displaced: [OrderId],
  id: OrderId,
  today: Date,
) -> Bool {
  turns.had_its_turn(before, db, id, today)
    and (not displaced.has(id) or turns.missed_nothing_sooner(before, db, id, today))
}

proof fn all_turns_were_fair(
  before: State,
  db: State,
  displaced: [OrderId],
  id: OrderId,
  today: Date,
) {
  require only_matches(before, db, displaced, today)
  require if is_choosing(before, displaced, id) {
    wants_no_free_panel(before, db, id, today) and was_not_passed_over(before, db, id, today)
  }

  claim was_treated_fairly(before, db, displaced, id, today)

  prove every number: PanelNumber { agrees(before, db, id, number, today) }
}
