// How far along an order is, as the screens show it.
import fields
import time { Date }
import ../share/layer { Layer }
import ../share/panel_size { PanelSize }
import ./account
import ./dates
import ./ledger { Order, OrderId }
import ./matching { Match }
import ./reservations
import ./stages { Stage }
import ./state { State }
import ./stock { Panel, PanelNumber }
import ./terms

pub type Standing = waiting | in_progress | ready | collected | canceled

pub data OrderSummary {
  key id: OrderId,
  student: Text,
  finish_name: Text,
  size: PanelSize,
  placed_on: Date,
  needed_by: Date?,
  standing: Standing,
  panel: PanelNumber?,
  layers: List<Layer>,
  ready_on: Date?,  // while it has a panel in the studio
  closed_on: Date?,
  is_late: Bool,
}

pub OrderSummary is fields.Fields

pub fn summary(db: State, id: OrderId, order: Order, today: Date) -> OrderSummary {
  claim result.id == id and result.panel == order.panel_number()
  claim (result.ready_on is not none) == (order.status is :matched(_))
  claim if result.ready_on is some(day) {
    order.status is :matched(number)
      and db.panels.row(number) is some(panel)
      and day.day_number() - today.day_number()
        == terms.days_left(db.kinds, db.calendar, panel, order.recipe, today)
  }

  // Nobody is called to collect a panel that's unfinished or wet, or kept from one that's done.
  claim (result.standing is :ready)
    == (order.status is :matched(number)
      and db.panels.row(number) is some(panel)
      and panel.coats.size == order.recipe.size
      and terms.wet_days(panel, today) == 0)

  // Nobody is sent to a closed studio.
  claim if result.ready_on is some(day) {
    day >= today and terms.is_open(db.calendar, day.day_number())
  }

  claim result.is_late == is_late(db, order, today)

  // Nobody is left to think that they can collect their panel in time, when they can't.
  claim if (result.ready_on, order.needed_by) is (some(ready_on), some(needed_by)) {
    result.is_late or needed_by < today or ready_on <= needed_by
  }

  left = reservations.work_left(db, order, today)
  standing = standing_of(db, order, left, today)
  OrderSummary {
    id,
    student: account.name_of(db, order.student_id),
    finish_name: order.finish_name,
    size: order.size,
    placed_on: order.placed_on,
    needed_by: order.needed_by,
    standing,
    panel: order.panel_number(),
    layers: stages.layers(stages_of(db, order, today)),
    ready_on: left.map(it => dates.after(today, it.days_left)),
    closed_on: order.closed_on(),
    is_late: order.is_open() and would_be_late(db, order, standing, left, today),
  }
}

pub fn stages_of(db: State, order: Order, today: Date) -> List<Stage> {
  number = order.panel_number() else return stages.without_panel(db, order.recipe)
  panel = db.panels.get(number) else panic("panels are never removed")
  stages.of_panel(db, panel, order.recipe, today)
}

fn standing_of(db: State, order: Order, left: Match?, today: Date) -> Standing {
  match order.status {
    :waiting => :waiting
    :matched(_) if left is some(it) and reservations.is_done(db, it, today) => :ready
    :matched(_) => :in_progress
    :collected(_, _) => :collected
    :canceled(_) => :canceled
  }
}

// An order that's waiting is judged as if it got a bare panel today. One that's ready only waits
// for the studio to open, and stops being late once its date has passed.
fn would_be_late(db: State, order: Order, standing: Standing, left: Match?, today: Date) -> Bool {
  needed_by = order.needed_by else return false
  if standing is :ready and needed_by < today { return false }
  days_left = left?.days_left else reservations.days_from_bare(db, order.recipe, today)
  dates.after(today, days_left) > needed_by
}

// The latest open day on which the next coat keeps the order in time. Returns none if the order has
// no coat to come or no date, or is already late.
pub fn last_day(db: State, order: Order, panel: Panel, today: Date) -> Date? {
  claim is_last_day(db, order, panel, today, result)

  needed_by = try order.needed_by
  if panel.coats.size >= order.recipe.size { return none }
  to_come = reservations.drying_days(db, order.recipe[panel.coats.size..])
  last = db.calendar.last_start(needed_by.day_number(), to_come)
  if last < today.day_number() + panel.days_until_dry(today) { return none }

  prove to_come[1..] == terms.days_of(db.kinds, order.recipe[panel.coats.size + 1..])
  prove every day: Date {
    if terms.is_open(db.calendar, day.day_number()) {
      terms.ready_if_coated(db.kinds, db.calendar, panel, order.recipe, day.day_number())
        == terms.ready_day(db.calendar, day.day_number(), to_come)
    }
  } by {
    terms.first_coat_goes_on(db.calendar, day.day_number(), to_come)
  }

  Date.from_day_number(last)
}

// ## What the claims mean

pub spec fn is_late(db: State, order: Order, today: Date) -> Bool {
  needed_by = order.needed_by else return false
  if order.status is :waiting {
    return terms.ready_day(db.calendar, today.day_number(), terms.days_of(db.kinds, order.recipe))
      > needed_by.day_number()
  }

  :matched(number) = order.status else return false
  panel = db.panels.row(number) else return false
  if not terms.begins(panel, order.recipe) { return false }
  if panel.coats.size == order.recipe.size and terms.wet_days(panel, today) == 0 {
    return needed_by >= today and every day in today.day_number()..=needed_by.day_number() {
      not terms.is_open(db.calendar, day)
    }
  }

  today.day_number() + terms.days_left(db.kinds, db.calendar, panel, order.recipe, today)
    > needed_by.day_number()
}

// There's a last day just if the order has a date and a coat to come, and isn't late. The next coat
// can go on then, and keeps the order in time on an open day just if that's no later.
pub spec fn is_last_day(
  db: State,
  order: Order,
  panel: Panel,
  today: Date,
  last_day: Date?,
) -> Bool {
  needed_by = order.needed_by else return last_day is none
  if panel.coats.size >= order.recipe.size { return last_day is none }
  ready_day =
    today.day_number() + terms.days_left(db.kinds, db.calendar, panel, order.recipe, today)
  if ready_day > needed_by.day_number() { return last_day is none }

  last_day is some(last)
    and last.day_number() >= today.day_number() + terms.wet_days(panel, today)
    and terms.is_open(db.calendar, last.day_number())
    and every day: Date {
      if terms.is_open(db.calendar, day.day_number()) {
        (terms.ready_if_coated(db.kinds, db.calendar, panel, order.recipe, day.day_number())
            <= needed_by.day_number())
          == (day.day_number() <= last.day_number())
      }
    }
}
