// How far along an order is, as the screens show it.
import time { Date }
import server/backend { User }
import ../share/panel_size { PanelSize }
import ./access
import ./account
import ./calendar
import ./ledger { OrderId }
import ./matching
import ./reservations
import ./state { State }
import ./stock { PanelNumber }

pub type Standing = waiting | in_progress | ready | collected | canceled

pub data ShownOrder {
  key id: OrderId,
  student: Text,
  finish_name: Text,
  size: PanelSize,
  placed_on: Date,
  needed_by: Date?,
  note: Text,
  standing: Standing,
  panel: PanelNumber?,
  ready_on: Date?,  // for an order that's in progress or ready
}

pub fn shown_order(db: State, user: User, id: OrderId, today: Date) -> ShownOrder {
  order = access.order(db, user, id)
  var shown = ShownOrder {
    id,
    student: account.name_of(db, order.student_id),
    finish_name: order.finish_name,
    size: order.size,
    placed_on: order.placed_on,
    needed_by: order.needed_by,
    note: access.note(db, user, id) else "",
    standing: :waiting,
    panel: none,
    ready_on: none,
  }

  match order.status {
    :waiting => {}
    :canceled(_) => shown.standing = :canceled
    :collected(number, _) => {
      shown.standing = :collected
      shown.panel = number
    }
    :matched(number) => {
      panel = db.panels.get(number) else panic("panels are never removed")
      wanted = reservations.wanted(db, order.size, order.recipe)
      left = matching.measure(number, panel, wanted, today) else panic("an order's panel fits it")
      shown.standing = if left.coats_left == 0 and left.days_left == 0 {
        :ready
      } else {
        :in_progress
      }

      shown.panel = number
      shown.ready_on = calendar.after(today, left.days_left)
    }
  }

  shown
}
