// The work on ordered panels in the next two weeks, if each coat goes on as planned.
import time { Date }
import server/backend { Now, Staff }
import ../share/panel_size { PanelSize }
import ./dates
import ./kinds { Kind }
import ./progress { OrderSummary }
import ./state { State }
import ./stock { PanelNumber }

const days_shown = 14

pub data PlannedPanel { number: PanelNumber, size: PanelSize }

// A panel that's due this coat twice in the day is here twice.
pub data PlannedCoats { kind: Kind, panels: List<PlannedPanel> }

pub data PlanDay {
  key date: Date,
  is_open: Bool,
  closure_names: List<Text>,
  coats: List<PlannedCoats> = [],
  ready: List<OrderSummary> = [],
}

pub data Plan { today: Date, days: List<PlanDay> }

export query ahead(_: Staff, db: State, now: Now) -> Plan {
  today = dates.today(now)
  var days = List.filled_by(days_shown, i => empty_day(db, dates.after(today, i)))
  for (id, order) in db.orders.all_with_key(it => it.is_open, true).to_list() {
    number = order.panel_number() else continue
    for stage in progress.stages_of(db, order, today) {
      if stage.state is :to_come and edit days.first_where(it => it.date == stage.on) is some(day) {
        day.add_coat(stage.kind, PlannedPanel { number, size: order.size })
      }
    }

    summary = progress.summary(db, id, order, today)
    if edit days.first_where(it => it.date == summary.ready_on) is some(day) {
      day.ready.push(summary)
    }
  }

  Plan { today, days }
}

fn empty_day(db: State, date: Date) -> PlanDay {
  covering = db.calendar.closures.filter(it => it.first <= date <= it.last)
  PlanDay {
    date,
    is_open: db.calendar.first_open(date) == date,
    closure_names: covering.map(it => Text(it.name)),
  }
}

fn PlanDay.add_coat(edit self, kind: Kind, panel: PlannedPanel) {
  if edit @coats.first_where(it => it.kind.id == kind.id) is some(group) {
    group.panels.push(panel)
  } else {
    @coats.push(PlannedCoats { kind, panels: [panel] })
  }
}
