// The assistant's work for today.
import time { Date }
import server/backend { Now, Staff, User }
import ./access
import ./calendar
import ./inventory { PanelSummary }
import ./kinds { Kind }
import ./ledger { OrderId }
import ./panels { SeenPanel }
import ./progress { OrderSummary }
import ./state { State }
import ./stock { Panel, PanelNumber }

// An ordered panel that can take its next coat.
pub data Job { panel: SeenPanel, order: OrderSummary, note: Text }

// Jobs are grouped by their coat, so that each pot is only warmed once.
pub data Batch { kind: Kind, jobs: List<Job> }

// A coat that a free panel can take, and the finishes that it leads to.
pub data Branch { kind: Kind, finish_names: List<Text> }

pub data Spare { panel: PanelSummary, branches: List<Branch> }

pub data Bench {
  today: Date,
  is_new_studio: Bool,
  batches: List<Batch> = [],
  spares: List<Spare> = [],
  drying: List<PanelSummary> = [],
  ready: List<OrderSummary> = [],
  waiting: List<OrderSummary> = [],
}

export query today(staff: Staff, db: State, now: Now) -> Bench {
  var bench = Bench { today: calendar.today(now), is_new_studio: db.panels.size() == 0 }
  for row in db.orders.all_with_key(it => it.is_open, true) {
    bench.add_order(db, User.of_staff(staff), row.key())
  }

  for row in db.panels.all_with_key(it => it.is_in_studio, true) {
    bench.add_panel(db, row.key(), row.value())
  }

  bench.drying.sort_by(panel => panel.wet_until?.day_number() else 0)
  bench
}

fn Bench.add_order(edit self, db: State, user: User, id: OrderId) {
  order = access.find_order(db, user, id)
  summary = progress.summary(db, id, order, @today)
  number = summary.panel else return @waiting.push(summary)
  if summary.standing is :ready { return @ready.push(summary) }

  panel = panels.find(db, number)
  if panel.days_until_dry(@today) > 0 { return }
  job = Job {
    panel: panels.as_seen(number, panel),
    order: summary,
    note: access.read_note(db, user, id) else "",
  }

  kind = kinds.shown(db, order.recipe[panel.coats.size])
  if edit @batches.first_where(it => it.kind.id == kind.id) is some(batch) {
    batch.jobs.push(job)
  } else {
    @batches.push(Batch { kind, jobs: [job] })
  }
}

fn Bench.add_panel(edit self, db: State, number: PanelNumber, panel: Panel) {
  summary = inventory.summary(db, number, panel, @today)
  if summary.wet_until is not none { return @drying.push(summary) }

  var branches = List<Branch>()
  for prospect in inventory.prospects(db, number, panel, @today) {
    kind = prospect.next else continue
    if edit branches.first_where(it => it.kind.id == kind.id) is some(branch) {
      branch.finish_names.push(prospect.finish_name)
    } else {
      branches.push(Branch { kind, finish_names: [prospect.finish_name] })
    }
  }

  if not branches.is_empty() { @spares.push(Spare { panel: summary, branches }) }
}
