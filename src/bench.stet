// The assistant's work for today.
import time { Date }
import server/backend { Now, Staff, User }
import ./access
import ./calendar
import ./inventory { PanelSummary }
import ./kinds { Kind }
import ./ledger { OrderId }
import ./panels { SeenPanel }
import ./progress { OrderSummary }
import ./recipes { KindId }
import ./state { State }
import ./stock { Panel, PanelNumber }
import ./terms

// An ordered panel that can take its next coat.
pub data Job { panel: SeenPanel, order: OrderSummary, note: Text }

// Jobs are grouped by their coat, so that each pot is only warmed once.
pub data Batch { kind: Kind, jobs: List<Job> }

// A coat that a free panel can take, and the finishes that it leads to.
pub data Branch { kind: Kind, finish_names: List<Text> }

pub data Spare { panel: PanelSummary, branches: List<Branch> }

pub data Bench {
  today: Date,
  is_new_studio: Bool,
  batches: List<Batch> = [],
  spares: List<Spare> = [],
  drying: List<PanelSummary> = [],
  ready: List<OrderSummary> = [],
  waiting: List<OrderSummary> = [],
}

export query today(staff: Staff, db: State, now: Now) -> Bench {
  claim if succeeds { result.today == calendar.today(now) }
  claim if succeeds and db.is_valid() {
    every number: PanelNumber {
      every kind_id: KindId {
        lists_job(result.batches, number, kind_id) == is_due(db, number, kind_id, result.today)
      }
    }
  }

  var bench = Bench { today: calendar.today(now), is_new_studio: db.panels.size() == 0 }
  bench.add_orders(db, User.of_staff(staff))
  bench.add_panels(db)
  bench.drying.sort_by(panel => panel.wet_until?.day_number() else 0)
  bench
}

fn Bench.add_orders(edit self, db: State, user: User) {
  proved require @batches.is_empty()
  claim @today == old @today
  claim if succeeds and db.is_valid() {
    every number: PanelNumber {
      every kind_id: KindId {
        lists_job(@batches, number, kind_id) == is_due(db, number, kind_id, @today)
      }
    }
  }

  ids = db.orders.all_with_key(it => it.is_open, true).keys()
  for done, id in ids {
    invariant @today == old @today
    invariant if db.is_valid() {
      every number: PanelNumber {
        every kind_id: KindId {
          lists_job(@batches, number, kind_id)
            == (is_due(db, number, kind_id, @today)
              and any i in 0..done { db.panels.row(number)?.status == :reserved(ids[i]) })
        }
      }
    }

    @add_order(db, user, id)
  }
}

fn Bench.add_panels(edit self, db: State) {
  claim @today == old @today and identical(@batches, old @batches)

  for row in db.panels.all_with_key(it => it.is_in_studio, true) {
    @add_panel(db, row.key(), row.value())
  }
}

fn Bench.add_order(edit self, db: State, user: User, id: OrderId) {
  proved require db.orders.row(id)?.is_open() == true
  claim @today == old @today
  claim if succeeds and db.is_valid() {
    every listed: PanelNumber {
      every kind_id: KindId {
        lists_job(@batches, listed, kind_id)
          == (lists_job(old @batches, listed, kind_id)
            or (is_due(db, listed, kind_id, @today)
              and db.panels.row(listed)?.status == :reserved(id)))
      }
    }
  }

  order = access.find_order(db, user, id)
  summary = progress.summary(db, id, order, @today)
  number = summary.panel else return @waiting.push(summary)
  if summary.standing is :ready { return @ready.push(summary) }

  panel = panels.find(db, number)
  if panel.days_until_dry(@today) > 0 { return }
  job = Job {
    panel: panels.as_seen(number, panel),
    order: summary,
    note: access.read_note(db, user, id) else "",
  }

  add_job(edit @batches, kinds.shown(db, order.recipe[panel.coats.size]), job)
}

fn add_job(edit batches: List<Batch>, take kind: Kind, take job: Job) {
  claim every number: PanelNumber {
    every kind_id: KindId {
      lists_job(batches, number, kind_id)
        == (lists_job(old batches, number, kind_id)
          or (number == (old job).panel.number and kind_id == (old kind).id))
    }
  }

  if batches.find_where(it => it.kind.id == kind.id) is some(at) {
    batches[at].jobs.push(job)
  } else {
    batches.push(Batch { kind, jobs: [job] })
  }
}

fn Bench.add_panel(edit self, db: State, number: PanelNumber, panel: Panel) {
  summary = inventory.summary(db, number, panel, @today)
  if summary.wet_until is not none { return @drying.push(summary) }

  var branches = List<Branch>()
  for prospect in inventory.prospects(db, number, panel, @today) {
    kind = prospect.next else continue
    if edit branches.first_where(it => it.kind.id == kind.id) is some(branch) {
      branch.finish_names.push(prospect.finish_name)
    } else {
      branches.push(Branch { kind, finish_names: [prospect.finish_name] })
    }
  }

  if not branches.is_empty() { @spares.push(Spare { panel: summary, branches }) }
}

// ## What the claims mean

// The panel is on order and dry, and this is the coat that its order calls for next.
spec fn is_due(db: State, number: PanelNumber, kind_id: KindId, today: Date) -> Bool {
  db.panels.row(number) is some(panel)
    and panel.status is :reserved(id)
    and terms.wet_days(panel, today) == 0
    and db.orders.row(id) is some(order)
    and order.recipe.get(panel.coats.size) == kind_id
}

spec fn lists_job(batches: [Batch], number: PanelNumber, kind_id: KindId) -> Bool {
  any batch in batches {
    batch.kind.id == kind_id and any job in batch.jobs { job.panel.number == number }
  }
}
