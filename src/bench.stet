// The assistant's work for today.
import time { Date }
import server/backend { Now, Staff, User }
import ./access
import ./dates
import ./inventory { PanelSummary, Prospect }
import ./kinds { Kind }
import ./ledger { OrderId }
import ./panels { SeenPanel }
import ./progress { OrderSummary }
import ./recipes { KindId }
import ./state { State }
import ./stock { Panel, PanelNumber }
import ./terms

// An ordered panel that can take its next coat.
pub data Job { panel: SeenPanel, order: OrderSummary, note: Text, last_day: Date? }

// Jobs are grouped by their coat, so that each pot is only warmed once.
pub data Batch { kind: Kind, jobs: List<Job> }

// A coat that a free panel can take, and the finishes that it leads to.
pub data Branch { kind: Kind, finish_names: List<Text> }

pub data Spare { panel: PanelSummary, branches: List<Branch> }

pub data Bench {
  today: Date,
  opens_on: Date,  // This is today, unless the studio is closed.
  is_new_studio: Bool,
  batches: List<Batch>,
  spares: List<Spare>,
  drying: List<PanelSummary>,
  ready: List<OrderSummary>,
  waiting: List<OrderSummary>,
}

export query today(staff: Staff, db: State, now: Now) -> Bench {
  claim succeeds and result.today == dates.today(now)
  claim if succeeds and db.is_valid() { has_right_jobs(db, result.batches, result.today) }
  claim if succeeds { has_right_last_days(db, result.batches, result.today) }
  claim if succeeds { has_right_spares(db, result.spares, result.today) }
  claim if succeeds { has_right_rack(db, result.drying, result.today) }

  day = dates.today(now)
  orders = open_orders(db, day)
  Bench {
    today: day,
    opens_on: db.calendar.first_open(day),
    is_new_studio: db.panels.size() == 0,
    batches: coats_due(db, User.of_staff(staff), orders, day),
    spares: spare_panels(db, day),
    drying: drying_rack(db, day),
    ready: orders.filter(order => order.standing is :ready),
    waiting: orders.filter(order => order.standing is :waiting),
  }
}

fn open_orders(db: State, today: Date) -> List<OrderSummary> {
  claim has_open_orders(db, result)

  rows = db.orders.all_with_key(it => it.is_open, true).to_list()
  rows.map(((id, order)) => progress.summary(db, id, order, today))
}

fn coats_due(db: State, user: User, orders: [OrderSummary], today: Date) -> List<Batch> {
  claim if db.is_valid() and has_open_orders(db, orders) { has_right_jobs(db, result, today) }
  claim has_right_last_days(db, result, today)

  batches_of(orders.filter_map(order => job_for(db, user, order, today)))
}

// The order's next coat, if it can go on today.
fn job_for(db: State, user: User, summary: OrderSummary, today: Date) -> (Kind, Job)? {
  claim if result is some((_, job)) { has_right_last_day(db, job, today) }
  claim if db.is_valid() {
    every number: PanelNumber {
      every kind_id: KindId {
        (result is some((kind, job)) and kind.id == kind_id and job.panel.number == number)
          == (is_due(db, number, kind_id, today)
            and db.panels.row(number)?.status == :reserved(summary.id))
      }
    }
  }

  order = db.orders.get(summary.id) else return none
  :matched(its_number) = order.status else return none
  panel = db.panels.get(its_number) else panic("panels are never removed")
  if panel.days_until_dry(today) > 0 { return none }
  next = kinds.shown(db, try order.recipe.get(panel.coats.size))
  note = access.read_note(db, user, summary.id) else ""
  last_day = progress.last_day(db, order, panel, today)
  (next, Job { panel: panels.as_seen(its_number, panel), order: summary, note, last_day })
}

fn batches_of(jobs: [(Kind, Job)]) -> List<Batch> {
  claim every batch in result {
    every job in batch.jobs {
      any it in jobs { identical(it.1, job) }
    }
  }

  claim every number: PanelNumber {
    every kind_id: KindId {
      lists_job(result, number, kind_id)
        == any it in jobs { it.0.id == kind_id and it.1.panel.number == number }
    }
  }

  var batches = List<Batch>()
  for (kind, job) in jobs {
    if batches.find_where(it => it.kind.id == kind.id) is some(at) {
      batches[at].jobs.push(job)
    } else {
      batches.push(Batch { kind, jobs: [job] })
    }
  }

  batches.map(it => Batch { kind: it.kind, jobs: it.jobs.sorted_by(urgency) })
}

// The lesser is the more urgent. Jobs that tie stay in their orders' order.
fn urgency(job: Job) -> (Int, Int) {
  if job.order.is_late { return (0, 0) }
  if job.last_day is some(day) { (1, day.day_number()) } else { (2, 0) }
}

fn panels_in_studio(db: State) -> List<(PanelNumber, Panel)> {
  claim every entry in result {
    db.panels.row(entry.0) is some(panel)
      and identical(panel, entry.1)
      and panel.status is :free | :reserved(_)
  }

  claim every number: PanelNumber {
    if db.panels.row(number)?.status is some(:free | :reserved(_)) {
      any entry in result { entry.0 == number }
    }
  }

  db.panels.all_with_key(it => it.is_in_studio, true).to_list()
}

fn spare_panels(db: State, today: Date) -> List<Spare> {
  claim has_right_spares(db, result, today)

  panels_in_studio(db).filter_map(((number, panel)) => spare_of(db, number, panel, today))
}

fn spare_of(db: State, number: PanelNumber, panel: Panel, today: Date) -> Spare? {
  claim if result is some(spare) {
    spare.panel.seen.number == number and not spare.branches.is_empty()
  }

  claim every kind_id: KindId {
    (result is some(spare) and any branch in spare.branches { branch.kind.id == kind_id })
      == can_advance(db, panel, kind_id, today)
  }

  if panel.days_until_dry(today) > 0 { return none }
  branches = branches_of(inventory.prospects(db, number, panel, today))
  if branches.is_empty() { return none }
  Spare { panel: inventory.summary(db, number, panel, today), branches }
}

fn branches_of(prospects: [Prospect]) -> List<Branch> {
  claim every kind_id: KindId {
    (any branch in result { branch.kind.id == kind_id })
      == (any it in prospects { it.next?.id == kind_id })
  }

  var branches = List<Branch>()
  for prospect in prospects {
    kind = prospect.next else continue
    if edit branches.first_where(it => it.kind.id == kind.id) is some(branch) {
      branch.finish_names.push(prospect.finish_name)
    } else {
      branches.push(Branch { kind, finish_names: [prospect.finish_name] })
    }
  }

  branches
}

// The first to dry comes first.
fn drying_rack(db: State, today: Date) -> List<PanelSummary> {
  claim has_right_rack(db, result, today)

  panels_in_studio(db)
    .filter(((_, panel)) => panel.days_until_dry(today) > 0)
    .map(((number, panel)) => inventory.summary(db, number, panel, today))
    .sorted_by(panel => panel.wet_until?.day_number() else 0)
}

// ## What the claims mean

spec fn has_right_jobs(db: State, batches: [Batch], today: Date) -> Bool {
  every number: PanelNumber {
    every kind_id: KindId {
      lists_job(batches, number, kind_id) == is_due(db, number, kind_id, today)
    }
  }
}

spec fn has_right_last_days(db: State, batches: [Batch], today: Date) -> Bool {
  every batch in batches {
    every job in batch.jobs { has_right_last_day(db, job, today) }
  }
}

spec fn has_right_last_day(db: State, job: Job, today: Date) -> Bool {
  db.orders.row(job.order.id) is some(order)
    and db.panels.row(job.panel.number) is some(panel)
    and progress.is_last_day(db, order, panel, today, job.last_day)
}

spec fn has_right_spares(db: State, spares: [Spare], today: Date) -> Bool {
  spares.all(spare => not spare.branches.is_empty()) and every number: PanelNumber {
    every kind_id: KindId {
      lists_spare(spares, number, kind_id)
        == (db.panels.row(number) is some(panel) and can_advance(db, panel, kind_id, today))
    }
  }
}

spec fn has_right_rack(db: State, drying: [PanelSummary], today: Date) -> Bool {
  every number: PanelNumber { lists_panel(drying, number) == is_drying(db, number, today) }
}

// The panel is on order and dry, and this is the coat that its order calls for next.
spec fn is_due(db: State, number: PanelNumber, kind_id: KindId, today: Date) -> Bool {
  db.panels.row(number) is some(panel)
    and panel.status is :reserved(id)
    and terms.wet_days(panel, today) == 0
    and db.orders.row(id) is some(order)
    and terms.comes_next(panel, order.recipe, kind_id)
}

// The panel is free and dry, and this coat would take it further toward a finish in the catalog.
spec fn can_advance(db: State, panel: Panel, kind_id: KindId, today: Date) -> Bool {
  panel.status is :free
    and terms.wet_days(panel, today) == 0
    and any entry in db.finishes.entries() { terms.comes_next(panel, entry.1.recipe, kind_id) }
}

spec fn is_drying(db: State, number: PanelNumber, today: Date) -> Bool {
  db.panels.row(number) is some(panel)
    and panel.status is :free | :reserved(_)
    and terms.wet_days(panel, today) > 0
}

spec fn lists_job(batches: [Batch], number: PanelNumber, kind_id: KindId) -> Bool {
  any batch in batches {
    batch.kind.id == kind_id and any job in batch.jobs { job.panel.number == number }
  }
}

spec fn lists_spare(spares: [Spare], number: PanelNumber, kind_id: KindId) -> Bool {
  any spare in spares {
    spare.panel.seen.number == number and any branch in spare.branches { branch.kind.id == kind_id }
  }
}

spec fn lists_panel(summaries: [PanelSummary], number: PanelNumber) -> Bool {
  any summary in summaries { summary.seen.number == number }
}

spec fn has_open_orders(db: State, summaries: [OrderSummary]) -> Bool {
  every id: OrderId {
    (any it in summaries { it.id == id })
      == (db.orders.row(id)?.status is some(:waiting | :matched(_)))
  }
}
