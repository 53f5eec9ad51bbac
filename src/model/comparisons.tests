// Compares what the server says with what the model works out.
import time { Date }
import server/scenarios { TestClient }
import ../../share/panel_size { PanelSize }
import ../bench { Bench }
import ../helpers/studio { finish_named }
import ../inventory
import ../orders
import ../plan
import ../quotes
import ./plain { Model, ModelPanel, both_sizes }

pub fn compare(model: Model, admin: TestClient) {
  listed = admin.send(Server.orders.list(true)).orders
  expect listed.map(it => (copy it.id, it.panel)) == model.orders.map(it => (copy it.id, it.panel))
  for i, it in model.orders {
    days = it.panel.map(number => model.days_to_finish(model.panels[number - 1], it.coats))
    expect listed[i].ready_on == days.map(count => model.in_days(count))
    expect listed[i].is_late == model.is_late(it)
    expect listed[i].finish_name == it.finish_name and listed[i].needed_by == it.needed_by
  }

  model.compare_timeline(admin)
  work = admin.send(Server.bench.today())
  expect work.opens_on == model.in_days(
    model.days_to_finish(ModelPanel { size: both_sizes[0], added_on: model.today }, [])
  )
  model.compare_ordered(work)
  model.compare_urgency(work)
  model.compare_spares(work)
  model.compare_drying(work)
  model.compare_quotes(admin)
  model.compare_plan(admin)
}

// The day of each coat to come is worked out apart from the ready day, so it could disagree.
fn Model.compare_timeline(self, admin: TestClient) {
  newest = @orders.last_where(it => it.panel is not none) else return
  panel = @panels[(newest.panel else panic("it has one")) - 1]
  stages = admin.send(Server.orders.one(newest.id)).stages
  expect stages.map(it => Text(it.kind.name)) == newest.coats
  for i in panel.coats.size..newest.coats.size {
    planned = @new_coat(newest.coats[i], @in_days(@days_to_finish(panel, newest.coats[..i])))
    expect stages[i].on == planned.on and stages[i].dry_on == planned.dry_on
  }
}

pub fn compare_coats(model: Model, admin: TestClient) {
  for at, panel in model.panels {
    stages = admin.send(Server.inventory.one(at + 1)).stages.filter(it => it.state is not :to_come)
    expect stages.map(it => (Text(it.kind.name), it.dry_on))
      == panel.coats.map(it => (copy it.name, some(it.dry_on)))
  }
}

fn Model.compare_ordered(self, work: Bench) {
  var due = List<(Int, Text)>(), ready = List<Text>()
  for it in @orders {
    number = it.panel else continue
    panel = @panels[number - 1]
    if not panel.is_dry(@today) { continue }
    if it.coats.get(panel.coats.size) is some(next) {
      due.push((number, next))
    } else {
      ready.push(it.id)
    }
  }

  jobs =
    work.batches.flat_map(batch => batch.jobs.map(job => (job.panel.number, Text(batch.kind.name))))
  expect jobs.sorted() == due.sorted()
  expect work.batches.size == Set.of(due.map(it => copy it.1)).size
  expect work.ready.map(it => copy it.id) == ready
  expect work.waiting.map(it => copy it.id)
    == @orders.filter(it => it.panel is none).map(it => copy it.id)
}

fn Model.compare_urgency(self, work: Bench) {
  for batch in work.batches {
    var late = List<Int>(), dated = List<(Date, Int, Int)>(), rest = List<Int>()
    for age, it in @orders {
      job = batch.jobs.first_where(job => job.order.id == it.id) else continue
      number = job.panel.number
      expect job.last_day == @last_day(it, number)
      if @is_late(it) {
        late.push(number)
      } else if job.last_day is some(last) {
        dated.push((last, age, number))
      } else {
        rest.push(number)
      }
    }

    expect batch.jobs.map(job => job.panel.number) == late + dated.sorted().map(it => it.2) + rest
  }
}

// Each entry has a free panel, a coat that it can take, and a finish that the coat leads to.
fn Model.compare_spares(self, work: Bench) {
  var expected = List<(Int, Text, Text)>(), listed = List<(Int, Text, Text)>()
  for at, panel in @panels {
    if not @is_free(at + 1) or not panel.is_dry(@today) { continue }
    for finish in @finishes {
      if finish.coats.starts_with(panel.names())
          and finish.coats.get(panel.coats.size) is some(next) {
        expected.push((at + 1, next, finish.name))
      }
    }
  }

  for spare in work.spares {
    expect Set.of(spare.branches.map(it => copy it.kind.id)).size == spare.branches.size
    for branch in spare.branches {
      for name in branch.finish_names {
        listed.push((spare.panel.seen.number, Text(branch.kind.name), name))
      }
    }
  }

  expect listed.sorted() == expected.sorted()
  expect work.spares.size == Set.of(expected.map(it => it.0)).size
}

fn Model.compare_drying(self, work: Bench) {
  var wet = List<(Date, Int)>()
  for at, panel in @panels {
    top = panel.coats.last() else continue
    if not panel.is_gone and top.dry_on > @today { wet.push((top.dry_on, at + 1)) }
  }

  expect work.drying.map(it => (it.wet_until else @today, it.seen.number)) == wet.sorted()
}

fn Model.compare_quotes(self, admin: TestClient) {
  var expected = List<(PanelSize, Text, Date, Int)>()
  for size in both_sizes {
    for finish in @finishes {
      (days, coats_left, _) = @best(size, finish.coats) else continue
      expected.push((size, finish_named(admin, finish.name).id, @in_days(days), coats_left))
    }
  }

  quoted = admin.send(Server.quotes.list()).quotes
  expect quoted.map(it => (it.size, copy it.finish_id, it.ready_on, it.coats_left)) == expected
}

// Lives through the two weeks, putting on every coat that can go on.
fn Model.compare_plan(self, admin: TestClient) {
  days = admin.send(Server.plan.ahead()).days
  expect days.map(it => it.date) == @today.through(@in_days(13))
  var panels = copy @panels, unfinished = @orders.filter(it => it.panel is not none)
  for shown in days {
    on = shown.date
    var coats = List<(Text, Int, PanelSize)>(), ready = List<Text>()
    for it in unfinished {
      number = it.panel else continue
      edit panel = panels[number - 1]
      while @is_open(on) and panel.is_dry(on) {
        name = it.coats.get(panel.coats.size) else {
          ready.push(it.id)
          break
        }

        coats.push((name, number, panel.size))
        panel.coats.push(@new_coat(name, on))
      }
    }

    unfinished.retain(it => not ready.has(it.id))
    listed = shown.coats.flat_map(
      group => group.panels.map(it => (Text(group.kind.name), it.number, it.size))
    )
    expect listed.sorted() == coats.sorted() and shown.ready.map(it => copy it.id) == ready
    expect shown.coats.size == Set.of(coats.map(it => copy it.0)).size
    expect shown.is_open == @is_open(on)
    expect shown.closure_names.sorted()
      == @closures.filter(it => it.first <= on <= it.last).map(it => copy it.name).sorted()
  }
}
