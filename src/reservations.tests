// Plays weeks of random studio life against the real server, and compares it with a plain model.
import calls { Seen }
import random
import server/scenarios { TestClient, day, move_clock }
import ./account { joined }
import ./coats { add_panel, date, put_coat, seen_panel }
import ./finishes { finish_named, open_studio }
import ./main { play }
import ./orders { order }
import ./panels
import ./bench { Bench }
import ./quotes

const sizes = [PanelSize(18, 24), PanelSize(30, 40)]

data ModelFinish { name: Text, coats: List<Text> }

const model_finishes: List<ModelFinish> = [
  ModelFinish { name: "White gesso", coats: ["Glue size", "Chalk ground", "Chalk ground"] },
  ModelFinish {
    name: "Verdaccio",
    coats: ["Glue size", "Chalk ground", "Chalk ground", "Verdaccio tint"],
  },
  ModelFinish { name: "Silverpoint", coats: ["Glue size", "Chalk ground", "Bone ash"] },
]

table drying_days(coat: Str) -> Int {
  "Verdaccio tint" => 3
  "Chalk ground"   => 2
  else             => 1
}

// Panel n is at index n - 1. `wet_days` counts down as the days pass.
data ModelPanel {
  size: PanelSize,
  coats: List<Text> = [],
  wet_days: Int = 0,
  is_gone: Bool = false,
}

data ModelOrder { id: Text, size: PanelSize, coats: List<Text>, panel: Int? = none }

// `orders` has only the open ones.
data Model { today: Date, panels: List<ModelPanel> = [], orders: List<ModelOrder> = [] }

// Lives through each day until the panel is finished and dry.
fn days_to_finish(panel: ModelPanel, coats: [Text]) -> Int {
  var done = panel.coats.size, wet_days = panel.wet_days, days = 0
  while done < coats.size or wet_days > 0 {
    if wet_days == 0 {
      wet_days = drying_days(coats[done])
      done += 1
    }

    wet_days -= 1
    days += 1
  }

  days
}

fn Model.is_free(self, number: Int) -> Bool {
  not @panels[number - 1].is_gone and not @orders.any(it => it.panel == number)
}

// Returns the days left, the coats left and the number of the best free panel.
fn Model.best(self, size: PanelSize, coats: [Text]) -> (Int, Int, Int)? {
  var options = List<(Int, Int, Int)>()
  for at, panel in @panels {
    if @is_free(at + 1) and panel.size == size and coats.starts_with(panel.coats) {
      options.push((days_to_finish(panel, coats), coats.size - panel.coats.size, at + 1))
    }
  }

  options.min()
}

fn Model.match_all(edit self) {
  for i in 0..@orders.size {
    if @orders[i].panel is none {
      @orders[i].panel = @best(@orders[i].size, @orders[i].coats)?.2
    }
  }
}

fn Model.in_days(self, days: Int) -> Date { @today.plus_days(days) else panic("it's 2027") }

fn Model.pass_day(edit self) {
  move_clock(day)
  @today = @in_days(1)
  for edit panel in @panels { panel.wet_days = max(0, panel.wet_days - 1) }
}

// Tries the next coat of the panel's order, or else of `finish`. It's refused if the panel is wet.
fn Model.try_coat(edit self, admin: TestClient, number: Int, finish: ModelFinish) {
  coats = copy (@orders.first_where(it => it.panel == number)?.coats else finish.coats)
  edit panel = @panels[number - 1]
  coat = coats.get(panel.coats.size) else return
  is_refused = put_coat(admin, number, coat) fails _
  expect is_refused == (panel.is_gone or panel.wet_days > 0)
  if is_refused { return }
  panel.coats.push(coat)
  panel.wet_days = drying_days(coat)
}

fn Model.try_hand_over(edit self, admin: TestClient, number: Int) {
  at = @orders.find_where(it => it.panel == number) else return
  is_refused = admin.send(Server.orders.hand_over(@orders[at].id, number)) fails _
  expect is_refused == (days_to_finish(@panels[number - 1], @orders[at].coats) > 0)
  if is_refused { return }
  @panels[number - 1].is_gone = true
  _ = @orders.remove(at)
}

fn Model.discard(edit self, admin: TestClient, number: Int) {
  if @panels[number - 1].is_gone { return }
  admin.send(Server.panels.discard(seen_panel(admin, number)))
  @panels[number - 1].is_gone = true
  for edit it in @orders {
    if it.panel == number { it.panel = none }
  }
}

fn Model.compare(self, admin: TestClient) {
  listed = admin.send(Server.orders.list(true)).orders
  expect listed.map(it => (copy it.id, it.panel)) == @orders.map(it => (copy it.id, it.panel))
  for i, it in @orders {
    days = it.panel.map(number => days_to_finish(@panels[number - 1], it.coats))
    expect listed[i].ready_on == days.map(count => @in_days(count))
  }

  work = admin.send(Server.bench.today())
  @compare_ordered(work)
  @compare_spares(work)
  @compare_drying(work)
  @compare_quotes(admin)
}

fn Model.compare_ordered(self, work: Bench) {
  var due = List<(Int, Text)>(), ready = List<Text>()
  for it in @orders {
    number = it.panel else continue
    panel = @panels[number - 1]
    if panel.wet_days > 0 { continue }
    if it.coats.get(panel.coats.size) is some(next) {
      due.push((number, next))
    } else {
      ready.push(it.id)
    }
  }

  jobs =
    work.batches.flat_map(batch => batch.jobs.map(job => (job.panel.number, Text(batch.kind.name))))
  expect jobs.sorted() == due.sorted()
  expect work.batches.size == Set.of(due.map(it => copy it.1)).size
  expect work.ready.map(it => copy it.id) == ready
  expect work.waiting.map(it => copy it.id)
    == @orders.filter(it => it.panel is none).map(it => copy it.id)
}

// Each entry has a free panel, a coat that it can take, and a finish that the coat leads to.
fn Model.compare_spares(self, work: Bench) {
  var expected = List<(Int, Text, Text)>(), listed = List<(Int, Text, Text)>()
  for at, panel in @panels {
    if not @is_free(at + 1) or panel.wet_days > 0 { continue }
    for finish in model_finishes {
      if finish.coats.starts_with(panel.coats)
          and finish.coats.get(panel.coats.size) is some(next) {
        expected.push((at + 1, next, finish.name))
      }
    }
  }

  for spare in work.spares {
    expect Set.of(spare.branches.map(it => copy it.kind.id)).size == spare.branches.size
    for branch in spare.branches {
      for name in branch.finish_names {
        listed.push((spare.panel.seen.number, Text(branch.kind.name), name))
      }
    }
  }

  expect listed.sorted() == expected.sorted()
  expect work.spares.size == Set.of(expected.map(it => it.0)).size
}

fn Model.compare_drying(self, work: Bench) {
  var wet = List<(Date, Int)>()
  for at, panel in @panels {
    if not panel.is_gone and panel.wet_days > 0 { wet.push((@in_days(panel.wet_days), at + 1)) }
  }

  expect work.drying.map(it => (it.wet_until else @today, it.seen.number)) == wet.sorted()
}

fn Model.compare_quotes(self, admin: TestClient) {
  var expected = List<(PanelSize, Text, Date, Int)>()
  for size in sizes {
    for finish in model_finishes {
      (days, coats_left, _) = @best(size, finish.coats) else continue
      expected.push((size, finish_named(admin, finish.name).id, @in_days(days), coats_left))
    }
  }

  quoted = admin.send(Server.quotes.list()).quotes
  expect quoted.map(it => (it.size, copy it.finish_id, it.ready_on, it.coats_left)) == expected
}

test "matches, quotes, ready days and the day's bench agree with a plain model" with scenarios {
  set_time_limit(2m)
  var rng = random.new(each(1, 2, 3, 4, 5, 6))
  play(() => {
    (admin, ann) = (open_studio(), joined("ann"))
    for name in ["Warm imprimatura", "Gilder's bole", "Oil primed"] {
      admin.send(Server.finishes.remove(Seen.of(finish_named(admin, name))))
    }

    var model = Model { today: date("2027-03-01") }
    for _ in 0..160 {
      (size, finish) = (sizes[rng.below(2)], model_finishes[rng.below(3)])
      step = if model.panels.is_empty() { 0 } else { rng.below(30) }
      number = 1 + rng.below(max(1, model.panels.size))
      match step {
        0..=1 => {
          _ = add_panel(admin, size)
          model.panels.push(ModelPanel { size })
        }
        2..=4 => model.orders.push(ModelOrder {
          id: order(ann, finish.name, size),
          size,
          coats: finish.coats,
        })
        5..=6 if not model.orders.is_empty() =>
          ann.send(Server.orders.cancel(model.orders.remove(rng.below(model.orders.size)).id))
        7..=10 => model.pass_day()
        11..=14 => model.try_hand_over(admin, number)
        15 => model.discard(admin, number)
        else => model.try_coat(admin, number, finish)
      }

      model.match_all()
      model.compare(admin)
    }
  })
}
