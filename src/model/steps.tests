// The steps of a studio's life, each of which is taken on the server and in the model.
import calls { Edit, Seen }
import random
import time { Date }
import server/scenarios { TestClient, day, move_clock }
import ../../share/panel_size { PanelSize }
import ../coats
import ../finishes { FinishDetails }
import ../helpers/samples { date }
import ../helpers/studio {
  add_coated, change_to, close, finish_named, kind_named, open_on, order, reopen, seen_panel,
}
import ../kinds { KindDetails }
import ../orders
import ../panels { SeenPanel }
import ../recipes { Recipe }
import ../schedule { Weekdays }
import ../sizes
import ./plain {
  Model, ModelClosure, ModelFinish, ModelOrder, ModelPanel, both_sizes, coat_names, every_day,
  first_finishes,
}

pub fn start_studio(admin: TestClient) -> Model {
  drying_days =
    Map.of([("Glue", 1), ("Chalk", 2), ("Wash", 0), ("Tint", 3)], it => (Text(it.0), it.1))
  for name, days in drying_days { admin.send(Server.kinds.add(kind_details(name, days))) }
  for finish in first_finishes {
    admin.send(Server.finishes.add(finish_details(admin, finish)))
  }

  for size in both_sizes { admin.send(Server.sizes.add(size.short, size.long)) }
  Model { today: date("2027-03-01"), drying_days, finishes: first_finishes }
}

fn kind_details(name: Str, drying_days: Int) -> KindDetails {
  KindDetails { name: Text(name), drying_days, tone: :chalk }
}

fn finish_details(admin: TestClient, finish: ModelFinish) -> FinishDetails {
  recipe = Recipe.of(finish.coats.map(name => kind_named(admin, name))) else panic("not a recipe")
  FinishDetails { name: finish.name, description: "", recipe }
}

fn seen_panels(admin: TestClient, numbers: [Int]) -> Seen<List<SeenPanel>> {
  Seen.of(numbers.map(number => copy seen_panel(admin, number).value))
}

fn Model.add_panels(edit self, admin: TestClient, size: PanelSize, count: Int, added_on: Date) {
  _ = admin.send(Server.panels.add(size, count, added_on))
  for _ in 0..count { @panels.push(ModelPanel { size, added_on }) }
}

// The panels come in with these coats, each of which went on some days after the last had dried.
fn Model.try_add_coated(
  edit self,
  admin: TestClient,
  size: PanelSize,
  names: [Text],
  edit rng: random.Rng,
) {
  first_day = @in_days(1 - rng.below(14))
  since = if rng.below(2) == 0 { none } else { first_day.plus_days(1 - rng.below(6)) }
  var panel = ModelPanel {
    size,
    added_on: since else if names.is_empty() { @today } else { first_day },
  }

  var is_allowed = panel.added_on <= @today
  for name in names {
    gap = if rng.below(12) == 0 { -1 } else { rng.below(2) }
    on = panel.coats.last()?.dry_on.plus_days(gap) else first_day
    is_allowed = is_allowed and panel.added_on <= on <= @today and panel.is_dry(on)
    panel.coats.push(@new_coat(name, on))
  }

  (count, days) = (1 + rng.below(2), panel.coats.map(it => "{it.on}"))
  coats = List.filled_by(names.size, i => (names[i][..], days[i][..]))
  reply = some(add_coated(admin, coats, count: count, size: size, since: since)) catch _ { none }
  expect (reply is not none) == is_allowed
  numbers = reply else return @seen_cases.add("refused panels")
  expect numbers == List.filled_by(count, at => @panels.size + 1 + at)

  for it in @orders {
    if it.panel is none and it.size == size and not names.is_empty() {
      @seen_cases.add(
        if it.coats.starts_with(names) { "new panels that suit" } else { "new panels that don't" }
      )
    }
  }

  for _ in 0..count { @panels.push(panel) }
}

// Three orders in four have a date.
fn Model.place(edit self, student: TestClient, size: PanelSize, finish: ModelFinish) {
  days = @dates.below(24)
  needed_by = if days < 18 { @in_days(days) } else { none }
  written = needed_by.map(it => "{it}")
  id = order(student, finish.name, size, needed_by: written.map(it => it[..]))
  @orders.push(ModelOrder { id, size, finish_name: finish.name, coats: finish.coats, needed_by })
}

fn Model.cancel(edit self, student: TestClient, at: Int) {
  student.send(Server.orders.cancel(@orders.remove(at).id))
}

fn Model.try_change_finish(edit self, client: TestClient, at: Int, finish: ModelFinish) {
  was = copy @orders[at]
  is_refused = change_to(client, was.id, finish.name) fails _
  coats_on = was.panel.map(number => @panels[number - 1].names()) else []
  expect is_refused == not finish.coats.starts_with(coats_on)
  if is_refused { return @seen_cases.add("a finish that the panel can't take") }

  @orders[at].finish_name = finish.name
  @orders[at].coats = finish.coats
  if was.coats == finish.coats { return }
  if was.finish_name == finish.name { @seen_cases.add("the same finish with a new recipe") }
  if not coats_on.is_empty() { @seen_cases.add("a new finish for a coated panel") }
  if @panels.any(it => it.coats.last()?.victim == was.id) {
    @seen_cases.add("a new finish for a displaced order")
  }

  (days, _, _) = @best(was.size, finish.coats) else return
  number = was.panel else return @seen_cases.add("a new finish that ends a wait")
  if days < @days_to_finish(@panels[number - 1], finish.coats) {
    @seen_cases.add("a new finish that a free panel is nearer to")
  }
}

fn Model.pass_day(edit self) {
  move_clock(day)
  @today = @in_days(1)
}

fn Model.try_coat(edit self, admin: TestClient, number: Int, name: Str, on: Date, confirms: Bool) {
  is_wrong = @spoils_order(number, name)
  call = Server.coats.record(seen_panel(admin, number), kind_named(admin, name), on, confirms)
  is_refused = admin.send(call) fails _
  expect is_refused == (not @can_coat(number, on) or (is_wrong and not confirms))
  if is_refused { return }

  if on < @today { @seen_cases.add("a late coat") }
  if not @is_open(@today) { @seen_cases.add("a coat on a closed day") }
  if @panels[number - 1].coats.last()?.on == on { @seen_cases.add("two coats in a day") }

  var coat = @new_coat(name, on)
  if is_wrong and @order_on(number) is some(at) {
    coat.victim = @orders[at].id
    @orders[at].panel = none
    @seen_cases.add("a wrong coat")
  }

  @panels[number - 1].coats.push(coat)
}

fn Model.try_batch(edit self, admin: TestClient, numbers: [Int], name: Str) {
  call = Server.coats.record_all(seen_panels(admin, numbers), kind_named(admin, name))
  is_refused = admin.send(call) fails _
  expect is_refused == numbers.any(it => not @can_coat(it, @today) or @spoils_order(it, name))
  if numbers.size > 1 {
    @seen_cases.add(if is_refused { "a refused batch" } else { "a batch" })
  }

  if is_refused { return }
  coat = @new_coat(name, @today)
  for number in numbers { @panels[number - 1].coats.push(coat) }
}

fn Model.try_take_back(edit self, admin: TestClient, numbers: [Int]) {
  reply = some(admin.send(Server.coats.take_back(seen_panels(admin, numbers)))) catch _ { none }
  expect (reply is none) == numbers.any(
    it => @panels[it - 1].is_gone or @panels[it - 1].coats.last()?.recorded_on != @today
  )
  moves = reply else return
  if numbers.size > 1 { @seen_cases.add("a batch taken back") }
  var victims = List<Text>()
  for number in numbers {
    if @panels[number - 1].coats.pop()?.victim is some(id) { victims.push(id) }
  }

  had = copy @orders
  @choose_again(victims)
  moved = @orders.filter(it => victims.has(it.id) and not had.has(it))
  expect moves.map(it => it.panel).sorted() == moved.filter_map(it => it.panel).sorted()
}

fn Model.try_hand_over(edit self, admin: TestClient, number: Int) {
  at = @order_on(number) else return
  panel = @panels[number - 1]
  is_refused = admin.send(Server.orders.hand_over(@orders[at].id, number)) fails _
  expect is_refused == not (panel.names() == @orders[at].coats and panel.is_dry(@today))
  if is_refused { return }
  @panels[number - 1].is_gone = true
  _ = @orders.remove(at)
  @seen_cases.add("a hand-over")
}

fn Model.discard(edit self, admin: TestClient, number: Int) {
  if @panels[number - 1].is_gone { return }
  admin.send(Server.panels.discard(seen_panel(admin, number)))
  @panels[number - 1].is_gone = true
  if @order_on(number) is some(at) { @orders[at].panel = none }
}

fn Model.set_drying_days(edit self, admin: TestClient, name: Str, days: Int) {
  was = @drying_days.get(name) else panic("not a coat")
  change = Edit.of(kind_details(name, was), kind_details(name, days))
  _ = admin.send(Server.kinds.update(kind_named(admin, name), change))
  @drying_days[name] = days
  if days != was and @panels.any(it => not it.is_dry(@today) and it.coats.last()?.name == name) {
    @seen_cases.add("new drying days for a wet coat")
  }
}

// Keeps the first coats of a finish, and ends it with another.
fn Model.change_recipe(edit self, admin: TestClient, at: Int, kept: Int, last: Str) {
  was = copy @finishes[at]
  @finishes[at].coats.truncate(min(kept, was.coats.size))
  @finishes[at].coats.push(last)
  change = Edit.of(finish_details(admin, was), finish_details(admin, @finishes[at]))
  _ = admin.send(Server.finishes.update(finish_named(admin, was.name).id, change))
  if @finishes[at] != was and @orders.any(it => it.coats == was.coats) {
    @seen_cases.add("a new recipe for an ordered finish")
  }
}

// Closures often overlap, touch or lie inside one another, and some have already begun.
fn Model.change_calendar(edit self, admin: TestClient, edit rng: random.Rng) {
  current = @closures.filter(it => it.last >= @today)
  in_time = @orders.filter(it => not @is_late(it))
  var reported = List<Text>()
  match rng.below(4) {
    0 => {
      @weekdays = Weekdays.of(every_day.filter(_ => rng.below(3) > 0)) else [3]
      reported = open_on(admin, @weekdays)
    }
    1 if not current.is_empty() => {
      name = current[rng.below(current.size)].name
      reopen(admin, name)
      @closures.retain(it => it.name != name)
    }
    else => {
      ahead = rng.below(16)
      (first, last) = (@in_days(ahead - rng.below(5)), @in_days(ahead))
      name = "Closure {rng.below(1 << 40)}"
      reported = close(admin, "{first}", "{last}", name: name)
      @closures.push(ModelClosure { name, first, last })
      if current.any(it => it.first < first and last < it.last) {
        @seen_cases.add("a closure inside another")
      }
    }
  }

  expect reported == in_time.filter(it => @is_late(it)).map(it => copy it.id)
  if not reported.is_empty() { @seen_cases.add("an order that's made late") }
}

// ## Choosing a step
// A step that has nothing to act on, such as a cancellation with no orders, becomes a next coat.

// Returns a position in `odds`, each as often as its odds say.
fn draw(odds: [Int], edit rng: random.Rng) -> Int {
  var ticket = rng.below(odds.sum())
  for at, share in odds {
    if ticket < share { return at }
    ticket -= share
  }

  panic("the ticket is below the sum")
}

// In a crowded studio, orders are canceled and not placed.
table OrdinaryStep    | odds: Int | crowded_odds: Int {
  add_bare            | 1         | 1
  add_begun           | 1         | 1
  add_astray          | 1         | 1
  discard             | 1         | 1
  place               | 6         | 0
  cancel              | 2         | 8
  hand_over_any       | 1         | 1
  hand_over_furthest  | 3         | 3
  next_coat           | 4         | 4
  next_coat_other_day | 4         | 4
  next_coat_furthest  | 2         | 2
  any_coat            | 4         | 4
  due_batch           | 3         | 3
  any_batch           | 1         | 1
  take_back           | 2         | 2
  take_back_batch     | 1         | 1
  new_drying_days     | 2         | 2
  new_recipe          | 2         | 2
  pass_day            | 5         | 5
}

fn Model.take_ordinary_step(
  edit self,
  admin: TestClient,
  student: TestClient,
  edit rng: random.Rng,
) {
  (size, finish) = (both_sizes[rng.below(2)], copy @finishes[rng.below(3)])
  (any_coat, some_day) = (coat_names[rng.below(4)], @in_days(1 - rng.below(6)))
  if @panels.count(it => not it.is_gone) < 2 { return @add_panels(admin, size, 2, @in_days(-3)) }

  // A panel that has left the studio is tried now and then, and so is a batch that has one bad
  // panel.
  var numbers = List.filled_by(@panels.size, at => at + 1)
  rng.shuffle(edit numbers)
  if rng.below(8) > 0 { numbers.retain(it => not @panels[it - 1].is_gone) }
  number = numbers[0]
  next = @next_coat(number, finish) else any_coat
  top_coat = copy (@panels[number - 1].coats.last()?.name else any_coat)
  due = numbers.filter(
    it => it == number or (@can_coat(it, @today) and @next_coat(it, finish) == next)
  )
  furthest = numbers.min_by(it => @coats_left(it)) else number
  fresh = numbers.filter(it => it == number or @panels[it - 1].coats.last()?.recorded_on == @today)

  // Orders outnumber panels in one week, and panels outnumber orders in the next.
  surplus = if @today.day_number() / 7 % 2 == 0 { 4 } else { -4 }
  is_crowded = @orders.size > @panels.count(it => not it.is_gone) + surplus
  odds = OrdinaryStep.all.map(it => if is_crowded { it.crowded_odds } else { it.odds })
  match OrdinaryStep.all[draw(odds, edit rng)] {
    :add_bare => @add_panels(admin, size, 1 + rng.below(3), @in_days(-rng.below(5)))
    :add_begun =>
      @try_add_coated(admin, size, finish.coats[..rng.below(finish.coats.size + 1)], edit rng)
    :add_astray => @try_add_coated(admin, size, [any_coat, top_coat], edit rng)
    :discard => @discard(admin, number)
    :place => @place(student, size, finish)
    :cancel if not @orders.is_empty() => @cancel(student, rng.below(@orders.size))
    :hand_over_any => @try_hand_over(admin, number)
    :hand_over_furthest => @try_hand_over(admin, furthest)
    :next_coat | :cancel => @try_coat(admin, number, next, @today, false)
    :next_coat_other_day => @try_coat(admin, number, next, some_day, rng.below(2) == 0)
    :next_coat_furthest =>
      @try_coat(admin, furthest, @next_coat(furthest, finish) else next, @today, false)
    :any_coat => @try_coat(admin, number, any_coat, @today, rng.below(4) > 0)
    :due_batch => @try_batch(admin, due, next)
    :any_batch => @try_batch(admin, numbers[..2], next)
    :take_back => @try_take_back(admin, [number])
    :take_back_batch => @try_take_back(admin, fresh)
    :new_drying_days => @set_drying_days(admin, top_coat, rng.below(4))
    :new_recipe => @change_recipe(admin, rng.below(3), rng.below(4), any_coat)
    :pass_day => @pass_day()
  }
}

// A studio is crowded here once it has five orders.
table CarelessStep      | odds: Int | crowded_odds: Int {
  place                 | 3         | 0
  cancel                | 0         | 1
  discard               | 0         | 1
  any_coat              | 5         | 6
  take_back_wrong_coat  | 1         | 1
  take_back_wrong_coats | 2         | 2
  take_back             | 1         | 1
  next_coat             | 8         | 8
}

// One day's work on a few panels of one size, with many wrong coats, so that orders are often
// displaced, and compete for the panels that come back.
fn Model.take_careless_step(
  edit self,
  admin: TestClient,
  student: TestClient,
  edit rng: random.Rng,
) {
  (size, finish) = (both_sizes[0], copy @finishes[rng.below(3)])
  var numbers = List.filled_by(@panels.size, at => at + 1).filter(it => not @panels[it - 1].is_gone)
  if numbers.size < 7 { return @add_panels(admin, size, 1, @in_days(-20)) }

  rng.shuffle(edit numbers)
  number = numbers[0]
  dry_on = @panels[number - 1].coats.last()?.dry_on else @in_days(-20)
  spoiled = numbers.filter(it => @panels[it - 1].coats.last()?.victim is not none)
  furthest = numbers.min_by(it => @coats_left(it)) else number
  odds = CarelessStep.all.map(it => if @orders.size >= 5 { it.crowded_odds } else { it.odds })
  match CarelessStep.all[draw(odds, edit rng)] {
    :place => @place(student, size, finish)
    :cancel => @cancel(student, rng.below(@orders.size))
    :discard => @discard(admin, number)
    :any_coat => @try_coat(admin, furthest, coat_names[rng.below(4)], @today, true)
    :take_back_wrong_coat if not spoiled.is_empty() => @try_take_back(admin, spoiled[..1])
    :take_back_wrong_coats if spoiled.size > 1 => @try_take_back(admin, spoiled)
    :take_back => @try_take_back(admin, [number])
    :next_coat | :take_back_wrong_coat | :take_back_wrong_coats =>
      @try_coat(admin, number, @next_coat(number, finish) else "Wash", dry_on, false)
  }
}

pub type Work = ordinary | careless

// Each takes the place of a step of work, whenever the step's number leaves this remainder.
pub table Interruption | period: Int | remainder: Int {
  new_calendar         | 6           | 1
  new_finish           | 4           | 0
}

pub fn take_step(
  edit model: Model,
  work: Work,
  interruption: Interruption?,
  admin: TestClient,
  student: TestClient,
  edit rng: random.Rng,
) {
  match (interruption, work) {
    (some(:new_calendar), _) => model.change_calendar(admin, edit rng)
    (some(:new_finish), _) if not model.orders.is_empty() => {
      (at, finish) = (rng.below(model.orders.size), copy model.finishes[rng.below(3)])
      model.try_change_finish(if rng.below(2) == 0 { student } else { admin }, at, finish)
    }
    (_, :ordinary) => model.take_ordinary_step(admin, student, edit rng)
    (_, :careless) => model.take_careless_step(admin, student, edit rng)
  }

  model.match_all()
}
