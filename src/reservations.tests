// Plays weeks of random studio life against the real server, and compares it with a plain model.
import calls { Edit, Seen }
import random
import server/scenarios { TestClient, day, move_clock }
import ./bench { Bench }
import ./coats
import ./finishes { FinishDetails }
import ./helpers/samples { date }
import ./helpers/studio {
  add_coated, change_to, close, finish_named, kind_named, open_on, order, reopen, seen_panel,
}
import ./helpers/users { joined, signed_in }
import ./inventory
import ./kinds { KindDetails }
import ./main { play }
import ./orders
import ./panels { SeenPanel }
import ./plan
import ./quotes
import ./recipes { Recipe }
import ./schedule { Weekdays }
import ./sizes

// ## The model

const both_sizes = [PanelSize(18, 24), PanelSize(30, 40)]
const coat_names: List<Text> = ["Glue", "Chalk", "Wash", "Tint"]
const every_day: Weekdays = [1, 2, 3, 4, 5, 6, 7]

data ModelFinish { name: Text, coats: List<Text> }

const first_finishes: List<ModelFinish> = [
  ModelFinish { name: "Gesso", coats: ["Glue", "Chalk", "Chalk"] },
  ModelFinish { name: "Toned", coats: ["Glue", "Chalk", "Chalk", "Tint"] },
  ModelFinish { name: "Washed", coats: ["Glue", "Wash", "Wash"] },
]

data ModelCoat { name: Text, on: Date, dry_on: Date, recorded_on: Date, victim: Text? = none }

data ModelPanel {
  size: PanelSize,
  added_on: Date,
  coats: List<ModelCoat> = [],
  is_gone: Bool = false,
}

fn ModelPanel.names(self) -> List<Text> { @coats.map(coat => copy coat.name) }

fn ModelPanel.is_dry(self, on: Date) -> Bool { @coats.all(coat => coat.dry_on <= on) }

data ModelOrder {
  id: Text,
  size: PanelSize,
  finish_name: Text,
  coats: List<Text>,
  needed_by: Date?,
  panel: Int? = none,
}

data ModelClosure { name: Text, first: Date, last: Date }

data Model {
  today: Date,
  drying_days: Map<Text, Int>,
  finishes: List<ModelFinish>,
  weekdays: Weekdays = every_day,
  closures: List<ModelClosure> = [],
  panels: List<ModelPanel> = [],      // Panel n is at index n - 1.
  orders: List<ModelOrder> = [],      // only the open ones
  dates: random.Rng = random.new(1),  // for the days that orders are needed by
  seen_cases: Set<Text> = Set(),      // so that the test can tell if a kind of step never came up
}

fn Model.in_days(self, days: Int) -> Date { @today.plus_days(days) else panic("it's 2027") }

fn Model.new_coat(self, name: Str, on: Date) -> ModelCoat {
  dry_on = on.plus_days(@drying_days.get(name) else panic("not a coat")) else panic("it's 2027")
  ModelCoat { name, on, dry_on, recorded_on: @today }
}

fn Model.is_open(self, on: Date) -> Bool {
  @weekdays.has(on.weekday()) and not @closures.any(it => it.first <= on <= it.last)
}

// Lives through each day until the panel is finished and dry, and the studio is open.
fn Model.days_to_finish(self, take panel: ModelPanel, coats: [Text]) -> Int {
  var days = 0
  loop {
    if not panel.is_dry(@in_days(days)) or not @is_open(@in_days(days)) {
      days += 1
      continue
    }

    next = coats.get(panel.coats.size) else return days
    panel.coats.push(@new_coat(next, @in_days(days)))
  }
}

fn Model.is_late(self, wanted: ModelOrder) -> Bool {
  needed_by = wanted.needed_by else return false
  panel = wanted.panel.map(number => copy @panels[number - 1])
    else ModelPanel { size: wanted.size, added_on: @today }
  if panel.names() == wanted.coats and panel.is_dry(@today) {
    return needed_by >= @today and not @today.through(needed_by).any(it => @is_open(it))
  }

  @in_days(@days_to_finish(panel, wanted.coats)) > needed_by
}

// Tries the next coat of a dry panel on each open day until the order is needed.
fn Model.last_day(self, wanted: ModelOrder, number: Int) -> Date? {
  if @is_late(wanted) { return none }
  @today.through(try wanted.needed_by).last_where(on => {
    var panel = @panels[number - 1]
    panel.coats.push(@new_coat(wanted.coats[panel.coats.size], on))
    @is_open(on)
      and wanted.needed_by is some(due)
      and @in_days(@days_to_finish(panel, wanted.coats)) <= due
  })
}

fn Model.order_on(self, number: Int) -> Int? { @orders.find_where(it => it.panel == number) }

fn Model.is_free(self, number: Int) -> Bool {
  not @panels[number - 1].is_gone and @order_on(number) is none
}

// Returns the days left, the coats left and the number of the best free panel.
fn Model.best(self, size: PanelSize, coats: [Text]) -> (Int, Int, Int)? {
  var options = List<(Int, Int, Int)>()
  for at, panel in @panels {
    if @is_free(at + 1) and panel.size == size and coats.starts_with(panel.names()) {
      options.push((@days_to_finish(panel, coats), coats.size - panel.coats.size, at + 1))
    }
  }

  options.min()
}

fn Model.match_all(edit self) {
  for i in 0..@orders.size {
    if @orders[i].panel is not none { continue }
    (size, coats) = (@orders[i].size, copy @orders[i].coats)
    (days, coats_left, number) = @best(size, coats) else continue
    @orders[i].panel = number

    if @best(size, coats) is some(second) and second.0 == days {
      @seen_cases.add(
        if second.1 == coats_left { "a tie in days and coats" } else { "a tie in days" }
      )
    }

    names = @panels[number - 1].names()
    if @orders[i..].any(
      it => it.panel is none and it.size == size and it.coats.starts_with(names)
    ) {
      @seen_cases.add("two orders for one panel")
    }
  }
}

// Rehearses the queue, oldest first. Returns the first of these orders that would find a sooner
// panel than its own when its turn came.
fn Model.first_to_leave(self, victims: [Text]) -> Int? {
  var rehearsal = copy self
  for at, it in @orders {
    (days, _, best) = rehearsal.best(it.size, it.coats) else continue
    if it.panel is some(own) {
      if victims.has(it.id) and days < @days_to_finish(@panels[own - 1], it.coats) { return at }
    } else {
      rehearsal.orders[at].panel = best
    }
  }

  none
}

// Each order that would do better gives up its panel, and is then matched with those that wait.
fn Model.choose_again(edit self, victims: [Text]) {
  var left = List<Int>()
  while @first_to_leave(victims) is some(at) {
    left.push(@orders[at].panel.take() else panic("it has one"))
  }

  if @orders.any(it => victims.has(it.id) and it.panel is not none) {
    @seen_cases.add("an order that stays")
  }

  if not left.is_empty() { @seen_cases.add("an order that moves") }
  if left.size > 1 { @seen_cases.add("two orders that move at once") }
  @match_all()
  if left.any(it => not @is_free(it)) { @seen_cases.add("a panel that's passed on") }
}

fn Model.can_coat(self, number: Int, on: Date) -> Bool {
  panel = @panels[number - 1]
  not panel.is_gone and panel.added_on <= on <= @today and panel.is_dry(on)
}

// The next coat of the panel's order, or else of `finish`.
fn Model.next_coat(self, number: Int, finish: ModelFinish) -> Text? {
  coats = if @order_on(number) is some(at) { @orders[at].coats } else { finish.coats }
  coats.get(@panels[number - 1].coats.size).map(name => copy name)
}

// A panel with no order has more left than any other.
fn Model.coats_left(self, number: Int) -> Int {
  at = @order_on(number) else return Int.max_value()
  @orders[at].coats.size - @panels[number - 1].coats.size
}

fn Model.spoils_order(self, number: Int, name: Str) -> Bool {
  at = @order_on(number) else return false
  @orders[at].coats.get(@panels[number - 1].coats.size) != name
}

// ## Steps, each of which is taken on the server and in the model

fn start_studio(admin: TestClient) -> Model {
  drying_days =
    Map.of([("Glue", 1), ("Chalk", 2), ("Wash", 0), ("Tint", 3)], it => (Text(it.0), it.1))
  for name, days in drying_days { admin.send(Server.kinds.add(kind_details(name, days))) }
  for finish in first_finishes {
    admin.send(Server.finishes.add(finish_details(admin, finish)))
  }

  for size in both_sizes { admin.send(Server.sizes.add(size.short, size.long)) }
  Model { today: date("2027-03-01"), drying_days, finishes: first_finishes }
}

fn kind_details(name: Str, drying_days: Int) -> KindDetails {
  KindDetails { name: Text(name), drying_days, tone: :chalk }
}

fn finish_details(admin: TestClient, finish: ModelFinish) -> FinishDetails {
  recipe = Recipe.of(finish.coats.map(name => kind_named(admin, name))) else panic("not a recipe")
  FinishDetails { name: finish.name, description: "", recipe }
}

fn seen_panels(admin: TestClient, numbers: [Int]) -> Seen<List<SeenPanel>> {
  Seen.of(numbers.map(number => copy seen_panel(admin, number).value))
}

fn Model.add_panels(edit self, admin: TestClient, size: PanelSize, count: Int, added_on: Date) {
  _ = admin.send(Server.panels.add(size, count, added_on))
  for _ in 0..count { @panels.push(ModelPanel { size, added_on }) }
}

// The panels come in with these coats, each of which went on some days after the last had dried.
fn Model.try_add_coated(
  edit self,
  admin: TestClient,
  size: PanelSize,
  names: [Text],
  edit rng: random.Rng,
) {
  first_day = @in_days(1 - rng.below(14))
  since = if rng.below(2) == 0 { none } else { first_day.plus_days(1 - rng.below(6)) }
  var panel = ModelPanel {
    size,
    added_on: since else if names.is_empty() { @today } else { first_day },
  }

  var is_allowed = panel.added_on <= @today
  for name in names {
    gap = if rng.below(12) == 0 { -1 } else { rng.below(2) }
    on = panel.coats.last()?.dry_on.plus_days(gap) else first_day
    is_allowed = is_allowed and panel.added_on <= on <= @today and panel.is_dry(on)
    panel.coats.push(@new_coat(name, on))
  }

  (count, days) = (1 + rng.below(2), panel.coats.map(it => "{it.on}"))
  coats = List.filled_by(names.size, i => (names[i][..], days[i][..]))
  reply = some(add_coated(admin, coats, count: count, size: size, since: since)) catch _ { none }
  expect (reply is not none) == is_allowed
  numbers = reply else return @seen_cases.add("refused panels")
  expect numbers == List.filled_by(count, at => @panels.size + 1 + at)

  for it in @orders {
    if it.panel is none and it.size == size and not names.is_empty() {
      @seen_cases.add(
        if it.coats.starts_with(names) { "new panels that suit" } else { "new panels that don't" }
      )
    }
  }

  for _ in 0..count { @panels.push(panel) }
}

// Three orders in four have a date.
fn Model.place(edit self, student: TestClient, size: PanelSize, finish: ModelFinish) {
  days = @dates.below(24)
  needed_by = if days < 18 { @in_days(days) } else { none }
  written = needed_by.map(it => "{it}")
  id = order(student, finish.name, size, needed_by: written.map(it => it[..]))
  @orders.push(ModelOrder { id, size, finish_name: finish.name, coats: finish.coats, needed_by })
}

fn Model.cancel(edit self, student: TestClient, at: Int) {
  student.send(Server.orders.cancel(@orders.remove(at).id))
}

fn Model.try_change_finish(edit self, client: TestClient, at: Int, finish: ModelFinish) {
  was = copy @orders[at]
  is_refused = change_to(client, was.id, finish.name) fails _
  coats_on = was.panel.map(number => @panels[number - 1].names()) else []
  expect is_refused == not finish.coats.starts_with(coats_on)
  if is_refused { return @seen_cases.add("a finish that the panel can't take") }

  @orders[at].finish_name = finish.name
  @orders[at].coats = finish.coats
  if was.coats == finish.coats { return }
  if was.finish_name == finish.name { @seen_cases.add("the same finish with a new recipe") }
  if not coats_on.is_empty() { @seen_cases.add("a new finish for a coated panel") }
  if @panels.any(it => it.coats.last()?.victim == was.id) {
    @seen_cases.add("a new finish for a displaced order")
  }

  (days, _, _) = @best(was.size, finish.coats) else return
  number = was.panel else return @seen_cases.add("a new finish that ends a wait")
  if days < @days_to_finish(@panels[number - 1], finish.coats) {
    @seen_cases.add("a new finish that a free panel is nearer to")
  }
}

fn Model.pass_day(edit self) {
  move_clock(day)
  @today = @in_days(1)
}

fn Model.try_coat(edit self, admin: TestClient, number: Int, name: Str, on: Date, confirms: Bool) {
  is_wrong = @spoils_order(number, name)
  call = Server.coats.record(seen_panel(admin, number), kind_named(admin, name), on, confirms)
  is_refused = admin.send(call) fails _
  expect is_refused == (not @can_coat(number, on) or (is_wrong and not confirms))
  if is_refused { return }

  if on < @today { @seen_cases.add("a late coat") }
  if not @is_open(@today) { @seen_cases.add("a coat on a closed day") }
  if @panels[number - 1].coats.last()?.on == on { @seen_cases.add("two coats in a day") }

  var coat = @new_coat(name, on)
  if is_wrong and @order_on(number) is some(at) {
    coat.victim = @orders[at].id
    @orders[at].panel = none
    @seen_cases.add("a wrong coat")
  }

  @panels[number - 1].coats.push(coat)
}

fn Model.try_batch(edit self, admin: TestClient, numbers: [Int], name: Str) {
  call = Server.coats.record_all(seen_panels(admin, numbers), kind_named(admin, name))
  is_refused = admin.send(call) fails _
  expect is_refused == numbers.any(it => not @can_coat(it, @today) or @spoils_order(it, name))
  if numbers.size > 1 {
    @seen_cases.add(if is_refused { "a refused batch" } else { "a batch" })
  }

  if is_refused { return }
  coat = @new_coat(name, @today)
  for number in numbers { @panels[number - 1].coats.push(coat) }
}

fn Model.try_take_back(edit self, admin: TestClient, numbers: [Int]) {
  reply = some(admin.send(Server.coats.take_back(seen_panels(admin, numbers)))) catch _ { none }
  expect (reply is none) == numbers.any(
    it => @panels[it - 1].is_gone or @panels[it - 1].coats.last()?.recorded_on != @today
  )
  moves = reply else return
  if numbers.size > 1 { @seen_cases.add("a batch taken back") }
  var victims = List<Text>()
  for number in numbers {
    if @panels[number - 1].coats.pop()?.victim is some(id) { victims.push(id) }
  }

  had = copy @orders
  @choose_again(victims)
  moved = @orders.filter(it => victims.has(it.id) and not had.has(it))
  expect moves.map(it => it.panel).sorted() == moved.filter_map(it => it.panel).sorted()
}

fn Model.try_hand_over(edit self, admin: TestClient, number: Int) {
  at = @order_on(number) else return
  panel = @panels[number - 1]
  is_refused = admin.send(Server.orders.hand_over(@orders[at].id, number)) fails _
  expect is_refused == not (panel.names() == @orders[at].coats and panel.is_dry(@today))
  if is_refused { return }
  @panels[number - 1].is_gone = true
  _ = @orders.remove(at)
  @seen_cases.add("a hand-over")
}

fn Model.discard(edit self, admin: TestClient, number: Int) {
  if @panels[number - 1].is_gone { return }
  admin.send(Server.panels.discard(seen_panel(admin, number)))
  @panels[number - 1].is_gone = true
  if @order_on(number) is some(at) { @orders[at].panel = none }
}

fn Model.set_drying_days(edit self, admin: TestClient, name: Str, days: Int) {
  was = @drying_days.get(name) else panic("not a coat")
  change = Edit.of(kind_details(name, was), kind_details(name, days))
  _ = admin.send(Server.kinds.update(kind_named(admin, name), change))
  @drying_days[name] = days
  if days != was and @panels.any(it => not it.is_dry(@today) and it.coats.last()?.name == name) {
    @seen_cases.add("new drying days for a wet coat")
  }
}

// Keeps the first coats of a finish, and ends it with another.
fn Model.change_recipe(edit self, admin: TestClient, at: Int, kept: Int, last: Str) {
  was = copy @finishes[at]
  @finishes[at].coats.truncate(min(kept, was.coats.size))
  @finishes[at].coats.push(last)
  change = Edit.of(finish_details(admin, was), finish_details(admin, @finishes[at]))
  _ = admin.send(Server.finishes.update(finish_named(admin, was.name).id, change))
  if @finishes[at] != was and @orders.any(it => it.coats == was.coats) {
    @seen_cases.add("a new recipe for an ordered finish")
  }
}

// Closures often overlap, touch or lie inside one another, and some have already begun.
fn Model.change_calendar(edit self, admin: TestClient, edit rng: random.Rng) {
  current = @closures.filter(it => it.last >= @today)
  in_time = @orders.filter(it => not @is_late(it))
  var reported = List<Text>()
  match rng.below(4) {
    0 => {
      @weekdays = Weekdays.of(every_day.filter(_ => rng.below(3) > 0)) else [3]
      reported = open_on(admin, @weekdays)
    }
    1 if not current.is_empty() => {
      name = current[rng.below(current.size)].name
      reopen(admin, name)
      @closures.retain(it => it.name != name)
    }
    else => {
      ahead = rng.below(16)
      (first, last) = (@in_days(ahead - rng.below(5)), @in_days(ahead))
      name = "Closure {rng.below(1 << 40)}"
      reported = close(admin, "{first}", "{last}", name: name)
      @closures.push(ModelClosure { name, first, last })
      if current.any(it => it.first < first and last < it.last) {
        @seen_cases.add("a closure inside another")
      }
    }
  }

  expect reported == in_time.filter(it => @is_late(it)).map(it => copy it.id)
  if not reported.is_empty() { @seen_cases.add("an order that's made late") }
}

// ## Choosing a step
// One that there's nothing to do with, such as a cancellation with no orders, is a next coat.

// Returns a position in `odds`, each as often as its odds say.
fn draw(odds: [Int], edit rng: random.Rng) -> Int {
  var ticket = rng.below(odds.sum())
  for at, share in odds {
    if ticket < share { return at }
    ticket -= share
  }

  panic("the ticket is below the sum")
}

// In a crowded studio, orders are canceled and not placed.
table OrdinaryStep    | odds: Int | crowded_odds: Int {
  add_bare            | 1         | 1
  add_begun           | 1         | 1
  add_astray          | 1         | 1
  discard             | 1         | 1
  place               | 6         | 0
  cancel              | 2         | 8
  hand_over_any       | 1         | 1
  hand_over_furthest  | 3         | 3
  next_coat           | 4         | 4
  next_coat_other_day | 4         | 4
  next_coat_furthest  | 2         | 2
  any_coat            | 4         | 4
  due_batch           | 3         | 3
  any_batch           | 1         | 1
  take_back           | 2         | 2
  take_back_batch     | 1         | 1
  new_drying_days     | 2         | 2
  new_recipe          | 2         | 2
  pass_day            | 5         | 5
}

fn Model.take_ordinary_step(
  edit self,
  admin: TestClient,
  student: TestClient,
  edit rng: random.Rng,
) {
  (size, finish) = (both_sizes[rng.below(2)], copy @finishes[rng.below(3)])
  (any_coat, some_day) = (coat_names[rng.below(4)], @in_days(1 - rng.below(6)))
  if @panels.count(it => not it.is_gone) < 2 { return @add_panels(admin, size, 2, @in_days(-3)) }

  // A panel that has left the studio is tried now and then, and so is a batch that has one bad
  // panel.
  var numbers = List.filled_by(@panels.size, at => at + 1)
  rng.shuffle(edit numbers)
  if rng.below(8) > 0 { numbers.retain(it => not @panels[it - 1].is_gone) }
  number = numbers[0]
  next = @next_coat(number, finish) else any_coat
  top_coat = copy (@panels[number - 1].coats.last()?.name else any_coat)
  due = numbers.filter(
    it => it == number or (@can_coat(it, @today) and @next_coat(it, finish) == next)
  )
  furthest = numbers.min_by(it => @coats_left(it)) else number
  fresh = numbers.filter(it => it == number or @panels[it - 1].coats.last()?.recorded_on == @today)

  // Orders outnumber panels in one week, and panels outnumber orders in the next.
  surplus = if @today.day_number() / 7 % 2 == 0 { 4 } else { -4 }
  is_crowded = @orders.size > @panels.count(it => not it.is_gone) + surplus
  odds = OrdinaryStep.all.map(it => if is_crowded { it.crowded_odds } else { it.odds })
  match OrdinaryStep.all[draw(odds, edit rng)] {
    :add_bare => @add_panels(admin, size, 1 + rng.below(3), @in_days(-rng.below(5)))
    :add_begun =>
      @try_add_coated(admin, size, finish.coats[..rng.below(finish.coats.size + 1)], edit rng)
    :add_astray => @try_add_coated(admin, size, [any_coat, top_coat], edit rng)
    :discard => @discard(admin, number)
    :place => @place(student, size, finish)
    :cancel if not @orders.is_empty() => @cancel(student, rng.below(@orders.size))
    :hand_over_any => @try_hand_over(admin, number)
    :hand_over_furthest => @try_hand_over(admin, furthest)
    :next_coat | :cancel => @try_coat(admin, number, next, @today, false)
    :next_coat_other_day => @try_coat(admin, number, next, some_day, rng.below(2) == 0)
    :next_coat_furthest =>
      @try_coat(admin, furthest, @next_coat(furthest, finish) else next, @today, false)
    :any_coat => @try_coat(admin, number, any_coat, @today, rng.below(4) > 0)
    :due_batch => @try_batch(admin, due, next)
    :any_batch => @try_batch(admin, numbers[..2], next)
    :take_back => @try_take_back(admin, [number])
    :take_back_batch => @try_take_back(admin, fresh)
    :new_drying_days => @set_drying_days(admin, top_coat, rng.below(4))
    :new_recipe => @change_recipe(admin, rng.below(3), rng.below(4), any_coat)
    :pass_day => @pass_day()
  }
}

// A studio is crowded here once it has five orders.
table CarelessStep      | odds: Int | crowded_odds: Int {
  place                 | 3         | 0
  cancel                | 0         | 1
  discard               | 0         | 1
  any_coat              | 5         | 6
  take_back_wrong_coat  | 1         | 1
  take_back_wrong_coats | 2         | 2
  take_back             | 1         | 1
  next_coat             | 8         | 8
}

// One day's work on a few panels of one size, with many wrong coats, so that orders are often
// displaced, and compete for the panels that come back.
fn Model.take_careless_step(
  edit self,
  admin: TestClient,
  student: TestClient,
  edit rng: random.Rng,
) {
  (size, finish) = (both_sizes[0], copy @finishes[rng.below(3)])
  var numbers = List.filled_by(@panels.size, at => at + 1).filter(it => not @panels[it - 1].is_gone)
  if numbers.size < 7 { return @add_panels(admin, size, 1, @in_days(-20)) }

  rng.shuffle(edit numbers)
  number = numbers[0]
  dry_on = @panels[number - 1].coats.last()?.dry_on else @in_days(-20)
  spoiled = numbers.filter(it => @panels[it - 1].coats.last()?.victim is not none)
  furthest = numbers.min_by(it => @coats_left(it)) else number
  odds = CarelessStep.all.map(it => if @orders.size >= 5 { it.crowded_odds } else { it.odds })
  match CarelessStep.all[draw(odds, edit rng)] {
    :place => @place(student, size, finish)
    :cancel => @cancel(student, rng.below(@orders.size))
    :discard => @discard(admin, number)
    :any_coat => @try_coat(admin, furthest, coat_names[rng.below(4)], @today, true)
    :take_back_wrong_coat if not spoiled.is_empty() => @try_take_back(admin, spoiled[..1])
    :take_back_wrong_coats if spoiled.size > 1 => @try_take_back(admin, spoiled)
    :take_back => @try_take_back(admin, [number])
    :next_coat | :take_back_wrong_coat | :take_back_wrong_coats =>
      @try_coat(admin, number, @next_coat(number, finish) else "Wash", dry_on, false)
  }
}

fn Model.take_step(
  edit self,
  work: Work,
  interruption: Interruption?,
  admin: TestClient,
  student: TestClient,
  edit rng: random.Rng,
) {
  match (interruption, work) {
    (some(:new_calendar), _) => @change_calendar(admin, edit rng)
    (some(:new_finish), _) if not @orders.is_empty() => {
      (at, finish) = (rng.below(@orders.size), copy @finishes[rng.below(3)])
      @try_change_finish(if rng.below(2) == 0 { student } else { admin }, at, finish)
    }
    (_, :ordinary) => @take_ordinary_step(admin, student, edit rng)
    (_, :careless) => @take_careless_step(admin, student, edit rng)
  }

  @match_all()
}

// ## Comparing

fn Model.compare(self, admin: TestClient) {
  listed = admin.send(Server.orders.list(true)).orders
  expect listed.map(it => (copy it.id, it.panel)) == @orders.map(it => (copy it.id, it.panel))
  for i, it in @orders {
    days = it.panel.map(number => @days_to_finish(@panels[number - 1], it.coats))
    expect listed[i].ready_on == days.map(count => @in_days(count))
    expect listed[i].is_late == @is_late(it)
    expect listed[i].finish_name == it.finish_name and listed[i].needed_by == it.needed_by
  }

  @compare_timeline(admin)
  work = admin.send(Server.bench.today())
  expect work.opens_on
    == @in_days(@days_to_finish(ModelPanel { size: both_sizes[0], added_on: @today }, []))
  @compare_ordered(work)
  @compare_urgency(work)
  @compare_spares(work)
  @compare_drying(work)
  @compare_quotes(admin)
  @compare_plan(admin)
}

// The day of each coat to come is worked out apart from the ready day, so it could disagree.
fn Model.compare_timeline(self, admin: TestClient) {
  newest = @orders.last_where(it => it.panel is not none) else return
  panel = @panels[(newest.panel else panic("it has one")) - 1]
  stages = admin.send(Server.orders.one(newest.id)).stages
  expect stages.map(it => Text(it.kind.name)) == newest.coats
  for i in panel.coats.size..newest.coats.size {
    planned = @new_coat(newest.coats[i], @in_days(@days_to_finish(panel, newest.coats[..i])))
    expect stages[i].on == planned.on and stages[i].dry_on == planned.dry_on
  }
}

fn Model.compare_coats(self, admin: TestClient) {
  for at, panel in @panels {
    stages = admin.send(Server.inventory.one(at + 1)).stages.filter(it => it.state is not :to_come)
    expect stages.map(it => (Text(it.kind.name), it.dry_on))
      == panel.coats.map(it => (copy it.name, some(it.dry_on)))
  }
}

fn Model.compare_ordered(self, work: Bench) {
  var due = List<(Int, Text)>(), ready = List<Text>()
  for it in @orders {
    number = it.panel else continue
    panel = @panels[number - 1]
    if not panel.is_dry(@today) { continue }
    if it.coats.get(panel.coats.size) is some(next) {
      due.push((number, next))
    } else {
      ready.push(it.id)
    }
  }

  jobs =
    work.batches.flat_map(batch => batch.jobs.map(job => (job.panel.number, Text(batch.kind.name))))
  expect jobs.sorted() == due.sorted()
  expect work.batches.size == Set.of(due.map(it => copy it.1)).size
  expect work.ready.map(it => copy it.id) == ready
  expect work.waiting.map(it => copy it.id)
    == @orders.filter(it => it.panel is none).map(it => copy it.id)
}

fn Model.compare_urgency(self, work: Bench) {
  for batch in work.batches {
    var late = List<Int>(), dated = List<(Date, Int, Int)>(), rest = List<Int>()
    for age, it in @orders {
      job = batch.jobs.first_where(job => job.order.id == it.id) else continue
      number = job.panel.number
      expect job.last_day == @last_day(it, number)
      if @is_late(it) {
        late.push(number)
      } else if job.last_day is some(last) {
        dated.push((last, age, number))
      } else {
        rest.push(number)
      }
    }

    expect batch.jobs.map(job => job.panel.number) == late + dated.sorted().map(it => it.2) + rest
  }
}

// Each entry has a free panel, a coat that it can take, and a finish that the coat leads to.
fn Model.compare_spares(self, work: Bench) {
  var expected = List<(Int, Text, Text)>(), listed = List<(Int, Text, Text)>()
  for at, panel in @panels {
    if not @is_free(at + 1) or not panel.is_dry(@today) { continue }
    for finish in @finishes {
      if finish.coats.starts_with(panel.names())
          and finish.coats.get(panel.coats.size) is some(next) {
        expected.push((at + 1, next, finish.name))
      }
    }
  }

  for spare in work.spares {
    expect Set.of(spare.branches.map(it => copy it.kind.id)).size == spare.branches.size
    for branch in spare.branches {
      for name in branch.finish_names {
        listed.push((spare.panel.seen.number, Text(branch.kind.name), name))
      }
    }
  }

  expect listed.sorted() == expected.sorted()
  expect work.spares.size == Set.of(expected.map(it => it.0)).size
}

fn Model.compare_drying(self, work: Bench) {
  var wet = List<(Date, Int)>()
  for at, panel in @panels {
    top = panel.coats.last() else continue
    if not panel.is_gone and top.dry_on > @today { wet.push((top.dry_on, at + 1)) }
  }

  expect work.drying.map(it => (it.wet_until else @today, it.seen.number)) == wet.sorted()
}

fn Model.compare_quotes(self, admin: TestClient) {
  var expected = List<(PanelSize, Text, Date, Int)>()
  for size in both_sizes {
    for finish in @finishes {
      (days, coats_left, _) = @best(size, finish.coats) else continue
      expected.push((size, finish_named(admin, finish.name).id, @in_days(days), coats_left))
    }
  }

  quoted = admin.send(Server.quotes.list()).quotes
  expect quoted.map(it => (it.size, copy it.finish_id, it.ready_on, it.coats_left)) == expected
}

// Lives through the two weeks, putting on every coat that can go on.
fn Model.compare_plan(self, admin: TestClient) {
  days = admin.send(Server.plan.ahead()).days
  expect days.map(it => it.date) == @today.through(@in_days(13))
  var panels = copy @panels, unfinished = @orders.filter(it => it.panel is not none)
  for shown in days {
    on = shown.date
    var coats = List<(Text, Int, PanelSize)>(), ready = List<Text>()
    for it in unfinished {
      number = it.panel else continue
      edit panel = panels[number - 1]
      while @is_open(on) and panel.is_dry(on) {
        name = it.coats.get(panel.coats.size) else {
          ready.push(it.id)
          break
        }

        coats.push((name, number, panel.size))
        panel.coats.push(@new_coat(name, on))
      }
    }

    unfinished.retain(it => not ready.has(it.id))
    listed = shown.coats.flat_map(
      group => group.panels.map(it => (Text(group.kind.name), it.number, it.size))
    )
    expect listed.sorted() == coats.sorted() and shown.ready.map(it => copy it.id) == ready
    expect shown.coats.size == Set.of(coats.map(it => copy it.0)).size
    expect shown.is_open == @is_open(on)
    expect shown.closure_names.sorted()
      == @closures.filter(it => it.first <= on <= it.last).map(it => copy it.name).sorted()
  }
}

// ## Playing

type Work = ordinary | careless

// Each takes the place of a step of work, whenever the step's number leaves this remainder.
table Interruption | period: Int | remainder: Int {
  new_calendar     | 6           | 1
  new_finish       | 4           | 0
}

data Weeks { steps: Int, work: Work, interruptions: List<Interruption> = [] }

fn Weeks.interruption_at(self, step: Int) -> Interruption? {
  @interruptions.first_where(it => step % it.period == it.remainder)
}

// Returns the kinds of case that came up.
fn play_weeks(seed: Int, weeks: Weeks) -> Set<Text> {
  var rng = random.new(seed), seen_cases = Set<Text>()
  play(() => {
    var admin = signed_in("admin"), ann = joined("ann"), model = start_studio(admin)
    for step in 1..=weeks.steps {
      // A session only lasts for 30 days.
      if step % 100 == 0 {
        admin = signed_in("admin")
        ann = signed_in("ann")
      }

      model.take_step(weeks.work, weeks.interruption_at(step), admin, ann, edit rng)
      model.compare(admin)
    }

    model.compare_coats(admin)
    seen_cases = model.seen_cases
  })

  seen_cases
}

// Plays six studios. Between them they have to meet all of these, or they show less than they seem
// to.
fn expect_to_meet(weeks_for: fn(Int) -> Weeks, cases: [Str]) {
  var seen_cases = Set<Text>()
  for seed in 1..=6 {
    for case in play_weeks(seed, weeks_for(seed)) { seen_cases.add(case) }
  }

  expect cases.filter(it => not seen_cases.has(it)) == []
}

fn mostly_ordinary(seed: Int) -> Work {
  if seed > 4 { :careless } else { :ordinary }
}

test "matches, quotes, ready days and the day's bench agree with a plain model" with scenarios {
  set_time_limit(2m)
  expect_to_meet(_ => Weeks { steps: 300, work: :ordinary }, [
    "a batch",
    "a batch taken back",
    "a hand-over",
    "a late coat",
    "a new recipe for an ordered finish",
    "a refused batch",
    "a tie in days",
    "a tie in days and coats",
    "a wrong coat",
    "new drying days for a wet coat",
    "new panels that don't",
    "new panels that suit",
    "refused panels",
    "two coats in a day",
    "two orders for one panel",
  ])
}

test "so do days on which many wrong coats are recorded and taken back" with scenarios {
  set_time_limit(2m)
  expect_to_meet(_ => Weeks { steps: 250, work: :careless }, [
    "a panel that's passed on",
    "an order that moves",
    "an order that stays",
    "two orders that move at once",
  ])
}

test "so do weeks in which the calendar keeps changing" with scenarios {
  set_time_limit(2m)
  expect_to_meet(
    seed => Weeks { steps: 250, work: mostly_ordinary(seed), interruptions: [:new_calendar] },
    [
      "a closure inside another",
      "a coat on a closed day",
      "a hand-over",
      "a tie in days",
      "an order that moves",
      "an order that stays",
      "an order that's made late",
    ],
  )
}

test "so do weeks in which orders keep changing their finishes" with scenarios {
  set_time_limit(2m)
  expect_to_meet(
    seed => Weeks {
      steps: 250,
      work: mostly_ordinary(seed),
      interruptions: if seed % 2 == 0 { [:new_calendar, :new_finish] } else { [:new_finish] },
    },
    [
      "a finish that the panel can't take",
      "a hand-over",
      "a new finish for a coated panel",
      "a new finish for a displaced order",
      "a new finish that a free panel is nearer to",
      "a new finish that ends a wait",
      "an order that moves",
      "the same finish with a new recipe",
      "two orders for one panel",
    ],
  )
}

test "so do the first days of any other studio" (seed: u32) with scenarios {
  set_time_limit(2m)
  interruptions = Interruption.all.filter(_ => each(false, true))
  _ = play_weeks(seed, Weeks { steps: 60, work: each(Work.all), interruptions })
}
