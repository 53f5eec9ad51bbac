// A slow, plain model of the whole studio. It shares no logic with the server that it checks.
import random
import time { Date }
import ../../share/panel_size { PanelSize }
import ../helpers/samples { medium, small }
import ../schedule { Weekdays }

pub const both_sizes = [small, medium]
pub const coat_names: List<Text> = ["Glue", "Chalk", "Wash", "Tint"]
pub const every_day: Weekdays = [1, 2, 3, 4, 5, 6, 7]

pub data ModelFinish { name: Text, coats: List<Text> }

pub const first_finishes: List<ModelFinish> = [
  ModelFinish { name: "Gesso", coats: ["Glue", "Chalk", "Chalk"] },
  ModelFinish { name: "Toned", coats: ["Glue", "Chalk", "Chalk", "Tint"] },
  ModelFinish { name: "Washed", coats: ["Glue", "Wash", "Wash"] },
]

pub data ModelCoat { name: Text, on: Date, dry_on: Date, recorded_on: Date, victim: Text? = none }

pub data ModelPanel {
  size: PanelSize,
  added_on: Date,
  coats: List<ModelCoat> = [],
  is_gone: Bool = false,
}

pub fn ModelPanel.names(self) -> List<Text> { @coats.map(coat => copy coat.name) }

pub fn ModelPanel.is_dry(self, on: Date) -> Bool { @coats.all(coat => coat.dry_on <= on) }

pub data ModelOrder {
  id: Text,
  size: PanelSize,
  finish_name: Text,
  coats: List<Text>,
  needed_by: Date?,
  panel: Int? = none,
}

pub data ModelClosure { name: Text, first: Date, last: Date }

pub data Model {
  today: Date,
  drying_days: Map<Text, Int>,
  finishes: List<ModelFinish>,
  weekdays: Weekdays = every_day,
  closures: List<ModelClosure> = [],
  panels: List<ModelPanel> = [],      // Panel n is at index n - 1.
  orders: List<ModelOrder> = [],      // only the open ones
  dates: random.Rng = random.new(1),  // for the days that orders are needed by
  seen_cases: Set<Text> = Set(),      // so that the test can tell if a kind of step never came up
}

pub fn Model.in_days(self, days: Int) -> Date { @today.plus_days(days) else panic("it's 2027") }

pub fn Model.new_coat(self, name: Str, on: Date) -> ModelCoat {
  dry_on = on.plus_days(@drying_days.get(name) else panic("not a coat")) else panic("it's 2027")
  ModelCoat { name, on, dry_on, recorded_on: @today }
}

pub fn Model.is_open(self, on: Date) -> Bool {
  @weekdays.has(on.weekday()) and not @closures.any(it => it.first <= on <= it.last)
}

// Lives through each day until the panel is finished and dry, and the studio is open.
pub fn Model.days_to_finish(self, take panel: ModelPanel, coats: [Text]) -> Int {
  var days = 0
  loop {
    if not panel.is_dry(@in_days(days)) or not @is_open(@in_days(days)) {
      days += 1
      continue
    }

    next = coats.get(panel.coats.size) else return days
    panel.coats.push(@new_coat(next, @in_days(days)))
  }
}

pub fn Model.is_late(self, wanted: ModelOrder) -> Bool {
  needed_by = wanted.needed_by else return false
  panel = wanted.panel.map(number => copy @panels[number - 1])
    else ModelPanel { size: wanted.size, added_on: @today }
  if panel.names() == wanted.coats and panel.is_dry(@today) {
    return needed_by >= @today and not @today.through(needed_by).any(it => @is_open(it))
  }

  @in_days(@days_to_finish(panel, wanted.coats)) > needed_by
}

// Tries the next coat of a dry panel on each open day until the order is needed.
pub fn Model.last_day(self, wanted: ModelOrder, number: Int) -> Date? {
  if @is_late(wanted) { return none }
  @today.through(try wanted.needed_by).last_where(on => {
    var panel = @panels[number - 1]
    panel.coats.push(@new_coat(wanted.coats[panel.coats.size], on))
    @is_open(on)
      and wanted.needed_by is some(due)
      and @in_days(@days_to_finish(panel, wanted.coats)) <= due
  })
}

pub fn Model.order_on(self, number: Int) -> Int? { @orders.find_where(it => it.panel == number) }

pub fn Model.is_free(self, number: Int) -> Bool {
  not @panels[number - 1].is_gone and @order_on(number) is none
}

// Returns the days left, the coats left and the number of the best free panel.
pub fn Model.best(self, size: PanelSize, coats: [Text]) -> (Int, Int, Int)? {
  var options = List<(Int, Int, Int)>()
  for at, panel in @panels {
    if @is_free(at + 1) and panel.size == size and coats.starts_with(panel.names()) {
      options.push((@days_to_finish(panel, coats), coats.size - panel.coats.size, at + 1))
    }
  }

  options.min()
}

pub fn Model.match_all(edit self) {
  for i in 0..@orders.size {
    if @orders[i].panel is not none { continue }
    (size, coats) = (@orders[i].size, copy @orders[i].coats)
    (days, coats_left, number) = @best(size, coats) else continue
    @orders[i].panel = number

    if @best(size, coats) is some(second) and second.0 == days {
      @seen_cases.add(
        if second.1 == coats_left { "a tie in days and coats" } else { "a tie in days" }
      )
    }

    names = @panels[number - 1].names()
    if @orders[i..].any(
      it => it.panel is none and it.size == size and it.coats.starts_with(names)
    ) {
      @seen_cases.add("two orders for one panel")
    }
  }
}

// Rehearses the queue, oldest first. Returns the first of these orders that would find a sooner
// panel than its own when its turn came.
fn Model.first_to_leave(self, victims: [Text]) -> Int? {
  var rehearsal = copy self
  for at, it in @orders {
    (days, _, best) = rehearsal.best(it.size, it.coats) else continue
    if it.panel is some(own) {
      if victims.has(it.id) and days < @days_to_finish(@panels[own - 1], it.coats) { return at }
    } else {
      rehearsal.orders[at].panel = best
    }
  }

  none
}

// Each order that would do better gives up its panel, and is then matched with those that wait.
pub fn Model.choose_again(edit self, victims: [Text]) {
  var left = List<Int>()
  while @first_to_leave(victims) is some(at) {
    left.push(@orders[at].panel.take() else panic("it has one"))
  }

  if @orders.any(it => victims.has(it.id) and it.panel is not none) {
    @seen_cases.add("an order that stays")
  }

  if not left.is_empty() { @seen_cases.add("an order that moves") }
  if left.size > 1 { @seen_cases.add("two orders that move at once") }
  @match_all()
  if left.any(it => not @is_free(it)) { @seen_cases.add("a panel that's passed on") }
}

pub fn Model.can_coat(self, number: Int, on: Date) -> Bool {
  panel = @panels[number - 1]
  not panel.is_gone and panel.added_on <= on <= @today and panel.is_dry(on)
}

// The next coat of the panel's order, or else of `finish`.
pub fn Model.next_coat(self, number: Int, finish: ModelFinish) -> Text? {
  coats = if @order_on(number) is some(at) { @orders[at].coats } else { finish.coats }
  coats.get(@panels[number - 1].coats.size).map(name => copy name)
}

// A panel with no order has more left than any other.
pub fn Model.coats_left(self, number: Int) -> Int {
  at = @order_on(number) else return Int.max_value()
  @orders[at].coats.size - @panels[number - 1].coats.size
}

pub fn Model.spoils_order(self, number: Int, name: Str) -> Bool {
  at = @order_on(number) else return false
  @orders[at].coats.get(@panels[number - 1].coats.size) != name
}
