// Random shifts at Today, which mix its presses with other people's work.
import random
import test_tabs { BrowserTab }
import server/scenarios { TestClient, day, move_clock, wait }
import ./bench
import ./helpers/studio { add_panel, change_to, kind_named, order, put_wrong_coat, take_back_coat }
import ./helpers/today { listed_on, notice, quick_finishes, quick_studio }
import ./inventory
import ./main { play }
import ./orders
import ./panels { SeenPanel }

// An assistant at Today. What they expect goes only by what the screen has shown, and who acted.
data Shift {
  admin: TestClient,
  tab: BrowserTab,
  brushing: Map<Int, Text> = Map(),  // the coat that each panel was last listed under
  moved: Set<Int> = Set(),
  touched: Set<Int> = Set(),  // the panels that were changed elsewhere
  touched_lists: Set<Text> = Set(),
  // each panel that was put on a list elsewhere, or taken off
  came_or_went: List<(Int, Text)> = [],
  seen_cases: Set<Text> = Set(),  // so that the test can tell if a kind of step never came up
}

fn Shift.look(edit self) {
  for (number, coat) in listed_on(@tab) {
    if @brushing.get(number) is some(was) and was != coat { @moved.add(number) }
    @brushing[number] = coat
  }
}

fn Shift.panels(self) -> List<SeenPanel> {
  @admin.send(Server.inventory.list(true)).panels.map(it => copy it.seen)
}

// Presses the button, and once more if that saved nothing.
fn Shift.press(edit self, numbers: [Int], coat: Str) {
  is_batch = numbers.size > 1
  button = "Record {coat} on {if is_batch { "all {numbers.size}" } else { "panel {numbers[0]}" }}"
  before = @panels()
  @tab.click(button)
  is_stopped = @panels() == before

  moved = numbers.filter(it => @moved.has(it))
  if not moved.is_empty() {
    expect is_stopped and moved.all(it => notice(@tab).contains(" {it}"))

    // A panel that has since come free needs no coat.
    is_ordered = listed_on(@tab).any(it => it.0 == moved[0])
    expect (notice(@tab).contains("now need") and notice(@tab).contains(coat)) == is_ordered
    @seen_cases.add(if is_batch { "a batch with a moved panel" } else { "a moved panel" })
  } else if is_batch and @came_or_went.any(it => it.1 == coat) {
    expect is_stopped
    @seen_cases.add("a changed list")
  } else if not numbers.any(it => @touched.has(it))
      and not (is_batch and @touched_lists.has(coat)) {
    expect not is_stopped
    if is_batch { @seen_cases.add("a batch of their own") }
  }

  if is_stopped { @tab.click(button) }
  kind_id = kind_named(@admin, coat)
  for i, panel in @panels() {
    added = panel.coats[before[i].coats.size..].map(it => copy it.kind_id)
    expect added == List.filled(if numbers.has(panel.number) { 1 } else { 0 }, kind_id)
  }

  for number in numbers {
    _ = (@brushing.swap_remove(number), @moved.swap_remove(number), @touched.swap_remove(number))
  }

  @came_or_went.retain(it => it.1 != coat or not (is_batch or numbers.has(it.0)))
  if is_batch { _ = @touched_lists.swap_remove(coat) }
}

fn Shift.work_at_today(edit self, edit rng: random.Rng) {
  (listed, work) = (listed_on(@tab), @admin.send(Server.bench.today()))
  if not work.waiting.is_empty() and rng.below(2) == 0 {
    @tab.click("Add a bare panel of 18 × 24 cm")
    @seen_cases.add("a bare panel")
    return
  }

  if work.spares.first() is some(spare) and rng.below(4) == 0 {
    @press([spare.panel.seen.number], spare.branches[rng.below(spare.branches.size)].kind.name)
    @seen_cases.add("a free panel")
  } else if not listed.is_empty() {
    (number, coat) = listed[rng.below(listed.size)]
    batch = listed.filter(it => it.1 == coat).map(it => it.0)
    @press(if rng.below(2) == 0 { batch } else { [number] }, coat)
  } else {
    return
  }

  if rng.below(3) == 0 {
    @tab.click("Undo")
    @seen_cases.add("an Undo")
  }
}

fn Shift.hear_of(edit self, work: fn()) {
  (panels_before, listed_before) = (@panels(), listed_on(@tab))
  work()
  wait(3s)
  listed = listed_on(@tab)
  for panel in @panels() {
    if not panels_before.has(panel) { @touched.add(panel.number) }
  }

  for entry in listed_before + listed {
    (number, coat) = entry
    if listed_before.has(entry) != listed.has(entry) {
      @came_or_went.push(entry)
      @touched.add(number)
    }

    if @touched.has(number) { @touched_lists.add(coat) }
  }
}

// The assistant's account serves for everyone else too, since only where it's done matters.
fn meddle(admin: TestClient, edit rng: random.Rng) {
  orders = admin.send(Server.orders.list(true)).orders
  (finish, _) = quick_finishes[rng.below(3)]
  if orders.size < 4 {
    _ = order(admin, finish)
    return
  }

  chosen = orders[rng.below(orders.size)]
  number = chosen.panel else 1
  {
    match rng.below(10) {
      0 => _ = add_panel(admin)
      1 => _ = order(admin, finish)
      2 => admin.send(Server.orders.cancel(chosen.id))
      3 => put_wrong_coat(admin, number, ["Wash", "Glaze", "Tint"][rng.below(3)])
      4..=5 => take_back_coat(admin, number)
      else => change_to(admin, chosen.id, finish)
    }
  } catch refusal {
    expect refusal.kind is :invalid
  }
}

fn play_shift(seed: Int, steps: Int, is_alone: Bool) -> Set<Text> {
  var rng = random.new(seed), seen_cases = Set<Text>()
  play(() => {
    admin = quick_studio()
    var shift = Shift { admin, tab: admin.open_tab("/today") }
    for _ in 0..steps {
      shift.look()
      match rng.below(16) {
        0 => move_clock(day)
        1..=6 => shift.work_at_today(edit rng)
        _ if is_alone => shift.work_at_today(edit rng)
        else => shift.hear_of(() => meddle(admin, edit rng))
      }

      wait(20s)  // for the notices to go
    }

    seen_cases = shift.seen_cases
  })

  seen_cases
}

test "whatever is done elsewhere, Today stops once for it, and for nothing else"
    with scenarios, test_tabs {
  set_time_limit(3m)
  expect play_shift(each(1, 2), 150, is_alone: false).map(it => copy it).sorted() == [
    "a bare panel",
    "a batch of their own",
    "a batch with a moved panel",
    "a changed list",
    "a free panel",
    "a moved panel",
    "an Undo",
  ]
}

test "an assistant who works alone is never stopped" (seed: u32) with scenarios, test_tabs {
  set_time_limit(3m)
  _ = play_shift(seed, 12, is_alone: true)
}

test "on any other shift, Today stops just when it should" (seed: u32) with scenarios, test_tabs {
  set_time_limit(3m)
  _ = play_shift(seed, 15, is_alone: false)
}
