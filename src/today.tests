// When a press on Today is stopped, and when it isn't.
import random
import test_tabs { BrowserTab, css }
import server/scenarios { TestClient, day, move_clock, wait }
import ./account { joined, signed_in }
import ./coats { add_panel, coat_names, kind_named, promise, put_wrong_coat, take_back_coat }
import ./finishes { FinishDetails }
import ./kinds { KindDetails }
import ./ledger { OrderId }
import ./main { play }
import ./open_days { weekday_studio }
import ./orders { change_to, order }
import ./panels { add_coated }
import ./inventory
import ./sizes

const chalked: List<(Str, Str)> = [("Glue size", "2027-02-22"), ("Chalk ground", "2027-02-23")]

// Panel 1 is due its second Chalk ground, for ann's White gesso.
fn chalked_studio() -> (TestClient, TestClient, OrderId) {
  (admin, ann) = (weekday_studio(), joined("ann"))
  _ = add_coated(admin, chalked)
  id = order(ann, "White gesso")
  (admin, ann, id)
}

fn lists(tab: BrowserTab) -> List<Text> { tab.texts(css(".batch h3, .batch a")) }

fn notice(tab: BrowserTab) -> Text { tab.texts(css("#notices")).join(" ") }

// ## A panel that moves to another coat's list

test "Record stops once if the panel has moved to another coat's list" with scenarios, test_tabs {
  is_canceled = each(false, true)
  delay = each(5s, 0s)  // With none, the page hasn't heard yet.
  play(() => {
    (admin, ann, anns) = chalked_studio()
    id = if is_canceled { order(ann, "Silverpoint") } else { copy anns }
    tab = admin.open_tab("/today")
    expect lists(tab) == ["Chalk ground", "Panel 1"]
    if is_canceled {
      ann.send(Server.orders.cancel(anns))
    } else {
      change_to(ann, id, "Silverpoint")
    }

    wait(delay)

    tab.click(css(".batch .primary"))
    expect coat_names(admin, 1).size == 2 and lists(tab) == ["Bone ash", "Panel 1"]
    expect notice(tab).contains("Panel 1 has changed since you saw it, and now needs Bone ash.")
    tab.click(css(".batch .primary"))
    expect coat_names(admin, 1).last() == "Bone ash" and notice(tab) == ""
    expect promise(ann, id) == "panel 1 for 2027-03-02"
  })
}

test "Record isn't stopped by a new finish with the same next coat" with scenarios, test_tabs {
  play(() => {
    (admin, ann, id) = chalked_studio()
    tab = admin.open_tab("/today")
    change_to(ann, id, "Verdaccio")
    wait(5s)
    tab.click("Record Chalk ground on panel 1")
    expect coat_names(admin, 1).size == 3 and promise(ann, id) == "panel 1 for 2027-03-08"
  })
}

test "a Today that's opened after the panel moved isn't stopped" with scenarios, test_tabs {
  play(() => {
    (admin, ann, id) = chalked_studio()
    (first_screen, comes_back) = each(("/plan", false), ("/today", false), ("/today", true))
    tab = admin.open_tab(first_screen)
    tab.click("Calendar")
    change_to(ann, id, "Silverpoint")
    wait(5s)
    if comes_back { tab.back() } else { tab.click("Today") }
    wait(5s)
    tab.click("Record Bone ash on panel 1")
    expect coat_names(admin, 1).last() == "Bone ash"
  })
}

// ## The assistant's own presses

// Ann has ordered White gesso on the first three of these bare panels.
fn bare_studio(panel_count: Int) -> (TestClient, TestClient) {
  (admin, ann) = (weekday_studio(), joined("ann"))
  for _ in 0..panel_count { _ = add_panel(admin) }
  for _ in 0..3 { _ = order(ann, "White gesso") }
  (admin, ann)
}

fn coat_counts(admin: TestClient) -> List<Int> {
  admin.send(Server.inventory.list(true)).panels.map(it => Int(it.seen.coats.size))
}

test "Record all isn't stopped by the assistant's own Record, or Undo" with scenarios, test_tabs {
  undoes = each(false, true)
  play(() => {
    (admin, _) = bare_studio(3)
    tab = admin.open_tab("/today")
    tab.click("Record Glue size on panel 1")
    if undoes { tab.click("Undo") }
    tab.click("Record Glue size on all {if undoes { 3 } else { 2 }}")
    expect coat_counts(admin) == [1, 1, 1]
  })
}

test "someone else's change stops Record all once, though a panel has been recorded since"
    with scenarios, test_tabs {
  play(() => {
    (admin, ann) = bare_studio(4)
    tab = admin.open_tab("/today")
    _ = order(ann, "White gesso")
    wait(each(5s, 1h))
    tab.click("Record Glue size on panel 1")
    expect coat_counts(admin) == [1, 0, 0, 0]
    tab.click("Record Glue size on all 3")
    expect coat_counts(admin) == [1, 0, 0, 0] and notice(tab).contains("has changed since you")
    tab.click("Record Glue size on all 3")
    expect coat_counts(admin) == [1, 1, 1, 1]
  })
}

// ## Any mix of presses and other people's work

// Wash and Glaze need no drying, so a panel goes straight from one list to the next.
const quick_finishes: List<(Str, List<Str>)> = [
  ("Washed", ["Wash", "Wash", "Glaze", "Tint", "Wash"]),
  ("Tinted", ["Wash", "Tint", "Glaze", "Wash"]),
  ("Glazed", ["Glaze", "Wash", "Tint", "Glaze"]),
]

fn quick_studio() -> TestClient {
  admin = signed_in("admin")
  admin.send(Server.sizes.add(18, 24))
  admin.send(Server.kinds.add(KindDetails { name: "Wash", drying_days: 0, tone: :gray }))
  admin.send(Server.kinds.add(KindDetails { name: "Glaze", drying_days: 0, tone: :blue }))
  admin.send(Server.kinds.add(KindDetails { name: "Tint", drying_days: 1, tone: :rose }))
  for (name, coats) in quick_finishes {
    recipe = coats.map(it => kind_named(admin, it))
    admin.send(Server.finishes.add(FinishDetails { name, description: "", recipe }))
  }

  for _ in 0..4 {
    _ = add_panel(admin)
    _ = order(admin, "Washed")
  }

  admin
}

// Each ordered panel on the screen, and the coat that it's listed under.
fn listed_on(tab: BrowserTab) -> List<(Int, Text)> {
  var listed = List<(Int, Text)>(), coat = ""
  for text in lists(tab) {
    if text.strip_prefix("Panel ")?.to_int() is some(number) {
      listed.push((number, coat))
    } else {
      coat = text
    }
  }

  listed
}

// An assistant at Today. What they expect goes only by what the screen has shown, and who acted.
data Shift {
  admin: TestClient,
  tab: BrowserTab,
  brushing: Map<Int, Text> = Map(),  // the coat that each panel was last listed under
  moved: Set<Int> = Set(),
  seen_cases: Set<Text> = Set(),  // so that the test can tell if a kind of step never came up
}

fn Shift.look(edit self) {
  for (number, coat) in listed_on(@tab) {
    if @brushing.get(number) is some(was) and was != coat { @moved.add(number) }
    @brushing[number] = coat
  }
}

fn Shift.all_coats(self) -> List<(Int, List<Text>)> {
  @admin.send(Server.inventory.list(true)).panels
    .map(it => (it.seen.number, coat_names(@admin, it.seen.number)))
}

// Presses the button, and once more if that saved nothing.
fn Shift.press(edit self, button: Str, numbers: [Int], coat: Str) {
  before = @all_coats()
  moved = numbers.filter(it => @moved.has(it))
  @tab.click(button)
  if not moved.is_empty() {
    expect @all_coats() == before
    expect notice(@tab).contains("now need") and notice(@tab).contains(coat)
    expect moved.all(it => notice(@tab).contains(" {it}"))
    @seen_cases.add(if numbers.size > 1 { "a batch with a moved panel" } else { "a moved panel" })
  }

  if @all_coats() == before { @tab.click(button) }
  expect @all_coats() == before.map(((number, coats)) => {
    (number, if numbers.has(number) { coats + [Text(coat)] } else { copy coats })
  })

  for number in numbers {
    _ = @moved.swap_remove(number)
    _ = @brushing.swap_remove(number)
  }
}

fn Shift.work_at_today(edit self, edit rng: random.Rng) {
  listed = listed_on(@tab)
  if listed.is_empty() { return }
  (number, coat) = listed[rng.below(listed.size)]
  batch = listed.filter(it => it.1 == coat).map(it => it.0)
  if batch.size > 1 and rng.below(2) == 0 {
    @press("Record {coat} on all {batch.size}", batch, coat)
  } else {
    @press("Record {coat} on panel {number}", [number], coat)
  }
}

// The assistant's account serves for everyone else too, since only where it's done matters.
fn Shift.work_elsewhere(edit self, edit rng: random.Rng) {
  orders = @admin.send(Server.orders.list(true)).orders
  (finish, _) = quick_finishes[rng.below(3)]
  if orders.size < 4 {
    _ = order(@admin, finish)
    return
  }

  chosen = orders[rng.below(orders.size)]
  number = chosen.panel else 1
  {
    match rng.below(10) {
      0 => _ = add_panel(@admin)
      1 => _ = order(@admin, finish)
      2 => @admin.send(Server.orders.cancel(chosen.id))
      3 => put_wrong_coat(@admin, number, ["Wash", "Glaze", "Tint"][rng.below(3)])
      4..=5 => take_back_coat(@admin, number)
      else => change_to(@admin, chosen.id, finish)
    }
  } catch refusal {
    expect refusal.kind is :invalid
  }
}

fn play_shift(seed: Int, steps: Int) -> Set<Text> {
  var rng = random.new(seed), seen_cases = Set<Text>()
  play(() => {
    admin = quick_studio()
    var shift = Shift { tab: admin.open_tab("/today"), admin }
    for _ in 0..steps {
      shift.look()
      match rng.below(16) {
        0 => move_clock(day)
        1..=6 => shift.work_at_today(edit rng)
        else => shift.work_elsewhere(edit rng)
      }

      wait(3s)
    }

    seen_cases = shift.seen_cases
  })

  seen_cases
}

test "whatever moves a panel, Today stops before it records another coat"
    with scenarios, test_tabs {
  set_time_limit(3m)
  var seen_cases = Set<Text>()
  for seed in 1..=6 {
    for case in play_shift(seed, 30) { seen_cases.add(case) }
  }

  expect ["a batch with a moved panel", "a moved panel"].all(it => seen_cases.has(it))
}

test "so it does on any other shift" (seed: u32) with scenarios, test_tabs {
  set_time_limit(3m)
  _ = play_shift(seed, 15)
}
