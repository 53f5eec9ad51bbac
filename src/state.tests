// These tests break each rule on purpose. The mutations never do, so nothing else would notice if a
// rule were weakened or removed.
import ./helpers/samples { march, small }
import ./ledger { OrderStatus }
import ./schedule
import ./stock { Coat, PanelStatus }

fn coat(kind_id: Str, day: Int) -> Coat {
  Coat {
    kind_id,
    applied_on: march(day),
    drying_days: 2,
    recorded_on: march(day),
    recorded_by: "ada",
  }
}

fn panel(coats: [Coat], status: PanelStatus = :free) -> Panel {
  Panel { size: small, added_on: march(1), coats, status }
}

fn gesso_for(student_id: Str, status: OrderStatus) -> Order {
  Order {
    student_id,
    size: small,
    finish_name: "Gesso",
    recipe: ["glue", "chalk"],
    placed_on: march(1),
    status,
  }
}

// Ann's order has panel 1, which is dry, and Bo's has panel 2, which is finished but wet. Panel 3
// is free and bare, and panel 4 is free and was glued today. Cy's order was canceled.
fn studio() -> State {
  var db = State {}
  for id in ["glue", "chalk"] {
    db.kinds.put(id, CoatKind { name: "A coat", drying_days: 2, tone: :chalk })
  }

  db.panels.put(1, panel([coat("glue", 8)], :reserved("a")))
  db.panels.put(2, panel([coat("glue", 7), coat("chalk", 9)], :reserved("b")))
  db.panels.put(3, panel([]))
  db.panels.put(4, panel([coat("glue", 10)]))
  db.orders.put("a", gesso_for("ann", :matched(1)))
  db.orders.put("b", gesso_for("bo", :matched(2)))
  db.orders.put("c", gesso_for("cy", :canceled(march(2))))
  db
}

// Returns the name of the rule that this edit breaks on March 10, or "" if it breaks none.
fn broken_rule(by: Str = "ada", before: State = studio(), make_edit: fn(edit State)) -> Text {
  role = if by == "ada" { Role.assistant } else { Role.student }
  var after = copy before, tx = saved_state.fake_tx(by, march(10).start_of_day(), role.rank())
  make_edit(edit after)
  saved_state.run_rules(before, after, edit tx)
  tx.broken_rule.map(rule => "{rule.text()}") else ""
}

fn State.add_coat(edit self, number: Int, added: Coat) {
  _ = @panels.update(number, it => { it.coats.push(added) })
}

fn State.set_panel(edit self, number: Int, status: PanelStatus) {
  _ = @panels.update(number, it => { it.status = status })
}

fn State.set_order(edit self, id: Str, status: OrderStatus) {
  _ = @orders.update(id, it => { it.status = status })
}

fn State.place(edit self, student_id: Str, number: Int, id: Str = "new") {
  @orders.put(id, gesso_for(student_id, :matched(number)))
  @set_panel(number, :reserved(id))
}

fn State.cancel_anns(edit self) {
  @set_order("a", :canceled(march(10)))
  @set_panel(1, :free)
}

test "only assistants set someone else's name" {
  expect broken_rule(by: each("ann", "ada"), db => db.names.put("ann", "Ann")) == ""
  expect broken_rule(by: "bo", db => db.names.put("ann", "Ann"))
    == "only assistants set someone else's name"
}

test "only assistants change the catalog, and they can't remove a kind of coat" {
  rule = "only assistants change the catalog"
  finish = Finish { name: "Glued", description: "", recipe: ["glue"] }
  expect broken_rule(db => db.sizes.put(small, ())) == ""
  expect broken_rule(by: "ann", db => db.sizes.put(small, ())) == rule
  expect broken_rule(by: "ann", db => db.finishes.put("f", finish)) == rule
  expect broken_rule(by: "ann", db => db.kinds.remove("glue")) == rule
  expect broken_rule(db => db.kinds.remove("glue")) == "a kind of coat is never removed"
}

test "only assistants change the calendar, and that changes no order or panel" {
  mondays = Calendar { weekdays: [1] }
  expect broken_rule(db => { db.calendar = mondays }) == ""
  expect broken_rule(by: "ann", db => { db.calendar = mondays })
    == "only assistants change the calendar"

  rule = "changing the calendar changes no order or panel"
  expect broken_rule(db => {
    db.calendar = mondays
    db.add_coat(1, coat("chalk", 10))
  }) == rule

  expect broken_rule(db => {
    db.calendar = mondays
    db.orders.put("new", gesso_for("cy", :canceled(march(10))))
  }) == rule
}

test "only assistants work on panels" {
  rule = "only assistants work on panels"
  expect broken_rule(by: "ann", db => db.add_coat(1, coat("chalk", 10))) == rule
  expect broken_rule(by: "ann", db => db.set_panel(3, :discarded)) == rule
  expect broken_rule(by: "ann", db => db.panels.put(5, panel([]))) == rule
}

test "a student only places and cancels their own orders" {
  rule = "a student only places and cancels their own orders"
  expect broken_rule(by: "ann", db => db.place("ann", 4)) == ""
  expect broken_rule(by: "bo", db => db.place("ann", 4)) == rule
  expect broken_rule(by: each("ann", "ada"), db => db.cancel_anns()) == ""
  expect broken_rule(by: "bo", db => db.cancel_anns()) == rule
  expect broken_rule(by: "bo", db => db.notes.put("a", Private("ann", "")))
    == "a note stays as its student wrote it"
}

test "a student has a limited number of open orders" {
  // No panel is of this size, so these all wait. Ann also has the order in `studio`.
  waiting = Order { ..gesso_for("ann", :waiting), size: PanelSize(1, 1) }
  rule = "a student has a limited number of open orders"
  for (count, broken) in [(99, ""), (100, rule), (150, rule)] {
    var busy = studio()
    for i in 1..count { busy.orders.put("w{i}", waiting) }
    expect broken_rule(by: "ann", before: busy, db => db.orders.put("new", waiting)) == broken
    expect broken_rule(by: "ann", before: busy, db => db.cancel_anns()) == ""
    expect broken_rule(before: busy, db => db.orders.put("new", waiting)) == ""
  }
}

test "no coat is recorded before the last has dried" {
  rule = "no coat is recorded before the last has dried"
  expect broken_rule(db => db.add_coat(1, coat("chalk", 10))) == ""
  expect broken_rule(db => db.add_coat(1, coat("chalk", each(7, 9, 11)))) == rule
  expect broken_rule(db => db.panels.put(each(3, 5), panel([coat("glue", 9), coat("glue", 9)])))
    == rule
}

test "a new panel may come with coats, and each has to pass the rules" {
  first = Coat { ..coat("glue", 10), applied_on: march(2) }
  (second, third) =
    (Coat { ..first, applied_on: march(4) }, Coat { ..first, applied_on: march(10) })
  expect broken_rule(db => db.panels.put(5, panel([first, second, third]))) == ""

  too_soon = "no coat is recorded before the last has dried"
  expect broken_rule(db => db.panels.put(3, panel([first, second]))) == too_soon
  for (middle, rule) in [
    (Coat { ..second, applied_on: march(3) }, too_soon),
    (Coat { ..second, applied_on: march(9) }, too_soon),
    (
      Coat { ..second, drying_days: 0 },
      "a coat is saved with its kind's days, today and its recorder",
    ),
    (Coat { ..second, displaced: "a" }, "a coat is saved with the order that it displaced"),
  ] {
    expect broken_rule(db => db.panels.put(5, panel([first, middle, third]))) == rule
  }

  expect broken_rule(db => db.panels.put(5, panel([Coat { ..first, applied_on: march(11) }])))
    == too_soon
}

test "a coat is saved with its kind's days, today and its recorder" {
  rule = "a coat is saved with its kind's days, today and its recorder"
  late = Coat { ..coat("glue", 10), applied_on: march(3) }
  expect broken_rule(db => db.add_coat(3, late)) == ""

  untrue = each(
    Coat { ..late, drying_days: 0 },
    Coat { ..late, drying_days: 3 },
    Coat { ..late, kind_id: "varnish" },
    Coat { ..late, recorded_on: march(9) },
    Coat { ..late, recorded_on: march(11) },
    Coat { ..late, recorded_by: "ann" },
  )
  expect broken_rule(db => db.add_coat(3, untrue)) == rule

  expect broken_rule(db => {
    db.kinds.put("glue", CoatKind { name: "A coat", drying_days: 0, tone: :chalk })
    db.add_coat(3, Coat { ..late, drying_days: 0 })
  }) == rule
}

test "a coat is saved with the order that it displaced" {
  rule = "a coat is saved with the order that it displaced"
  wrong = coat("glue", 10)
  for (added, broken) in [
    (Coat { ..wrong, displaced: "a" }, ""),
    (Coat { ..wrong, displaced: "b" }, rule),
    (copy wrong, rule),
  ] {
    expect broken_rule(db => {
      db.add_coat(1, added)
      db.set_panel(1, :free)
      db.place("ann", 4, id: "a")
    }) == broken
  }

  // Ann's order calls for this coat, and panel 3 has no order.
  expect broken_rule(db => db.add_coat(each(1, 3), Coat { ..coat("chalk", 10), displaced: "a" }))
    == rule
}

test "a recorded coat is never changed" {
  rule = "a recorded coat is never changed"
  expect broken_rule(db => db.panels.put(4, panel([]))) == ""
  expect broken_rule(db => db.panels.put(4, panel([coat("glue", 2)]))) == rule
  expect broken_rule(db => db.panels.put(1, panel([], :reserved("a")))) == rule
  expect broken_rule(db => db.panels.remove(4)) == rule
}

test "canceling frees the panel with its coats intact" {
  rule = "canceling frees the panel with its coats intact"
  expect broken_rule(db => {
    db.cancel_anns()
    db.add_coat(1, coat("chalk", 10))
  }) == rule

  expect broken_rule(db => {
    db.cancel_anns()
    db.set_panel(1, :discarded)
  }) == rule
}

test "a panel isn't handed over if it's unfinished or wet" {
  (id, number) = each(("a", 1), ("b", 2))
  broken = broken_rule(db => {
    db.set_order(id, :collected(number, march(10)))
    db.set_panel(number, :collected(id))
  })

  expect broken == "a panel is only handed over when it's ready"
}

test "what was ordered, and what has ended, never changes" {
  rule = "what was ordered, and what has ended, never changes"
  expect broken_rule(db => db.orders.put("a", gesso_for("bo", :matched(1)))) == rule
  expect broken_rule(db => db.set_order("c", :waiting)) == rule
  expect broken_rule(db => db.orders.remove("c")) == rule
  expect broken_rule(db => db.panels.put(3, Panel { ..panel([]), size: PanelSize(1, 1) })) == rule
  expect not rules.keeps_panel(panel([], :discarded), panel([]))
}

// The studio, with two finishes in its catalog. No panel is of the size that Di waits for.
fn with_finishes() -> State {
  var db = studio()
  db.finishes.put("g", Finish { name: "Glued", description: "", recipe: ["glue", "glue"] })
  db.finishes.put("c", Finish { name: "Chalked", description: "", recipe: ["chalk"] })
  db.orders.put("d", Order { ..gesso_for("di", :waiting), size: PanelSize(1, 1) })
  db
}

fn State.set_finish(
  edit self,
  id: Str,
  name: recipes.Name = "Glued",
  recipe: recipes.Recipe = ["glue", "glue"],
) {
  _ = @orders.update(id, it => {
    it.finish_name = name
    it.recipe = recipe
  })
}

test "only its student or an assistant changes an order's finish" {
  expect broken_rule(by: each("ann", "ada"), before: with_finishes(), db => db.set_finish("a"))
    == ""
  expect broken_rule(by: "bo", before: with_finishes(), db => db.set_finish("a"))
    == "a student only places and cancels their own orders"

  // A student's change may match someone else's order, but not for another finish.
  var queue = with_finishes()
  queue.orders.put("d", Order { ..gesso_for("di", :waiting), recipe: ["linen"] })
  for (by, broken) in [
    ("di", ""),
    ("bo", "only its student or an assistant changes an order's finish"),
  ] {
    expect broken_rule(by: by, before: queue, db => {
      db.place("di", 4, id: "d")
      db.set_finish("d")
    }) == broken
  }
}

test "an order only changes to a finish in the catalog, and only while it's open" {
  rule = "an order only changes to a finish in the catalog, and stays open"
  expect broken_rule(before: with_finishes(), db => db.set_finish("d")) == ""
  expect broken_rule(before: with_finishes(), db => db.set_finish("d", name: "Gesso")) == rule
  expect broken_rule(before: with_finishes(), db => db.set_finish("d", recipe: ["chalk"])) == rule
  expect broken_rule(before: with_finishes(), db => db.set_finish("d", recipe: ["glue", "chalk"]))
    == rule
  expect broken_rule(before: with_finishes(), db => {
    db.set_finish("a")
    db.cancel_anns()
  }) == rule

  expect broken_rule(before: with_finishes(), db => db.set_finish("c"))
    == "what was ordered, and what has ended, never changes"
}

test "an order with a new finish is otherwise the same order" {
  dis = with_finishes().orders.get("d") else panic("Di has an order")
  changed = each(
    Order { ..dis, student_id: "bo" },
    Order { ..dis, size: PanelSize(2, 2) },
    Order { ..dis, placed_on: march(10) },
    Order { ..dis, needed_by: march(20) },
  )
  expect broken_rule(before: with_finishes(), db => {
    db.orders.put("d", changed)
    db.set_finish("d")
  }) == "what was ordered, and what has ended, never changes"
}

test "a change of finish alters no coat, and costs no order its panel" {
  rule = "a change of finish alters no coat, and costs no order its panel"
  expect broken_rule(before: with_finishes(), db => {
    db.set_finish("a")
    db.take_back(4)
  }) == rule

  expect broken_rule(before: with_finishes(), db => {
    db.set_finish("d")
    db.cancel_anns()
  }) == rule

  // Ann's panel has glue, so it can neither serve this finish nor be left for the bare one.
  expect broken_rule(before: with_finishes(), db => db.set_finish("a", name: "Chalked", recipe: [
    "chalk",
  ])) == "an order's panel has exactly the beginning of its finish"
  expect broken_rule(before: with_finishes(), db => {
    db.set_panel(1, :free)
    db.place("ann", 3, id: "a")
    db.set_finish("a", name: "Chalked", recipe: ["chalk"])
  }) == rule
}

test "an order gets the soonest panel, and doesn't wait while there's one" {
  var gesso = gesso_for("ann", :waiting)
  expect broken_rule(db => db.orders.put("new", gesso))
    == "no order waits while a free panel fits it"
  gesso.size = PanelSize(1, 1)
  expect broken_rule(db => db.orders.put("new", gesso)) == ""
  expect broken_rule(db => {
    db.cancel_anns()
    db.place("ann", 4)
  }) == "an order gets the free panel that can be ready soonest"
}

test "a tie goes to the panel with fewer coats left, and then to the lower number" {
  rule = "an order gets the free panel that can be ready soonest"

  // Panels 3 and 4 would both be ready in four days, and so would this twin of panel 4.
  var twins = studio()
  twins.panels.put(5, panel([coat("glue", 10)]))
  expect broken_rule(before: twins, db => db.place("cy", 4)) == ""
  expect broken_rule(before: twins, db => db.place("cy", each(3, 5))) == rule
}

test "soonest goes by the open days" {
  rule = "an order gets the free panel that can be ready soonest"

  // Panel 5 can take its chalk today, which is a Wednesday, and panel 4 on Friday.
  var db = studio()
  db.panels.put(5, panel([coat("glue", 8)]))
  trip = schedule.Closure { id: "t", name: "Trip", first: march(10), last: march(11) }
  for (calendar, best, other) in [
    (Calendar {}, 5, 4),
    (Calendar { weekdays: [1, 5] }, 4, 5),
    (Calendar { closures: [trip] }, 4, 5),
  ] {
    db.calendar = calendar
    expect broken_rule(before: db, it => it.place("cy", best)) == ""
    expect broken_rule(before: db, it => it.place("cy", other)) == rule
  }
}

test "the oldest waiting order chooses first" {
  rule = "the oldest waiting order chooses first"

  // Di has waited longer than Ed, and a panel comes free.
  var queue = studio()
  for number in [3, 4] { queue.set_panel(number, :discarded) }
  for id in ["di", "ed"] { queue.orders.put(id, gesso_for(id, :waiting)) }
  for (id, broken) in [("di", ""), ("ed", rule)] {
    expect broken_rule(before: queue, db => {
      db.cancel_anns()
      db.place(id, 1, id: id)
    }) == broken
  }

  // If two come at once, the better is Di's.
  for (dis, eds, broken) in [(1, 5, ""), (5, 1, rule)] {
    expect broken_rule(before: queue, db => {
      db.cancel_anns()
      db.panels.put(5, panel([]))
      db.place("di", dis, id: "di")
      db.place("ed", eds, id: "ed")
    }) == broken
  }
}

test "an order keeps its panel unless that's spoiled" {
  // Panel 5 is further along than Ann's.
  var stocked = studio()
  stocked.panels.put(5, panel([coat("glue", 2), coat("chalk", 4)]))
  wrong = Coat { ..coat("glue", 10), displaced: "a" }
  for (status, coats, broken) in [
    (PanelStatus.free, [coat("glue", 8)][..], "an order keeps its panel unless that's spoiled"),
    (PanelStatus.discarded, [coat("glue", 8)][..], ""),
    (PanelStatus.free, [coat("glue", 8), wrong][..], ""),
  ] {
    expect broken_rule(before: stocked, db => {
      db.panels.put(1, panel(coats, status))
      db.place("ann", 5, id: "a")
    }) == broken
  }
}

// Panel 5 would be ready two days before Ann's, but has a wrong coat that displaced this order.
fn spoiled_for(id: Str) -> State {
  var db = studio()
  wrong = Coat { ..coat("glue", 10), displaced: Text(id) }
  db.panels.put(5, panel([coat("glue", 2), coat("chalk", 4), wrong]))
  db
}

fn State.take_back(edit self, number: Int) {
  _ = @panels.update(number, it => { _ = it.coats.pop() })
}

test "an order chooses again when the coat that displaced it is taken back" {
  rule = "an order chooses again when the coat that displaced it is taken back"
  expect broken_rule(before: spoiled_for("a"), db => db.take_back(5)) == rule
  expect broken_rule(before: spoiled_for("c"), db => db.take_back(5)) == ""

  // An older order may take the panel first, but not a later one.
  for (id, broken) in [("0", ""), ("z", rule)] {
    expect broken_rule(before: spoiled_for("a"), db => {
      db.take_back(5)
      db.place("di", 5, id: id)
    }) == broken
  }
}

test "only that order moves, only then, and only to a strictly sooner panel" {
  rule = "an order keeps its panel unless that's spoiled"
  for (displaced, taken_back, broken) in [("a", 5, ""), ("b", 5, rule), ("a", 4, rule)] {
    var stocked = spoiled_for(displaced)
    stocked.panels.put(6, panel([coat("glue", 2), coat("chalk", 4)]))
    expect broken_rule(before: stocked, db => {
      db.take_back(taken_back)
      db.set_panel(1, :free)
      db.place("ann", if taken_back == 5 { 5 } else { 6 }, id: "a")
    }) == broken
  }

  // Without its wrong coat, this one would be ready on the same day as Ann's.
  var tied = studio()
  tied.panels.put(0, panel([coat("glue", 2), Coat { ..coat("glue", 10), displaced: "a" }]))
  expect broken_rule(before: tied, db => db.take_back(0)) == ""
  expect broken_rule(before: tied, db => {
    db.take_back(0)
    db.set_panel(1, :free)
    db.place("ann", 0, id: "a")
  }) == rule
}

test "a panel serves one order at a time" {
  rule = "a panel serves one order at a time"
  expect broken_rule(db => db.place("cy", 1)) == rule
  expect broken_rule(db => db.orders.put("new", gesso_for("cy", :matched(1)))) == rule
  expect broken_rule(db => db.set_panel(3, :reserved("a"))) == rule
  expect broken_rule(db => db.set_panel(1, :free)) == rule
  expect broken_rule(db => db.set_order("a", :canceled(march(10)))) == rule
}

test "an order's panel has exactly the beginning of its finish" {
  rule = "an order's panel has exactly the beginning of its finish"
  expect broken_rule(db => db.add_coat(1, coat("glue", 10))) == rule

  gesso = gesso_for("cy", :matched(4))
  misfit =
    each(Order { ..gesso, size: PanelSize(1, 1) }, Order { ..gesso, recipe: ["chalk", "glue"] })
  expect broken_rule(db => {
    db.place("cy", 4)
    db.orders.put("new", misfit)
  }) == rule
}
