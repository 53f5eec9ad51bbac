import server/scenarios { TestClient, day, move_clock }
import ./account { joined }
import ./coats {
  add_panel, coat_names, date, kind_named, put_coat, seen_panel, small, take_back_coat,
}
import ./finishes { finish_named, open_studio }
import ./main { play }
import ./sizes
import ./panels

pub fn order(
  student: TestClient,
  finish: Str,
  size: PanelSize = small,
  needed_by: Str? = none,
  note: Note = "",
) -> OrderId {
  choice = Seen.of(finish_named(student, finish))
  student.send(Server.orders.place(size, choice, needed_by.map(date), note))
}

pub fn panel_of(student: TestClient, id: OrderId) -> Int? {
  student.send(Server.orders.one(id)).summary.panel
}

// Adds a small panel whose coats have all dried.
pub fn stock_panel(staff: TestClient, coats: [Str]) -> Int {
  number = add_panel(staff)
  for i, name in coats {
    put_coat(staff, number, name, on: "2027-02-{(1 + 4 * i).zero_pad(2)}")
  }

  number
}

test "each order gets the soonest panel that's still free, and then they wait" with scenarios {
  play(() => {
    (admin, ann) = (open_studio(), joined("ann"))
    bare = add_panel(admin)
    _ = add_panel(admin, PanelSize(30, 40))
    _ = stock_panel(admin, ["Glue size", "Chalk ground", "Bone ash"])
    (wet, dry) =
      (stock_panel(admin, ["Glue size"]), stock_panel(admin, ["Glue size", "Chalk ground"]))
    put_coat(admin, wet, "Chalk ground", on: "2027-02-28")

    placed = [1, 2, 3, 4].map(_ => ann.send(Server.orders.one(order(ann, "Verdaccio"))).summary)
    expect placed.map(it => it.panel) == [some(dry), some(wet), some(bare), none]
    expect placed.filter_map(it => it.ready_on)
      == ["2027-03-06", "2027-03-07", "2027-03-09"].map(date)
  })
}

test "canceling passes the panel, coats and all, to the oldest order that it fits" with scenarios {
  play(() => {
    (admin, ann, bo) = (open_studio(), joined("ann"), joined("bo"))
    number = stock_panel(admin, ["Glue size"])
    anns = order(ann, "Verdaccio")
    waiting = ["Gilder's bole", "Silverpoint", "White gesso"].map(finish => order(bo, finish))
    put_coat(admin, number, "Chalk ground")

    ann.send(Server.orders.cancel(anns))
    expect waiting.map(id => panel_of(bo, id)) == [none, some(number), none]
    expect coat_names(admin, number) == ["Glue size", "Chalk ground"]
    expect bo.send(Server.orders.one(waiting[1])).summary.ready_on == date("2027-03-04")

    expect ann.send(Server.orders.cancel(anns)) fails e
      and e.message == "That order has already been canceled."
    expect panel_of(ann, anns) is none and panel_of(bo, waiting[1]) == number
  })
}

test "a waiting order gets a new panel, or one whose wrong coat is taken back" with scenarios {
  play(() => {
    (admin, ann) = (open_studio(), joined("ann"))
    mistaken = stock_panel(admin, ["Red bole"])
    (first, second) = (order(ann, "Verdaccio"), order(ann, "Verdaccio"))
    added = add_panel(admin)
    expect panel_of(ann, first) == added and panel_of(ann, second) is none
    take_back_coat(admin, mistaken)
    expect panel_of(ann, second) == mistaken
  })
}

test "a coat that an order doesn't call for has to be confirmed, and moves the order"
    with scenarios {
  play(() => {
    (admin, ann) = (open_studio(), joined("ann"))
    (first, spare) = (stock_panel(admin, ["Glue size"]), add_panel(admin))
    id = order(ann, "Verdaccio")
    expect put_coat(admin, first, "Linen") fails e
      and e.message == "The order for panel 1 doesn't call for that coat."

    linen = kind_named(admin, "Linen")
    admin.send(Server.coats.record(seen_panel(admin, first), linen, none, releases_order: true))
    expect panel_of(ann, id) == spare
    expect coat_names(admin, first) == ["Glue size", "Linen"]
  })
}

test "an order is refused if the catalog has changed, or its day has passed" with scenarios {
  play(() => {
    (admin, ann) = (open_studio(), joined("ann"))
    _ = add_panel(admin)
    (placed, seen) =
      (order(ann, "Verdaccio", needed_by: "2027-03-01"), finish_named(ann, "Verdaccio"))
    expect order(ann, "Verdaccio", needed_by: "2027-02-28") fails e
      and e.message == "That day has already passed."

    admin.send(Server.finishes.remove(Seen.of(seen)))
    expect ann.send(Server.orders.place(small, Seen.of(seen), none, "")) fails e
      and e.message == "The studio no longer offers that finish."
    admin.send(Server.sizes.remove(small))
    expect order(ann, "Silverpoint") fails e
      and e.message == "The studio no longer offers 18 × 24 cm."
    expect ann.send(Server.orders.one(placed)).summary.ready_on == date("2027-03-09")
  })
}

test "only its student and the assistants can see an order or cancel it" with scenarios {
  play(() => {
    (admin, ann, bo) = (open_studio(), joined("ann"), joined("bo"))
    id = order(ann, "Verdaccio", note: "For my exam")
    expect bo.send(Server.orders.one(id)) fails e and e.kind is :not_found
    expect bo.send(Server.orders.cancel(id)) fails e and e.kind is :not_found
    expect admin.send(Server.orders.one(id)).note == "For my exam"
    admin.send(Server.orders.cancel(id))
    expect ann.send(Server.orders.one(id)).summary.standing is :canceled
  })
}

test "a panel is handed over once its last coat has dried, and then it's gone" with scenarios {
  play(() => {
    (admin, ann) = (open_studio(), joined("ann"))
    number = stock_panel(admin, ["Glue size", "Chalk ground"])
    id = order(ann, "Silverpoint")
    handing_over = Server.orders.hand_over(id, number)
    expect admin.send(handing_over) fails e and e.message == "Panel 1 isn't ready yet."
    put_coat(admin, number, "Bone ash")
    expect admin.send(handing_over) fails e and e.message == "Panel 1 isn't ready yet."

    move_clock(day)
    expect ann.send(Server.orders.one(id)).summary.standing is :ready
    expect ann.send(handing_over) fails e and e.kind is :forbidden
    admin.send(handing_over)
    for call in [copy handing_over, Server.orders.cancel(id)] {
      expect admin.send(call) fails e and e.message == "That panel has already been collected."
    }

    expect put_coat(admin, number, "Linen") fails e and e.message == "Panel 1 has left the studio."
    expect panel_of(ann, order(ann, "Silverpoint")) is none
  })
}

test "the order of a discarded panel gets another, or waits for one" with scenarios {
  play(() => {
    (admin, ann) = (open_studio(), joined("ann"))
    (cracked, spare) =
      (stock_panel(admin, ["Glue size", "Chalk ground", "Bone ash"]), add_panel(admin))
    id = order(ann, "Silverpoint")
    admin.send(Server.panels.discard(seen_panel(admin, cracked)))
    expect panel_of(ann, id) == spare
    expect admin.send(Server.orders.hand_over(id, cracked)) fails e
      and e.message == "That order no longer has panel 1."

    admin.send(Server.panels.discard(seen_panel(admin, spare)))
    expect ann.send(Server.orders.one(id)).summary.standing is :waiting
  })
}

test "a student can't pile up open orders, though an assistant can order for a class"
    with scenarios {
  set_time_limit(2m)
  play(() => {
    (admin, ann, bo) = (open_studio(), joined("ann"), joined("bo"))
    number = stock_panel(admin, ["Glue size", "Chalk ground", "Bone ash"])
    anns = List.filled_by(100, _ => order(ann, "Silverpoint"))
    refusal = "You already have 100 open orders. Collect or cancel one first."
    expect order(ann, "Silverpoint") fails e and e.message == refusal

    _ = order(bo, "Silverpoint")
    for _ in 0..101 { _ = order(admin, "Silverpoint") }

    admin.send(Server.orders.hand_over(anns[0], number))
    ann.send(Server.orders.cancel(anns[1]))
    for _ in 0..2 { _ = order(ann, "Silverpoint") }
    expect order(ann, "Silverpoint") fails e and e.message == refusal
  })
}
