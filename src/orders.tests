import server/scenarios { day, move_clock }
import ./coats
import ./finishes
import ./helpers/samples { chalked, date, finished_silverpoint, glued, small }
import ./helpers/studio {
  add_coated, add_panel, coat_names, finish_named, gist, kind_named, open_studio, order, put_coat,
  seen_panel, take_back_coat, weekday_studio,
}
import ./helpers/users { joined }
import ./main { play }
import ./panels
import ./sizes

test "each order gets the soonest panel that's still free, and then they wait" with scenarios {
  play(() => {
    (admin, ann) = (open_studio(), joined("ann"))
    bare = add_panel(admin)
    _ = add_panel(admin, PanelSize(30, 40))
    _ = add_coated(admin, finished_silverpoint)
    (wet, dry) = (add_coated(admin, glued)[0], add_coated(admin, chalked)[0])
    put_coat(admin, wet, "Chalk ground", on: "2027-02-28")

    placed = [1, 2, 3, 4].map(_ => ann.send(Server.orders.one(order(ann, "Verdaccio"))).summary)
    expect placed.map(it => it.panel) == [some(dry), some(wet), some(bare), none]
    expect placed.filter_map(it => it.ready_on)
      == ["2027-03-06", "2027-03-07", "2027-03-09"].map(date)
  })
}

test "canceling passes the panel, coats and all, to the oldest order that it fits" with scenarios {
  play(() => {
    (admin, ann, bo) = (open_studio(), joined("ann"), joined("bo"))
    number = add_coated(admin, glued)[0]
    anns = order(ann, "Verdaccio")
    waiting = ["Gilder's bole", "Silverpoint", "White gesso"].map(finish => order(bo, finish))
    put_coat(admin, number, "Chalk ground")

    ann.send(Server.orders.cancel(anns))
    passed_on = "Silverpoint, in_progress, panel 1 for 2027-03-04"
    expect waiting.map(id => gist(bo, id))
      == ["Gilder's bole, waiting", passed_on, "White gesso, waiting"]
    expect coat_names(admin, number) == ["Glue size", "Chalk ground"]

    expect ann.send(Server.orders.cancel(anns)) fails e
      and e.message == "That order has already been canceled."
    expect gist(ann, anns) == "Verdaccio, canceled" and gist(bo, waiting[1]) == passed_on
  })
}

test "a waiting order gets a new panel, or one whose wrong coat is taken back" with scenarios {
  play(() => {
    (admin, ann) = (open_studio(), joined("ann"))
    mistaken = add_coated(admin, [("Red bole", "2027-02-01")])[0]
    (first, second) = (order(ann, "Verdaccio"), order(ann, "Verdaccio"))
    _ = add_panel(admin)
    expect gist(ann, first) == "Verdaccio, in_progress, panel 2 for 2027-03-09"
    expect gist(ann, second) == "Verdaccio, waiting"
    take_back_coat(admin, mistaken)
    expect gist(ann, second) == "Verdaccio, in_progress, panel 1 for 2027-03-09"
  })
}

test "a coat that an order doesn't call for has to be confirmed, and moves the order"
    with scenarios {
  play(() => {
    (admin, ann) = (open_studio(), joined("ann"))
    (first, _) = (add_coated(admin, glued)[0], add_panel(admin))
    id = order(ann, "Verdaccio")
    expect put_coat(admin, first, "Linen") fails e
      and e.message == "The order for panel 1 doesn't call for that coat."

    linen = kind_named(admin, "Linen")
    admin.send(Server.coats.record(seen_panel(admin, first), linen, none, releases_order: true))
    expect gist(ann, id) == "Verdaccio, in_progress, panel 2 for 2027-03-09"
    expect coat_names(admin, first) == ["Glue size", "Linen"]
  })
}

test "an order is refused if the catalog has changed, or its day has passed" with scenarios {
  play(() => {
    (admin, ann) = (open_studio(), joined("ann"))
    _ = add_panel(admin)
    (placed, seen) =
      (order(ann, "Verdaccio", needed_by: "2027-03-01"), finish_named(ann, "Verdaccio"))
    expect order(ann, "Verdaccio", needed_by: "2027-02-28") fails e
      and e.message == "That day has already passed."

    admin.send(Server.finishes.remove(Seen.of(seen)))
    expect ann.send(Server.orders.place(small, Seen.of(seen), none, "")) fails e
      and e.message == "The studio no longer offers that finish."
    admin.send(Server.sizes.remove(small))
    expect order(ann, "Silverpoint") fails e
      and e.message == "The studio no longer offers 18 × 24 cm."
    expect ann.send(Server.orders.one(placed)).summary.ready_on == date("2027-03-09")
  })
}

test "only its student and the assistants can see an order or cancel it" with scenarios {
  play(() => {
    (admin, ann, bo) = (open_studio(), joined("ann"), joined("bo"))
    id = order(ann, "Verdaccio", note: "For my exam")
    expect bo.send(Server.orders.one(id)) fails e and e.kind is :not_found
    expect bo.send(Server.orders.cancel(id)) fails e and e.kind is :not_found
    expect admin.send(Server.orders.one(id)).note == "For my exam"
    admin.send(Server.orders.cancel(id))
    expect ann.send(Server.orders.one(id)).summary.standing is :canceled
  })
}

test "a panel is handed over once its last coat has dried, and then it's gone" with scenarios {
  play(() => {
    (admin, ann) = (open_studio(), joined("ann"))
    number = add_coated(admin, chalked)[0]
    id = order(ann, "Silverpoint")
    handing_over = Server.orders.hand_over(id, number)
    expect admin.send(handing_over) fails e and e.message == "Panel 1 isn't ready yet."
    put_coat(admin, number, "Bone ash")
    expect admin.send(handing_over) fails e and e.message == "Panel 1 isn't ready yet."

    move_clock(day)
    expect ann.send(Server.orders.one(id)).summary.standing is :ready
    expect ann.send(handing_over) fails e and e.kind is :forbidden
    admin.send(handing_over)
    for call in [copy handing_over, Server.orders.cancel(id)] {
      expect admin.send(call) fails e and e.message == "That panel has already been collected."
    }

    expect put_coat(admin, number, "Linen") fails e and e.message == "Panel 1 has left the studio."
    expect gist(ann, order(ann, "Silverpoint")) == "Silverpoint, waiting"
  })
}

test "a canceled order can't be handed over, or canceled again" with scenarios {
  play(() => {
    (admin, ann) = (weekday_studio(), joined("ann"))
    number = add_panel(admin)
    id = order(ann, "White gesso")
    ann.send(Server.orders.cancel(id))
    expect admin.send(Server.orders.hand_over(id, number)) fails e
      and e.message == "That order has been canceled."
    expect ann.send(Server.orders.cancel(id)) fails e
      and e.message == "That order has already been canceled."
  })
}

test "the order of a discarded panel gets another, or waits for one" with scenarios {
  play(() => {
    (admin, ann) = (open_studio(), joined("ann"))
    (cracked, spare) = (add_coated(admin, finished_silverpoint)[0], add_panel(admin))
    id = order(ann, "Silverpoint")
    admin.send(Server.panels.discard(seen_panel(admin, cracked)))
    expect gist(ann, id) == "Silverpoint, in_progress, panel 2 for 2027-03-05"
    expect admin.send(Server.orders.hand_over(id, cracked)) fails e
      and e.message == "That order no longer has panel 1."

    admin.send(Server.panels.discard(seen_panel(admin, spare)))
    expect ann.send(Server.orders.one(id)).summary.standing is :waiting
  })
}

test "a student can't pile up open orders, though an assistant can order for a class"
    with scenarios {
  set_time_limit(2m)
  play(() => {
    (admin, ann, bo) = (open_studio(), joined("ann"), joined("bo"))
    number = add_coated(admin, finished_silverpoint)[0]
    anns = List.filled_by(100, _ => order(ann, "Silverpoint"))
    refusal = "You already have 100 open orders. Collect or cancel one first."
    expect order(ann, "Silverpoint") fails e and e.message == refusal

    _ = order(bo, "Silverpoint")
    for _ in 0..101 { _ = order(admin, "Silverpoint") }

    admin.send(Server.orders.hand_over(anns[0], number))
    ann.send(Server.orders.cancel(anns[1]))
    for _ in 0..2 { _ = order(ann, "Silverpoint") }
    expect order(ann, "Silverpoint") fails e and e.message == refusal
  })
}
