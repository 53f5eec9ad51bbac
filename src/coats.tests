import calls { Seen }
import test_tabs
import server/scenarios { day, move_clock }
import ./bench
import ./helpers/samples { finished_gesso, glued }
import ./helpers/studio {
  add_coated, add_panel, coat_names, gist, is_free, kind_named, open_studio, order, put_coat,
  put_wrong_coat, seen_panel, take_back_coat,
}
import ./helpers/users { joined }
import ./kinds
import ./main { play }
import ./orders
import ./panels

test "a coat is refused until midnight in Florence on the day the last is dry" with scenarios {
  play(() => {
    admin = open_studio()
    number = add_panel(admin)
    put_coat(admin, number, "Linen")

    move_clock(day + 13h + 55m)  // It's five to midnight on Tuesday.
    expect put_coat(admin, number, "Glue size") fails e
      and e.message == "The last coat isn't dry until March 3, 2027."
    move_clock(10m)
    put_coat(admin, number, "Glue size")
    expect coat_names(admin, number) == ["Linen", "Glue size"]
  })
}

test "a coat can be recorded late, but only for a day when it could have gone on" with scenarios {
  play(() => {
    admin = open_studio()
    number = add_panel(admin)
    expect put_coat(admin, number, "Linen", on: "2027-01-31") fails e
      and e.message == "The panel only came to the studio on February 1, 2027."
    put_coat(admin, number, "Linen", on: "2027-02-10")
    for too_early in ["2027-02-02", "2027-02-11"] {
      expect put_coat(admin, number, "Linen", on: too_early) fails e
        and e.message == "The last coat isn't dry until February 12, 2027."
    }

    expect put_coat(admin, number, "Linen", on: "9999-12-31") fails e
      and e.message == "That day hasn't come yet."
    put_coat(admin, number, "Linen", on: "2027-02-12")
  })
}

test "a coat keeps its drying days when the catalog's are changed" with scenarios {
  play(() => {
    admin = open_studio()
    number = add_panel(admin)
    put_coat(admin, number, "Linen")
    was = kinds.KindDetails { name: "Linen", drying_days: 2, tone: :linen }
    change = calls.Edit.of(was, kinds.KindDetails { ..was, drying_days: 0 })
    _ = admin.send(Server.kinds.update(kind_named(admin, "Linen"), change))
    expect put_coat(admin, number, "Linen") fails e and e.message.contains("isn't dry")

    move_clock(day * 2)
    for _ in 0..2 { put_coat(admin, number, "Linen") }
    expect coat_names(admin, number).size == 3
  })
}

test "a coat can be taken back on the day that it was recorded, and no later" with scenarios {
  play(() => {
    admin = open_studio()
    number = add_panel(admin)
    expect take_back_coat(admin, number) fails e and e.message == "That panel has no coats."
    put_coat(admin, number, "Glue size", on: "2027-02-10")
    put_coat(admin, number, "Linen", on: "2027-02-11")
    take_back_coat(admin, number)

    move_clock(day)
    expect take_back_coat(admin, number) fails e
      and e.message == "A coat can only be taken back on the day that it was recorded."
    expect coat_names(admin, number) == ["Glue size"]
  })
}

test "a late Undo doesn't take back a coat that has been corrected since" with scenarios {
  play(() => {
    admin = open_studio()
    seen = Seen<List<SeenPanel>>.of([copy seen_panel(admin, add_panel(admin)).value])
    recorded = admin.send(Server.coats.record_all(seen, kind_named(admin, "Glue size")))
    take_back_coat(admin, 1)
    put_coat(admin, 1, "Glue size", on: "2027-02-27")

    expect admin.send(Server.coats.take_back(Seen.of(recorded))) fails e
      and e.message.starts_with("Panel 1 has changed")
    expect coat_names(admin, 1) == ["Glue size"]
  })
}

test "a batch is refused whole if one of its panels has changed hands" with scenarios {
  play(() => {
    (admin, ann) = (open_studio(), joined("ann"))
    _ = (add_panel(admin), add_panel(admin))
    (_, second) = (order(ann, "Verdaccio"), order(ann, "Verdaccio"))
    batch = copy admin.send(Server.bench.today()).batches[0]
    ann.send(Server.orders.cancel(second))

    recording =
      Server.coats.record_all(Seen.of(batch.jobs.map(job => copy job.panel)), batch.kind.id)
    expect admin.send(recording) fails e and e.message.starts_with("Panel 2 has changed")
    expect coat_names(admin, 1).is_empty()
  })
}

test "a batch can't coat a panel twice, or give an order the wrong coat" with scenarios {
  play(() => {
    (admin, ann) = (open_studio(), joined("ann"))
    number = add_panel(admin)
    _ = order(ann, "Verdaccio")
    twice = Seen.of(List.filled(2, copy seen_panel(admin, number).value))
    expect admin.send(Server.coats.record_all(twice, kind_named(admin, "Linen"))) fails e
      and e.message == "The order for panel 1 doesn't call for that coat."
    _ = admin.send(Server.coats.record_all(twice, kind_named(admin, "Glue size")))
    expect coat_names(admin, number) == ["Glue size"]
  })
}

// ## Taking back a coat that cost an order its panel

test "an order gets its panel back when the wrong coat is taken back" with scenarios {
  play(() => {
    (admin, ann) = (open_studio(), joined("ann"))
    _ = (add_coated(admin, finished_gesso), add_panel(admin))
    id = order(ann, "Verdaccio")
    expect gist(ann, id) == "Verdaccio, in_progress, panel 1 for 2027-03-04"
    put_wrong_coat(admin, 1, "Umber tint")
    expect gist(ann, id) == "Verdaccio, in_progress, panel 2 for 2027-03-09"

    take_back_coat(admin, 1)
    expect gist(ann, id) == "Verdaccio, in_progress, panel 1 for 2027-03-04"
    expect is_free(admin, 2)
  })
}

test "the panel that it leaves goes to a waiting order, coats and all" with scenarios {
  play(() => {
    (admin, ann, bo) = (open_studio(), joined("ann"), joined("bo"))
    _ = (add_coated(admin, finished_gesso), add_panel(admin))
    anns = order(ann, "Verdaccio")
    put_wrong_coat(admin, 1, "Umber tint")
    put_coat(admin, 2, "Glue size")
    bos = order(bo, "White gesso")
    expect gist(bo, bos) == "White gesso, waiting"

    take_back_coat(admin, 1)
    expect gist(ann, anns) == "Verdaccio, in_progress, panel 1 for 2027-03-04"
    expect gist(bo, bos) == "White gesso, in_progress, panel 2 for 2027-03-06"
      and coat_names(admin, 2) == ["Glue size"]
  })
}

test "it stays if its old panel would be no sooner" with scenarios {
  play(() => {
    (admin, ann) = (open_studio(), joined("ann"))
    _ = (add_panel(admin), add_panel(admin))
    id = order(ann, "Silverpoint")
    expect gist(ann, id) == "Silverpoint, in_progress, panel 1 for 2027-03-05"
    put_wrong_coat(admin, 1, "Linen")
    take_back_coat(admin, 1)
    expect gist(ann, id) == "Silverpoint, in_progress, panel 2 for 2027-03-05" and is_free(admin, 1)
  })
}

test "it never takes its old panel from another order" with scenarios {
  play(() => {
    (admin, ann, bo) = (open_studio(), joined("ann"), joined("bo"))
    _ = (add_coated(admin, glued), add_panel(admin))
    anns = order(ann, "White gesso")
    put_wrong_coat(admin, 1, "Linen")
    expect gist(ann, anns) == "White gesso, in_progress, panel 2 for 2027-03-06"
    bos = order(bo, "Gilder's bole")

    take_back_coat(admin, 1)
    expect gist(ann, anns) == "White gesso, in_progress, panel 2 for 2027-03-06"
    expect gist(bo, bos) == "Gilder's bole, in_progress, panel 1 for 2027-03-09"
  })
}

test "it takes the best free panel, and an order that wasn't displaced doesn't" with scenarios {
  play(() => {
    (admin, ann, bo) = (open_studio(), joined("ann"), joined("bo"))
    _ = add_panel(admin)
    bos = order(bo, "Verdaccio")
    _ = (add_coated(admin, glued), add_panel(admin))
    anns = order(ann, "Verdaccio")
    put_wrong_coat(admin, 2, "Red bole")
    _ = add_coated(admin, finished_gesso)

    take_back_coat(admin, 2)
    expect gist(ann, anns) == "Verdaccio, in_progress, panel 4 for 2027-03-04"
    expect gist(bo, bos) == "Verdaccio, in_progress, panel 1 for 2027-03-09"
  })
}

test "a canceled order doesn't choose again" with scenarios {
  play(() => {
    (admin, ann) = (open_studio(), joined("ann"))
    _ = (add_coated(admin, finished_gesso), add_panel(admin))
    id = order(ann, "Verdaccio")
    put_wrong_coat(admin, 1, "Umber tint")
    ann.send(Server.orders.cancel(id))
    take_back_coat(admin, 1)
    expect gist(ann, id) == "Verdaccio, canceled" and is_free(admin, 1) and is_free(admin, 2)
  })
}

test "an older waiting order gets the better of the panels that a move frees" with scenarios {
  play(() => {
    (admin, ann, bo, cy) = (open_studio(), joined("ann"), joined("bo"), joined("cy"))
    for _ in 0..3 { _ = add_panel(admin) }
    (bos, anns) = (order(bo, "Oil primed"), order(ann, "Verdaccio"))
    put_wrong_coat(admin, 2, "Linen")
    put_coat(admin, 3, "Glue size", on: "2027-02-01")
    _ = add_coated(admin, finished_gesso)
    admin.send(Server.panels.discard(seen_panel(admin, 1)))
    cys = order(cy, "Oil primed")

    // Bo chooses first, but Ann then leaves panel 3, which is a day ahead of panel 2.
    take_back_coat(admin, 2)
    expect gist(ann, anns) == "Verdaccio, in_progress, panel 4 for 2027-03-04"
    expect gist(bo, bos) == "Oil primed, in_progress, panel 3 for 2027-03-12"
    expect gist(cy, cys) == "Oil primed, in_progress, panel 2 for 2027-03-13"
  })
}

test "the assistant is told just when the order has moved, and to which panel"
    with scenarios, test_tabs {
  play(() => {
    (admin, ann) = (open_studio(), joined("ann"))
    _ = add_coated(admin, glued)
    _ = order(ann, "Verdaccio")
    move_clock(day)  // so that the button goes away with the wrong coat
    put_wrong_coat(admin, 1, "Umber tint")

    // The order is waiting, or has a worse panel, or has one that's as good.
    spare = each(0, 1, 2)
    if spare > 0 { _ = add_coated(admin, finished_gesso[..spare - 1]) }

    tab = admin.open_tab("/panels/1")
    tab.click("Take back the last coat")
    tab.click("Take it back")
    expect tab.is_visible("ann's Verdaccio order has moved to panel 1.") == (spare < 2)
    expect tab.screen().contains("has moved") == (spare < 2)
  })
}
