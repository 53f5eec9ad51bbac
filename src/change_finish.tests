// Changing an order's finish, on the server and in its dialog.
import calls { CallError, Seen }
import test_tabs { BrowserTab, css }
import server/scenarios { TestClient, day, wait }
import ./bench
import ./finishes { FinishChoice }
import ./helpers/samples { date, finished_gesso, glued, small, twice_glued }
import ./helpers/studio {
  add_coated, add_panel, change_to, edit_finish, finish_named, gist, kind_named, order, put_coat,
  put_wrong_coat, seen_finish, weekday_studio,
}
import ./helpers/users { joined }
import ./inventory
import ./main { play }
import ./orders { OrderedFinish }
import ./plan
import ./progress { OrderSummary }
import ./quotes
import ./sizes

test "a new finish brings its own dates, and it's still the same order" with scenarios {
  play(() => {
    (admin, ann) = (weekday_studio(), joined("ann"))
    _ = add_panel(admin)
    id = order(ann, "White gesso", needed_by: "2027-03-10", note: "For my exam")
    expect gist(ann, id) == "White gesso, in_progress, panel 1 for 2027-03-08"

    change_to(ann, id, "Verdaccio")
    expect gist(ann, id) == "Verdaccio, in_progress, panel 1 for 2027-03-11, late"
    expect ann.send(Server.orders.one(id)).stages.filter_map(it => it.on)
      == ["2027-03-01", "2027-03-02", "2027-03-04", "2027-03-08"].map(date)

    change_to(ann, id, "Silverpoint")
    expect gist(ann, id) == "Silverpoint, in_progress, panel 1 for 2027-03-05"
    expect admin.send(Server.bench.today()).batches[0].jobs[0].last_day == date("2027-03-04")

    details = ann.send(Server.orders.one(id))
    expect details.note == "For my exam" and details.summary.needed_by == date("2027-03-10")
    expect ann.send(Server.orders.list(true)).orders.map(it => copy it.id) == [id]
    expect ann.send(Server.orders.list(false)).orders.is_empty()
  })
}

test "a ready order goes back to work for a longer finish, and can be changed back" with scenarios {
  play(() => {
    (admin, ann) = (weekday_studio(), joined("ann"))
    _ = add_coated(admin, finished_gesso)
    id = order(ann, "White gesso")
    expect gist(ann, id) == "White gesso, ready, panel 1 for 2027-03-01"

    change_to(admin, id, "Verdaccio")
    expect gist(ann, id) == "Verdaccio, in_progress, panel 1 for 2027-03-04"
    expect admin.send(Server.orders.one(id)).summary.student == "ann"
    work = admin.send(Server.bench.today())
    expect work.ready.is_empty()
    expect work.batches.map(it => (Text(it.kind.name), it.jobs.map(job => job.panel.number)))
      == [("Verdaccio tint", [1])]
    planned = admin.send(Server.plan.ahead()).days[0].coats
    expect planned.map(it => (Text(it.kind.name), it.panels.map(panel => panel.number)))
      == [("Verdaccio tint", [1])]
    expect admin.send(Server.orders.hand_over(id, 1)) fails e
      and e.message == "Panel 1 isn't ready yet."

    change_to(admin, id, "White gesso")
    expect gist(ann, id) == "White gesso, ready, panel 1 for 2027-03-01"
  })
}

test "a changed order keeps its panel, though a free one would be sooner" with scenarios {
  play(() => {
    (admin, ann) = (weekday_studio(), joined("ann"))
    _ = add_panel(admin)
    id = order(ann, "Silverpoint")
    _ = add_coated(admin, twice_glued)
    change_to(ann, id, "Oil primed")
    expect gist(ann, id) == "Oil primed, in_progress, panel 1 for 2027-03-15"
    expect admin.send(Server.inventory.one(2)).summary.use is :free

    oil = finish_named(ann, "Oil primed").id
    expect ann.send(Server.quotes.list()).quotes.first_where(it => it.finish_id == oil)?.ready_on
      == date("2027-03-11")
  })
}

test "a changed order keeps its place in line" with scenarios {
  play(() => {
    (admin, ann, bo) = (weekday_studio(), joined("ann"), joined("bo"))
    (anns, bos) = (order(ann, "White gesso"), order(bo, "Silverpoint"))
    change_to(ann, anns, "Verdaccio")
    _ = add_panel(admin)
    expect gist(ann, anns) == "Verdaccio, in_progress, panel 1 for 2027-03-11"
    expect gist(bo, bos) == "Silverpoint, waiting"
  })
}

test "a waiting order is matched at once for its new finish" with scenarios {
  play(() => {
    (admin, ann) = (weekday_studio(), joined("ann"))
    _ = add_coated(admin, twice_glued)
    id = order(ann, "White gesso")
    expect gist(ann, id) == "White gesso, waiting"
    change_to(ann, id, "Oil primed")
    expect gist(ann, id) == "Oil primed, in_progress, panel 1 for 2027-03-11"
  })
}

test "a change takes the recipe as it is then, even in a size that's no longer offered"
    with scenarios {
  play(() => {
    (admin, ann) = (weekday_studio(), joined("ann"))
    _ = add_panel(admin)
    id = order(ann, "White gesso")
    admin.send(Server.sizes.remove(small))
    change_to(ann, id, "Silverpoint")
    expect gist(ann, id) == "Silverpoint, in_progress, panel 1 for 2027-03-05"

    recipe =
      ["Glue size", "Chalk ground", "Chalk ground", "Bone ash"].map(it => kind_named(admin, it))
    edit_finish(admin, "Silverpoint", it => { it.recipe = recipe })
    expect gist(ann, id) == "Silverpoint, in_progress, panel 1 for 2027-03-05"
    change_to(ann, id, "Silverpoint")
    expect gist(ann, id) == "Silverpoint, in_progress, panel 1 for 2027-03-09"
    expect ann.send(Server.orders.one(id)).stages.size == 4
  })
}

test "a change is stopped once by someone else's, and not by the limit on orders" with scenarios {
  set_time_limit(2m)
  play(() => {
    (admin, ann) = (weekday_studio(), joined("ann"))
    id = List.filled_by(100, _ => order(ann, "White gesso"))[0]
    changing =
      Server.orders.change_finish(seen_finish(ann, id), Seen.of(finish_named(ann, "Verdaccio")))
    change_to(admin, id, "Silverpoint")
    expect ann.send(changing) fails e
      and e.message == "This order's finish has changed since you saw it. Check it, and try again."
    expect gist(ann, id) == "Silverpoint, waiting"
    change_to(ann, id, "Verdaccio")
    expect gist(ann, id) == "Verdaccio, waiting"
  })
}

test "a change is stopped by a new name or recipe, but not by a description or a coat"
    with scenarios {
  play(() => {
    (admin, ann) = (weekday_studio(), joined("ann"))
    id = order(ann, "White gesso")
    (glue, verdaccio) = (kind_named(admin, "Glue size"), Seen.of(finish_named(ann, "Verdaccio")))
    for (name, is_renamed) in [("Silverpoint", true), ("Oil primed", false)] {
      changing = Server.orders.change_finish(seen_finish(ann, id), Seen.of(finish_named(ann, name)))
      edit_finish(admin, name, it => {
        if is_renamed { it.name = "Metalpoint" } else { it.recipe = [copy glue] }
      })

      expect ann.send(changing) fails e and e.code == "changed_elsewhere"
    }

    // The order is given a new recipe under the same name.
    changing = Server.orders.change_finish(seen_finish(ann, id), verdaccio)
    edit_finish(admin, "White gesso", it => { it.recipe = [copy glue] })
    change_to(admin, id, "White gesso")
    expect ann.send(changing) fails e and e.code == "changed_elsewhere"
    expect gist(ann, id) == "White gesso, waiting"

    again = Server.orders.change_finish(seen_finish(ann, id), verdaccio)
    edit_finish(admin, "Verdaccio", it => { it.description = "Green." })
    put_coat(admin, add_panel(admin), "Glue size")
    ann.send(again)
    expect gist(ann, id) == "Verdaccio, in_progress, panel 1 for 2027-03-11"
  })
}

fn all_orders(staff: TestClient) -> List<OrderSummary> {
  staff.send(Server.orders.list(true)).orders + staff.send(Server.orders.list(false)).orders
}

// Returns the refusal, having checked that every order is just as it was.
fn refusal_of(
  client: TestClient,
  staff: TestClient,
  seen: Seen<OrderedFinish>,
  choice: FinishChoice,
) -> CallError {
  before = all_orders(staff)
  client.send(Server.orders.change_finish(seen, Seen.of(choice))) catch refusal {
    expect all_orders(staff) == before
    return refusal
  }

  panic("the change was accepted")
}

test "a closed order, a removed finish and someone else's order are refused" with scenarios {
  play(() => {
    (admin, ann, bo) = (weekday_studio(), joined("ann"), joined("bo"))
    _ = add_coated(admin, finished_gesso)
    [collected, canceled, open] =
      [1, 2, 3].map(_ => seen_finish(ann, order(ann, "White gesso"))) else panic("three")
    admin.send(Server.orders.hand_over(collected.value.order_id, 1))
    ann.send(Server.orders.cancel(canceled.value.order_id))
    verdaccio = finish_named(ann, "Verdaccio")
    for client in [copy ann, copy admin] {
      expect refusal_of(client, admin, collected, verdaccio).message
        == "That panel has already been collected."
      expect refusal_of(client, admin, canceled, verdaccio).message
        == "That order has already been canceled."
    }

    // Nor can a stranger tell from the answer whether their guess at its finish is right.
    unknown = Seen.of(OrderedFinish { ..open.value, order_id: "no-such-order" })
    missing = refusal_of(bo, admin, unknown, verdaccio)
    expect missing.message == "There's no such order."
    for seen in [
      copy open,
      collected,
      canceled,
      Seen.of(OrderedFinish { ..open.value, name: "Verdaccio" }),
    ] {
      expect refusal_of(bo, admin, seen, verdaccio) == missing
    }

    admin.send(Server.finishes.remove(Seen.of(verdaccio)))
    expect refusal_of(ann, admin, open, verdaccio).message
      == "The studio no longer offers that finish."
  })
}

test "a finish that doesn't begin with the panel's coats is refused, though a free panel fits it"
    with scenarios {
  play(() => {
    (admin, ann) = (weekday_studio(), joined("ann"))
    _ = add_coated(admin, finished_gesso)
    id = order(ann, "Verdaccio")
    put_coat(admin, 1, "Verdaccio tint")
    _ = add_panel(admin)

    // The first takes another second coat, and the panel has gone past the end of the other.
    for name in ["Oil primed", "White gesso"] {
      expect refusal_of(ann, admin, seen_finish(ann, id), finish_named(ann, name)).message
        == "{name} doesn't begin with the coats that are already on panel 1."
    }

    expect gist(ann, id) == "Verdaccio, in_progress, panel 1 for 2027-03-04"
  })
}

// ## The dialog

fn choose_finish(tab: BrowserTab, name: Str) {
  tab.click("Change finish")
  tab.click(name)
}

fn heading(tab: BrowserTab) -> Text { tab.texts(css("h1")).join("") }

test "a student changes their order's finish, and every screen follows" with scenarios, test_tabs {
  play(() => {
    (admin, ann) = (weekday_studio(), joined("ann"))
    _ = add_panel(admin)
    tab = ann.open_tab("/orders/{order(ann, "White gesso", needed_by: "2027-03-10")}")
    (today, panel) = (admin.open_tab("/today"), admin.open_tab("/panels/1"))
    choose_finish(tab, "Oil primed")
    expect tab.is_visible(
      "This order is for White gesso. It keeps panel 1, and the work carries on from there."
    )
    tab.click("Cancel")
    expect heading(tab) == "White gesso, 18 × 24 cm"

    choose_finish(tab, "Verdaccio")
    tab.click("Change to Verdaccio")
    expect heading(tab) == "Verdaccio, 18 × 24 cm" and tab.count(css("dialog .new-finish")) == 0
    expect tab.is_visible("Can be ready Thu, Mar 11")
      and tab.is_visible("Running late: needed by Wed, Mar 10")
    expect tab.texts(css(".timeline small")).last() == "Planned for Mon, Mar 8, dry Thu, Mar 11"

    // Neither their own change nor a look at another finish stops them.
    choose_finish(tab, "Oil primed")
    tab.click("Silverpoint")
    tab.click("Change to Silverpoint")
    expect tab.is_visible("Can be ready Fri, Mar 5") and tab.is_visible("Needed by Wed, Mar 10")

    wait(5s)
    expect today.is_visible("Coat 1 of 3 · Silverpoint for ann")
      and today.is_visible("Last day: Thu, Mar 4")
    expect panel.texts(css(".timeline strong")) == ["Glue size", "Chalk ground", "Bone ash"]
  })
}

test "the dialog says which finishes the panel can still take" with scenarios, test_tabs {
  play(() => {
    (admin, ann) = (weekday_studio(), joined("ann"))
    _ = add_coated(admin, finished_gesso)
    tab = admin.open_tab("/orders/{order(ann, "White gesso")}")
    choose_finish(tab, "Warm imprimatura")
    misfit = "Doesn't begin with the coats on this panel"
    expect tab.texts(css(".new-finish .quote")) == [
      "3 of 3 coats already on",
      "3 of 4 coats already on",
      "3 of 5 coats already on",
      misfit,
      misfit,
      misfit,
    ]
    expect tab.texts(css(".new-finish small")).last() == "Glue size, Glue size, Oil ground"
    expect tab.is_disabled("Silverpoint") and not tab.is_disabled("White gesso")

    // The work moves on while the dialog is open.
    put_wrong_coat(admin, 1, "Linen")
    put_coat(admin, add_panel(admin), "Glue size", on: "2027-02-22")
    put_coat(admin, 2, "Chalk ground")
    wait(5s)
    tab.click("Silverpoint")
    tab.click("Change to Silverpoint")
    expect heading(tab) == "Silverpoint, 18 × 24 cm" and tab.is_visible("Panel 2")
  })
}

type Meanwhile = before_opening | before_choosing | before_saving

test "the dialog is stopped just once by someone else's changes" with scenarios, test_tabs {
  set_time_limit(2m)
  when = each(Meanwhile.before_opening, :before_choosing, :before_saving)
  (changes_order, changes_catalog) = each((true, false), (false, true), (true, true))
  delay = each(0s, 5s)  // With none, the page may not have heard yet.
  play(() => {
    (admin, ann) = (weekday_studio(), joined("ann"))
    id = order(ann, "White gesso")
    tab = ann.open_tab("/orders/{id}")
    if when is not :before_opening { tab.click("Change finish") }
    if when is :before_saving { tab.click("Verdaccio") }
    if changes_order { change_to(admin, id, "Silverpoint") }
    if changes_catalog {
      edit_finish(admin, "Verdaccio", it => { _ = it.recipe.pop() })
    }

    wait(delay)
    if when is :before_opening { tab.click("Change finish") }
    if when is not :before_saving { tab.click("Verdaccio") }

    // The catalog isn't shown until the dialog opens.
    if changes_order or when is not :before_opening {
      was = gist(ann, id)
      tab.click("Change to Verdaccio")
      expect gist(ann, id) == was and tab.screen().contains("changed since you")
    }

    tab.click("Change to Verdaccio")
    expect heading(tab) == "Verdaccio, 18 × 24 cm"
    expect tab.count(css(".timeline li")) == if changes_catalog { 3 } else { 4 }
  })
}

test "the dialog says why if the finish goes, the panel moves on or the order closes"
    with scenarios, test_tabs {
  play(() => {
    (admin, ann) = (weekday_studio(), joined("ann"))
    _ = add_coated(admin, glued)
    id = order(ann, "White gesso")
    tab = ann.open_tab("/orders/{id}")
    choose_finish(tab, "Verdaccio")
    admin.send(Server.finishes.remove(Seen.of(finish_named(admin, "Verdaccio"))))
    wait(5s)
    expect tab.is_visible("The studio no longer offers Verdaccio.")
      and not tab.is_visible("Change to Verdaccio")

    tab.click("Oil primed")
    put_coat(admin, 1, "Chalk ground")
    tab.click("Change to Oil primed")
    expect tab.is_visible("Oil primed doesn't begin with the coats that are already on panel 1.")

    tab.click("Silverpoint")
    admin.send(Server.orders.cancel(id))
    tab.click("Change to Silverpoint")
    expect tab.is_visible("That order has already been canceled.")
    tab.click("Cancel")
    expect heading(tab) == "White gesso, 18 × 24 cm" and not tab.is_visible("Change finish")
  })
}

test "an open dialog says so when its order is canceled" with scenarios, test_tabs {
  play(() => {
    (admin, ann) = (weekday_studio(), joined("ann"))
    id = order(ann, "White gesso")
    tab = ann.open_tab("/orders/{id}")
    tab.click("Change finish")
    admin.send(Server.orders.cancel(id))
    wait(5s)
    expect tab.is_visible(
      "This order is for White gesso. It's no longer open, so it can't be changed."
    )
  })
}

test "a change whose reply is lost isn't stopped by itself" with scenarios, test_tabs {
  play(() => {
    (_, ann) = (weekday_studio(), joined("ann"))
    tab = ann.open_tab("/orders/{order(ann, "White gesso")}")
    choose_finish(tab, "Verdaccio")
    expect tab.is_visible("This order is for White gesso. It keeps its place in line.")
    tab.set_network(:lost_reply(1), only: "/_calls/orders/change_finish")
    tab.click("Change to Verdaccio")
    wait(20s)
    expect heading(tab) == "Verdaccio, 18 × 24 cm" and tab.count(css("dialog .new-finish")) == 0
  })
}
