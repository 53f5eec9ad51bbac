import calls
import test_tabs { css }
import server/scenarios
import ./finishes
import ./helpers/samples { finished_gesso }
import ./helpers/studio {
  add_coated, add_panel, close, finish_named, open_studio, order, weekday_studio,
}
import ./helpers/users { joined }
import ./main { play }
import ./orders
import ./sizes

test "a student sees how soon each finish can be ready, and gets just that"
    with scenarios, test_tabs {
  play(() => {
    (admin, ann) = (open_studio(), joined("ann"))
    _ = add_coated(admin, finished_gesso)
    _ = add_panel(admin, PanelSize(30, 40))
    tab = ann.open_tab("/orders/new")
    none_free = "No panel is free, so you'd wait for one"
    expect tab.texts(css(".quote"))
      == ["Ready now", "Ready Thu, Mar 4", "Ready Sat, Mar 6", none_free, none_free, none_free]
    expect tab.texts(css(".head-start")) == [3, 4, 5].map(count => "3 of {count} coats already on")

    tab.click("30 × 40 cm")
    expect tab.texts(css(".quote"))[1] == "Ready Tue, Mar 9"
    expect tab.texts(css(".head-start"))[1] == "From bare wood"
    expect not tab.is_visible("Place order")
    tab.click("Silverpoint")
    tab.type("Note for the assistant (optional)", "For my exam")
    tab.click("Verdaccio")
    tab.click("Place order")
    expect tab.is_visible("Verdaccio, 30 × 40 cm") and tab.is_visible("For my exam")
    expect tab.is_visible("Can be ready Tue, Mar 9") and tab.is_visible("Panel 2")
  })
}

test "a quote goes when someone else takes the panel" with scenarios, test_tabs {
  play(() => {
    (admin, ann, bo) = (open_studio(), joined("ann"), joined("bo"))
    _ = add_panel(admin)
    tab = ann.open_tab("/orders/new")
    expect tab.count(css(".quote.success")) == 6
    _ = order(bo, "Silverpoint")
    scenarios.wait(3s)
    expect tab.count(css(".quote.success")) == 0
  })
}

test "there's no order form until the studio offers something" with scenarios, test_tabs {
  play(() => {
    tab = joined("ann").open_tab("/orders/new")
    expect tab.is_visible("The studio isn't offering any panels yet.")

    _ = open_studio()
    scenarios.wait(3s)
    for choice in ["30 × 40 cm", "Verdaccio"] { tab.click(choice) }
    expect tab.is_visible("Verdaccio, 30 × 40 cm")
  })
}

test "a student is stopped once if the finish changes while they're ordering"
    with scenarios, test_tabs {
  play(() => {
    (admin, ann) = (open_studio(), joined("ann"))
    id = finish_named(admin, "Verdaccio").id
    tab = ann.open_tab("/orders/new?finish={id}")
    was = admin.send(Server.finishes.details(id))
    shorter = finishes.FinishDetails { ..was, recipe: [copy was.recipe[0]] }
    _ = admin.send(Server.finishes.update(id, calls.Edit.of(was, shorter)))
    scenarios.wait(3s)

    for order_count in [0, 1] {
      tab.click("Place order")
      expect ann.send(Server.orders.list(true)).orders.size == order_count
    }
  })
}

test "a new size in the catalog doesn't change the one that's being ordered"
    with scenarios, test_tabs {
  play(() => {
    (admin, ann) = (open_studio(), joined("ann"))
    tab = ann.open_tab("/orders/new")
    tab.click("Verdaccio")
    admin.send(Server.sizes.add(9, 12))
    scenarios.wait(3s)
    tab.click("Place order")
    expect ann.send(Server.orders.list(true)).orders.map(it => it.size) == [PanelSize(18, 24)]
  })
}

test "a reload brings back the size, the finish and the note" with scenarios, test_tabs {
  play(() => {
    _ = open_studio()
    tab = joined("ann").open_tab("/orders/new")
    for choice in ["50 × 70 cm", "Verdaccio"] { tab.click(choice) }
    tab.type("Note for the assistant (optional)", "For my exam")
    tab.reload()
    tab.click("Place order")
    expect tab.is_visible("Verdaccio, 50 × 70 cm") and tab.is_visible("For my exam")
  })
}

test "the order form warns just if the order would be late" with scenarios, test_tabs {
  play(() => {
    (admin, ann) = (weekday_studio(), joined("ann"))
    _ = add_coated(admin, finished_gesso)
    _ = close(admin, "2027-03-01", "2027-03-02")
    tab = ann.open_tab("/orders/new")
    expect tab.texts(css(".quote"))[..2] == ["Ready Wed, Mar 3", "Ready Mon, Mar 8"]

    // The panel is done for White gesso, needs a tint for Verdaccio, and doesn't fit Silverpoint.
    for (finish, needed_by, earliest) in [
      ("White gesso", "2027-03-01", "Wed, Mar 3"),
      ("White gesso", "2027-03-03", ""),
      ("Verdaccio", "2027-03-08", ""),
      ("Verdaccio", "2027-03-07", "Mon, Mar 8"),
      ("Silverpoint", "2027-03-09", ""),
      ("Silverpoint", "2027-03-08", "Tue, Mar 9"),
    ] {
      tab.click(finish)
      tab.type("Needed by (optional)", needed_by)
      warning = "This order would be late, since the earliest it can be ready is {earliest}. You can still place it."
      expect tab.texts(css("form .alert")).join("")
        == if earliest.is_empty() { "" } else { warning }
    }

    tab.click("Place order")
    expect tab.is_visible("Running late: needed by Mon, Mar 8")

    // A reload brings back the day, and its warning.
    tab.visit("/orders/new")
    tab.click("Verdaccio")
    tab.type("Needed by (optional)", "2027-03-07")
    tab.reload()
    expect tab.count(css("form .alert")) == 1
  })
}

test "the order form warns if a finished panel would be locked in, and still takes the order"
    with scenarios, test_tabs {
  play(() => {
    (admin, ann) = (weekday_studio(), joined("ann"))
    _ = add_coated(admin, finished_gesso)
    _ = close(admin, "2027-03-01", "2027-03-21")
    tab = ann.open_tab("/orders/new")
    tab.click("White gesso")
    tab.type("Needed by (optional)", "2027-03-22")
    expect tab.count(css("form .alert")) == 0
    tab.type("Needed by (optional)", "2027-03-05")
    expect tab.texts(css("form .alert")) == [
      "This order would be late, since the earliest it can be ready is Mon, Mar 22. You can still place it.",
    ]
    tab.click("Place order")
    expect tab.is_visible("Running late: needed by Fri, Mar 5")
  })
}
