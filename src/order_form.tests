// The order form: its quotes and warnings, and the size that it orders.
import calls
import test_tabs { BrowserTab, css }
import server/scenarios { TestClient, wait }
import ../share/panel_size { PanelSize }
import ./finishes
import ./helpers/samples { finished_gesso, medium, small }
import ./helpers/studio {
  add_coated, add_panel, change_the_sizes, close, finish_named, open_studio, order, weekday_studio,
}
import ./helpers/users { joined }
import ./main { play }
import ./orders
import ./sizes

test "a student sees how soon each finish can be ready, and gets just that"
    with scenarios, test_tabs {
  play(() => {
    (admin, ann) = (open_studio(), joined("ann"))
    _ = add_coated(admin, finished_gesso)
    _ = add_panel(admin, PanelSize(30, 40))
    tab = ann.open_tab("/orders/new")
    none_free = "No panel is free, so you'd wait for one"
    expect tab.texts(css(".quote"))
      == ["Ready now", "Ready Thu, Mar 4", "Ready Sat, Mar 6", none_free, none_free, none_free]
    expect tab.texts(css(".head-start")) == [3, 4, 5].map(count => "3 of {count} coats already on")

    tab.click("30 × 40 cm")
    expect tab.texts(css(".quote"))[1] == "Ready Tue, Mar 9"
    expect tab.texts(css(".head-start"))[1] == "From bare wood"
    expect not tab.is_visible("Place order")
    tab.click("Silverpoint")
    tab.type("Note for the assistant (optional)", "For my exam")
    tab.click("Verdaccio")
    tab.click("Place order")
    expect tab.is_visible("Verdaccio, 30 × 40 cm") and tab.is_visible("For my exam")
    expect tab.is_visible("Can be ready Tue, Mar 9") and tab.is_visible("Panel 2")
  })
}

test "a quote goes when someone else takes the panel" with scenarios, test_tabs {
  play(() => {
    (admin, ann, bo) = (open_studio(), joined("ann"), joined("bo"))
    _ = add_panel(admin)
    tab = ann.open_tab("/orders/new")
    expect tab.count(css(".quote.success")) == 6
    _ = order(bo, "Silverpoint")
    wait(3s)
    expect tab.count(css(".quote.success")) == 0
  })
}

test "there's no order form until the studio offers something" with scenarios, test_tabs {
  play(() => {
    tab = joined("ann").open_tab("/orders/new")
    expect tab.is_visible("The studio isn't offering any panels yet.")

    _ = open_studio()
    wait(3s)
    for choice in ["30 × 40 cm", "Verdaccio"] { tab.click(choice) }
    expect tab.is_visible("Verdaccio, 30 × 40 cm")
  })
}

test "a student is stopped once if the finish changes while they're ordering"
    with scenarios, test_tabs {
  play(() => {
    (admin, ann) = (open_studio(), joined("ann"))
    id = finish_named(admin, "Verdaccio").id
    tab = ann.open_tab("/orders/new?finish={id}")
    was = admin.send(Server.finishes.details(id))
    shorter = finishes.FinishDetails { ..was, recipe: [copy was.recipe[0]] }
    _ = admin.send(Server.finishes.update(id, calls.Edit.of(was, shorter)))
    wait(3s)

    for order_count in [0, 1] {
      tab.click("Place order")
      expect ann.send(Server.orders.list(true)).orders.size == order_count
    }
  })
}

test "the order form warns just if the order would be late" with scenarios, test_tabs {
  play(() => {
    (admin, ann) = (weekday_studio(), joined("ann"))
    _ = add_coated(admin, finished_gesso)
    _ = close(admin, "2027-03-01", "2027-03-02")
    tab = ann.open_tab("/orders/new")
    expect tab.texts(css(".quote"))[..2] == ["Ready Wed, Mar 3", "Ready Mon, Mar 8"]

    // The panel is done for White gesso, needs a tint for Verdaccio, and doesn't fit Silverpoint.
    for (finish, needed_by, earliest) in [
      ("White gesso", "2027-03-01", "Wed, Mar 3"),
      ("White gesso", "2027-03-03", ""),
      ("Verdaccio", "2027-03-08", ""),
      ("Verdaccio", "2027-03-07", "Mon, Mar 8"),
      ("Silverpoint", "2027-03-09", ""),
      ("Silverpoint", "2027-03-08", "Tue, Mar 9"),
    ] {
      tab.click(finish)
      tab.type("Needed by (optional)", needed_by)
      warning = "This order would be late, since the earliest it can be ready is {earliest}. You can still place it."
      expect tab.texts(css("form .alert")).join("")
        == if earliest.is_empty() { "" } else { warning }
    }

    tab.click("Place order")
    expect tab.is_visible("Running late: needed by Mon, Mar 8")

    // A reload brings back the day, and its warning.
    tab.visit("/orders/new")
    tab.click("Verdaccio")
    tab.type("Needed by (optional)", "2027-03-07")
    tab.reload()
    expect tab.count(css("form .alert")) == 1
  })
}

test "the order form warns if a finished panel would be locked in, and still takes the order"
    with scenarios, test_tabs {
  play(() => {
    (admin, ann) = (weekday_studio(), joined("ann"))
    _ = add_coated(admin, finished_gesso)
    _ = close(admin, "2027-03-01", "2027-03-21")
    tab = ann.open_tab("/orders/new")
    tab.click("White gesso")
    tab.type("Needed by (optional)", "2027-03-22")
    expect tab.count(css("form .alert")) == 0
    tab.type("Needed by (optional)", "2027-03-05")
    expect tab.texts(css("form .alert")) == [
      "This order would be late, since the earliest it can be ready is Mon, Mar 22. You can still place it.",
    ]
    tab.click("Place order")
    expect tab.is_visible("Running late: needed by Fri, Mar 5")
  })
}

test "an order whose reply is lost is placed once" with scenarios, test_tabs {
  play(() => {
    (admin, ann) = (open_studio(), joined("ann"))
    _ = (add_panel(admin), add_panel(admin))
    tab = ann.open_tab("/finishes")
    tab.click("Order Verdaccio")
    tab.set_network(:lost_reply(1), only: "/_calls/orders/place")
    tab.click("Place order")
    wait(20s)
    expect tab.is_visible("Panel 1")
    expect ann.send(Server.orders.list(true)).orders.size == 1
  })
}

// ## The size

fn selected_size(tab: BrowserTab) -> Text {
  tab.texts(css(".size-picker label:has(:checked)")).join(", ")
}

fn place_order_for(size: PanelSize, tab: BrowserTab, student: TestClient) {
  tab.click("Place order")
  ordered = student.send(Server.orders.list(true)).orders.map(it => (copy it.finish_name, it.size))
  if student.send(Server.sizes.list()).has(size) {
    expect ordered == [("Verdaccio", size)]
    expect tab.texts(css("h1")) == ["Verdaccio, {size.label()}"]
  } else {
    expect ordered.is_empty() and tab.is_visible("The studio no longer offers {size.label()}.")
  }
}

test "an order is for the size in the address, or for the first if that isn't a size"
    with scenarios, test_tabs {
  (written, size, label) = each(
    ("40x30", medium, "30 × 40 cm"),
    ("junk", small, "18 × 24 cm"),
    ("0x40", small, "18 × 24 cm"),
    ("9x9", PanelSize(9, 9), "9 × 9 cm (no longer offered)"),
  )
  play(() => {
    (_, ann) = (weekday_studio(), joined("ann"))
    tab = ann.open_tab("/orders/new?size={written}")
    expect selected_size(tab) == label and tab.address() == "/orders/new?size={size.plain()}"
    tab.click("Verdaccio")
    place_order_for(size, tab, ann)
  })
}

test "Order on Finishes opens a form with the first size" with scenarios, test_tabs {
  play(() => {
    _ = weekday_studio()
    tab = joined("ann").open_tab("/orders/new")
    for control in ["30 × 40 cm", "Verdaccio", "Finishes", "Order Silverpoint"] {
      tab.click(control)
    }

    expect tab.texts(css("form h2")) == ["Silverpoint, 18 × 24 cm"]
  })
}

test "a form that opened before there were any sizes has none selected" with scenarios, test_tabs {
  play(() => {
    tab = joined("ann").open_tab("/orders/new")
    _ = open_studio()
    wait(3s)
    expect tab.is_visible("18 × 24 cm") and selected_size(tab) == ""
  })
}

test "a new size in the catalog doesn't change the one that's being ordered"
    with scenarios, test_tabs {
  play(() => {
    (admin, ann) = (open_studio(), joined("ann"))
    tab = ann.open_tab("/orders/new")
    tab.click("Verdaccio")
    admin.send(Server.sizes.add(9, 12))
    wait(3s)
    tab.click("Place order")
    expect ann.send(Server.orders.list(true)).orders.map(it => it.size) == [PanelSize(18, 24)]
  })
}

test "however the sizes change, an order is for the one that was selected, or is refused"
    with scenarios, test_tabs {
  play(() => {
    (admin, ann, size) = (open_studio(), joined("ann"), each(small, medium))
    tab = ann.open_tab("/orders/new")
    if size != small { tab.click(size.label()) }
    tab.click("Verdaccio")
    change_the_sizes(admin)
    place_order_for(size, tab, ann)
  })
}

// With no presses, the finish comes from a link on Finishes.
const ways_to_choose: List<(List<Str>, PanelSize)> = [
  ([], small),
  (["Verdaccio"], small),
  (["30 × 40 cm", "Verdaccio"], medium),
  (["50 × 70 cm", "Verdaccio", "30 × 40 cm"], medium),
  (["50 × 70 cm", "Silverpoint", "18 × 24 cm", "Verdaccio"], small),
]

type Return = reload | back | back_and_reload | link | new_tab

test "however a form comes back with its finish, it has the size that was selected"
    with scenarios, test_tabs {
  set_time_limit(3m)

  (presses, size) = each(ways_to_choose)
  (way, meanwhile) = (each(Return.all), each("nothing", "add", "swap", "remove"))
  has_note = way is not :reload or meanwhile != "nothing" or each(true, false)
  play(() => {
    (admin, ann) = (open_studio(), joined("ann"))
    query = if presses.is_empty() { "?finish={finish_named(ann, "Verdaccio").id}" } else { "" }
    var tab = ann.open_tab("/orders/new{query}")
    for choice in presses { tab.click(choice) }
    if has_note { tab.type("Note for the assistant (optional)", "For my exam") }
    if way is :back | :back_and_reload | :link { tab.click("Calendar") }
    if way is :new_tab { tab.close() }
    if meanwhile is "add" | "swap" { admin.send(Server.sizes.add(10, 15)) }
    if meanwhile == "swap" { admin.send(Server.sizes.remove(PanelSize(50, 70))) }
    if meanwhile == "remove" { admin.send(Server.sizes.remove(size)) }

    if way is :back | :back_and_reload { tab.back() }
    if way is :reload | :back_and_reload { tab.reload() }
    if way is :link { tab.visit("/orders/new") }
    if way is :new_tab { tab = ann.open_tab("/orders/new") }
    wait(3s)

    // A form that's opened afresh needn't have a finish.
    if way is :link | :new_tab and not tab.is_visible("Place order") { return }
    place_order_for(size, tab, ann)
    if meanwhile == "nothing" { expect tab.is_visible("For my exam") == has_note }
  })
}
