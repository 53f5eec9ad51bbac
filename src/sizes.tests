import test_tabs { BrowserTab, css }
import server/scenarios { TestClient, wait }
import ./helpers/samples { medium, small }
import ./helpers/studio { finish_named, open_studio, weekday_studio }
import ./helpers/users { joined, signed_in }
import ./inventory
import ./main { play }
import ./orders

test "sizes are listed smallest first, and each only once" with scenarios, test_tabs {
  play(() => {
    tab = signed_in("admin").open_tab("/catalog")
    for (width, height) in [("40", "30"), ("9", "12"), ("30", "40")] {
      tab.type("Width in cm", width)
      tab.type("Height in cm", height)
      tab.click("Add size")
    }

    expect tab.is_visible("30 × 40 cm is already offered.")
    expect tab.texts(css(".size-chips li")) == ["9 × 12 cm", "30 × 40 cm"]
    tab.click("Stop offering 9 × 12 cm")
    expect joined("ann").send(Server.sizes.list()) == [PanelSize(30, 40)]
  })
}

// Adds a size that would come first or last, or removes one that's offered.
fn change_the_sizes(admin: TestClient) {
  size = each(PanelSize(9, 12), PanelSize(90, 120), small, medium)
  if admin.send(Server.sizes.list()).has(size) {
    admin.send(Server.sizes.remove(size))
  } else {
    admin.send(Server.sizes.add(size.short, size.long))
  }

  wait(3s)
}

test "however the sizes change, an order is for the one that was selected, or is refused"
    with scenarios, test_tabs {
  play(() => {
    (admin, ann, size) = (open_studio(), joined("ann"), each(small, medium))
    tab = ann.open_tab("/orders/new")
    if size != small { tab.click(size.label()) }
    tab.click("Verdaccio")
    change_the_sizes(admin)
    place_order_for(size, tab, ann)
  })
}

fn selected_size(tab: BrowserTab) -> Text {
  tab.texts(css(".size-picker label:has(:checked)")).join(", ")
}

fn place_order_for(size: PanelSize, tab: BrowserTab, student: TestClient) {
  tab.click("Place order")
  ordered = student.send(Server.orders.list(true)).orders.map(it => (copy it.finish_name, it.size))
  if student.send(Server.sizes.list()).has(size) {
    expect ordered == [("Verdaccio", size)]
  } else {
    expect ordered.is_empty() and tab.is_visible("The studio no longer offers {size.label()}.")
  }
}

// With no presses, the finish comes from a link on Finishes.
const ways_to_choose: List<(List<Str>, PanelSize)> = [
  ([], small),
  (["Verdaccio"], small),
  (["30 × 40 cm", "Verdaccio"], medium),
  (["50 × 70 cm", "Verdaccio", "30 × 40 cm"], medium),
  (["50 × 70 cm", "Silverpoint", "18 × 24 cm", "Verdaccio"], small),
]

type Return = reload | back | back_and_reload | link | new_tab

test "however a form comes back with its finish, it has the size that was selected"
    with scenarios, test_tabs {
  set_time_limit(3m)

  (presses, size) = each(ways_to_choose)
  (way, meanwhile) = (each(Return.all), each("nothing", "add", "swap", "remove"))
  play(() => {
    (admin, ann) = (open_studio(), joined("ann"))
    query = if presses.is_empty() { "?finish={finish_named(ann, "Verdaccio").id}" } else { "" }
    var tab = ann.open_tab("/orders/new{query}")
    for choice in presses { tab.click(choice) }
    tab.type("Note for the assistant (optional)", "For my exam")
    if way is :back | :back_and_reload | :link { tab.click("Calendar") }
    if way is :new_tab { tab.close() }
    if meanwhile is "add" | "swap" { admin.send(Server.sizes.add(10, 15)) }
    if meanwhile == "swap" { admin.send(Server.sizes.remove(PanelSize(50, 70))) }
    if meanwhile == "remove" { admin.send(Server.sizes.remove(size)) }

    if way is :back | :back_and_reload { tab.back() }
    if way is :reload | :back_and_reload { tab.reload() }
    if way is :link { tab.visit("/orders/new") }
    if way is :new_tab { tab = ann.open_tab("/orders/new") }
    wait(3s)

    // A form that's opened afresh needn't have a finish.
    if way is :link | :new_tab and not tab.is_visible("Place order") { return }
    place_order_for(size, tab, ann)
    if meanwhile == "nothing" { expect tab.is_visible("For my exam") }
  })
}

test "a reloaded order form has the last of the sizes that were pressed" with scenarios, test_tabs {
  play(() => {
    (_, ann) = (open_studio(), joined("ann"))
    tab = ann.open_tab("/orders/new")
    for choice in ["50 × 70 cm", "Verdaccio", "30 × 40 cm"] { tab.click(choice) }
    tab.reload()
    tab.click("Place order")
    expect tab.texts(css("h1")) == ["Verdaccio, 30 × 40 cm"]
  })
}

test "an order is for the size in the address, or for the first if that isn't a size"
    with scenarios, test_tabs {
  (written, size, label) = each(
    ("40x30", medium, "30 × 40 cm"),
    ("junk", small, "18 × 24 cm"),
    ("0x40", small, "18 × 24 cm"),
    ("9x9", PanelSize(9, 9), "9 × 9 cm (no longer offered)"),
  )
  play(() => {
    (_, ann) = (weekday_studio(), joined("ann"))
    tab = ann.open_tab("/orders/new?size={written}")
    expect selected_size(tab) == label and tab.address() == "/orders/new?size={size.plain()}"
    tab.click("Verdaccio")
    place_order_for(size, tab, ann)
  })
}

test "Order on Finishes opens a form with the first size" with scenarios, test_tabs {
  play(() => {
    _ = weekday_studio()
    tab = joined("ann").open_tab("/orders/new")
    for control in ["30 × 40 cm", "Verdaccio", "Finishes", "Order Silverpoint"] {
      tab.click(control)
    }

    expect tab.texts(css("form h2")) == ["Silverpoint, 18 × 24 cm"]
  })
}

test "however the sizes change, new panels are of the one that was selected"
    with scenarios, test_tabs {
  play(() => {
    (admin, size) = (open_studio(), each(small, medium))
    tab = admin.open_tab("/panels")
    tab.click("Add panels")
    if size != small { tab.click(size.label()) }
    change_the_sizes(admin)
    expect tab.texts(css(".size-picker label:has(:checked)")) is [label]
      and label.starts_with(size.label())

    tab.click("Add")
    expect admin.send(Server.inventory.one(1)).summary.size == size
  })
}
