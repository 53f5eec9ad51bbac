// When a press on Today is stopped, and when it isn't.
import test_tabs { BrowserTab, css }
import server/scenarios { TestClient, day, move_clock, wait }
import ./helpers/samples { chalked }
import ./helpers/studio {
  add_coated, add_panel, change_to, close, coat_names, gist, open_studio, order, put_coat,
  studio_with_dates, weekday_studio,
}
import ./helpers/today { listed_on, lists, notice, quick_studio }
import ./helpers/users { joined }
import ./inventory
import ./ledger { OrderId }
import ./main { play }
import ./orders

// Panel 1 is due its second Chalk ground, for ann's White gesso.
fn chalked_studio() -> (TestClient, TestClient, OrderId) {
  (admin, ann) = (weekday_studio(), joined("ann"))
  _ = add_coated(admin, chalked)
  id = order(ann, "White gesso")
  (admin, ann, id)
}

// Ann has ordered White gesso on the first three of these bare panels.
fn bare_studio(panel_count: Int) -> (TestClient, TestClient) {
  (admin, ann) = (weekday_studio(), joined("ann"))
  for _ in 0..panel_count { _ = add_panel(admin) }
  for _ in 0..3 { _ = order(ann, "White gesso") }
  (admin, ann)
}

fn coat_counts(admin: TestClient) -> List<Int> {
  admin.send(Server.inventory.list(true)).panels.map(it => Int(it.seen.coats.size))
}

fn is_stopped_with(tab: BrowserTab, news: Str) -> Bool {
  tab.is_visible("{news} Nothing was recorded. Check what you put on, and try again.")
}

// ## A panel that changes

test "Record stops once if the panel has moved to another coat's list" with scenarios, test_tabs {
  is_canceled = each(false, true)
  delay = each(5s, 0s)  // With none, the page hasn't heard yet.
  play(() => {
    (admin, ann, anns) = chalked_studio()
    id = if is_canceled { order(ann, "Silverpoint") } else { copy anns }
    tab = admin.open_tab("/today")
    expect lists(tab) == ["Chalk ground", "Panel 1"]
    if is_canceled {
      ann.send(Server.orders.cancel(anns))
    } else {
      change_to(ann, id, "Silverpoint")
    }

    wait(delay)

    tab.click(css(".batch .primary"))
    expect coat_names(admin, 1).size == 2 and lists(tab) == ["Bone ash", "Panel 1"]
    expect notice(tab).contains("Panel 1 has changed since you saw it, and now needs Bone ash.")
    tab.click(css(".batch .primary"))
    expect coat_names(admin, 1).last() == "Bone ash" and notice(tab) == ""
    expect gist(ann, id) == "Silverpoint, in_progress, panel 1 for 2027-03-02"
  })
}

test "Record isn't stopped by a new finish with the same next coat" with scenarios, test_tabs {
  play(() => {
    (admin, ann, id) = chalked_studio()
    tab = admin.open_tab("/today")
    change_to(ann, id, "Verdaccio")
    wait(5s)
    tab.click("Record Chalk ground on panel 1")
    expect coat_names(admin, 1).size == 3
      and gist(ann, id) == "Verdaccio, in_progress, panel 1 for 2027-03-08"
  })
}

test "a Today that's opened after the panel moved isn't stopped" with scenarios, test_tabs {
  play(() => {
    (admin, ann, id) = chalked_studio()
    (first_screen, comes_back) = each(("/plan", false), ("/today", false), ("/today", true))
    tab = admin.open_tab(first_screen)
    tab.click("Calendar")
    change_to(ann, id, "Silverpoint")
    wait(5s)
    if comes_back { tab.back() } else { tab.click("Today") }
    wait(5s)
    tab.click("Record Bone ash on panel 1")
    expect coat_names(admin, 1).last() == "Bone ash"
  })
}

test "a double press doesn't get past the stop" with scenarios, test_tabs {
  play(() => {
    (admin, ann, id) = chalked_studio()
    tab = admin.open_tab("/today")
    change_to(ann, id, "Silverpoint")
    wait(5s)
    button = "Record Bone ash on panel 1"
    match each("click", "tap", "enter") {
      "click" => tab.double_click(button)
      "tap" => for _ in 0..2 { tab.tap(button) }
      else => for _ in 0..2 { tab.press_in(button, "enter") }
    }

    expect coat_names(admin, 1).size == 2 and notice(tab).contains("now needs Bone ash")
    wait(1s)
    tab.tap(button)
    expect coat_names(admin, 1).size == 3
  })
}

type Route = there_and_back | by_the_free_list | from_the_free_list

test "Record stops once however the panel came to be under its coat" with scenarios, test_tabs {
  route = each(Route.all)
  play(() => {
    (admin, ann, id) = chalked_studio()
    if route is :from_the_free_list { ann.send(Server.orders.cancel(id)) }
    tab = admin.open_tab("/today")
    if route is :by_the_free_list { ann.send(Server.orders.cancel(id)) }
    if route is :there_and_back { change_to(ann, id, "Silverpoint") }
    wait(5s)
    if route is :there_and_back {
      change_to(ann, id, "Verdaccio")
    } else {
      _ = order(ann, "Silverpoint")
    }

    wait(5s)

    coat = if route is :there_and_back { "Chalk ground" } else { "Bone ash" }
    for coat_count in [2, 3] {
      tab.click("Record {coat} on panel 1")
      expect coat_names(admin, 1).size == coat_count
    }
  })
}

test "a panel that has moved is still stopped once after it comes free" with scenarios, test_tabs {
  play(() => {
    (admin, ann, id) = chalked_studio()
    tab = admin.open_tab("/today")
    ann.send(Server.orders.cancel(id))
    wait(5s)
    other = order(ann, "Silverpoint")
    wait(5s)
    ann.send(Server.orders.cancel(other))
    wait(5s)
    for coat_count in [2, 3] {
      tab.click("Record Bone ash on panel 1")
      expect coat_names(admin, 1).size == coat_count
    }
  })
}

test "Record stops once the next day for a coat from elsewhere, but not for its own"
    with scenarios, test_tabs {
  is_own = each(false, true)
  play(() => {
    admin = weekday_studio()
    _ = (add_panel(admin), order(joined("ann"), "White gesso"))
    tab = admin.open_tab("/today")
    if is_own { tab.click("Record Glue size on panel 1") } else { put_coat(admin, 1, "Glue size") }
    wait(5s)
    move_clock(day)
    wait(5s)

    if not is_own {
      tab.click("Record Chalk ground on panel 1")
      expect coat_names(admin, 1) == ["Glue size"]
      expect is_stopped_with(
        tab,
        "Panel 1 has changed since you saw it, and now needs Chalk ground.",
      )
    }

    tab.click("Record Chalk ground on panel 1")
    expect coat_names(admin, 1) == ["Glue size", "Chalk ground"]
  })
}

test "a free panel isn't stopped by an order for its only coat" with scenarios, test_tabs {
  play(() => {
    admin = weekday_studio()
    _ = add_panel(admin)
    tab = admin.open_tab("/today")
    _ = order(joined("ann"), "White gesso")
    wait(5s)
    expect lists(tab) == ["Glue size", "Panel 1"]
    tab.click("Record Glue size on panel 1")
    expect coat_names(admin, 1) == ["Glue size"]
  })
}

test "a free panel is stopped once by a coat from elsewhere" with scenarios, test_tabs {
  play(() => {
    admin = weekday_studio()
    _ = add_panel(admin)
    tab = admin.open_tab("/today")
    put_coat(admin, 1, "Glue size", on: "2027-02-20")
    wait(5s)
    tab.click("Record Glue size on panel 1")
    expect coat_names(admin, 1) == ["Glue size"]
    expect is_stopped_with(tab, "Panel 1 has changed since you saw it.")
    tab.click("Record Glue size on panel 1")
    expect coat_names(admin, 1) == ["Glue size", "Glue size"]
  })
}

// ## Record all

test "Record all stops once if a panel has just joined the batch" with scenarios, test_tabs {
  play(() => {
    (admin, ann) = (open_studio(), joined("ann"))
    for _ in 0..3 { _ = add_panel(admin) }
    for _ in 0..2 { _ = order(ann, "Verdaccio") }
    tab = admin.open_tab("/today")
    _ = order(ann, "Verdaccio")
    wait(5s)

    tab.click(css(".batch .end"))
    expect coat_names(admin, 3).is_empty()
    tab.click(css(".batch .end"))
    expect coat_names(admin, 3) == ["Glue size"]
  })
}

test "Record all isn't stopped by a closure that only reorders its jobs" with scenarios, test_tabs {
  play(() => {
    admin = studio_with_dates()
    tab = admin.open_tab("/today")
    _ = close(admin, "2027-03-02", "2027-03-19")
    wait(5s)
    expect tab.texts(css(".batch a")) == ["Panel 2", "Panel 3", "Panel 4", "Panel 1"]
    tab.click("Record Glue size on all 4")
    expect tab.is_visible("Recorded Glue size on panels 1, 2, 3, and 4.")
  })
}

test "Record all stops once on the list that panels join, and on the one that they leave"
    with scenarios, test_tabs {
  play(() => {
    (admin, ann) = (weekday_studio(), joined("ann"))
    _ = add_coated(admin, chalked, count: 5)
    ids = [1, 2, 3, 4].map(_ => order(ann, "White gesso"))
    _ = order(ann, "Silverpoint")
    tab = admin.open_tab("/today")
    for id in ids[..2] { change_to(ann, id, "Silverpoint") }
    wait(5s)

    tab.click("Record Bone ash on all 3")
    expect coat_counts(admin) == [2, 2, 2, 2, 2]
    expect notice(tab)
      .contains("Panels 1 and 2 have changed since you saw them, and now need Bone ash.")
    tab.click("Record Bone ash on all 3")
    tab.click("Record Chalk ground on all 2")
    expect coat_counts(admin) == [3, 3, 2, 2, 3]
    expect notice(tab).contains("The list for Chalk ground has changed since you saw it.")
    tab.click("Record Chalk ground on all 2")
    expect coat_counts(admin) == [3, 3, 3, 3, 3]
  })
}

test "a change that only the server has heard of stops Record all just once"
    with scenarios, test_tabs {
  is_canceled = each(false, true)
  play(() => {
    (admin, ann) = (weekday_studio(), joined("ann"))
    _ = add_coated(admin, chalked, count: 3)
    ids = [1, 2, 3].map(_ => order(ann, "White gesso"))
    tab = admin.open_tab("/today")
    if is_canceled {
      ann.send(Server.orders.cancel(ids[0]))
    } else {
      change_to(ann, ids[0], "Silverpoint")
    }

    tab.click("Record Chalk ground on all 3")
    expect coat_counts(admin) == [2, 2, 2] and notice(tab).contains("Panel 1 has changed")
    expect notice(tab).contains("now needs Bone ash") != is_canceled
    tab.click("Record Chalk ground on all 2")
    tab.click("Record Bone ash on panel 1")
    expect coat_counts(admin) == [3, 3, 3]
  })
}

test "someone else's change stops Record all once, though a panel has been recorded since"
    with scenarios, test_tabs {
  play(() => {
    (admin, ann) = bare_studio(4)
    tab = admin.open_tab("/today")
    _ = order(ann, "White gesso")
    wait(each(5s, 1h))
    tab.click("Record Glue size on panel 1")
    expect coat_counts(admin) == [1, 0, 0, 0]
    tab.click("Record Glue size on all 3")
    expect coat_counts(admin) == [1, 0, 0, 0] and notice(tab).contains("has changed since you")
    tab.click("Record Glue size on all 3")
    expect coat_counts(admin) == [1, 1, 1, 1]
  })
}

test "a press in the assistant's other tab stops Record all once" with scenarios, test_tabs {
  play(() => {
    (admin, _) = bare_studio(3)
    (first, second) = (admin.open_tab("/today"), admin.open_tab("/today"))
    second.click("Record Glue size on panel 1")
    wait(5s)
    first.click("Record Glue size on all 2")
    expect coat_counts(admin) == [1, 0, 0]
    expect is_stopped_with(first, "The list for Glue size has changed since you saw it.")
    first.click("Record Glue size on all 2")
    expect coat_counts(admin) == [1, 1, 1]
  })
}

test "a panel that dries onto a list overnight stops Record all, unless it has their own coat"
    with scenarios, test_tabs {
  (is_own, already_due) = (each(true, false), each(1, 2))
  play(() => {
    (admin, ann) = (weekday_studio(), joined("ann"))
    _ = (add_panel(admin), add_coated(admin, chalked, count: already_due))
    for _ in 0..=already_due { _ = order(ann, "White gesso") }
    if not is_own { put_coat(admin, 1, "Glue size") }
    tab = admin.open_tab("/today")
    if is_own { tab.click("Record Glue size on panel 1") }
    move_clock(day)
    wait(5s)

    // With just one panel, the list had no Record all for the new one to change.
    tab.click("Record Chalk ground on all {already_due + 1}")
    expect coat_counts(admin)[0] == if is_own or already_due == 1 { 2 } else { 1 }
  })
}

// ## The assistant's own presses

test "Record all isn't stopped by the assistant's own Record, or Undo" with scenarios, test_tabs {
  undoes = each(false, true)
  play(() => {
    (admin, _) = bare_studio(3)
    tab = admin.open_tab("/today")
    tab.click("Record Glue size on panel 1")
    if undoes { tab.click("Undo") }
    tab.click("Record Glue size on all {if undoes { 3 } else { 2 }}")
    expect coat_counts(admin) == [1, 1, 1]
  })
}

test "a press that's slow to be answered doesn't stop the next" with scenarios, test_tabs {
  play(() => {
    (admin, _) = bare_studio(3)
    tab = admin.open_tab("/today")
    tab.set_network(each(:late_request(1500ms), :late_reply(1500ms), :lost_reply(1)))
    tab.click("Record Glue size on panel 1")
    wait(each(700ms, 10s))
    tab.click(css(".batch .end"))
    wait(10s)
    expect coat_counts(admin) == [1, 1, 1] and notice(tab) == ""
  })
}

test "a bare panel that's added from Today doesn't stop Record all" with scenarios, test_tabs {
  play(() => {
    (admin, _) = bare_studio(2)
    tab = admin.open_tab("/today")
    tab.set_network(each(:ok, :late_reply(1900ms)))
    tab.click("Add a bare panel of 18 × 24 cm")
    wait(1500ms)
    count = listed_on(tab).size
    tab.click("Record Glue size on all {count}")
    wait(10s)
    expect coat_counts(admin).sum() == count and notice(tab) == ""
  })
}

test "a double click records one coat, though the panel can take the next at once"
    with scenarios, test_tabs {
  play(() => {
    admin = quick_studio()
    admin.open_tab("/today").double_click(each("Record Wash on panel 1", "Record Wash on all 4"))
    expect coat_names(admin, 1) == ["Wash"]
  })
}

// ## Undo

test "an Undo from before Today was opened again stops nothing" with scenarios, test_tabs {
  play(() => {
    (admin, _) = bare_studio(3)
    tab = admin.open_tab("/today")
    for control in ["Record Glue size on panel 1", "Plan", "Today", "Undo"] { tab.click(control) }
    tab.click("Record Glue size on all 3")
    expect coat_counts(admin) == [1, 1, 1]
  })
}

test "Undo is refused once the panel's order has been canceled" with scenarios, test_tabs {
  play(() => {
    (admin, ann) = (weekday_studio(), joined("ann"))
    _ = add_panel(admin)
    id = order(ann, "White gesso")
    tab = admin.open_tab("/today")
    tab.click("Record Glue size on panel 1")
    ann.send(Server.orders.cancel(id))
    tab.click("Undo")
    expect tab.is_visible("Panel 1 has changed since you saw it. Check it, and try again.")
    expect coat_names(admin, 1) == ["Glue size"]
  })
}

test "Undo doesn't wipe out someone else's change to the list that it takes a panel off"
    with scenarios, test_tabs {
  play(() => {
    admin = quick_studio()
    tab = admin.open_tab("/today")
    change_to(admin, admin.send(Server.orders.list(true)).orders[0].id, "Glazed")
    wait(5s)
    for _ in 0..2 { tab.click("Record Glaze on panel 1") }
    expect listed_on(tab).has((1, "Wash"))
    tab.click("Undo")
    for counts in [[0, 0, 0, 0], [0, 1, 1, 1]] {
      tab.click("Record Wash on all 3")
      expect coat_counts(admin) == counts
    }
  })
}
