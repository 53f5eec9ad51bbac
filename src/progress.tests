import test_tabs { BrowserTab, css }
import server/scenarios { day, move_clock }
import ./helpers/samples { finished_silverpoint, glued }
import ./helpers/studio { add_coated, coat_names, open_studio, order, put_coat }
import ./helpers/users { joined }
import ./main { play }
import ./orders

test "an order shows the day of each coat, which slips if the studio does"
    with scenarios, test_tabs {
  play(() => {
    (admin, ann) = (open_studio(), joined("ann"))
    number = add_coated(admin, glued)[0]
    put_coat(admin, number, "Chalk ground", on: "2027-02-28")
    tab = ann.open_tab("/orders/{order(ann, "Verdaccio", needed_by: "2027-03-07")}")
    expect tab.texts(css(".timeline small")) == [
      "Put on Mon, Feb 1, dry Tue, Feb 2 · Admin",
      "Put on yesterday, dry tomorrow · Admin",
      "Planned for tomorrow, dry Thu, Mar 4",
      "Planned for Thu, Mar 4, dry Sun, Mar 7",
    ]
    expect tab.texts(css(".timeline .badge")) == ["Dry", "Drying"]
    expect tab.attribute(css(".strip"), "aria-label") == "2 of 4 coats"
    expect tab.is_visible("Can be ready Sun, Mar 7") and tab.is_visible("Needed by Sun, Mar 7")

    move_clock(day * 2)
    tab.reload()
    expect tab.texts(css(".timeline .badge")) == ["Dry", "Dry"]
    expect tab.is_visible("Can be ready Mon, Mar 8")
    expect tab.is_visible("Running late: needed by Sun, Mar 7")
  })
}

test "a student is asked before canceling, and the panel keeps its coats"
    with scenarios, test_tabs {
  play(() => {
    (admin, ann) = (open_studio(), joined("ann"))
    number = add_coated(admin, glued)[0]
    tab = ann.open_tab("/orders/{order(ann, "Verdaccio")}")
    tab.click("Cancel order")
    tab.click("Keep it")
    expect tab.is_visible("Panel 1")
    tab.click("Cancel order")
    tab.click("Yes, cancel it")
    expect tab.is_visible("Canceled today")
    expect not tab.is_visible("Panel 1") and not tab.is_visible("Cancel order")
    expect coat_names(admin, number) == ["Glue size"]
  })
}

test "a waiting order is late if even a bare panel couldn't be ready in time" with scenarios {
  play(() => {
    (_, ann) = (open_studio(), joined("ann"))
    for (needed_by, is_late) in [("2027-03-08", true), ("2027-03-09", false)] {
      id = order(ann, "Verdaccio", needed_by: needed_by)
      expect ann.send(Server.orders.one(id)).summary.is_late == is_late
    }
  })
}

test "a student's list has just their own orders, and an assistant's has all"
    with scenarios, test_tabs {
  play(() => {
    (admin, ann, bo) = (open_studio(), joined("ann"), joined("bo"))
    tab = ann.open_tab("/orders")
    expect tab.is_visible("There are no open orders.")
    _ = add_coated(admin, finished_silverpoint)
    for _ in 0..2 { _ = add_coated(admin, glued) }
    _ = order(bo, "Oil primed", needed_by: "2027-03-05")
    for finish in ["Silverpoint", "Verdaccio", "White gesso"] { _ = order(ann, finish) }
    ann.send(Server.orders.cancel(order(ann, "Oil primed")))

    tab.reload()
    expect tab.texts(css(".order-card h2")) == ["Silverpoint", "Verdaccio", "White gesso"]
    expect tab.texts(css(".outlook"))
      == ["Ready to collect", "Can be ready Mon, Mar 8", "Waiting for a panel"]
    tab.click("Past")
    expect tab.texts(css(".outlook")) == ["Canceled today"]

    office = admin.open_tab("/orders")
    expect office.texts(css("tbody tr:has(.danger) td")) == [
      "bo", "Oil primed", "18 × 24 cm", "2", "", "In progress", "Fri, Mar 12", "Fri, Mar 5 (late)",
    ]
    expect office.texts(css("tbody .badge")) == ["In progress", "Ready", "In progress", "Waiting"]
  })
}

test "past orders come newest first, with the day each closed, and aren't late"
    with scenarios, test_tabs {
  play(() => {
    (admin, ann) = (open_studio(), joined("ann"))
    number = add_coated(admin, finished_silverpoint)[0]
    admin.send(Server.orders.hand_over(order(ann, "Silverpoint", needed_by: "2027-03-01"), number))
    unwanted = order(ann, "Verdaccio", needed_by: "2027-03-01")
    move_clock(day)
    ann.send(Server.orders.cancel(unwanted))
    move_clock(day)

    tab = ann.open_tab("/orders?past=true")
    expect tab.texts(css(".outlook")) == ["Canceled yesterday", "Collected Mon, Mar 1"]
    expect tab.count(css(".order-card .danger")) == 0
  })
}

fn strip_counts(tab: BrowserTab) -> List<Int> {
  ["dry", "drying", "to_come"].map(state => Int(tab.count(css(".strip .coat-{state}"))))
}

test "the pictures show the coats that are on, and which are still wet" with scenarios, test_tabs {
  play(() => {
    (admin, ann) = (open_studio(), joined("ann"))
    put_coat(admin, add_coated(admin, glued)[0], "Linen")
    tab = ann.open_tab("/orders/{order(ann, "Gilder's bole")}")
    expect strip_counts(tab) == [1, 1, 4]
    expect tab.count(css(".wood span")) == 2
    expect tab.attribute(css(".wood span:last-child"), "style") is some(style)
      and style.contains("68%")
      and (style.contains("#c9b794") or style.contains("201, 183, 148"))

    move_clock(day * 2)
    tab.reload()
    expect strip_counts(tab) == [2, 0, 4]
  })
}
