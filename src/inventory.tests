import test_tabs { css }
import server/scenarios { TestClient }
import ./helpers/samples { chalked, glued }
import ./helpers/studio {
  add_coated, add_panel, coat_names, open_studio, order, put_coat, seen_panel, take_back_coat,
}
import ./helpers/users { joined }
import ./main { play }
import ./orders
import ./panels

test "the table says what's on each panel, and whom it's for" with scenarios, test_tabs {
  play(() => {
    (admin, ann) = (open_studio(), joined("ann"))
    _ = add_coated(admin, chalked)
    put_coat(admin, add_coated(admin, glued)[0], "Linen")
    admin.send(Server.panels.discard(seen_panel(admin, add_panel(admin))))
    _ = order(ann, "Verdaccio")

    tab = admin.open_tab("/panels")
    expect tab.texts(css("tbody td")) == [
      "Panel 1", "18 × 24 cm", "", "Chalk ground", "Reserved", "Verdaccio for ann",
      "Panel 2", "18 × 24 cm", "", "Linen, dry Wed, Mar 3", "Free", "",
    ]
    tab.click("Gone")
    expect tab.texts(css("tbody td")) == ["Panel 3", "18 × 24 cm", "", "Bare wood", "Discarded", ""]
  })
}

test "an assistant records a free panel's coats, and takes one back" with scenarios, test_tabs {
  play(() => {
    admin = open_studio()
    tab = admin.open_tab("/panels/{add_panel(admin)}")
    tab.type("Day, if it wasn't today", "2027-02-27")
    tab.click("Record coat")
    expect tab.texts(css(".timeline small")) == ["Put on Sat, Feb 27, dry yesterday · Admin"]

    tab.type("Coat", "Red bole")
    expect tab.is_visible("No finish goes on with this coat, so no order could have the panel.")
    tab.type("Coat", "Linen")
    tab.type("Day, if it wasn't today", "2027-02-27")
    tab.click("Record coat")
    expect tab.is_visible("The last coat isn't dry until February 28, 2027.")
    tab.type("Day, if it wasn't today", "")
    tab.click("Record coat")
    expect tab.is_visible("Linen, dry Wed, Mar 3") and not tab.is_visible("Record coat")
    expect tab.texts(css(".prospects li > *")) == ["Gilder's bole", "Ready Tue, Mar 9"]

    tab.click("Take back the last coat")
    tab.click("Take it back")
    expect tab.texts(css(".timeline strong")) == ["Glue size"]
    expect tab.count(css(".prospects li")) == 6

    scenarios.move_clock(24h)
    tab.reload()
    expect not tab.is_visible("Take back the last coat")
  })
}

test "a wrong coat takes the order off a panel, which is then discarded" with scenarios, test_tabs {
  play(() => {
    (admin, ann) = (open_studio(), joined("ann"))
    tab = admin.open_tab("/panels/{add_coated(admin, glued)[0]}")
    id = order(ann, "Verdaccio")
    tab.reload()
    tab.type("Coat", "Red bole")
    tab.click("Record coat")
    expect tab.is_visible("Verdaccio for ann")
    tab.click("Take the order off this panel")
    tab.click("Record coat")
    expect ann.send(Server.orders.one(id)).summary.standing is :waiting
    expect tab.is_visible("No finish begins with these coats, so no order can have this panel.")

    tab.click("Discard panel")
    tab.click("Discard it")
    expect tab.is_visible("Discarded") and not tab.is_visible("Take back the last coat")
  })
}

test "a coat that someone else has just recorded isn't followed by one that never went on"
    with scenarios, test_tabs {
  play(() => {
    admin = open_studio()
    tab = admin.open_tab("/panels/{add_panel(admin)}")
    tab.type("Coat", "Glue size")
    put_coat(admin, 1, "Glue size", on: "2027-02-27")
    scenarios.wait(3s)
    tab.click("Record coat")
    expect coat_names(admin, 1) == ["Glue size"]
  })
}

// What someone else may do to panel 1, which is glued and dry.
type Meddling = dry_coat | wet_coat_taken_back | take_back | order

fn meddle(admin: TestClient, meddling: Meddling) {
  match meddling {
    :dry_coat => put_coat(admin, 1, "Chalk ground", on: "2027-02-20")
    :wet_coat_taken_back => {
      put_coat(admin, 1, "Chalk ground")
      scenarios.wait(3s)
      take_back_coat(admin, 1)
    }
    :take_back => take_back_coat(admin, 1)
    :order => _ = order(admin, "Oil primed")
  }

  scenarios.wait(3s)
}

test "whatever happens to a panel, a press records the coat that was chosen, or none"
    with scenarios, test_tabs {
  play(() => {
    (admin, chosen) = (open_studio(), each("Chalk ground", "Linen"))
    tab = admin.open_tab("/panels/{add_coated(admin, glued)[0]}")
    tab.type("Coat", chosen)
    meddle(admin, each(Meddling.all))

    before = coat_names(admin, 1)
    tab.click("Record coat")
    after = coat_names(admin, 1)
    expect after == before or (before == ["Glue size"] and after == ["Glue size", chosen])
  })
}
