// What Today lists. today.tests has when its presses are stopped.
import test_tabs { css }
import server/scenarios { TestClient, day, move_clock, wait }
import ../share/panel_size { PanelSize }
import ./helpers/samples { date, finished_gesso, finished_silverpoint, glued }
import ./helpers/studio {
  add_coated, add_panel, coat_names, gist, open_studio, order, put_coat, studio_with_dates,
  weekday_studio,
}
import ./helpers/users { joined }
import ./main { play }
import ./orders

// Panels 1 and 2 are due chalk, 3 is due a tint, 4 is ready, and 5 and 6 are wet. Panel 7 is free
// and glued, 8 is free and finished, and one order is waiting.
fn busy_studio() -> TestClient {
  (admin, ann) = (open_studio(), joined("ann"))
  for (finish, coats) in [
    ("White gesso", glued[..]),
    ("Silverpoint", glued[..]),
    ("Verdaccio", finished_gesso[..]),
    ("Silverpoint", finished_silverpoint[..]),
    ("Gilder's bole", glued[..]),
  ] {
    _ = add_coated(admin, coats)
    _ = order(ann, finish)
  }

  put_coat(admin, 5, "Linen")
  put_coat(admin, add_panel(admin), "Glue size")
  _ = add_coated(admin, glued)
  _ = add_coated(admin, finished_silverpoint)
  _ = order(ann, "Oil primed", PanelSize(30, 40))
  admin
}

test "today's screen lists just the panels that can take a coat" with scenarios, test_tabs {
  play(() => {
    tab = busy_studio().open_tab("/")
    expect tab.texts(css(".stats dd")) == ["3", "2", "1", "1"]
    expect tab.texts(css(".batch h3, .batch a"))
      == ["Chalk ground", "Panel 1", "Panel 2", "Verdaccio tint", "Panel 3"]
    expect tab.texts(css(".purpose"))[2] == "Coat 4 of 4 · Verdaccio for ann"
    expect tab.texts(css(".spares a, .branches button > *")) == [
      "Panel 7",
      "Chalk ground", "for 4 finishes",
      "Linen", "for Gilder's bole",
      "Glue size", "for Oil primed",
    ]
    expect tab.texts(css(".drying a, .drying .badge"))
      == ["Panel 6", "Dry tomorrow", "Panel 5", "Dry Wed, Mar 3"]
    expect tab.texts(css(".ready small")) == ["Panel 4 · Silverpoint, 18 × 24 cm"]
    expect tab.texts(css(".waiting small")) == ["Oil primed, 30 × 40 cm"]
  })
}

test "an assistant works through the day's list" with scenarios, test_tabs {
  play(() => {
    admin = busy_studio()
    tab = admin.open_tab("/today")
    tab.click("Record Chalk ground on all 2")
    expect tab.is_visible("Recorded Chalk ground on panels 1 and 2.")
    expect tab.texts(css(".batch a")) == ["Panel 3"]
    tab.click("Undo")
    expect tab.texts(css(".batch a")) == ["Panel 1", "Panel 2", "Panel 3"]

    tab.click("Record Verdaccio tint on panel 3")
    tab.click("Record Linen on panel 7")
    expect coat_names(admin, 7) == ["Glue size", "Linen"]
    tab.click("Hand over panel 4")
    tab.click("Hand it over")
    tab.click("Add a bare panel of 30 × 40 cm")
    expect tab.texts(css(".batch a")) == ["Panel 1", "Panel 2", "Panel 9"]
    expect tab.texts(css(".stats dd")) == ["3", "4", "0", "0"]
  })
}

test "a screen that's left open shows the new day's work at midnight" with scenarios, test_tabs {
  play(() => {
    (admin, ann) = (open_studio(), joined("ann"))
    put_coat(admin, add_panel(admin), "Glue size")
    _ = order(ann, "Verdaccio")
    tab = admin.open_tab("/today")
    expect tab.is_visible("No ordered panel can take a coat today.")
    move_clock(14h)
    wait(5s)
    expect tab.is_visible("Tuesday, March 2, 2027") and tab.texts(css(".batch a")) == ["Panel 1"]
  })
}

test "a student starts at their orders, and can't open the bench" with scenarios, test_tabs {
  play(() => {
    tab = joined("ann").open_tab("/")
    expect tab.texts(css("nav a")) == ["My orders", "Finishes", "Calendar"]
      and tab.title() == "My orders"
    tab.visit("/today")
    expect tab.is_visible("Back to the studio") and not tab.is_visible("Today at the bench")
  })
}

test "a new studio is told how to begin, until it has a panel" with scenarios, test_tabs {
  play(() => {
    admin = open_studio()
    tab = admin.open_tab("/")
    expect tab.is_visible("Setting up the studio")
    expect tab.texts(css(".stats dd")) == ["0", "0", "0", "0"]
    _ = add_panel(admin)
    tab.reload()
    expect not tab.is_visible("Setting up the studio")
  })
}

test "the bench shows notes, and offers a bare panel to the first in line"
    with scenarios, test_tabs {
  play(() => {
    (admin, ann, bo) = (open_studio(), joined("ann"), joined("bo"))
    _ = add_panel(admin)
    _ = order(ann, "Verdaccio", note: "Thinly, please")
    _ = (order(bo, "Silverpoint"), order(ann, "White gesso"))
    tab = admin.open_tab("/today")
    expect tab.texts(css(".stats dd")) == ["1", "0", "0", "2"]
    expect tab.texts(css(".job .note")) == ["“Thinly, please”"]
    expect tab.texts(css(".waiting li:has(button) a")) == ["bo"]
  })
}

test "a closed day says when the studio opens, and refuses no work" with scenarios, test_tabs {
  play(() => {
    (admin, ann) = (weekday_studio(), joined("ann"))
    tab = admin.open_tab("/today")
    expect tab.count(css(".alert")) == 0
    move_clock(day * 5)
    _ = add_coated(
      admin,
      [
        ("Glue size", "2027-03-01"),
        ("Chalk ground", "2027-03-02"),
        ("Chalk ground", "2027-03-04"),
      ],
      count: 2,
    )
    (white, toned) = (order(ann, "White gesso", needed_by: "2027-03-06"), order(ann, "Verdaccio"))
    expect gist(ann, white) == "White gesso, ready, panel 1 for 2027-03-08, late"
    expect gist(ann, toned) == "Verdaccio, in_progress, panel 2 for 2027-03-11"

    student = ann.open_tab("/orders")
    expect student.texts(css(".outlook"))
      == ["Can be collected Mon, Mar 8", "Can be ready Thu, Mar 11"]
    expect student.texts(css(".badge")) == ["Ready", "In progress"]
    student.visit("/orders/{white}")
    expect student.is_visible("Can be collected Mon, Mar 8")
      and student.is_visible("Running late: needed by today")
    expect student.is_visible("The panel is finished and dry, but the studio is closed today.")

    tab.reload()
    expect tab.texts(css(".alert, .batch h3, .batch a"))
      == ["The studio is closed today, and next opens on Mon, Mar 8.", "Verdaccio tint", "Panel 2"]
    tab.click("Record Verdaccio tint on panel 2")
    expect gist(ann, toned) == "Verdaccio, in_progress, panel 2 for 2027-03-09"
    for control in ["Hand over panel 1", "Hand it over"] { tab.click(control) }
    expect ann.send(Server.orders.one(white)).summary.standing is :collected

    move_clock(day)
    tab.reload()
    expect tab.is_visible("The studio is closed today, and next opens tomorrow.")
  })
}

test "late jobs come first, and then those with the earliest last day" with scenarios, test_tabs {
  play(() => {
    tab = studio_with_dates().open_tab("/today")
    expect tab.texts(css(".batch a, .batch .danger, .last-day")) == [
      "Panel 4", "Running late: needed by Sat, Mar 6",
      "Panel 3", "Last day: tomorrow",
      "Panel 2", "Last day: Mon, Mar 8",
      "Panel 1",
    ]
    expect tab.count(css(".last-day.warning")) == 0

    move_clock(day)
    tab.reload()
    expect tab.texts(css(".last-day.warning")) == ["Last day: today"]
    move_clock(day)
    tab.reload()
    expect tab.texts(css(".batch a, .last-day"))
      == ["Panel 3", "Panel 4", "Panel 2", "Last day: Mon, Mar 8", "Panel 1"]
  })
}

test "an order that's needed on the last date there is has a last day" with scenarios {
  play(() => {
    admin = weekday_studio()
    _ = add_panel(admin)
    _ = order(admin, "Silverpoint", needed_by: "9999-12-31")  // a Friday
    expect admin.send(Server.bench.today()).batches[0].jobs[0].last_day == date("9999-12-27")
  })
}
