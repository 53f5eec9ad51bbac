import test_tabs { BrowserTab, css }
import server/scenarios { move_clock }
import ./bench
import ./helpers/samples { date, medium, small }
import ./helpers/studio {
  add_coated, change_the_sizes, coat_names, finish_named, gist, is_free, open_studio, order,
  put_coat, take_back_coat, weekday_studio,
}
import ./helpers/users { invited, joined }
import ./inventory
import ./main { play }
import ./quotes

test "new panels are numbered in turn, and can't come from the future" with scenarios, test_tabs {
  play(() => {
    tab = open_studio().open_tab("/panels")
    expect tab.is_visible("There are no panels here.")
    tab.click("Add panels")
    tab.click("Add")
    expect tab.is_visible("Added panel 1. Write its number on the back.")

    tab.click("Add panels")
    tab.click("30 × 40 cm")
    tab.type("How many", "2")
    tab.type("In the studio since", "2027-03-02")
    tab.click("Add")
    expect tab.is_visible("That day hasn't come yet.")
    tab.type("In the studio since", "2027-02-20")
    tab.click("Add")
    expect tab.is_visible("Added panels 2 to 3. Write their numbers on the back.")
    expect tab.texts(css("tbody td:nth-child(2)")) == ["18 × 24 cm", "30 × 40 cm", "30 × 40 cm"]
  })
}

test "however the sizes change, new panels are of the one that was selected"
    with scenarios, test_tabs {
  play(() => {
    (admin, size) = (open_studio(), each(small, medium))
    tab = admin.open_tab("/panels")
    tab.click("Add panels")
    if size != small { tab.click(size.label()) }
    change_the_sizes(admin)
    expect tab.texts(css(".size-picker label:has(:checked)")) is [label]
      and label.starts_with(size.label())

    tab.click("Add")
    expect admin.send(Server.inventory.one(1)).summary.size == size
  })
}

// ## Panels that already have coats

test "a waiting order doesn't take a new panel whose coats don't suit it" with scenarios {
  play(() => {
    (admin, ann) = (open_studio(), joined("ann"))
    id = order(ann, "Silverpoint")
    _ = add_coated(admin, [
      ("Glue size", "2027-02-01"),
      ("Glue size", "2027-02-02"),
      ("Oil ground", "2027-02-03"),
    ])

    expect is_free(admin, 1) and admin.send(Server.inventory.one(1)).added_on == date("2027-02-01")
    expect gist(ann, id) == "Silverpoint, waiting"
    expect ann.send(Server.quotes.list()).quotes.map(it => (copy it.finish_id, it.ready_on))
      == [(copy finish_named(ann, "Oil primed").id, date("2027-03-01"))]
  })
}

test "waiting orders are matched by the coats that a batch comes with" with scenarios {
  play(() => {
    (admin, ann, bo) = (open_studio(), joined("ann"), joined("bo"))
    (anns, bos) = (order(ann, "Verdaccio"), order(bo, "Silverpoint"))
    _ = add_coated(admin, [("Glue size", "2027-02-25"), ("Chalk ground", "2027-02-28")], count: 2)
    expect gist(ann, anns) == "Verdaccio, in_progress, panel 1 for 2027-03-07"
    expect gist(bo, bos) == "Silverpoint, in_progress, panel 2 for 2027-03-03"
    expect admin.send(Server.bench.today()).drying.map(it => (it.seen.number, it.wet_until))
      == [(1, some(date("2027-03-02"))), (2, some(date("2027-03-02")))]
  })
}

test "no panel is added if a coat couldn't have gone on that day" with scenarios {
  play(() => {
    admin = open_studio()
    expect add_coated(admin, [
      ("Chalk ground", "2027-02-25"), ("Chalk ground", "2027-02-26"),
    ]) fails e and e.message == "Coat 2 (Chalk ground): Coat 1 isn't dry until February 27, 2027."
    for day in ["2027-03-02", "9999-12-31"] {
      expect add_coated(admin, [("Glue size", day)]) fails e
        and e.message == "Coat 1 (Glue size): That day hasn't come yet."
    }

    expect add_coated(admin, [("Glue size", "2027-02-25")], since: date("2027-02-26")) fails e
      and e.message == "Coat 1 (Glue size): The panel only came to the studio on February 26, 2027."
    expect add_coated(admin, [("Chalk ground", "2027-02-25"), ("Chalk ground", "2027-02-27")])
      == [1]
  })
}

test "coats that are out of order are blamed on each other, if no day was given for the panel"
    with scenarios {
  play(() => {
    expect add_coated(open_studio(), [("Linen", "2027-02-25"), ("Linen", "2027-02-20")]) fails e
      and e.message == "Coat 2 (Linen): Coat 1 isn't dry until February 27, 2027."
  })
}

test "a day that's too early on both counts is blamed differently on a panel that's already in"
    with scenarios {
  play(() => {
    admin = weekday_studio()
    _ = add_coated(admin, [("Linen", "2027-02-25")])
    expect put_coat(admin, 1, "Chalk ground", on: "2027-02-20") fails e
      and e.message == "The panel only came to the studio on February 25, 2027."
    expect add_coated(admin, [("Linen", "2027-02-25"), ("Chalk ground", "2027-02-20")]) fails e
      and e.message == "Coat 2 (Chalk ground): Coat 1 isn't dry until February 27, 2027."
  })
}

test "they're ordinary coats, which that assistant recorded today" with scenarios {
  play(() => {
    (admin, (ada, _)) = (open_studio(), invited("ada", :assistant))
    _ = add_coated(ada, [("Glue size", "2027-02-01"), ("Oil ground", "2027-03-01")], count: 2)
    stages = admin.send(Server.inventory.one(2)).stages
    expect stages.map(it => "{it.state.name} {it.recorded_by else ""}") == ["dry ada", "drying ada"]
    expect stages.filter_map(it => it.dry_on) == ["2027-02-02", "2027-03-11"].map(date)

    take_back_coat(admin, 1)
    expect coat_names(admin, 1) == ["Glue size"] and coat_names(admin, 2).size == 2
    move_clock(24h)
    expect take_back_coat(admin, 2) fails e
      and e.message.starts_with("A coat can only be taken back")
  })
}

fn enter_coat(tab: BrowserTab, position: Int, name: Str, day: Str) {
  tab.click("Add a coat")
  tab.type("Coat {position}", name)
  tab.type("Day of coat {position}", day)
}

test "the form says which coat is at fault, and keeps what was entered" with scenarios, test_tabs {
  play(() => {
    admin = open_studio()
    tab = admin.open_tab("/panels")
    tab.click("Add panels")
    tab.type("How many", "2")
    enter_coat(tab, 1, "Linen", "2027-02-01")
    enter_coat(tab, 2, "Chalk ground", "2027-02-25")
    enter_coat(tab, 3, "Chalk ground", "2027-02-26")
    tab.click("Remove coat 1")
    tab.click("Add")
    expect tab.texts(css(".prior-coats li:nth-child(2) .field-error"))
      == ["Coat 2 (Chalk ground): Coat 1 isn't dry until February 27, 2027."]
    expect tab.value("Day of coat 1") == "2027-02-25" and tab.value("Day of coat 2") == "2027-02-26"

    // A refusal can be met by changing another field than the one that it's shown at.
    tab.type("Day of coat 1", "2027-02-24")
    tab.type("In the studio since", "2027-02-25")
    tab.click("Add")
    expect tab.texts(css(".field-error"))
      == ["Coat 1 (Chalk ground): The panel only came to the studio on February 25, 2027."]
    tab.type("In the studio since", "")
    tab.click("Add")
    expect tab.is_visible("Added panels 1 to 2. Write their numbers on the back.")
    expect coat_names(admin, 2) == ["Chalk ground", "Chalk ground"]

    // The next batch starts bare.
    tab.click("Add panels")
    tab.click("Add")
    expect coat_names(admin, 3).is_empty()
  })
}

test "a coat that's only half entered stops the form" with scenarios, test_tabs {
  play(() => {
    admin = open_studio()
    tab = admin.open_tab("/panels")
    tab.click("Add panels")
    (name, day) = each(("Linen", ""), ("Choose a coat", "2027-02-01"), ("Choose a coat", ""))
    enter_coat(tab, 1, name, day)
    tab.click("Add")
    expect tab.count(css(".prior-coat .field-error")) > 0
    expect admin.send(Server.inventory.list(true)).panels.is_empty()
  })
}

test "coats are saved in the order that they're dragged to" with scenarios, test_tabs {
  play(() => {
    admin = open_studio()
    tab = admin.open_tab("/panels")
    tab.click("Add panels")
    enter_coat(tab, 1, "Linen", "2027-02-10")
    enter_coat(tab, 2, "Glue size", "2027-02-01")
    tab.focus(css(".sortable li:first-child button:not(.ghost)"))
    for key in ["space", "arrowdown", "space"] { tab.press(key) }
    tab.click("Add")
    expect coat_names(admin, 1) == ["Glue size", "Linen"]
  })
}

test "a panel can come with 60 coats, and no more" with scenarios, test_tabs {
  set_time_limit(2m)
  play(() => {
    admin = open_studio()
    days = List.filled_by(60, i => "{dates.after(date("2026-12-01"), i)}")
    expect add_coated(admin, days.map(day => ("Glue size", day[..])), count: 50).size == 50
    expect coat_names(admin, 50).size == 60
    expect PriorCoats.of(List.filled(61, PriorCoat { kind_id: "", applied_on: date(days[0]) }))
      is none

    tab = admin.open_tab("/panels")
    tab.click("Add panels")
    for _ in 0..60 { tab.click("Add a coat") }
    expect tab.is_disabled("Add a coat")
  })
}
