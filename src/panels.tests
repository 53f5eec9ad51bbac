import test_tabs { css }
import server/scenarios { TestClient }
import ./account { joined }
import ./coats { date, is_free, promise, put_coat, small }
import ./finishes { finish_named, open_studio }
import ./inventory
import ./main { play }
import ./orders { order }
import ./quotes

test "new panels are numbered in turn, and can't come from the future" with scenarios, test_tabs {
  play(() => {
    tab = open_studio().open_tab("/panels")
    expect tab.is_visible("There are no panels here.")
    tab.click("Add panels")
    tab.click("Add")
    expect tab.is_visible("Added panel 1. Write its number on the back.")

    tab.click("Add panels")
    tab.click("30 × 40 cm")
    tab.type("How many", "2")
    tab.type("In the studio since", "2027-03-02")
    tab.click("Add")
    expect tab.is_visible("That day hasn't come yet.")
    tab.type("In the studio since", "2027-02-20")
    tab.click("Add")
    expect tab.is_visible("Added panels 2 to 3. Write their numbers on the back.")
    expect tab.texts(css("tbody td:nth-child(2)")) == ["18 × 24 cm", "30 × 40 cm", "30 × 40 cm"]
  })
}

// ## Panels that already have coats

// Each coat is a name and a day. This follows the setup advice: add the panels, and then record.
pub fn add_coated(
  staff: TestClient,
  coats: [(Str, Str)],
  count: BatchSize = 1,
  size: PanelSize = small,
  since: Date? = none,
) -> List<PanelNumber> {
  added_on = if since is none { coats.first().map(it => date(it.1)) } else { since }
  numbers = staff.send(Server.panels.add(size, count, added_on))
  for number in numbers {
    for (name, day) in coats { put_coat(staff, number, name, on: day) }
  }

  numbers
}

test "a waiting order doesn't take a new panel whose coats don't suit it" with scenarios {
  play(() => {
    (admin, ann) = (open_studio(), joined("ann"))
    id = order(ann, "Silverpoint")
    _ = add_coated(admin, [
      ("Glue size", "2027-02-01"),
      ("Glue size", "2027-02-02"),
      ("Oil ground", "2027-02-03"),
    ])

    expect is_free(admin, 1) and admin.send(Server.inventory.one(1)).added_on == date("2027-02-01")
    expect promise(ann, id) == "no panel"
    expect ann.send(Server.quotes.list()).quotes.map(it => (copy it.finish_id, it.ready_on))
      == [(copy finish_named(ann, "Oil primed").id, date("2027-03-01"))]
  })
}
