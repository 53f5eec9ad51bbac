// Searching and sorting the assistants' tables.
import test_tabs { BrowserTab, css }
import server/scenarios { day, move_clock }
import ../share/panel_size { PanelSize }
import ./helpers/samples { finished_gesso }
import ./helpers/studio { add_coated, add_panel, order, put_coat, seen_panel, weekday_studio }
import ./helpers/users { joined }
import ./main { play }
import ./orders
import ./panels

// What's in this column of each row that the search finds.
fn found(tab: BrowserTab, words: Str, column: Int) -> List<Text> {
  tab.type(css("input[type=search]"), words)
  tab.texts(css("tbody tr:has(a) td:nth-child({column})"))
}

test "a search finds a panel by its name or size, and an order by its days"
    with scenarios, test_tabs {
  play(() => {
    (admin, ann) = (weekday_studio(), joined("ann"))
    all_twelve = add_coated(admin, [], count: 12).map(it => "Panel {it}")
    tab = admin.open_tab("/panels")
    expect found(tab, "Panel 3", 1) == ["Panel 3"]
    for size in ["18x24", "18 x 24"] { expect found(tab, size, 1) == all_twelve }
    tab.click(css("th button", text: "Panel"))
    expect found(tab, "", 1) == all_twelve
    tab.click(css("th button", text: "Panel"))
    expect found(tab, "", 1) == all_twelve.reversed()

    _ = order(ann, "Silverpoint", needed_by: "2027-03-01")
    _ = order(ann, "Verdaccio", needed_by: "2027-03-12")
    tab.click("Orders")
    for word in ["late", "today"] { expect found(tab, word, 2) == ["Silverpoint"] }
    expect found(tab, "Thu, Mar 11", 2) == ["Verdaccio"]
    expect found(tab, "Panel 2", 2).has("Verdaccio")

    // By their words, these would come in another order.
    _ = order(ann, "White gesso", needed_by: "2027-03-08")
    tab.reload()
    for heading in ["Ready", "Needed by"] {
      tab.click(css("th button", text: heading))
      expect found(tab, "", 2) == ["Silverpoint", "White gesso", "Verdaccio"]
    }
  })
}

// A row is only found if it has every word, so its whole text tries them all.
test "each row of either table, on either tab, is found by the words that it shows"
    with scenarios, test_tabs {
  set_time_limit(2m)
  play(() => {
    (admin, ann) = (weekday_studio(), joined("ann"))
    _ = add_coated(admin, finished_gesso, count: 2)
    admin.send(Server.orders.hand_over(order(ann, "White gesso", needed_by: "2027-03-01"), 1))
    admin.send(Server.panels.discard(seen_panel(admin, add_panel(admin))))
    _ = (order(ann, "White gesso", needed_by: "2027-03-03"), add_panel(admin))
    _ = order(ann, "Oil primed", needed_by: "2027-03-01")
    _ = order(ann, "Verdaccio", needed_by: "2028-01-10")
    move_clock(day)
    ann.send(Server.orders.cancel(order(ann, "Silverpoint", needed_by: "2027-03-20")))
    put_coat(admin, 4, "Glue size")
    _ = add_panel(admin, PanelSize(30, 40))

    tab = admin.open_tab("/today")
    for (address, row_count) in [
      ("/panels", 3), ("/panels?gone=true", 2), ("/orders", 3), ("/orders?past=true", 2),
    ] {
      tab.visit(address)
      rows = tab.texts(css("tbody tr"))
      expect rows.size == row_count
      for row in rows {
        for times in [" × ", "×", " x ", "x", "X"] {
          tab.type(css("input[type=search]"), row.replace(" × ", times))
          expect tab.texts(css("tbody tr")).has(row)
        }
      }
    }
  })
}
