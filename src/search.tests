// Searching and sorting the assistants' tables.
import test_tabs { BrowserTab, css }
import server/scenarios
import ./account { joined }
import ./main { play }
import ./open_days { weekday_studio }
import ./orders { order }
import ./panels { add_coated }

// What's in this column of each row that the search finds.
fn found(tab: BrowserTab, words: Str, column: Int) -> List<Text> {
  tab.type(css("input[type=search]"), words)
  tab.texts(css("tbody tr:has(a) td:nth-child({column})"))
}

test "a search finds a panel by its name or size, and an order by its days"
    with scenarios, test_tabs {
  play(() => {
    (admin, ann) = (weekday_studio(), joined("ann"))
    all_twelve = add_coated(admin, [], count: 12).map(it => "Panel {it}")
    tab = admin.open_tab("/panels")
    expect found(tab, "Panel 3", 1) == ["Panel 3"]
    for size in ["18x24", "18 x 24"] { expect found(tab, size, 1) == all_twelve }
    tab.click(css("th button", text: "Panel"))
    expect found(tab, "", 1) == all_twelve
    tab.click(css("th button", text: "Panel"))
    expect found(tab, "", 1) == all_twelve.reversed()

    _ = order(ann, "Silverpoint", needed_by: "2027-03-01")
    _ = order(ann, "Verdaccio", needed_by: "2027-03-12")
    tab.click("Orders")
    for word in ["late", "today"] { expect found(tab, word, 2) == ["Silverpoint"] }
    expect found(tab, "Thu, Mar 11", 2) == ["Verdaccio"]

    // By their words, these would come in another order.
    _ = order(ann, "White gesso", needed_by: "2027-03-08")
    tab.reload()
    for heading in ["Ready", "Needed by"] {
      tab.click(css("th button", text: heading))
      expect found(tab, "", 2) == ["Silverpoint", "White gesso", "Verdaccio"]
    }
  })
}
