// When a press on Today is stopped, and when it isn't.
import test_tabs { BrowserTab, css }
import server/scenarios { TestClient, wait }
import ./account { joined }
import ./coats { coat_names, promise }
import ./ledger { OrderId }
import ./main { play }
import ./open_days { weekday_studio }
import ./orders { change_to, order }
import ./panels { add_coated }

const chalked: List<(Str, Str)> = [("Glue size", "2027-02-22"), ("Chalk ground", "2027-02-23")]

// Panel 1 is due its second Chalk ground, for ann's White gesso.
fn chalked_studio() -> (TestClient, TestClient, OrderId) {
  (admin, ann) = (weekday_studio(), joined("ann"))
  _ = add_coated(admin, chalked)
  id = order(ann, "White gesso")
  (admin, ann, id)
}

fn lists(tab: BrowserTab) -> List<Text> { tab.texts(css(".batch h3, .batch a")) }

fn notice(tab: BrowserTab) -> Text { tab.texts(css("#notices")).join(" ") }

// ## A panel that moves to another coat's list

test "Record stops once if the panel has moved to another coat's list" with scenarios, test_tabs {
  is_canceled = each(false, true)
  delay = each(5s, 0s)  // With none, the page hasn't heard yet.
  play(() => {
    (admin, ann, anns) = chalked_studio()
    id = if is_canceled { order(ann, "Silverpoint") } else { copy anns }
    tab = admin.open_tab("/today")
    expect lists(tab) == ["Chalk ground", "Panel 1"]
    if is_canceled {
      ann.send(Server.orders.cancel(anns))
    } else {
      change_to(ann, id, "Silverpoint")
    }

    wait(delay)

    tab.click(css(".batch .primary"))
    expect coat_names(admin, 1).size == 2 and lists(tab) == ["Bone ash", "Panel 1"]
    expect notice(tab).contains("Panel 1 has changed since you saw it, and now needs Bone ash.")
    tab.click(css(".batch .primary"))
    expect coat_names(admin, 1).last() == "Bone ash" and notice(tab) == ""
    expect promise(ann, id) == "panel 1 for 2027-03-02"
  })
}

test "Record isn't stopped by a new finish with the same next coat" with scenarios, test_tabs {
  play(() => {
    (admin, ann, id) = chalked_studio()
    tab = admin.open_tab("/today")
    change_to(ann, id, "Verdaccio")
    wait(5s)
    tab.click("Record Chalk ground on panel 1")
    expect coat_names(admin, 1).size == 3 and promise(ann, id) == "panel 1 for 2027-03-08"
  })
}

test "a Today that's opened after the panel moved isn't stopped" with scenarios, test_tabs {
  play(() => {
    (admin, ann, id) = chalked_studio()
    (first_screen, comes_back) = each(("/plan", false), ("/today", false), ("/today", true))
    tab = admin.open_tab(first_screen)
    tab.click("Calendar")
    change_to(ann, id, "Silverpoint")
    wait(5s)
    if comes_back { tab.back() } else { tab.click("Today") }
    wait(5s)
    tab.click("Record Bone ash on panel 1")
    expect coat_names(admin, 1).last() == "Bone ash"
  })
}
