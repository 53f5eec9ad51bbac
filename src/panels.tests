import test_tabs { css }
import server/scenarios
import ./finishes { open_studio }
import ./main { play }

test "new panels are numbered in turn, and can't come from the future" with scenarios, test_tabs {
  play(() => {
    tab = open_studio().open_tab("/panels")
    expect tab.is_visible("There are no panels here.")
    tab.click("Add panels")
    tab.click("Add")
    expect tab.is_visible("Added panel 1. Write its number on the back.")

    tab.click("Add panels")
    tab.click("30 × 40 cm")
    tab.type("How many", "2")
    tab.type("In the studio since", "2027-03-02")
    tab.click("Add")
    expect tab.is_visible("That day hasn't come yet.")
    tab.type("In the studio since", "2027-02-20")
    tab.click("Add")
    expect tab.is_visible("Added panels 2 to 3. Write their numbers on the back.")
    expect tab.texts(css("tbody td:nth-child(2)")) == ["18 × 24 cm", "30 × 40 cm", "30 × 40 cm"]
  })
}
