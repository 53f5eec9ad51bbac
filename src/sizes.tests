import test_tabs { css }
import server/scenarios
import ./helpers/users { joined, signed_in }
import ./main { play }

test "sizes are listed smallest first, and each only once" with scenarios, test_tabs {
  play(() => {
    tab = signed_in("admin").open_tab("/catalog")
    for (width, height) in [("40", "30"), ("9", "12"), ("30", "40")] {
      tab.type("Width in cm", width)
      tab.type("Height in cm", height)
      tab.click("Add size")
    }

    expect tab.is_visible("30 × 40 cm is already offered.")
    expect tab.texts(css(".size-chips li")) == ["9 × 12 cm", "30 × 40 cm"]
    tab.click("Stop offering 9 × 12 cm")
    expect joined("ann").send(Server.sizes.list()) == [PanelSize(30, 40)]
  })
}
