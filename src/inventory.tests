import test_tabs { css }
import server/scenarios
import ./account { joined }
import ./coats { add_panel, put_coat, seen_panel }
import ./finishes { open_studio }
import ./main { play }
import ./orders { order, stock_panel }

test "the table says what's on each panel, and whom it's for" with scenarios, test_tabs {
  play(() => {
    (admin, ann) = (open_studio(), joined("ann"))
    _ = stock_panel(admin, ["Glue size", "Chalk ground"])
    put_coat(admin, stock_panel(admin, ["Glue size"]), "Linen")
    admin.send(Server.panels.discard(seen_panel(admin, add_panel(admin))))
    _ = order(ann, "Verdaccio")

    tab = admin.open_tab("/panels")
    expect tab.texts(css("tbody td")) == [
      "Panel 1", "18 × 24 cm", "", "Chalk ground", "Reserved", "Verdaccio for ann",
      "Panel 2", "18 × 24 cm", "", "Linen, dry Wed, Mar 3", "Free", "",
    ]
    tab.click("Gone")
    expect tab.texts(css("tbody td")) == ["Panel 3", "18 × 24 cm", "", "Bare wood", "Discarded", ""]
  })
}
