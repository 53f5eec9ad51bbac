// Scenes run the real main on a simulated network, disk and clock.
import test_tabs { css }
import server/scenarios
import ./helpers/users { joined, sign_in_by_form }  // `joined` is for stet eval.

// Starts the server and runs a scene. Put any settings that the server needs here, as in "LIMIT=5".
pub fn play(scene: fn()) {
  settings: [Str] = [
    "ADMIN_EMAIL=admin@example.com",
    "ADMIN_PASSWORD=a-password",
    "SMTP={scenarios.mail_relay_address("smtp")}",
    "MAIL_FROM=app@example.com",
    "SITE_URL=https://app.example",
  ]

  scenarios.run(main, settings: settings, scene)
}

test "the server starts with no settings and no data" with scenarios, test_tabs {
  scenarios.run(main, () => { expect test_tabs.open_tab("/").is_visible("Sign in") })
}

test "README.md's example leads from an empty studio to a first coat" with scenarios, test_tabs {
  play(() => {
    tab = test_tabs.open_tab("/")
    sign_in_by_form(tab, "admin", "a-password")
    for control in ["Catalog", "Start with the classic recipes", "Panels", "Add panels", "Add"] {
      tab.click(control)
    }

    for control in ["Finishes", "Order White gesso", "Place order"] { tab.click(control) }
    expect tab.is_visible("White gesso, 18 × 24 cm") and tab.is_visible("Panel 1")
    expect tab.count(css(".timeline li")) == 3

    for control in ["Today", "Record Glue size on panel 1"] { tab.click(control) }
    expect tab.is_visible("Recorded Glue size on panel 1.")
    expect tab.texts(css(".drying a, .drying .badge")) == ["Panel 1", "Dry tomorrow"]

    scenarios.move_clock(24h)
    tab.reload()
    expect tab.texts(css(".batch h3, .batch a")) == ["Chalk ground", "Panel 1"]
  })
}
