import calls { Edit }
import test_tabs { css }
import server/scenarios
import ./helpers/studio { open_studio }
import ./helpers/users { signed_in }
import ./main { play }

test "an assistant adds a coat, and then changes its drying days" with scenarios, test_tabs {
  play(() => {
    admin = signed_in("admin")
    tab = admin.open_tab("/catalog")
    tab.click("New coat")
    tab.type("Name", "Glue")
    tab.type("Drying days", "-1")
    tab.click("Add coat")
    expect tab.is_visible("Enter a whole number from 0 to 365.")
    tab.type("Drying days", "1")
    tab.click("Amber")
    tab.click("Add coat")
    expect tab.texts(css("tbody td")) == ["Glue", "1", ""]

    tab.click("Edit Glue")
    tab.type("Drying days", "3")
    tab.click("Save")
    expect tab.texts(css("tbody td")) == ["Glue", "3", ""]
    expect admin.send(Server.kinds.list()).map(kind => kind.tone) == [:amber]
  })
}

test "two coats can't have the same name, however it's typed" with scenarios {
  play(() => {
    admin = signed_in("admin")
    glue = KindDetails { name: "Glue", drying_days: 1, tone: :amber }
    (chalk, same) = (KindDetails { ..glue, name: "Chalk" }, KindDetails { ..glue, name: " GLUE " })
    admin.send(Server.kinds.add(glue))
    admin.send(Server.kinds.add(chalk))
    chalk_id = copy admin.send(Server.kinds.list())[1].id

    refusal = "There's already a coat with that name."
    expect admin.send(Server.kinds.add(same)) fails e and e.message == refusal
    expect admin.send(Server.kinds.update(chalk_id, Edit.of(chalk, same))) fails e
      and e.message == refusal
  })
}

test "a second space doesn't make a new name" with scenarios {
  play(() => {
    twin = KindDetails { name: "Glue  size", drying_days: 1, tone: :amber }
    expect open_studio().send(Server.kinds.add(twin)) fails e
      and e.message == "There's already a coat with that name."
  })
}
