import calls { Edit, Seen }
import test_tabs { css }
import server/scenarios
import ./helpers/studio { finish_named, open_studio }
import ./main { play }

test "an assistant writes a finish, reorders its coats and removes it" with scenarios, test_tabs {
  play(() => {
    tab = open_studio().open_tab("/finishes")
    tab.click("New finish")
    tab.type("Name", "Red ground")
    tab.click("Add finish")
    expect tab.is_visible("A finish takes from 1 to 60 coats.")
    for coat in ["Red bole", "Linen", "Glue size", "Red bole"] { tab.click("Add {coat}") }
    expect tab.is_visible("4 coats, 5 days from bare wood")
    tab.click("Remove coat 2")
    tab.click("Add finish")
    expect tab.texts(css(".finish:last-child .coat-name")) == ["Red bole", "Glue size", "Red bole"]

    tab.click("Edit Red ground")
    tab.focus(css(".sortable li:first-child button:not(.ghost)"))
    for key in ["space", "arrowdown", "space"] { tab.press(key) }
    tab.click("Save")
    expect tab.texts(css(".finish:last-child .coat-name")) == ["Glue size", "Red bole", "Red bole"]

    tab.click("Remove Red ground")
    tab.click("Remove finish")
    expect tab.count(css(".finish")) == 6
  })
}

test "a finish needs a name of its own, and coats from the catalog" with scenarios {
  play(() => {
    admin = open_studio()
    recipe = Recipe.of(finish_named(admin, "Verdaccio").recipe) else panic("it was saved")
    twin = FinishDetails { name: "verdaccio", description: "", recipe }
    expect admin.send(Server.finishes.add(twin)) fails e
      and e.message == "There's already a finish with that name."
    unknown = FinishDetails { name: "Odd", description: "", recipe: ["tar"] }
    expect admin.send(Server.finishes.add(unknown)) fails e
      and e.message == "That coat isn't in the catalog."
  })
}

test "a screen that's out of date can't overwrite or remove a finish" with scenarios {
  play(() => {
    admin = open_studio()
    seen = finish_named(admin, "Verdaccio")
    was = admin.send(Server.finishes.details(seen.id))
    _ = admin.send(Server.finishes.update(seen.id, Edit.of(was, FinishDetails {
      ..was,
      name: "Green",
    })))

    late_edit = Edit.of(was, FinishDetails { ..was, name: "Gray" })
    expect admin.send(Server.finishes.update(seen.id, late_edit)) fails e
      and e.code == "changed_elsewhere"
    expect admin.send(Server.finishes.remove(Seen.of(seen))) fails e
      and e.code == "changed_elsewhere"
    expect finish_named(admin, "Green").id == seen.id
  })
}

test "the tree shows each shared coat once, and each finish at its last" with scenarios, test_tabs {
  play(() => {
    tab = open_studio().open_tab("/finishes")
    tab.resize(1280, 2000)
    expect tab.texts(css(".finish-tree .coat-name, .finish-tree .badge")).join(", ")
      == [
        "Glue size, Chalk ground, Chalk ground, White gesso, Verdaccio tint, Verdaccio",
        "Glue size, Umber tint, Warm imprimatura",
        "Bone ash, Silverpoint",
        "Linen, Chalk ground, Chalk ground, Red bole, Red bole, Gilder's bole",
        "Glue size, Oil ground, Oil primed",
      ].join(", ")
    expect tab.count(css(".finish-tree [aria-level='2']")) == 3
  })
}
