import test_tabs { css }
import server/scenarios
import ./helpers/users { joined, signed_in }
import ./main { play }

test "a new studio starts from the classic recipes, but only once" with scenarios, test_tabs {
  play(() => {
    (admin, student) = (signed_in("admin"), joined("ann").open_tab("/finishes"))
    expect student.is_visible("The studio hasn't added any finishes yet.")
    admin.open_tab("/catalog").click("Start with the classic recipes")
    expect admin.send(Server.classics.load()) fails e
      and e.message == "The catalog has already been started."

    student.reload()
    expect student.texts(css(".finish:first-child footer > *")) == ["Order"]
    expect student.texts(css(".finish .total")) == [
      "3 coats, 5 days from bare wood",
      "4 coats, 8 days from bare wood",
      "5 coats, 10 days from bare wood",
      "3 coats, 4 days from bare wood",
      "6 coats, 9 days from bare wood",
      "3 coats, 12 days from bare wood",
    ]
    expect student.texts(css(".finish:nth-child(2) .coat-name"))
      == ["Glue size", "Chalk ground", "Chalk ground", "Verdaccio tint"]
  })
}
