import server/scenarios { TestClient }
import ./helpers/samples { date, glued, march }
import ./helpers/studio {
  add_coated, add_panel, close, gist, open_on, order, put_wrong_coat, take_back_coat,
  weekday_studio,
}
import ./helpers/users { joined }
import ./inventory
import ./main { play }
import ./quotes

// In the catalog's order: White gesso, Verdaccio, Warm imprimatura, Silverpoint, Gilder's bole and
// Oil primed.
fn quoted(client: TestClient) -> List<Date> {
  client.send(Server.quotes.list()).quotes.map(it => it.ready_on)
}

test "quotes count only the open days for work, and every day for drying" with scenarios {
  play(() => {
    admin = weekday_studio()
    _ = add_panel(admin)
    expect quoted(admin) == [8, 11, 15, 5, 12, 15].map(march)
    expect admin.send(Server.inventory.one(1)).prospects.map(it => it.ready_on) == quoted(admin)
    _ = open_on(admin, [1, 2, 3, 4, 5, 6, 7])
    expect quoted(admin) == [6, 9, 11, 5, 10, 13].map(march)
  })
}

test "a weekend can make two panels tie, and opening it moves no order" with scenarios {
  play(() => {
    (admin, ann) = (weekday_studio(), joined("ann"))
    for day in ["2027-02-25", "2027-02-24"] {
      _ = add_coated(admin, [
        ("Glue size", "2027-02-22"),
        ("Glue size", "2027-02-23"),
        ("Oil ground", day),
      ])
    }

    id = order(ann, "Oil primed")
    expect gist(ann, id) == "Oil primed, in_progress, panel 1 for 2027-03-08"
    _ = open_on(admin, [1, 2, 3, 4, 5, 6, 7])
    expect gist(ann, id) == "Oil primed, in_progress, panel 1 for 2027-03-07"
      and quoted(ann) == [march(6)]
  })
}

test "after a take-back, an order only moves for an earlier open day" with scenarios {
  is_closed = each(true, false)
  play(() => {
    (admin, ann) = (weekday_studio(), joined("ann"))
    if is_closed { _ = close(admin, "2027-03-05", "2027-03-05") }
    _ = (add_coated(admin, glued), add_panel(admin))
    id = order(ann, "White gesso")
    expect gist(ann, id)
      == "White gesso, in_progress, panel 1 for {march(if is_closed { 8 } else { 5 })}"
    put_wrong_coat(admin, 1, "Linen")
    take_back_coat(admin, 1)
    kept = if is_closed { "panel 2 for 2027-03-08" } else { "panel 1 for 2027-03-05" }
    expect gist(ann, id) == "White gesso, in_progress, {kept}"
  })
}

test "a quote waits out the longest closure" with scenarios {
  play(() => {
    admin = weekday_studio()
    _ = add_panel(admin)
    _ = close(admin, "2027-03-01", "2029-02-28")
    expect quoted(admin)[3] == date("2029-03-06")
  })
}
