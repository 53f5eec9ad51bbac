import tasks
import test_tabs { BrowserTab, css }
import server/scenarios { TestClient, day, move_clock, power_loss, start, wait }
import ./helpers/samples { date, finished_gesso, march }
import ./helpers/studio {
  add_coated, add_panel, close, gist, open_on, open_studio, order, reopen, weekday_studio,
}
import ./helpers/users { invited, joined }
import ./main { play }
import ./orders

fn closure_names(client: TestClient) -> List<Text> {
  client.send(Server.open_days.list()).closures.map(it => copy it.name)
}

test "a studio starts open every day, and its calendar outlasts a power failure" with scenarios {
  play(() => {
    (admin, ann) = (open_studio(), joined("ann"))
    expect ann.send(Server.open_days.list())
      == OpenDays { weekdays: [1, 2, 3, 4, 5, 6, 7], closures: [], today: date("2027-03-01") }

    _ = open_on(admin, [6, 2])
    _ = close(admin, "2027-03-26", "2027-03-29", name: "Easter")
    power_loss()
    start([])
    expect ann.send(Server.open_days.list()).weekdays == [2, 6] and closure_names(ann) == ["Easter"]
  })
}

test "closures are listed by their first days, until they're removed or have ended" with scenarios {
  play(() => {
    admin = open_studio()
    _ = close(admin, "2027-03-02", "2027-03-02", name: "Feast")
    _ = close(admin, "2027-03-03", "2027-03-09", name: "Trip")
    _ = close(admin, "2027-02-20", "2027-03-05", name: "Repairs")
    move_clock(day)
    expect closure_names(admin) == ["Repairs", "Feast", "Trip"]
    move_clock(day)
    expect closure_names(admin) == ["Repairs", "Trip"]
    reopen(admin, "Repairs")
    expect closure_names(admin) == ["Trip"]
  })
}

test "a bad calendar is refused, and so is a student's change" with scenarios {
  play(() => {
    (admin, ann) = (weekday_studio(), joined("ann"))
    _ = close(admin, "2027-03-01", "2027-03-01", name: "Today")
    _ = close(admin, "2027-03-01", "2029-02-28", name: "Longest")
    was = admin.send(Server.open_days.list())

    for (first, last, why) in [
      ("2027-03-10", "2027-03-09", "The last day can't be before the first."),
      ("2027-02-20", "2027-02-28", "That day has already passed."),
      ("2027-03-01", "2029-03-01", "The last day can't be more than 730 days ahead."),
    ] {
      expect close(admin, first, last) fails e and e.message == why
    }

    expect open_on(ann, [1]) fails e and e.kind is :forbidden
    expect close(ann, "2027-03-02", "2027-03-02") fails e and e.kind is :forbidden
    expect reopen(ann, "Today") fails e and e.kind is :forbidden
    expect admin.send(Server.open_days.list()) == was
  })
}

test "of three closures that are added at once, only one takes the last place" with scenarios {
  set_time_limit(2m)
  play(() => {
    admin = open_studio()
    _ = close(admin, "2027-03-01", "2027-03-01")
    for _ in 0..98 { _ = close(admin, "2027-04-01", "2027-04-01") }
    adding = Server.open_days.add_closure("Last", date("2027-03-20"), date("2027-03-20"))
    simulate(only: [], () => {
      replies = tasks.map([1, 2, 3], _ => admin.post_call(adding))
      expect replies.count(reply => reply.contains("There are already 100 closures.")) == 2
    })

    expect closure_names(admin).size == 100

    // One that has ended doesn't count.
    move_clock(day)
    _ = close(admin, "2027-04-01", "2027-04-01")
    expect closure_names(admin).size == 100
  })
}

test "if two assistants choose weekdays at once, the second is stopped" with scenarios {
  play(() => {
    (admin, (ada, _)) = (weekday_studio(), invited("ada", :assistant))
    seen = Seen.of(admin.send(Server.open_days.list()).weekdays)
    simulate(only: [], () => {
      (first, second) = tasks.all(
        () => admin.post_call(Server.open_days.set_weekdays(seen, [1])),
        () => ada.post_call(Server.open_days.set_weekdays(seen, [2])),
      )
      stopped = "The open weekdays have changed since you saw them."
      expect first.contains(stopped) != second.contains(stopped)
      expect admin.send(Server.open_days.list()).weekdays[..]
        == [if first.contains(stopped) { 2 } else { 1 }]
    })
  })
}

// The days of the order's coats, and then its ready date.
fn dates_of(client: TestClient, id: OrderId) -> List<Date> {
  details = client.send(Server.orders.one(id))
  details.stages.filter_map(it => it.on) + [details.summary.ready_on else panic("it has a panel")]
}

fn lateness(client: TestClient) -> List<Bool> {
  client.send(Server.orders.list(true)).orders.map(it => it.is_late)
}

test "a closure moves dates at once, and names just the orders that it makes late" with scenarios {
  play(() => {
    (admin, ann) = (weekday_studio(), joined("ann"))
    _ = add_panel(admin)
    toned = order(ann, "Verdaccio", needed_by: "2027-03-12")
    waiting = order(ann, "White gesso", needed_by: "2027-03-08")
    expect dates_of(ann, toned) == [1, 2, 4, 8, 11].map(march) and lateness(ann) == [false, false]

    expect close(admin, "2027-03-08", "2027-03-09", name: "First") == [copy toned, waiting]
    expect dates_of(ann, toned) == [1, 2, 4, 10, 15].map(march) and lateness(ann) == [true, true]
    expect close(admin, "2027-03-09", "2027-03-10", name: "Second") == []
    expect dates_of(ann, toned) == [1, 2, 4, 11, 15].map(march)
    reopen(admin, "First")
    expect dates_of(ann, toned) == [1, 2, 4, 8, 11].map(march) and lateness(ann) == [false, false]
  })
}

test "a Ready order is late while the studio is closed until after it's needed" with scenarios {
  days_later = each(0, 4, 5)
  play(() => {
    (admin, ann) = (weekday_studio(), joined("ann"))
    _ = add_coated(admin, finished_gesso)
    id = order(ann, "White gesso", needed_by: "2027-03-05")
    expect close(admin, "2027-03-01", "2027-03-04") == []
    expect gist(ann, id) == "White gesso, ready, panel 1 for 2027-03-05"
    expect close(admin, "2027-03-05", "2027-03-21") == [copy id]

    move_clock(day * days_later)
    expect gist(ann, id)
      == "White gesso, ready, panel 1 for 2027-03-22{if days_later < 5 { ", late" } else { "" }}"
    admin.send(Server.orders.hand_over(id, 1))
    expect gist(ann, id) == "White gesso, collected, panel 1"
  })
}

test "on a Saturday, a Ready order is late just if it's needed that weekend" with scenarios {
  play(() => {
    (admin, ann) = (weekday_studio(), joined("ann"))
    _ = add_coated(admin, finished_gesso, count: 4)
    for needed_by in 5..=8 {
      _ = order(ann, "White gesso", needed_by: "2027-03-0{needed_by}")
    }

    move_clock(day * 5)
    expect lateness(ann) == [false, true, true, false]
  })
}

fn enter_closure(tab: BrowserTab, name: Str, first: Str, last: Str) {
  tab.type("Name, which students can see", name)
  tab.type("First day", first)
  tab.type("Last day", last)
  tab.click("Add closure")
}

test "an assistant changes the calendar, and is told who's late, and a student reads it"
    with scenarios, test_tabs {
  play(() => {
    (admin, ann) = (open_studio(), joined("ann"))
    _ = add_panel(admin)
    _ = order(ann, "Verdaccio", needed_by: "2027-03-12")
    _ = order(ann, "White gesso", needed_by: "2027-03-06")
    (tab, student) = (admin.open_tab("/calendar"), ann.open_tab("/calendar"))
    expect student.is_visible("The studio is open every day.")
    expect student.is_visible("No closures are coming up.")

    for control in ["Saturday", "Sunday", "Save weekdays"] { tab.click(control) }
    expect tab.texts(css("#made-late strong, #made-late li"))
      == ["That change has made 1 order late.", "White gesso for ann, 18 × 24 cm"]
    enter_closure(tab, "Feast", "2027-12-08", "2027-12-08")
    expect tab.count(css("#made-late")) == 0 and tab.value("First day") == ""
    enter_closure(tab, "Trip", "2027-03-08", "2027-03-09")
    expect tab.texts(css("#made-late a")) == ["Verdaccio for ann"]

    wait(5s)
    expect student.is_visible(
      "The studio is open on Monday, Tuesday, Wednesday, Thursday, and Friday."
    )
    expect student.texts(css(".closures span, .closures small"))
      == ["Trip", "Mon, Mar 8 to Tue, Mar 9", "Feast", "Dec 8, 2027"]
    expect student.count(css("main button, main input")) == 0

    for control in ["Remove Trip", "Remove closure"] { tab.click(control) }
    expect closure_names(ann) == ["Feast"] and tab.count(css("#made-late")) == 0
  })
}

test "each screen shows that a Ready order is late" with scenarios, test_tabs {
  play(() => {
    (admin, ann) = (weekday_studio(), joined("ann"))
    _ = add_coated(admin, finished_gesso)
    id = order(ann, "White gesso", needed_by: "2027-03-05")
    tab = admin.open_tab("/calendar")
    enter_closure(tab, "Trip", "2027-03-01", "2027-03-07")
    expect tab.texts(css("#made-late a")) == ["White gesso for ann"]

    running_late = "Running late: needed by Fri, Mar 5"
    tab.click("Today")
    expect tab.texts(css(".ready .danger, .ready button")) == [running_late, "Hand over"]
    tab.click("Plan")
    expect tab.texts(css(".planned-ready li")) == ["White gesso for ann · Panel 1 (late)"]
    tab.click("Orders")
    expect tab.texts(css("tbody :is(.badge, .danger)")) == ["Ready", "Fri, Mar 5 (late)"]
    for address in ["/orders", "/orders/{id}"] {
      student = ann.open_tab(address)
      expect student.is_visible(running_late) and student.is_visible("Can be collected Mon, Mar 8")
    }
  })
}

test "the calendar needs an open weekday, and a closure needs a name" with scenarios, test_tabs {
  play(() => {
    admin = open_studio()
    _ = open_on(admin, [2])
    was = admin.send(Server.open_days.list())
    tab = admin.open_tab("/calendar")
    for control in ["Tuesday", "Save weekdays"] { tab.click(control) }
    expect tab.is_visible("Choose at least one day.")
    for name in [" ", "x".repeat(61)] {
      enter_closure(tab, name, "2027-03-10", "2027-03-10")
      expect tab.is_visible("Enter a name of up to 60 characters.")
    }

    enter_closure(tab, "Trip", "2027-03-10", "2027-03-09")
    expect tab.is_visible("The last day can't be before the first.")

    // The server refuses them too.
    for (call, body) in [
      ("set_weekdays", `{"seen":[2],"weekdays":[]}`),
      ("set_weekdays", `{"seen":[2],"weekdays":[8]}`),
      ("add_closure", `{"name":" ","first":"2027-03-10","last":"2027-03-10"}`),
    ] {
      expect admin.post("/_calls/open_days/{call}", body).status() == 400
    }

    expect admin.send(Server.open_days.list()) == was
    expect admin.post("/_calls/open_days/set_weekdays", `{"seen":[2],"weekdays":[7]}`).status()
      == 200
  })
}

test "saving the weekdays stops once if someone else has changed them" with scenarios, test_tabs {
  play(() => {
    (admin, (ada, _)) = (open_studio(), invited("ada", :assistant))
    tab = admin.open_tab("/calendar")
    tab.click("Sunday")
    _ = open_on(ada, [2, 3, 4, 5, 6, 7])
    wait(5s)
    expect not tab.is_checked("Monday") and tab.is_checked("Sunday")

    tab.click("Sunday")
    for saved in [[2, 3, 4, 5, 6, 7][..], [2, 3, 4, 5, 6][..]] {
      tab.click("Save weekdays")
      expect admin.send(Server.open_days.list()).weekdays.map(it => Int(it)) == saved
    }
  })
}
