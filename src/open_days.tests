import tasks
import server/scenarios { TestClient, day, move_clock, power_loss, start }
import ./account { joined }
import ./coats { add_panel, date }
import ./finishes { open_studio }
import ./main { play }
import ./orders { order }
import ./people { invited }
import ./schedule { march }

// This and `close` return the orders that they've made late.
pub fn open_on(staff: TestClient, weekdays: Weekdays) -> List<OrderId> {
  seen = Seen.of(staff.send(Server.open_days.list()).weekdays)
  staff.send(Server.open_days.set_weekdays(seen, weekdays)).map(it => copy it.id)
}

// Has the classic catalog, and is open from Monday to Friday.
pub fn weekday_studio() -> TestClient {
  admin = open_studio()
  _ = open_on(admin, [1, 2, 3, 4, 5])
  admin
}

pub fn close(staff: TestClient, first: Str, last: Str, name: Name = "Holiday") -> List<OrderId> {
  staff.send(Server.open_days.add_closure(name, date(first), date(last))).map(it => copy it.id)
}

pub fn reopen(staff: TestClient, name: Str) {
  listed = staff.send(Server.open_days.list()).closures
  closure = listed.first_where(it => it.name == name) else panic("not listed")
  staff.send(Server.open_days.remove_closure(closure.id))
}

fn closure_names(client: TestClient) -> List<Text> {
  client.send(Server.open_days.list()).closures.map(it => copy it.name)
}

test "a studio starts open every day, and its calendar outlasts a power failure" with scenarios {
  play(() => {
    (admin, ann) = (open_studio(), joined("ann"))
    expect ann.send(Server.open_days.list())
      == OpenDays { weekdays: [1, 2, 3, 4, 5, 6, 7], closures: [], today: date("2027-03-01") }

    _ = open_on(admin, [6, 2])
    _ = close(admin, "2027-03-26", "2027-03-29", name: "Easter")
    power_loss()
    start([])
    expect ann.send(Server.open_days.list()).weekdays == [2, 6] and closure_names(ann) == ["Easter"]
  })
}

test "closures are listed by their first days, until they're removed or have ended" with scenarios {
  play(() => {
    admin = open_studio()
    _ = close(admin, "2027-03-02", "2027-03-02", name: "Feast")
    _ = close(admin, "2027-03-03", "2027-03-09", name: "Trip")
    _ = close(admin, "2027-02-20", "2027-03-05", name: "Repairs")
    move_clock(day)
    expect closure_names(admin) == ["Repairs", "Feast", "Trip"]
    move_clock(day)
    expect closure_names(admin) == ["Repairs", "Trip"]
    reopen(admin, "Repairs")
    expect closure_names(admin) == ["Trip"]
  })
}

test "a bad calendar is refused, and so is a student's change" with scenarios {
  play(() => {
    (admin, ann) = (weekday_studio(), joined("ann"))
    _ = close(admin, "2027-03-01", "2027-03-01", name: "Today")
    _ = close(admin, "2027-03-01", "2029-02-28", name: "Longest")
    was = admin.send(Server.open_days.list())

    for (first, last, why) in [
      ("2027-03-10", "2027-03-09", "The last day can't be before the first."),
      ("2027-02-20", "2027-02-28", "That day has already passed."),
      ("2027-03-01", "2029-03-01", "The last day can't be more than 730 days ahead."),
    ] {
      expect close(admin, first, last) fails e and e.message == why
    }

    expect open_on(ann, [1]) fails e and e.kind is :forbidden
    expect close(ann, "2027-03-02", "2027-03-02") fails e and e.kind is :forbidden
    expect reopen(ann, "Today") fails e and e.kind is :forbidden
    expect admin.send(Server.open_days.list()) == was
  })
}

test "of three closures that are added at once, only one takes the last place" with scenarios {
  set_time_limit(2m)
  play(() => {
    admin = open_studio()
    _ = close(admin, "2027-03-01", "2027-03-01")
    for _ in 0..98 { _ = close(admin, "2027-04-01", "2027-04-01") }
    adding = Server.open_days.add_closure("Last", date("2027-03-20"), date("2027-03-20"))
    simulate(only: [], () => {
      replies = tasks.map([1, 2, 3], _ => admin.post_call(adding))
      expect replies.count(reply => reply.contains("There are already 100 closures.")) == 2
    })

    expect closure_names(admin).size == 100

    // One that has ended doesn't count.
    move_clock(day)
    _ = close(admin, "2027-04-01", "2027-04-01")
    expect closure_names(admin).size == 100
  })
}

test "if two assistants choose weekdays at once, the second is stopped" with scenarios {
  play(() => {
    (admin, (ada, _)) = (weekday_studio(), invited("ada", :assistant))
    seen = Seen.of(admin.send(Server.open_days.list()).weekdays)
    simulate(only: [], () => {
      (first, second) = tasks.all(
        () => admin.post_call(Server.open_days.set_weekdays(seen, [1])),
        () => ada.post_call(Server.open_days.set_weekdays(seen, [2])),
      )
      stopped = "The open weekdays have changed since you saw them."
      expect first.contains(stopped) != second.contains(stopped)
      expect admin.send(Server.open_days.list()).weekdays[..]
        == [if first.contains(stopped) { 2 } else { 1 }]
    })
  })
}

// The days of the order's coats, and then its ready date.
fn dates_of(client: TestClient, id: OrderId) -> List<Date> {
  details = client.send(Server.orders.one(id))
  details.stages.filter_map(it => it.on) + [details.summary.ready_on else panic("it has a panel")]
}

fn lateness(client: TestClient) -> List<Bool> {
  client.send(Server.orders.list(true)).orders.map(it => it.is_late)
}

test "a closure moves dates at once, and names just the orders that it makes late" with scenarios {
  play(() => {
    (admin, ann) = (weekday_studio(), joined("ann"))
    _ = add_panel(admin)
    toned = order(ann, "Verdaccio", needed_by: "2027-03-12")
    waiting = order(ann, "White gesso", needed_by: "2027-03-08")
    expect dates_of(ann, toned) == [1, 2, 4, 8, 11].map(march) and lateness(ann) == [false, false]

    expect close(admin, "2027-03-08", "2027-03-09", name: "First") == [copy toned, waiting]
    expect dates_of(ann, toned) == [1, 2, 4, 10, 15].map(march) and lateness(ann) == [true, true]
    expect close(admin, "2027-03-09", "2027-03-10", name: "Second") == []
    expect dates_of(ann, toned) == [1, 2, 4, 11, 15].map(march)
    reopen(admin, "First")
    expect dates_of(ann, toned) == [1, 2, 4, 8, 11].map(march) and lateness(ann) == [false, false]
  })
}
