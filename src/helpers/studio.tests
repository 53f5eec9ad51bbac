// Setting up a studio in a scene, working in it, and reading back what has happened.
import calls { Edit, Seen }
import time { Date }
import server/scenarios { TestClient, wait }
import ../../share/panel_size { PanelSize }
import ../classics
import ../coats
import ../finishes { FinishChoice, FinishDetails }
import ../inventory
import ../kinds
import ../ledger { Note, OrderId }
import ../open_days
import ../orders { OrderedFinish }
import ../panels { BatchSize, PriorCoat, SeenPanel }
import ../recipes { KindId, Name }
import ../schedule { Weekdays }
import ../sizes
import ../stock { PanelNumber }
import ./samples { date, medium, small }
import ./users { joined, signed_in }

// ## Studios to start from

// Returns the admin of a studio that has the classic recipes.
pub fn open_studio() -> TestClient {
  admin = signed_in("admin")
  admin.send(Server.classics.load())
  admin
}

// Has the classic catalog, and is open from Monday to Friday.
pub fn weekday_studio() -> TestClient {
  admin = open_studio()
  _ = open_on(admin, [1, 2, 3, 4, 5])
  admin
}

// Panels 1 to 4 are bare, and go to these orders in turn.
pub fn studio_with_dates() -> TestClient {
  (admin, ann) = (weekday_studio(), joined("ann"))
  for _ in 0..4 { _ = add_panel(admin) }
  _ = order(ann, "Silverpoint")
  _ = order(ann, "Silverpoint", needed_by: "2027-03-14")
  _ = order(ann, "Verdaccio", needed_by: "2027-03-11")
  _ = order(ann, "White gesso", needed_by: "2027-03-06")
  admin
}

// ## The catalog

pub fn kind_named(staff: TestClient, name: Str) -> KindId {
  all_kinds = staff.send(Server.kinds.list())
  copy (all_kinds.first_where(kind => kind.name == name) else panic("not listed")).id
}

pub fn finish_named(client: TestClient, name: Str) -> FinishChoice {
  all_finishes = client.send(Server.finishes.list())
  copy (all_finishes.first_where(it => it.choice.name == name) else panic("not listed")).choice
}

pub fn edit_finish(staff: TestClient, name: Str, make_edit: fn(edit FinishDetails)) {
  id = finish_named(staff, name).id
  was = staff.send(Server.finishes.details(id))
  var now = copy was
  make_edit(edit now)
  _ = staff.send(Server.finishes.update(id, Edit.of(was, now)))
}

// Adds a size that would come first or last, or removes one that's offered. The test is run for
// each.
pub fn change_the_sizes(admin: TestClient) {
  size = each(PanelSize(9, 12), PanelSize(90, 120), small, medium)
  if admin.send(Server.sizes.list()).has(size) {
    admin.send(Server.sizes.remove(size))
  } else {
    admin.send(Server.sizes.add(size.short, size.long))
  }

  wait(3s)
}

// ## The calendar

// This and `close` return the orders that they've made late.
pub fn open_on(staff: TestClient, weekdays: Weekdays) -> List<OrderId> {
  seen = Seen.of(staff.send(Server.open_days.list()).weekdays)
  staff.send(Server.open_days.set_weekdays(seen, weekdays)).map(it => copy it.id)
}

pub fn close(staff: TestClient, first: Str, last: Str, name: Name = "Holiday") -> List<OrderId> {
  staff.send(Server.open_days.add_closure(name, date(first), date(last))).map(it => copy it.id)
}

pub fn reopen(staff: TestClient, name: Str) {
  listed = staff.send(Server.open_days.list()).closures
  closure = listed.first_where(it => it.name == name) else panic("not listed")
  staff.send(Server.open_days.remove_closure(closure.id))
}

// ## Panels and coats

// It's bare, and has been in the studio for a month.
pub fn add_panel(staff: TestClient, size: PanelSize = small) -> Int {
  staff.send(Server.panels.add(size, 1, date("2027-02-01")))[0]
}

// Each coat is a name and a day.
pub fn add_coated(
  staff: TestClient,
  history: [(Str, Str)],
  count: BatchSize = 1,
  size: PanelSize = small,
  since: Date? = none,
) -> List<PanelNumber> {
  prior = history.map(((name, day)) => PriorCoat {
    kind_id: kind_named(staff, name),
    applied_on: date(day),
  })

  staff.send(Server.panels.add(size, count, since, prior))
}

pub fn seen_panel(staff: TestClient, number: Int) -> Seen<SeenPanel> {
  Seen.of(staff.send(Server.inventory.one(number)).summary.seen)
}

pub fn put_coat(staff: TestClient, number: Int, name: Str, on: Str? = none) {
  kind_id = kind_named(staff, name)
  staff.send(Server.coats.record(seen_panel(staff, number), kind_id, on.map(date)))
}

// Records a coat that the panel's order doesn't call for, and confirms it.
pub fn put_wrong_coat(staff: TestClient, number: Int, name: Str) {
  staff.send(Server.coats.record(seen_panel(staff, number), kind_named(staff, name), none, true))
}

pub fn take_back_coat(staff: TestClient, number: Int) {
  _ = staff.send(Server.coats.take_back(Seen<List<SeenPanel>>.of([
    copy seen_panel(staff, number).value,
  ])))
}

pub fn coat_names(staff: TestClient, number: Int) -> List<Text> {
  stages = staff.send(Server.inventory.one(number)).stages
  stages.filter(stage => stage.state is not :to_come).map(stage => Text(stage.kind.name))
}

pub fn is_free(staff: TestClient, number: Int) -> Bool {
  staff.send(Server.inventory.one(number)).summary.use is :free
}

// ## Orders

pub fn order(
  student: TestClient,
  finish: Str,
  size: PanelSize = small,
  needed_by: Str? = none,
  note: Note = "",
) -> OrderId {
  choice = Seen.of(finish_named(student, finish))
  student.send(Server.orders.place(size, choice, needed_by.map(date), note))
}

pub fn seen_finish(client: TestClient, id: OrderId) -> Seen<OrderedFinish> {
  Seen.of(client.send(Server.orders.one(id)).finish)
}

pub fn change_to(client: TestClient, id: OrderId, finish: Str) {
  choice = Seen.of(finish_named(client, finish))
  client.send(Server.orders.change_finish(seen_finish(client, id), choice))
}

// The order's finish and standing, with any panel and ready date.
pub fn gist(client: TestClient, id: OrderId) -> Text {
  summary = client.send(Server.orders.one(id)).summary
  var parts: List<Text> = [copy summary.finish_name, Text(summary.standing.name)]
  if summary.panel is some(number) {
    parts.push("panel {number}{summary.ready_on.map(it => " for {it}") else ""}")
  }

  if summary.is_late { parts.push("late") }
  parts.join(", ")
}
