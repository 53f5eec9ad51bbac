import calls { Edit, Seen }
import server/access_test { Customer }
import server/scenarios { TestClient, anonymous }
import server/two_worlds
import ./coats
import ./helpers/samples { small }
import ./helpers/studio {
  add_coated, add_panel, change_to, finish_named, kind_named, open_studio, order, seen_panel,
}
import ./helpers/users { invited, joined, signed_in }
import ./kinds { KindDetails }
import ./main { play }
import ./orders
import ./panels { SeenPanel }
import ./people

// This fails if a user can see or change what's another's, or use what's only for staff. It finds
// each export by itself. If the app is meant to share something, list that here.
test "each route keeps users apart" with scenarios {
  set_time_limit(5m)
  access_test.run(play_in_open_studio, set_up_users, [
    :shared("/_calls/account/join"),
    :shared("/_calls/reset/*"),
    :shared("/_calls/sizes/list"),
    :shared("/_calls/finishes/list"),
    :shared("/_calls/quotes/list"),
    :shared("/_calls/open_days/list"),
  ])
}

// The test above lets a `:shared` route send anything. This one plays a scene twice, changing only
// a secret, and fails if any route then sends an outsider something different.
test "only staff can tell what a member's email address is" with scenarios {
  set_time_limit(5m)
  two_worlds.run(play, worlds => {
    (admin, bo) = (open_studio(), joined("bo"))
    try_the_writes(bo, admin)
    _ = worlds.secretly_either(
      owner: admin,
      outsiders: [bo, anonymous()],
      () => admin.post_call(Server.people.invite("Ann", "ann@example.com", :student)),
      () => admin.post_call(Server.people.invite("Ann", "amy@example.com", :student)),
    )
  })
}

test "a student can't tell what another wrote on an order" with scenarios {
  set_time_limit(5m)
  two_worlds.run(play, worlds => {
    (admin, ann, bo) = (open_studio(), joined("ann"), joined("bo"))
    try_the_writes(bo, admin)
    choice = Seen.of(finish_named(ann, "Verdaccio"))
    _ = worlds.secretly_either(
      owner: ann,
      outsiders: [bo, anonymous()],
      () => ann.post_call(Server.orders.place(small, choice, none, "For my exam")),
      () => ann.post_call(Server.orders.place(small, choice, none, "For my aunt")),
    )
  })
}

test "a student can't tell who took a panel" with scenarios {
  set_time_limit(5m)
  two_worlds.run(play, worlds => {
    (admin, ann, bo, cy) = (open_studio(), joined("ann"), joined("bo"), joined("cy"))
    try_the_writes(bo, admin)
    _ = add_panel(admin)
    placing = Server.orders.place(small, Seen.of(finish_named(ann, "Verdaccio")), none, "")
    _ = worlds.secretly_either(
      owner: admin,
      outsiders: [bo, anonymous()],
      () => ann.post_call(placing),
      () => cy.post_call(placing),
    )
  })
}

// Shows `two_worlds` the calls whose arguments it can't make up.
fn try_the_writes(student: TestClient, admin: TestClient) {
  number = add_panel(admin)
  change_to(student, order(student, "White gesso"), "Silverpoint")
  recording = Server.coats.record(seen_panel(admin, number), kind_named(admin, "Glue size"), none)
  expect student.send(recording) fails e and e.kind is :forbidden
  batch = Seen<List<SeenPanel>>.of([copy seen_panel(admin, number).value])
  expect student.send(Server.coats.take_back(batch)) fails e and e.kind is :forbidden
}

// List what a lower role may use after `except`, so that a route that's added later is refused too.
const only_for_assistants = """
  /_calls/* except /_calls/account/* /_calls/reset/* /_calls/sign_out /_calls/session
  /_calls/sizes/list /_calls/finishes/list /_calls/quotes/list /_calls/open_days/list
  /_calls/orders/place /_calls/orders/cancel /_calls/orders/one /_calls/orders/list
  /_calls/orders/change_finish
  """

const only_for_admins = """
  /_calls/people/* except /_calls/people/list /_calls/people/invite /_calls/people/withdraw
  /_calls/people/set_disabled
  """

fn play_in_open_studio(scene: fn()) {
  play(() => {
    _ = open_studio()
    scene()
  })
}

// This is called for each of two users, on one server. If the test can't make an export work, it
// prints a line to add here, and a release waits for that.
fn set_up_users(name: Str) -> Customer {
  (user, signed_out, admin) = (joined(name), joined("old-{name}"), signed_in("admin"))
  expect signed_out.post("/_calls/sign_out", "").status() == 204
  ((clerk, _), (leaver, leaver_id)) =
    (invited("clerk-{name}", :assistant), invited("left-{name}", :assistant))
  id = order(user, "White gesso", needed_by: "2027-04-01", note: "{name}'s note")
  change_to(user, id, "Verdaccio")
  user.send(Server.orders.cancel(order(user, "Silverpoint")))
  _ = order(leaver, "Verdaccio")
  number = add_coated(clerk, [("Red bole", "2027-02-01")])[0]
  batch = Seen<List<SeenPanel>>.of([copy seen_panel(clerk, number).value])
  linen = kind_named(clerk, "Linen")
  _ = clerk.send(Server.coats.take_back(Seen.of(clerk.send(Server.coats.record_all(batch, linen)))))
  details = KindDetails { name: "Linen", drying_days: 2, tone: :linen }
  _ = clerk.send(Server.kinds.update(linen, Edit.of(details, details)))
  Customer {
    people: [user],
    staff: [copy admin, copy clerk],  // They may see every user's data.
    staff_only: [only_for_assistants],
    refused: [(signed_out, "/_calls/account/my_name"), (clerk, only_for_admins)],
    leavers: [(leaver, admin.new_call(Server.people.set_disabled(leaver_id, true)))],
  }
}
