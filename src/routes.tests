// What happens when people act at once, or the power fails.
import calls { Seen }
import tasks
import server/scenarios { power_loss, start }
import ./coats
import ./helpers/samples { chalked, finished_gesso, finished_silverpoint, glued, small }
import ./helpers/studio {
  add_coated, add_panel, change_to, coat_names, finish_named, gist, kind_named, open_studio, order,
  put_coat, put_wrong_coat, seen_finish, seen_panel, take_back_coat,
}
import ./helpers/users { invited, joined }
import ./kinds
import ./main { play }
import ./orders

test "of three students who order at once, two get a panel each and one waits" with scenarios {
  play(() => {
    admin = open_studio()
    students = ["ann", "bo", "cy"].map(name => joined(name))
    _ = (add_panel(admin), add_coated(admin, glued))
    placing = Server.orders.place(small, Seen.of(finish_named(admin, "Verdaccio")), none, "")
    simulate(only: [], () => {
      _ = tasks.map(students, student => student.post_call(placing))
    })

    expect admin.send(Server.orders.list(true)).orders.map(it => it.panel)
      == [some(2), some(1), none]
  })
}

test "of three orders that a student sends at once, only one takes their last place"
    with scenarios {
  set_time_limit(2m)
  play(() => {
    (admin, ann) = (open_studio(), joined("ann"))
    placing = Server.orders.place(small, Seen.of(finish_named(admin, "Verdaccio")), none, "")
    for _ in 0..99 { _ = ann.send(placing) }
    simulate(only: [], () => {
      replies = tasks.map([1, 2, 3], _ => ann.post_call(placing))
      expect replies.count(reply => reply.contains("You already have 100 open orders.")) == 2
    })

    expect ann.send(Server.orders.list(true)).orders.size == 100
  })
}

test "if two assistants record a coat at once, it's only saved once" with scenarios {
  play(() => {
    (admin, (ada, _)) = (open_studio(), invited("ada", :assistant))

    // This coat needs no drying, so only the check of what was seen stops the second.
    admin.send(Server.kinds.add(kinds.KindDetails { name: "Wash", drying_days: 0, tone: :gray }))
    recording =
      Server.coats.record(seen_panel(admin, add_panel(admin)), kind_named(admin, "Wash"), none)
    simulate(only: [], () => {
      replies = tasks.map([copy admin, copy ada], staff => staff.post_call(recording))
      expect replies.count(reply => reply.contains("Panel 1 has changed since you saw it.")) == 1
    })

    expect coat_names(admin, 1) == ["Wash"]
  })
}

test "a panel that's canceled as it's handed over goes to just one student" with scenarios {
  play(() => {
    (admin, ann, bo) = (open_studio(), joined("ann"), joined("bo"))
    number = add_coated(admin, finished_silverpoint)[0]
    (anns, bos) = (order(ann, "Silverpoint"), order(bo, "Silverpoint"))
    simulate(only: [], () => {
      _ = tasks.all(
        () => ann.post_call(Server.orders.cancel(anns)),
        () => admin.post_call(Server.orders.hand_over(anns, number)),
      )
    })

    standings = [anns, bos].map(id => admin.send(Server.orders.one(id)).summary.standing)
    expect standings is [:canceled, :ready] | [:collected, :waiting]
  })
}

test "orders, their places in line and wet coats outlast a power failure" with scenarios {
  play(() => {
    (admin, ann) = (open_studio(), joined("ann"))
    number = add_panel(admin)
    (first, second) = (order(ann, "Verdaccio"), order(ann, "Verdaccio"))
    put_coat(admin, number, "Glue size")
    power_loss()
    start([])

    third = order(ann, "Verdaccio")
    expect put_coat(admin, number, "Chalk ground") fails e and e.message.contains("isn't dry")
    ann.send(Server.orders.cancel(first))
    expect gist(ann, second) == "Verdaccio, in_progress, panel 1 for 2027-03-09"
    expect gist(ann, third) == "Verdaccio, waiting"
  })
}

test "a panel that's ordered as its wrong coat is taken back goes to the displaced order"
    with scenarios {
  play(() => {
    (admin, ann, bo) = (open_studio(), joined("ann"), joined("bo"))
    _ = (add_coated(admin, glued), add_panel(admin))
    anns = order(ann, "Verdaccio")
    put_wrong_coat(admin, 1, "Red bole")
    taking_back = Server.coats.take_back(Seen.of([copy seen_panel(admin, 1).value]))
    placing = Server.orders.place(small, Seen.of(finish_named(bo, "Verdaccio")), none, "")
    power_loss()  // The coat still knows whom it displaced.
    start([])
    simulate(only: [], () => {
      _ = tasks.all(() => admin.post_call(taking_back), () => bo.post_call(placing))
    })

    expect gist(ann, anns) == "Verdaccio, in_progress, panel 1 for 2027-03-08"
    expect bo.send(Server.orders.list(true)).orders.map(it => it.panel) == [some(2)]
  })
}

test "if two people change an order's finish at once, one is stopped" with scenarios {
  play(() => {
    (admin, ann) = (open_studio(), joined("ann"))
    id = order(ann, "White gesso")
    changes = ["Verdaccio", "Silverpoint"].map(
      name => Server.orders.change_finish(seen_finish(ann, id), Seen.of(finish_named(ann, name)))
    )
    simulate(only: [], () => {
      (anns, admins) = tasks.all(() => ann.post_call(changes[0]), () => admin.post_call(changes[1]))
      (is_ann_stopped, is_admin_stopped) =
        (anns.contains("has changed"), admins.contains("has changed"))
      expect is_ann_stopped != is_admin_stopped
      expect gist(ann, id)
        == if is_ann_stopped { "Silverpoint, waiting" } else { "Verdaccio, waiting" }
    })
  })
}

test "of a coat and a change of finish that rule each other out, only one is saved" with scenarios {
  play(() => {
    (admin, ann) = (open_studio(), joined("ann"))
    number = add_coated(admin, glued)[0]
    id = order(ann, "White gesso")
    changing =
      Server.orders.change_finish(seen_finish(ann, id), Seen.of(finish_named(ann, "Oil primed")))
    recording =
      Server.coats.record(seen_panel(admin, number), kind_named(admin, "Chalk ground"), none)
    simulate(only: [], () => {
      _ = tasks.all(() => ann.post_call(changing), () => admin.post_call(recording))
    })

    expect (gist(ann, id)[..], coat_names(admin, number).size) is (
      "White gesso, in_progress, panel 1 for 2027-03-05",
      2,
    ) | ("Oil primed, in_progress, panel 1 for 2027-03-12", 1)
  })
}

test "an order that's changed as it's handed over doesn't leave unfinished" with scenarios {
  play(() => {
    (admin, ann) = (open_studio(), joined("ann"))
    number = add_coated(admin, finished_gesso)[0]
    id = order(ann, "White gesso")
    changing =
      Server.orders.change_finish(seen_finish(ann, id), Seen.of(finish_named(ann, "Verdaccio")))
    simulate(only: [], () => {
      _ = tasks.all(
        () => ann.post_call(changing),
        () => admin.post_call(Server.orders.hand_over(id, number)),
      )
    })

    expect gist(ann, id) is "White gesso, collected, panel 1"
      | "Verdaccio, in_progress, panel 1 for 2027-03-04"
  })
}

test "a displaced order chooses again for its new finish, which outlasts a power failure"
    with scenarios {
  play(() => {
    (admin, ann) = (open_studio(), joined("ann"))
    _ = (add_coated(admin, chalked), add_panel(admin))
    id = order(ann, "Verdaccio")
    put_wrong_coat(admin, 1, "Red bole")
    (finish, expected) =
      each(("Silverpoint", "panel 1 for 2027-03-02"), ("Oil primed", "panel 2 for 2027-03-13"))
    change_to(ann, id, finish)
    power_loss()
    start([])
    take_back_coat(admin, 1)
    expect gist(ann, id) == "{finish}, in_progress, {expected}"
  })
}
