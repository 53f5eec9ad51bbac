import test_tabs { BrowserTab, css }
import server/scenarios
import ./finishes { FinishDetails }
import ./helpers/samples { finished_silverpoint }
import ./helpers/studio {
  add_coated, add_panel, close, kind_named, order, studio_with_dates, weekday_studio,
}
import ./helpers/users { joined }
import ./kinds { KindDetails }
import ./main { play }

// What each day shows, with a bar between its lines.
fn days_on(tab: BrowserTab) -> List<Text> {
  List.filled_by(tab.count(css(".plan-day")), i => {
    tab.texts(css(".plan-day:nth-child({i + 1}) :is(h2, h3, p, ul > li)")).join(" | ")
  })
}

fn panels(numbers: [Int]) -> Text { numbers.map(it => "Panel {it} · 18 × 24 cm").join(" | ") }

test "the plan has each open day's coats and ready orders for two weeks" with scenarios, test_tabs {
  play(() => {
    tab = studio_with_dates().open_tab("/today")
    tab.click("Plan")
    expect days_on(tab) == [
      "Mon, Mar 1 Today | Glue size 4 coats | {panels([1, 2, 3, 4])}",
      "Tue, Mar 2 | Chalk ground 4 coats | {panels([1, 2, 3, 4])}",
      "Wed, Mar 3 | Nothing planned",
      "Thu, Mar 4 | Bone ash 2 coats | {panels([1, 2])} | Chalk ground 2 coats | {panels([3, 4])}",
      "Fri, Mar 5 | Ready 2 orders | Silverpoint for ann · Panel 1 | Silverpoint for ann · Panel 2",
      "Sat, Mar 6 | Closed",
      "Sun, Mar 7 | Closed",
      "Mon, Mar 8 | Verdaccio tint 1 coat | {panels([3])} | Ready 1 order | White gesso for ann · Panel 4 (late)",
      "Tue, Mar 9 | Nothing planned",
      "Wed, Mar 10 | Nothing planned",
      "Thu, Mar 11 | Ready 1 order | Verdaccio for ann · Panel 3",
      "Fri, Mar 12 | Nothing planned",
      "Sat, Mar 13 | Closed",
      "Sun, Mar 14 | Closed",
    ]
    expect tab.count(css("main button, main input")) == 0
  })
}

test "the plan names closures, and lists a panel for each of its coats in a day"
    with scenarios, test_tabs {
  play(() => {
    (admin, ann) = (weekday_studio(), joined("ann"))
    admin.send(Server.kinds.add(KindDetails { name: "Wash", drying_days: 0, tone: :gray }))
    (wash, glue) = (kind_named(admin, "Wash"), kind_named(admin, "Glue size"))
    washed = FinishDetails { name: "Washed", description: "", recipe: [copy wash, wash, glue] }
    admin.send(Server.finishes.add(washed))
    _ = close(admin, "2027-02-26", "2027-03-02", name: "Repairs")
    _ = close(admin, "2027-03-02", "2027-03-02", name: "Feast")

    // Panel 2 is already finished, panel 3 stays free, and the last order waits.
    _ = (add_panel(admin), add_coated(admin, finished_silverpoint))
    _ = add_coated(admin, [("Linen", "2027-02-01")])
    for finish in ["Washed", "Silverpoint", "Verdaccio"] { _ = order(ann, finish) }
    expect days_on(admin.open_tab("/plan")).filter(it => not it.ends_with("Nothing planned"))[..5]
      == [
        "Mon, Mar 1 Today | Closed: Repairs",
        "Tue, Mar 2 | Closed: Repairs and Feast",
        "Wed, Mar 3 | Wash 2 coats | {panels([1, 1])} | Glue size 1 coat | {panels([1])} | Ready 1 order | Silverpoint for ann · Panel 2",
        "Thu, Mar 4 | Ready 1 order | Washed for ann · Panel 1",
        "Sat, Mar 6 | Closed",
      ]
  })
}

test "a student can't have the plan" with scenarios {
  play(() => {
    expect joined("ann").send(Server.plan.ahead()) fails e and e.kind is :forbidden
  })
}
