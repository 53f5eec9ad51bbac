import ./helpers/samples { march, small }
import ./stock { Coat }

// Glue dries for a day, chalk for two and a tint for three. A wash needs no wait.
const tinted = Wanted {
  size: small,
  recipe: ["glue", "chalk", "wash", "tint"],
  drying_days: [1, 2, 0, 3],
}

// Only the last coat's day matters to a match.
fn panel_with(kind_ids: [Text], last_on: Int = 1, last_dries: DryingDays = 0) -> Panel {
  coats = kind_ids.map(kind_id => Coat {
    kind_id,
    applied_on: march(last_on),
    drying_days: last_dries,
    recorded_on: march(last_on),
    recorded_by: "ada",
  })

  Panel { size: small, added_on: march(1), coats }
}

fn best(free: [(PanelNumber, Panel)]) -> Match? { soonest(free, tinted, Calendar {}, march(10)) }

test "a panel fits only if its coats are exactly the beginning of the finish" {
  expect best([]) is none
  expect best([(1, Panel { size: PanelSize(18, 25), added_on: march(1) })]) is none
  expect best([(1, panel_with(["chalk"]))]) is none
  expect best([(1, panel_with(["chalk", "glue"]))]) is none
  expect best([(1, panel_with(["glue", "glue"]))]) is none
  expect best([(1, panel_with(["glue", "chalk", "tint"]))]) is none
  expect best([(1, panel_with(["glue", "chalk", "wash", "tint", "tint"]))]) is none
}

test "the days left are those of the coats to come, and of the one that's still drying" {
  expect best([(1, panel_with([]))]) == Match { days_left: 6, coats_left: 4, number: 1 }
  expect best([(1, panel_with(["glue", "chalk"], last_on: 9, last_dries: 2))])
    == Match { days_left: 4, coats_left: 2, number: 1 }
  expect best([(1, panel_with(tinted.recipe, last_on: 2, last_dries: 3))])
    == Match { days_left: 0, coats_left: 0, number: 1 }
}

test "the soonest wins, even if another has fewer coats left" {
  slow = panel_with(["glue", "chalk"], last_on: 10, last_dries: 9)
  expect best([(1, slow), (2, panel_with(["glue"]))])?.number == 2
}

test "a tie goes to the panel with fewer coats left, and then to the lower number" {
  (bare, glued) = (panel_with([]), panel_with(["glue"], last_on: 10, last_dries: 1))
  expect best([(1, copy bare), (2, glued)])?.number == 2
  expect best([(8, copy bare), (3, copy bare), (5, bare)])?.number == 3
}
