// Plays weeks of random studio life against the real server, and compares it with a plain model.
import random
import server/scenarios
import ../helpers/users { joined, signed_in }
import ../main { play }
import ./comparisons { compare, compare_coats }
import ./steps { Interruption, Work, start_studio, take_step }

data Weeks { steps: Int, work: Work, interruptions: List<Interruption> = [] }

fn Weeks.interruption_at(self, step: Int) -> Interruption? {
  @interruptions.first_where(it => step % it.period == it.remainder)
}

// Returns the kinds of case that came up.
fn play_weeks(seed: Int, weeks: Weeks) -> Set<Text> {
  var rng = random.new(seed), seen_cases = Set<Text>()
  play(() => {
    var admin = signed_in("admin"), ann = joined("ann"), model = start_studio(admin)
    for step in 1..=weeks.steps {
      // A session only lasts for 30 days.
      if step % 100 == 0 {
        admin = signed_in("admin")
        ann = signed_in("ann")
      }

      take_step(edit model, weeks.work, weeks.interruption_at(step), admin, ann, edit rng)
      compare(model, admin)
    }

    compare_coats(model, admin)
    seen_cases = model.seen_cases
  })

  seen_cases
}

// Six studios have to meet all of these between them, or they show less than they seem to.
fn expect_to_meet(weeks_for: fn(Int) -> Weeks, cases: [Str]) {
  var seen_cases = Set<Text>()
  for seed in 1..=6 {
    for case in play_weeks(seed, weeks_for(seed)) { seen_cases.add(case) }
  }

  expect cases.filter(it => not seen_cases.has(it)) == []
}

fn mostly_ordinary(seed: Int) -> Work {
  if seed > 4 { :careless } else { :ordinary }
}

test "matches, quotes, ready days and the day's bench agree with a plain model" with scenarios {
  set_time_limit(2m)
  expect_to_meet(_ => Weeks { steps: 300, work: :ordinary }, [
    "a batch",
    "a batch taken back",
    "a hand-over",
    "a late coat",
    "a new recipe for an ordered finish",
    "a refused batch",
    "a tie in days",
    "a tie in days and coats",
    "a wrong coat",
    "new drying days for a wet coat",
    "new panels that don't",
    "new panels that suit",
    "refused panels",
    "two coats in a day",
    "two orders for one panel",
  ])
}

test "so do days on which many wrong coats are recorded and taken back" with scenarios {
  set_time_limit(2m)
  expect_to_meet(_ => Weeks { steps: 250, work: :careless }, [
    "a panel that's passed on",
    "an order that moves",
    "an order that stays",
    "two orders that move at once",
  ])
}

test "so do weeks in which the calendar keeps changing" with scenarios {
  set_time_limit(2m)
  expect_to_meet(
    seed => Weeks { steps: 250, work: mostly_ordinary(seed), interruptions: [:new_calendar] },
    [
      "a closure inside another",
      "a coat on a closed day",
      "a hand-over",
      "a tie in days",
      "an order that moves",
      "an order that stays",
      "an order that's made late",
    ],
  )
}

test "so do weeks in which orders keep changing their finishes" with scenarios {
  set_time_limit(2m)
  expect_to_meet(
    seed => Weeks {
      steps: 250,
      work: mostly_ordinary(seed),
      interruptions: if seed % 2 == 0 { [:new_calendar, :new_finish] } else { [:new_finish] },
    },
    [
      "a finish that the panel can't take",
      "a hand-over",
      "a new finish for a coated panel",
      "a new finish for a displaced order",
      "a new finish that a free panel is nearer to",
      "a new finish that ends a wait",
      "an order that moves",
      "the same finish with a new recipe",
      "two orders for one panel",
    ],
  )
}

test "so do the first days of any other studio" (seed: u32) with scenarios {
  set_time_limit(2m)
  interruptions = Interruption.all.filter(_ => each(false, true))
  _ = play_weeks(seed, Weeks { steps: 60, work: each(Work.all), interruptions })
}
