// A panel's coats as the screens show them: those that are on it, and then those to come.
import time { Date }
import ../share/layer { CoatState, Layer }
import ./account
import ./dates
import ./kinds { Kind }
import ./recipes { KindId }
import ./state { State }
import ./stock { Coat, Panel }
import ./terms

// A coat that's to come has the day that it's planned for, or none if there's no panel yet.
pub data Stage {
  kind: Kind,
  state: CoatState,
  on: Date? = none,
  dry_on: Date? = none,
  recorded_by: Text? = none,
}

// `recipe` is the order's, and is empty for a panel that has none.
pub fn of_panel(db: State, panel: Panel, recipe: [KindId], today: Date) -> List<Stage> {
  // Each coat to come is planned for the day that the panel would be ready without it.
  claim result.size == max(panel.coats.size, recipe.size)
  claim every i in panel.coats.size..recipe.size {
    result[i].kind.id == recipe[i]
      and result[i].on is some(day)
      and day.day_number() - today.day_number()
        == terms.days_left(db.kinds, db.calendar, panel, recipe[..i], today)
  }

  // Nobody is asked to work on a closed day.
  claim every stage in result {
    if stage.state is :to_come {
      stage.on is some(day) and terms.is_open(db.calendar, day.day_number())
    }
  }

  var stages = panel.coats.map(coat => recorded(db, coat, today))
  if panel.coats.size >= recipe.size { return stages }

  to_come = recipe[panel.coats.size..].map(id => kinds.shown(db, id))
  dry_day = today.day_number() + panel.days_until_dry(today)
  days = db.calendar.planned_days(dry_day, to_come.map(kind => kind.drying_days))
  prove every i in panel.coats.size..recipe.size {
    to_come.map(kind => kind.drying_days)[..i - panel.coats.size]
      == terms.days_of(db.kinds, recipe[..i][panel.coats.size..])
  }

  for i, kind in to_come {
    invariant stages.size == panel.coats.size + i
    invariant every j in 0..panel.coats.size { stages[j].state is not :to_come }
    invariant every j in panel.coats.size..stages.size {
      stages[j].kind.id == recipe[j]
        and stages[j].on is some(day)
        and day.day_number() == days[j - panel.coats.size]
    }

    on = Date.from_day_number(days[i])
    stages.push(Stage { kind, state: :to_come, on, dry_on: dates.after(on, kind.drying_days) })
  }

  stages
}

pub fn without_panel(db: State, recipe: [KindId]) -> List<Stage> {
  recipe.map(id => Stage { kind: kinds.shown(db, id), state: :to_come })
}

fn recorded(db: State, coat: Coat, today: Date) -> Stage {
  dry_on = dates.after(coat.applied_on, coat.drying_days)
  Stage {
    kind: kinds.shown(db, coat.kind_id),
    state: if dry_on <= today { :dry } else { :drying },
    on: coat.applied_on,
    dry_on,
    recorded_by: account.name_of(db, coat.recorded_by),
  }
}

pub fn layers(stages: [Stage]) -> List<Layer> {
  stages.map(stage => Layer { tone: stage.kind.tone, state: stage.state })
}
