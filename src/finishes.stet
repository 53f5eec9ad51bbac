// The finishes that students can order. An order keeps its own copy of the recipe, so nothing here
// affects one that has been placed.
import calls { Edit, Seen }
import server/backend { Staff, Tx, User }
import ./kinds { Kind }
import ./recipes { Description, Finish, Name, Recipe }
import ./state { State }

pub data FinishDetails { name: Name, description: Description, recipe: Recipe }

// What someone goes by when they order a finish or remove it.
pub data FinishChoice { id: Text, name: Text, recipe: List<Text> }

pub data ListedFinish { choice: FinishChoice, description: Text, coats: List<Kind> }

pub fn find(db: State, id: Str) -> Finish {
  db.finishes.get(id) else fail calls.not_found("The studio no longer offers that finish.")
}

// Returns the finish, unless it has changed since the person saw it.
pub fn chosen(db: State, seen: Seen<FinishChoice>) -> Finish {
  finish = find(db, seen.value.id)
  seen.check_unchanged(choice_of(seen.value.id, finish))
  finish
}

fn choice_of(id: Str, finish: Finish) -> FinishChoice {
  FinishChoice { id, name: finish.name, recipe: finish.recipe }
}

fn details_of(finish: Finish) -> FinishDetails {
  FinishDetails { name: finish.name, description: finish.description, recipe: finish.recipe }
}

export query list(_user: User, db: State) -> List<ListedFinish> {
  db.finishes.all().to_list().map(((id, finish)) => ListedFinish {
    choice: choice_of(id, finish),
    description: finish.description,
    coats: finish.recipe.map(kind_id => kinds.shown(db, kind_id)),
  })
}

export query details(_: Staff, db: State, id: Text) -> FinishDetails { details_of(find(db, id)) }

export mutation add(_: Staff, edit db: State, edit tx: Tx, finish: FinishDetails) {
  save(edit db, tx.new_id(), finish)
}

export mutation update(
  _: Staff,
  edit db: State,
  id: Text,
  change: Edit<FinishDetails>,
) -> FinishDetails {
  finish = change.over(details_of(find(db, id)))
  save(edit db, id, finish)
  finish
}

export mutation remove(_: Staff, edit db: State, seen: Seen<FinishChoice>) {
  _ = chosen(db, seen)
  db.finishes.remove(seen.value.id)
}

fn save(edit db: State, id: Str, finish: FinishDetails) {
  for kind_id in finish.recipe { _ = kinds.find(db, kind_id) }

  name_key = recipes.name_key(finish.name)
  for row in db.finishes.all() {
    if row.key() != id and recipes.name_key(row.value().name) == name_key {
      fail calls.invalid("There's already a finish with that name.", field: "name")
    }
  }

  db.finishes.put(id, Finish {
    name: finish.name,
    description: finish.description,
    recipe: finish.recipe,
  })
}
