// The finishes that students can order. An order keeps its own copy of the recipe, so nothing here
// affects one that has been placed.
import server/backend { User }
import ./kinds { Kind }
import ./recipes { Finish }
import ./state { State }

// What someone goes by when they order a finish or remove it.
pub data FinishChoice { id: Text, name: Text, recipe: List<Text> }

pub data ListedFinish { choice: FinishChoice, description: Text, coats: List<Kind> }

fn choice_of(id: Str, finish: Finish) -> FinishChoice {
  FinishChoice { id, name: finish.name, recipe: finish.recipe }
}

export query list(_user: User, db: State) -> List<ListedFinish> {
  db.finishes.all().to_list().map(((id, finish)) => ListedFinish {
    choice: choice_of(id, finish),
    description: finish.description,
    coats: finish.recipe.map(kind_id => kinds.shown(db, kind_id)),
  })
}
