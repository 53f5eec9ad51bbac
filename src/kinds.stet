// The kinds of coat that the studio puts on panels, such as glue or chalk ground.
import calls { Edit }
import fields
import server/backend { Staff, Tx }
import ../share/tone { Tone }
import ./recipes { CoatKind, DryingDays, KindId, Name }
import ./state { State }

pub data KindDetails { name: Name, drying_days: DryingDays, tone: Tone }

// A kind of coat as every screen shows it.
pub data Kind { key id: KindId, name: Name, drying_days: DryingDays, tone: Tone }

pub Kind is fields.Fields

// For an id that comes from a saved row.
pub fn shown(db: State, id: Str) -> Kind {
  kind = db.kinds.get(id) else panic("a kind of coat is never removed")
  Kind { id, name: kind.name, drying_days: kind.drying_days, tone: kind.tone }
}

// For an id that comes from the page.
pub fn find(db: State, id: Str) -> CoatKind {
  db.kinds.get(id) else fail calls.not_found("That coat isn't in the catalog.")
}

export query list(_: Staff, db: State) -> List<Kind> {
  db.kinds.all().keys().map(id => shown(db, id))
}

export mutation add(_: Staff, edit db: State, edit tx: Tx, details: KindDetails) {
  save(edit db, tx.new_id(), details)
}

export mutation update(
  _: Staff,
  edit db: State,
  id: KindId,
  change: Edit<KindDetails>,
) -> KindDetails {
  saved = find(db, id)
  details =
    change.over(KindDetails { name: saved.name, drying_days: saved.drying_days, tone: saved.tone })
  save(edit db, id, details)
  details
}

// Two coats with one name would look alike to people, and yet never match.
fn save(edit db: State, id: Str, details: KindDetails) {
  name_key = recipes.name_key(details.name)
  for row in db.kinds.all() {
    if row.key() != id and recipes.name_key(row.value().name) == name_key {
      fail calls.invalid("There's already a coat with that name.", field: "name")
    }
  }

  db.kinds.put(id, CoatKind {
    name: details.name,
    drying_days: details.drying_days,
    tone: details.tone,
  })
}
