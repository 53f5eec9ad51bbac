// A catalog for a new studio to start from, loosely after Cennino Cennini's handbook.
import calls
import server/backend { Staff, Tx }
import ../share/panel_size { PanelSize }
import ../share/tone { Tone }
import ./recipes { CoatKind, DryingDays, Finish }
import ./state { State }

table Classic | title: Str       | drying_days: DryingDays | tone: Tone {
  glue        | "Glue size"      | 1                       | :amber
  linen       | "Linen"          | 2                       | :linen
  chalk       | "Chalk ground"   | 2                       | :chalk
  bone        | "Bone ash"       | 1                       | :ivory
  lead        | "Oil ground"     | 10                      | :plaster
  bole        | "Red bole"       | 1                       | :bole
  green       | "Verdaccio tint" | 3                       | :green_earth
  umber       | "Umber tint"     | 4                       | :umber
}

data ClassicFinish { name: recipes.Name, description: recipes.Description, coats: List<Classic> }

const finishes: List<ClassicFinish> = [
  ClassicFinish {
    name: "White gesso",
    description: "Bright and absorbent, for egg tempera.",
    coats: [:glue, :chalk, :chalk],
  },
  ClassicFinish {
    name: "Verdaccio",
    description: "A gray-green tone to model flesh over.",
    coats: [:glue, :chalk, :chalk, :green],
  },
  ClassicFinish {
    name: "Warm imprimatura",
    description: "Sealed and toned with umber, for oil studies.",
    coats: [:glue, :chalk, :chalk, :glue, :umber],
  },
  ClassicFinish {
    name: "Silverpoint",
    description: "A fine tooth that takes a metal stylus.",
    coats: [:glue, :chalk, :bone],
  },
  ClassicFinish {
    name: "Gilder's bole",
    description: "Gesso over linen, with red clay to burnish gold leaf on.",
    coats: [:glue, :linen, :chalk, :chalk, :bole, :bole],
  },
  ClassicFinish {
    name: "Oil primed",
    description: "Smooth and slow to dry, for long poses.",
    coats: [:glue, :glue, :lead],
  },
]

export mutation load(_: Staff, edit db: State, edit tx: Tx) {
  if db.kinds.size() > 0 { fail calls.invalid("The catalog has already been started.") }

  ids = Classic.all.map(_ => tx.new_id())
  for coat in Classic.all {
    name = recipes.Name.of(coat.title) else panic("each title is short")
    db.kinds.insert(ids[Int(coat)], CoatKind {
      name,
      drying_days: coat.drying_days,
      tone: coat.tone,
    })
  }

  for finish in finishes {
    recipe = finish.coats.map(coat => copy ids[Int(coat)])
    db.finishes.insert(tx.new_id(), Finish {
      name: finish.name,
      description: finish.description,
      recipe,
    })
  }

  for size in [PanelSize(18, 24), PanelSize(30, 40), PanelSize(50, 70)] { db.sizes.put(size, ()) }
}
