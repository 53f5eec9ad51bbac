import server/scenarios
import ./finishes { FinishDetails }
import ./helpers/studio { finish_named, open_studio }
import ./kinds { KindDetails }
import ./main { play }

// A browser draws any run of these as a gap, and each of those as nothing.
table Gap    | text: Str {
  space      | " "
  tab        | "\t"
  line_break | "\n"
  no_break   | "\u{a0}"
  thin       | "\u{2009}"
}

table Unseen  | text: Str {
  zero_width  | "\u{200b}"
  soft_hyphen | "\u{ad}"
  direction   | "\u{200e}"
  order_mark  | "\u{feff}"
}

// One slip of the keyboard, or something that came along when the name was pasted.
type Slip = capitals | other_gap(Gap) | extra_gap(Gap) | padding(Gap) | unseen(Unseen, at: u8)
type Slips = List<Slip> where it.size <= 4

fn retyped(name: Str, slips: Slips) -> Name {
  var typed = Text(name)
  for slip in slips {
    typed = match slip {
      :capitals => typed.upper_ascii()
      :other_gap(gap) => typed.replace(" ", gap.text)
      :extra_gap(gap) => typed.replace(" ", " {gap.text}")
      :padding(gap) => "{gap.text}{typed}{gap.text}"
      :unseen(mark, at) => {
        start = typed.first_bytes(Int(at) % typed.size)
        "{start}{mark.text}{typed[start.size..]}"
      }
    }
  }

  Name.of(typed) else panic("it's still short")
}

test "a name that looks like a coat's or a finish's is taken, and no other is" (slips: Slips)
    with scenarios {
  play(() => {
    admin = open_studio()
    for name in ["Glue size", "Gluesize", "Glue sizé", "Glue size 2"] {
      kind = KindDetails { name: retyped(name, slips), drying_days: 1, tone: :amber }
      expect (admin.send(Server.kinds.add(kind)) fails _) == (name == "Glue size")
    }

    recipe = Recipe.of(finish_named(admin, "White gesso").recipe) else panic("it was saved")
    for name in ["White gesso", "Whitegesso", "White gessò", "White gesso 2"] {
      finish = FinishDetails { name: retyped(name, slips), description: "", recipe }
      expect (admin.send(Server.finishes.add(finish)) fails _) == (name == "White gesso")
    }
  })
}
