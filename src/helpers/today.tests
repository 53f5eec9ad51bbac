// Reading Today, and a studio in which panels move quickly around it.
import test_tabs { BrowserTab, css }
import server/scenarios { TestClient }
import ../finishes { FinishDetails }
import ../kinds { KindDetails }
import ../sizes
import ./studio { add_panel, kind_named, order }
import ./users { signed_in }

pub fn lists(tab: BrowserTab) -> List<Text> { tab.texts(css(".batch h3, .batch a")) }

// Each ordered panel on the screen, and the coat that it's listed under.
pub fn listed_on(tab: BrowserTab) -> List<(Int, Text)> {
  var listed = List<(Int, Text)>(), coat = ""
  for text in lists(tab) {
    if text.strip_prefix("Panel ")?.to_int() is some(number) {
      listed.push((number, coat))
    } else {
      coat = text
    }
  }

  listed
}

pub fn notice(tab: BrowserTab) -> Text { tab.texts(css("#notices")).join(" ") }

// Wash and Glaze need no drying, so a panel goes straight from one list to the next.
pub const quick_finishes: List<(Str, List<Str>)> = [
  ("Washed", ["Wash", "Wash", "Glaze", "Tint", "Wash"]),
  ("Tinted", ["Wash", "Tint", "Glaze", "Wash"]),
  ("Glazed", ["Glaze", "Wash", "Tint", "Glaze"]),
]

pub fn quick_studio() -> TestClient {
  admin = signed_in("admin")
  admin.send(Server.sizes.add(18, 24))
  admin.send(Server.kinds.add(KindDetails { name: "Wash", drying_days: 0, tone: :gray }))
  admin.send(Server.kinds.add(KindDetails { name: "Glaze", drying_days: 0, tone: :blue }))
  admin.send(Server.kinds.add(KindDetails { name: "Tint", drying_days: 1, tone: :rose }))
  for (name, coats) in quick_finishes {
    recipe = coats.map(it => kind_named(admin, it))
    admin.send(Server.finishes.add(FinishDetails { name, description: "", recipe }))
  }

  for _ in 0..4 { _ = add_panel(admin) }
  for _ in 0..5 { _ = order(admin, "Washed") }

  admin
}
