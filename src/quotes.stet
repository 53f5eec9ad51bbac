// How soon each finish could be ready if it were ordered now. A quote reserves nothing.
import time { Date }
import server/backend { Now, User }
import ../share/panel_size { PanelSize }
import ./calendar
import ./reservations
import ./state { State }

pub data Quote { size: PanelSize, finish_id: Text, ready_on: Date, coats_left: Int }

pub data Quotes { quotes: List<Quote>, today: Date }

// Leaves out each size and finish that no free panel fits.
export query list(_user: User, db: State, now: Now) -> Quotes {
  today = calendar.today(now)
  var quotes = List<Quote>()
  for size in db.sizes.all().keys() {
    for (finish_id, finish) in db.finishes.all().to_list() {
      best = reservations.best_free_panel(db, size, finish.recipe, today) else continue
      ready_on = calendar.after(today, best.days_left)
      quotes.push(Quote { size, finish_id, ready_on, coats_left: best.coats_left })
    }
  }

  Quotes { quotes, today }
}
