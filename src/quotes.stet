// How soon each finish could be ready if it were ordered now. A quote reserves nothing.
import time { Date }
import server/backend { Now, User }
import ../share/panel_size { PanelSize }
import ./dates
import ./reservations
import ./state { State }
import ./stock { PanelNumber }
import ./terms

pub data Quote { size: PanelSize, finish_id: Text, ready_on: Date, coats_left: Int }

// An order that has to wait is late if it's needed before a bare panel would be ready.
pub data FromBare { finish_id: Text, ready_on: Date }

pub data Quotes { quotes: List<Quote>, from_bare: List<FromBare>, today: Date }

// Leaves out each size and finish that no free panel fits.
export query list(_user: User, db: State, now: Now) -> Quotes {
  claim succeeds and result.today == dates.today(now)
  claim succeeds and every quote in result.quotes { is_right(db, quote, result.today) }

  claim succeeds and every size: PanelSize {
    if db.sizes.row(size) is not none {
      every id: Text { is_covered(db, result.quotes, size, id) }
    }
  }

  today = dates.today(now)
  var quotes = List<Quote>()
  sizes = db.sizes.all().keys()
  for done, size in sizes {
    invariant every i in 0..done {
      every id: Text { is_covered(db, quotes, sizes[i], id) }
    }

    quotes.append(of_size(db, size, today))
  }

  Quotes { quotes, from_bare: from_bare(db, today), today }
}

fn from_bare(db: State, today: Date) -> List<FromBare> {
  db.finishes.all().to_list().map(((finish_id, finish)) => FromBare {
    finish_id,
    ready_on: dates.after(today, reservations.days_from_bare(db, finish.recipe, today)),
  })
}

fn of_size(db: State, size: PanelSize, today: Date) -> List<Quote> {
  claim every quote in result { is_right(db, quote, today) }
  claim every id: Text { is_covered(db, result, size, id) }

  var quotes = List<Quote>()
  finishes = db.finishes.all().to_list()
  for done, (finish_id, finish) in finishes {
    invariant every i in 0..done { is_covered(db, quotes, size, finishes[i].0) }

    best = reservations.best_free_panel(db, size, finish.recipe, today) else continue
    ready_on = dates.after(today, best.days_left)
    quotes.push(Quote { size, finish_id, ready_on, coats_left: best.coats_left })
  }

  quotes
}

// There's a quote for this size and finish if any free panel fits them.
spec fn is_covered(db: State, quotes: [Quote], size: PanelSize, finish_id: Text) -> Bool {
  finish = db.finishes.row(finish_id) else return true
  quotes.any(quote => quote.size == size and quote.finish_id == finish_id)
    or every number: PanelNumber {
      db.panels.row(number) is not some(panel) or not terms.is_on_offer(panel, size, finish.recipe)
    }
}

// A free panel that fits could be ready on that day, and none could be ready sooner.
spec fn is_right(db: State, quote: Quote, today: Date) -> Bool {
  finish = db.finishes.row(quote.finish_id) else return false
  days = quote.ready_on.day_number() - today.day_number()
  can_be_met = any number: PanelNumber {
    db.panels.row(number) is some(panel)
      and terms.is_on_offer(panel, quote.size, finish.recipe)
      and terms.days_left(db.kinds, db.calendar, panel, finish.recipe, today) == days
      and finish.recipe.size - panel.coats.size == quote.coats_left
  }

  can_be_met
    and terms.is_open(db.calendar, quote.ready_on.day_number())
    and every number: PanelNumber {
      if db.panels.row(number) is some(panel)
          and terms.is_on_offer(panel, quote.size, finish.recipe) {
        terms.days_left(db.kinds, db.calendar, panel, finish.recipe, today) >= days
      }
    }
}
