// The studio's panels as assistants see them, with what each is for or could become.
import fields
import time { Date }
import server/backend { Now, Staff }
import ../share/layer { Layer }
import ../share/panel_size { PanelSize }
import ./account
import ./dates
import ./kinds { Kind }
import ./ledger { Order }
import ./matching
import ./panels { SeenPanel }
import ./recipes { Finish, KindId }
import ./reservations
import ./stages { Stage }
import ./state { State }
import ./stock { Panel, PanelNumber }
import ./terms

pub type Use = free | reserved | collected | discarded

pub data Holder { order_id: Text, student: Text, finish_name: Text }

pub data PanelSummary {
  seen: SeenPanel,
  size: PanelSize,
  use: Use,
  holder: Holder?,
  layers: List<Layer>,
  top_coat: Text,  // This is blank for bare wood.
  wet_until: Date?,
}

pub PanelSummary is fields.Fields

// A finish that a free panel is on the way to. `next` is none if it has all of the coats.
pub data Prospect { finish_name: Text, next: Kind?, ready_on: Date }

pub data PanelDetails {
  summary: PanelSummary,
  added_on: Date,
  stages: List<Stage>,
  prospects: List<Prospect>,
  may_take_back: Bool,
  today: Date,
}

pub data PanelList { panels: List<PanelSummary>, today: Date }

export query list(_: Staff, db: State, now: Now, is_in_studio: Bool) -> PanelList {
  today = dates.today(now)
  rows = db.panels.all_with_key(it => it.is_in_studio, is_in_studio).to_list()
  PanelList { panels: rows.map(((number, panel)) => summary(db, number, panel, today)), today }
}

export query one(_: Staff, db: State, now: Now, number: PanelNumber) -> PanelDetails {
  today = dates.today(now)
  panel = panels.find(db, number)
  PanelDetails {
    summary: summary(db, number, panel, today),
    added_on: panel.added_on,
    stages: stages_of(db, panel, today),
    prospects: prospects(db, number, panel, today),
    may_take_back: panel.is_in_studio() and panel.coats.last()?.recorded_on == today,
    today,
  }
}

pub fn summary(db: State, number: PanelNumber, panel: Panel, today: Date) -> PanelSummary {
  claim result.seen.number == number
  claim (result.wet_until is none) == (terms.wet_days(panel, today) == 0)
  claim if result.wet_until is some(day) {
    day.day_number() - today.day_number() == terms.wet_days(panel, today)
  }

  wait = panel.days_until_dry(today)
  PanelSummary {
    seen: panels.as_seen(number, panel),
    size: panel.size,
    use: use_of(panel),
    holder: holder_of(db, panel),
    layers: stages.layers(stages_of(db, panel, today)),
    top_coat: panel.coats.last().map(coat => Text(kinds.shown(db, coat.kind_id).name)) else "",
    wet_until: if wait > 0 { dates.after(today, wait) } else { none },
  }
}

pub fn prospects(db: State, number: PanelNumber, panel: Panel, today: Date) -> List<Prospect> {
  claim every kind_id: KindId {
    (any it in result { it.next?.id == kind_id })
      == (panel.status is :free
        and any entry in db.finishes.entries() { terms.comes_next(panel, entry.1.recipe, kind_id) })
  }

  if panel.status is not :free { return [] }
  db.finishes.all().values().filter_map(finish => prospect(db, number, panel, finish, today))
}

fn prospect(
  db: State,
  number: PanelNumber,
  panel: Panel,
  finish: Finish,
  today: Date,
) -> Prospect? {
  claim (result is not none) == terms.begins(panel, finish.recipe)
  claim if result is some(it) {
    it.next?.id == finish.recipe.get(panel.coats.size)
      and it.ready_on.day_number() - today.day_number()
        == terms.days_left(db.kinds, db.calendar, panel, finish.recipe, today)
  }

  wanted = reservations.wanted(db, panel.size, finish.recipe)
  left = try matching.measure(number, panel, wanted, db.calendar, today)
  Prospect {
    finish_name: finish.name,
    next: finish.recipe.get(panel.coats.size).map(id => kinds.shown(db, id)),
    ready_on: dates.after(today, left.days_left),
  }
}

fn order_of(db: State, panel: Panel) -> Order? { db.orders.get(try panel.order_id()) }

fn stages_of(db: State, panel: Panel, today: Date) -> List<Stage> {
  order = order_of(db, panel) else return stages.of_panel(db, panel, [], today)
  stages.of_panel(db, panel, order.recipe, today)
}

fn holder_of(db: State, panel: Panel) -> Holder? {
  order = try order_of(db, panel)
  student = account.name_of(db, order.student_id)
  Holder { order_id: try panel.order_id(), student, finish_name: order.finish_name }
}

fn use_of(panel: Panel) -> Use {
  match panel.status {
    :free => :free
    :reserved(_) => :reserved
    :collected(_) => :collected
    :discarded => :discarded
  }
}
