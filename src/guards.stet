// The rules that every change to the saved data has to pass. rules.stet has their tests.
// A `proved require` shows that no mutation can break its rule, even one that's added later.
import server/saved_state { Tx }
import ./dates
import ./roles { Role }
import ./rules
import ./state { State }
import ./turns

pub fn who_changes_what(before: State, after: State, edit tx: Tx) {
  // A new table won't compile until it's listed here.
  State { names, sizes, kinds, finishes, panels, orders, notes, calendar: _ } = after
  is_assistant = tx.role >= Role.assistant.rank()

  own_name = names.all_changes(before.names, (member_id, _, _) => member_id == tx.user_id)
  kept_names = tx.keeps_rule("only assistants set someone else's name", is_assistant or own_name)
  proved require kept_names

  same_catalog = sizes.all_changes(before.sizes, (_, _, _) => false)
    and kinds.all_changes(before.kinds, (_, _, _) => false)
    and finishes.all_changes(before.finishes, (_, _, _) => false)
  kept_catalog = tx.keeps_rule("only assistants change the catalog", is_assistant or same_catalog)
  proved require kept_catalog

  only_reserving =
    panels.all_changes(before.panels, (_, was, now) => rules.may_student_change_panel(was, now))
  kept_panels = tx.keeps_rule("only assistants work on panels", is_assistant or only_reserving)
  proved require kept_panels

  own_notes =
    notes.all_changes(before.notes, (_, was, now) => was is none and now?.owner == tx.user_id)
  kept_notes = tx.keeps_rule("a note stays as its student wrote it", own_notes)
  proved require kept_notes

  own_orders = is_assistant
    or orders.all_changes(
      before.orders,
      (_, was, now) => rules.may_student_change_order(tx.user_id, was, now),
    )
  tx.guard_rule("a student only places and cancels their own orders", own_orders)

  // This proof rests on the invariants. A test that breaks a rule on purpose skips it.
  if not tx.skips_proof {
    proved require if before.is_valid() { own_orders }
  }
}

pub fn limits(before: State, after: State, edit tx: Tx) {
  within_limit = tx.role >= Role.assistant.rank() or rules.has_few_orders(before, after, tx.user_id)
  tx.guard_rule("a student has a limited number of open orders", within_limit)

  if not tx.skips_proof {
    proved require if before.is_valid() { within_limit }
  }
}

pub fn open_days(before: State, after: State, edit tx: Tx) {
  is_same = after.calendar == before.calendar
  is_assistant = tx.role >= Role.assistant.rank()
  kept_calendar = tx.keeps_rule("only assistants change the calendar", is_assistant or is_same)
  proved require kept_calendar

  same_work = after.panels.all_changes(before.panels, (_, _, _) => false)
    and after.orders.all_changes(before.orders, (_, _, _) => false)
  kept_work = tx.keeps_rule("changing the calendar changes no order or panel", is_same or same_work)
  proved require kept_work
}

pub fn coats(before: State, after: State, edit tx: Tx) {
  today = dates.today(tx.now)

  kinds_stay = after.kinds.all_changes(before.kinds, (_, _, now) => now is not none)
  kept_kinds = tx.keeps_rule("a kind of coat is never removed", kinds_stay)
  proved require kept_kinds

  when_dry = after.panels.all_changes(
    before.panels,
    (_, was, now) => rules.coats_only_when_dry(was, now, today),
  )
  kept_drying = tx.keeps_rule("no coat is recorded before the last has dried", when_dry)
  proved require kept_drying

  coats_stay =
    after.panels.all_changes(before.panels, (_, was, now) => rules.keeps_coats(was, now, today))
  kept_coats = tx.keeps_rule("a recorded coat is never changed", coats_stay)
  proved require kept_coats

  // This goes by the catalog as it was, so a change can't shorten a kind's days for its own coat.
  truthful = after.panels.all_changes(
    before.panels,
    (_, was, now) => rules.coat_is_truthful(before, was, now, tx.user_id, today),
  )
  kept_truth =
    tx.keeps_rule("a coat is saved with its kind's days, today and its recorder", truthful)
  proved require kept_truth

  names_order = after.panels.all_changes(
    before.panels,
    (_, was, now) => rules.coat_names_whom_it_displaced(before, was, now),
  )
  tx.guard_rule("a coat is saved with the order that it displaced", names_order)

  if not tx.skips_proof {
    proved require if before.is_valid() { names_order }
  }
}

pub fn endings(before: State, after: State, edit tx: Tx) {
  State { panels, orders, .. } = after
  today = dates.today(tx.now)

  coats_intact = orders.all_changes(
    before.orders,
    (_, was, now) => rules.cancels_with_coats_intact(before, after, was, now),
  )
  tx.guard_rule("canceling frees the panel with its coats intact", coats_intact)

  when_ready = orders.all_changes(
    before.orders,
    (_, _, now) => rules.hands_over_only_when_ready(after, now, today),
  )
  tx.guard_rule("a panel is only handed over when it's ready", when_ready)

  past_stays = orders.all_changes(before.orders, (_, was, now) => rules.keeps_order(was, now))
    and panels.all_changes(before.panels, (_, was, now) => rules.keeps_panel(was, now))
  tx.guard_rule("what was ordered, and what has ended, never changes", past_stays)

  if not tx.skips_proof {
    proved require if before.is_valid() { coats_intact }
    proved require if before.is_valid() { when_ready }
    proved require if before.is_valid() { past_stays }
  }
}

// An order's place in line is its id, so `endings` and `matches` see that it keeps that.
pub fn changes_of_finish(before: State, after: State, edit tx: Tx) {
  State { orders, .. } = after

  own_finish = tx.role >= Role.assistant.rank()
    or orders.all_changes(
      before.orders,
      (_, was, now) => rules.keeps_finish(was, now) or was?.student_id == tx.user_id,
    )
  tx.guard_rule("only its student or an assistant changes an order's finish", own_finish)

  from_catalog = orders.all_changes(
    before.orders,
    (_, was, now) => rules.keeps_finish(was, now) or rules.is_open_for_listed_finish(before, now),
  )
  tx.guard_rule("an order only changes to a finish in the catalog, and stays open", from_catalog)

  same_finishes = orders.all_changes(before.orders, (_, was, now) => rules.keeps_finish(was, now))
  work_stays = same_finishes or rules.leaves_work_alone(before, after)
  tx.guard_rule("a change of finish alters no coat, and costs no order its panel", work_stays)

  if not tx.skips_proof {
    proved require if before.is_valid() { own_finish }
    proved require if before.is_valid() { from_catalog }
    proved require if before.is_valid() { work_stays }
  }
}

pub fn matches(before: State, after: State, edit tx: Tx) {
  today = dates.today(tx.now)

  soonest = after.orders.all_changes(
    before.orders,
    (id, _, _) => rules.got_soonest_panel(before, after, id, today),
  )
  tx.guard_rule("an order gets the free panel that can be ready soonest", soonest)

  in_turn = after.orders.all_changes(
    before.orders,
    (id, _, _) => rules.took_its_turn(before, after, id, today),
  )
  tx.guard_rule("the oldest waiting order chooses first", in_turn)

  stays = after.orders.all_changes(
    before.orders,
    (id, _, _) => rules.keeps_its_panel(before, after, id, today),
  )
  tx.guard_rule("an order keeps its panel unless that's spoiled", stays)

  chose_again = after.panels.all_changes(
    before.panels,
    (_, was, now) => rules.displaced_order_chose_again(before, after, was, now, today),
  )
  tx.guard_rule("an order chooses again when the coat that displaced it is taken back", chose_again)

  if not tx.skips_proof {
    spec was_fair = before.is_valid() and turns.nobody_waits_needlessly(before)
    proved require if was_fair { turns.all_had_their_turn(before, after, today) }
    proved require if was_fair { soonest and in_turn }
    proved require if before.is_valid() { stays }
    proved require if before.is_valid() { chose_again }
  }
}
