// What the server saves, and the rules that it follows. Rows are held in memory, and each change is
// synced to a log on disk before the reply is sent.
import server/members
import server/private_rows { Private }
import server/saved_state
import server/store
import ../share/panel_size { PanelSize }
import ./calendar
import ./ledger { Note, Order, OrderId, OrderIndexes }
import ./recipes { CoatKind, Finish, KindId }
import ./roles { Role }
import ./rules
import ./stock { Panel, PanelIndexes, PanelNumber }

// A form shows the message that follows each `where`.
pub type UserName = Text
  where not it.is_blank() and it.char_count() <= 100, "Enter a name of up to 100 characters."

pub type State {
  // By user id. Show these to others, and not email addresses.
  pub names: store.Table<Text, UserName> = store.Table(),
  pub sizes: store.Table<PanelSize, ()> = store.Table(),  // those that can be ordered
  pub kinds: store.Table<KindId, CoatKind> = store.Table(),
  pub finishes: store.Table<Text, Finish> = store.Table(),
  pub panels: store.Table<PanelNumber, Panel, store.InMemory, PanelIndexes> = store.Table(),
  pub orders: store.Table<OrderId, Order, store.InMemory, OrderIndexes> = store.Table(),
  // What the student wrote on each order, which is theirs.
  pub notes: store.Table<OrderId, Private<Note>> = store.Table(),
}

pub State is store.Tables

pub const database = saved_state.Database<State>.new()

// Users sign in with an email address that they've shown is theirs. Their session is in a cookie.
pub const store_options: saved_state.Options = saved_state.Options {
  members: members.Options {
    token_transport: :cookie,
    names: :confirmed_emails,
    // So that an admin who leaves can be removed by another. Any admin can then demote or disable
    // the rest, so say that in your README.
    top_role: Role.admin.rank(),
  },
}

pub State is saved_state.Stored {
  keeps_members = true
  keeps_jobs = true
  staff_role = Role.assistant.rank()  // The lowest rank for an export that takes `Staff`.

  // This runs after every change, whichever mutation, job or sign-up made it. If a rule is broken,
  // nothing is saved.
  fn rules(before: State, after: State, edit tx: saved_state.Tx) {
    State { names, sizes, kinds, finishes, panels, orders, notes } = after
    is_assistant = tx.role >= Role.assistant.rank()
    today = calendar.today(tx.now)

    only_own_name = names.all_changes(before.names, (member_id, _, _) => member_id == tx.user_id)
    kept_2 = tx.keeps_rule("only assistants set someone else's name", is_assistant or only_own_name)
    proved require kept_2

    same_catalog = sizes.all_changes(before.sizes, (_, _, _) => false)
      and kinds.all_changes(before.kinds, (_, _, _) => false)
      and finishes.all_changes(before.finishes, (_, _, _) => false)
    kept = tx.keeps_rule("only assistants change the catalog", is_assistant or same_catalog)
    proved require kept

    kinds_stay = kinds.all_changes(before.kinds, (_, _, now) => now is not none)
    kept_kinds_stay = tx.keeps_rule("a kind of coat is never removed", kinds_stay)
    proved require kept_kinds_stay

    only_reserving =
      panels.all_changes(before.panels, (_, was, now) => rules.may_student_change_panel(was, now))
    kept_3 = tx.keeps_rule("only assistants work on panels", is_assistant or only_reserving)
    proved require kept_3

    only_own_orders = orders.all_changes(
      before.orders,
      (_, was, now) => rules.may_student_change_order(tx.user_id, was, now),
    )
    tx.guard_rule(
      "a student only places and cancels their own orders",
      is_assistant or only_own_orders,
    )

    only_own_notes =
      notes.all_changes(before.notes, (_, was, now) => was is none and now?.owner == tx.user_id)
    kept_only_own_notes = tx.keeps_rule("a note stays as its student wrote it", only_own_notes)
    proved require kept_only_own_notes

    only_when_dry =
      panels.all_changes(before.panels, (_, was, now) => rules.coats_only_when_dry(was, now, today))
    kept_only_when_dry =
      tx.keeps_rule("no coat is recorded before the last has dried", only_when_dry)
    proved require kept_only_when_dry

    coats_stay =
      panels.all_changes(before.panels, (_, was, now) => rules.keeps_coats(was, now, today))
    kept_coats_stay = tx.keeps_rule("a recorded coat is never changed", coats_stay)
    proved require kept_coats_stay

    coats_intact = orders.all_changes(
      before.orders,
      (_, was, now) => rules.cancels_with_coats_intact(before, after, was, now),
    )
    tx.guard_rule("canceling frees the panel with its coats intact", coats_intact)

    only_when_ready = orders.all_changes(
      before.orders,
      (_, _, now) => rules.hands_over_only_when_ready(after, now, today),
    )
    tx.guard_rule("a panel is only handed over when it's ready", only_when_ready)

    past_stays = orders.all_changes(before.orders, (_, was, now) => rules.keeps_order(was, now))
      and panels.all_changes(before.panels, (_, was, now) => rules.keeps_panel(was, now))
    tx.guard_rule("what was ordered, and what has ended, never changes", past_stays)

    // These rest on the invariants below. Tests that break a rule on purpose skip the proofs.
    if not tx.skips_proof {
      proved require if before.is_valid() { is_assistant or only_own_orders }
      proved require if before.is_valid() { coats_intact }
      proved require if before.is_valid() { only_when_ready }
      proved require if before.is_valid() { past_stays }
      proved require if before.is_valid() { after.is_valid() }
    }

    soonest = orders.all_changes(
      before.orders,
      (_, was, now) => rules.got_soonest_panel(after, was, now, today),
    )
    tx.guard_rule("an order gets the free panel that can be ready soonest", soonest)

    open_orders = orders.all_with_key(it => it.is_open, true).values()
    nobody_waits = open_orders.all(order => rules.waits_only_if_it_must(after, order))
    tx.guard_rule("no order waits while a free panel fits it", nobody_waits)
  }

  // These hold of all the rows, and a new release tests them on the rows that it starts with.
  fn invariants(before: State, after: State, edit checks: saved_state.Checks) {
    State { panels, orders, .. } = after

    // A tie can be broken from either end, so each change is also tested from the end that it left.
    are_tied = panels.all_changes(before.panels, (number, was, _) => {
      rules.is_panel_tied(after, number)
        and (was?.order_id() is not some(id) or rules.is_order_tied(after, id))
    })
      and orders.all_changes(before.orders, (id, was, _) => {
        rules.is_order_tied(after, id)
          and (was?.panel_number() is not some(number) or rules.is_panel_tied(after, number))
      })

    checks.guard_rule("a panel serves one order at a time", are_tied)

    all_fit = orders.all_changes(before.orders, (id, _, _) => rules.has_fitting_panel(after, id))
      and panels.all_changes(
        before.panels,
        (_, was, _) => was?.order_id() is not some(id) or rules.has_fitting_panel(after, id),
      )
    checks.guard_rule("an order's panel has exactly the beginning of its finish", all_fit)
    prove if before.is_valid() and checks.have_passed() {
      every number: PanelNumber { rules.is_panel_tied(after, number) }
    }

    prove if before.is_valid() and checks.have_passed() {
      every id: OrderId { rules.is_order_tied(after, id) }
    }

    prove if before.is_valid() and checks.have_passed() {
      every id: OrderId { rules.has_fitting_panel(after, id) }
    }

    proved require if before.is_valid() and checks.have_passed() { after.is_valid() }
  }
}

// Each panel and its order name one another, and the panel fits the order.
pub spec fn State.is_valid(self) -> Bool {
  (every number: PanelNumber { rules.is_panel_tied(self, number) }) and every id: OrderId {
    rules.is_order_tied(self, id) and rules.has_fitting_panel(self, id)
  }
}

pub proof fn new_state_is_valid() { claim State {}.is_valid() }
