// What the server saves, and the rules that it follows. Rows are held in memory, and each change is
// synced to a log on disk before the reply is sent.
import server/members
import server/private_rows { Private }
import server/saved_state
import server/store
import ../share/panel_size { PanelSize }
import ./guards
import ./ledger { Note, Order, OrderId, OrderIndexes }
import ./recipes { CoatKind, Finish, KindId }
import ./roles { Role }
import ./rules
import ./schedule { Calendar }
import ./stock { Panel, PanelIndexes, PanelNumber }
import ./turns

// A form shows the message that follows each `where`.
pub type UserName = Text
  where not it.is_blank() and it.char_count() <= 100, "Enter a name of up to 100 characters."

pub type State {
  // By user id. Show these to others, and not email addresses.
  pub names: store.Table<Text, UserName> = store.Table(),
  pub sizes: store.Table<PanelSize, ()> = store.Table(),  // those that can be ordered
  pub kinds: store.Table<KindId, CoatKind> = store.Table(),
  pub finishes: store.Table<Text, Finish> = store.Table(),
  pub panels: store.Table<PanelNumber, Panel, store.InMemory, PanelIndexes> = store.Table(),
  pub orders: store.Table<OrderId, Order, store.InMemory, OrderIndexes> = store.Table(),
  // What the student wrote on each order, which is theirs.
  pub notes: store.Table<OrderId, Private<Note>> = store.Table(),
  // This is small, and every ready date reads all of it, so it isn't a table.
  pub calendar: Calendar = Calendar {},
}

pub State is store.Tables

pub const database = saved_state.Database<State>.new()

// Users sign in with an email address that they've shown is theirs. Their session is in a cookie.
pub const store_options: saved_state.Options = saved_state.Options {
  members: members.Options {
    token_transport: :cookie,
    names: :confirmed_emails,
    // So that an admin who leaves can be removed by another. Any admin can then demote or disable
    // the rest, so say that in your README.
    top_role: Role.admin.rank(),
  },
}

pub State is saved_state.Stored {
  keeps_members = true
  keeps_jobs = true
  staff_role = Role.assistant.rank()  // The lowest rank for an export that takes `Staff`.

  // This runs after every change, whichever mutation, job or sign-up made it. If a rule is broken,
  // nothing is saved.
  fn rules(before: State, after: State, edit tx: saved_state.Tx) {
    guards.who_changes_what(before, after, edit tx)
    guards.limits(before, after, edit tx)
    guards.open_days(before, after, edit tx)
    guards.coats(before, after, edit tx)
    guards.endings(before, after, edit tx)
    guards.changes_of_finish(before, after, edit tx)
    guards.matches(before, after, edit tx)

    // No mutation breaks the invariants.
    if not tx.skips_proof {
      proved require if before.is_valid() { after.is_valid() }
    }
  }

  // These hold of all the rows, and a new release tests them on the rows that it starts with.
  fn invariants(before: State, after: State, edit checks: saved_state.Checks) {
    State { panels, orders, .. } = after

    // A tie can be broken from either end, so each change is also tested from the end that it left.
    panels_tied = panels.all_changes(before.panels, (number, was, _) => {
      rules.is_panel_tied(after, number)
        and (was?.order_id() is not some(id) or rules.is_order_tied(after, id))
    })

    orders_tied = orders.all_changes(before.orders, (id, was, _) => {
      rules.is_order_tied(after, id)
        and (was?.panel_number() is not some(number) or rules.is_panel_tied(after, number))
    })

    checks.guard_rule("a panel serves one order at a time", panels_tied and orders_tied)

    all_fit = orders.all_changes(before.orders, (id, _, _) => rules.has_fitting_panel(after, id))
      and panels.all_changes(
        before.panels,
        (_, was, _) => was?.order_id() is not some(id) or rules.has_fitting_panel(after, id),
      )
    checks.guard_rule("an order's panel has exactly the beginning of its finish", all_fit)

    nobody_waits = rules.all_wait_only_if_they_must(after)
    checks.guard_rule("no order waits while a free panel fits it", nobody_waits)

    // The guards are enough to show that stored rows are valid. The prover takes a part at a time.
    spec has_passed = before.is_valid() and checks.have_passed()
    prove if has_passed {
      every number: PanelNumber { rules.is_panel_tied(after, number) }
    }

    prove if has_passed {
      every id: OrderId { rules.is_order_tied(after, id) }
    }

    prove if has_passed {
      every id: OrderId { rules.has_fitting_panel(after, id) }
    }

    proved require if has_passed { after.is_valid() }
    proved require if has_passed and turns.nobody_waits_needlessly(before) {
      turns.nobody_waits_needlessly(after)
    }
  }
}

// Each panel and its order name one another, and the panel fits the order.
pub spec fn State.is_valid(self) -> Bool {
  are_panels_tied = every number: PanelNumber { rules.is_panel_tied(self, number) }
  are_orders_tied = every id: OrderId { rules.is_order_tied(self, id) }
  are_panels_tied and are_orders_tied and every id: OrderId { rules.has_fitting_panel(self, id) }
}

pub proof fn new_state_is_valid() {
  claim State {}.is_valid() and turns.nobody_waits_needlessly(State {})
}
