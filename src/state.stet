// What the server saves, and the rules that it follows. Rows are held in memory, and each change is
// synced to a log on disk before the reply is sent.
import server/members
import server/private_rows { Private }
import server/saved_state
import server/store
import ../share/panel_size { PanelSize }
import ./calendar
import ./ledger { Note, Order, OrderId, OrderIndexes }
import ./recipes { CoatKind, Finish, KindId }
import ./roles { Role }
import ./rules { adds_only_over_dry_coat, coats_of, keeps_coats }
import ./stock { Panel, PanelIndexes, PanelNumber }

// A form shows the message that follows each `where`.
pub type UserName = Text
  where not it.is_blank() and it.char_count() <= 100, "Enter a name of up to 100 characters."

pub type State {
  // By user id. Show these to others, and not email addresses.
  pub names: store.Table<Text, UserName> = store.Table(),
  pub sizes: store.Table<PanelSize, ()> = store.Table(),  // those that can be ordered
  pub kinds: store.Table<KindId, CoatKind> = store.Table(),
  pub finishes: store.Table<Text, Finish> = store.Table(),
  pub panels: store.Table<PanelNumber, Panel, store.InMemory, PanelIndexes> = store.Table(),
  pub orders: store.Table<OrderId, Order, store.InMemory, OrderIndexes> = store.Table(),
  // owned by the student
  pub notes: store.Table<OrderId, Private<Note>> = store.Table(),
}

pub State is store.Tables

pub const database = saved_state.Database<State>.new()

// Users sign in with an email address that they've shown is theirs. Their session is in a cookie.
pub const store_options: saved_state.Options = saved_state.Options {
  members: members.Options {
    token_transport: :cookie,
    names: :confirmed_emails,
    // So that an admin who leaves can be removed by another. Any admin can then demote or disable
    // the rest, so say that in your README.
    top_role: Role.admin.rank(),
  },
}

pub State is saved_state.Stored {
  keeps_members = true
  keeps_jobs = true
  staff_role = Role.assistant.rank()  // The lowest rank for an export that takes `Staff`.

  // This runs after every change, whichever mutation, job or sign-up made it. If a rule is broken,
  // nothing is saved.
  fn rules(before: State, after: State, edit tx: saved_state.Tx) {
    State { names, sizes, kinds, finishes, panels, orders: _, notes: _ } = after
    is_assistant = tx.role >= Role.assistant.rank()

    only_own_name = names.all_changes(before.names, (member_id, _, _) => member_id == tx.user_id)
    tx.guard_rule("only assistants set someone else's name", is_assistant or only_own_name)

    is_catalog_unchanged = sizes.all_changes(before.sizes, (_, _, _) => false)
      and kinds.all_changes(before.kinds, (_, _, _) => false)
      and finishes.all_changes(before.finishes, (_, _, _) => false)
    tx.guard_rule("only assistants change the catalog", is_assistant or is_catalog_unchanged)

    // A student's order may reserve a panel or free it, and that's all.
    are_panels_unchanged =
      panels.all_changes(before.panels, (_, was, now) => rules.is_only_reserved_or_freed(was, now))
    tx.guard_rule("only assistants work on panels", is_assistant or are_panels_unchanged)

    today = calendar.today(tx.now)
    only_over_dry_coats = panels.all_changes(
      before.panels,
      (_, was, now) => adds_only_over_dry_coat(coats_of(was), coats_of(now), today),
    )
    tx.guard_rule("no coat is recorded before the last has dried", only_over_dry_coats)

    are_coats_kept = panels.all_changes(
      before.panels,
      (_, was, now) => keeps_coats(coats_of(was), coats_of(now), today),
    )
    tx.guard_rule("a recorded coat is never changed", are_coats_kept)
  }
}
