// The sizes of panel that students can order.
import calls
import server/backend { Staff, User }
import ../share/panel_size { Centimeters, PanelSize }
import ./state { State }

export query list(_user: User, db: State) -> List<PanelSize> { db.sizes.all().keys() }

export mutation add(_: Staff, edit db: State, width: Centimeters, height: Centimeters) {
  size = PanelSize(width, height)
  if db.sizes.has(size) { fail calls.invalid("{size.label()} is already offered.") }
  db.sizes.insert(size, ())
}

// The panels and orders of this size stay as they are.
// allow(mass-assignment): The size is only looked up.
export mutation remove(_: Staff, edit db: State, size: PanelSize) { db.sizes.remove(size) }
