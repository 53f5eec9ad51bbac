// What's saved about each order.
import time { Date }
import server/store
import ../share/panel_size { PanelSize }
import ./recipes { Name, Recipe }
import ./stock { PanelNumber }

// These sort in the order that they were placed.
pub type OrderId = Text

pub type Note = Text where it.char_count() <= 500, "Keep the note to 500 characters."

pub type OrderStatus =
  | waiting
  | matched(PanelNumber)
  | collected(PanelNumber, on: Date)
  | canceled(on: Date)

// The finish's name and recipe are copied here, so that the catalog can change.
pub data Order {
  student_id: Text,
  size: PanelSize,
  finish_name: Name,
  recipe: Recipe,
  placed_on: Date,
  needed_by: Date? = none,
  status: OrderStatus = :waiting,
}

pub fn Order.is_open(self) -> Bool { @status is :waiting | :matched(_) }

pub fn Order.panel_number(self) -> PanelNumber? {
  if @status is :matched(number) | :collected(number, _) { number } else { none }
}

pub fn Order.closed_on(self) -> Date? {
  if @status is :collected(_, day) | :canceled(day) { day } else { none }
}

// Every change goes through the open orders, so a student who had no limit could slow them all.
pub const max_open_orders = 100

pub data OrderIndexes {
  student: store.Index<Text>,
  is_open: store.Index<Bool>,
  open_for: store.Index<Text>,  // by student
}

pub OrderIndexes is store.Indexes<OrderId, Order> {
  fn add_keys(edit self, _id: OrderId, order: Order) {
    @student.add(order.student_id)
    @is_open.add(order.is_open())
    if order.is_open() { @open_for.add(order.student_id) }
  }
}
