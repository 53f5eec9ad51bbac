// The parts of an order that several screens show.
import time { Date }
import ../../src/progress { OrderSummary, Standing }
import ./words

pub table standing_label(standing: Standing) -> Str {
  :waiting     => "Waiting"
  :in_progress => "In progress"
  :ready       => "Ready"
  :collected   => "Collected"
  :canceled    => "Canceled"
}

pub view StandingBadge(standing: Standing) {
  <span
    class="badge"
    class.warning={standing is :waiting}
    class.underway={standing is :in_progress}
    class.success={standing is :ready}
  >
    {standing_label(standing)}
  </span>
}

// What the student most wants to know.
pub fn outlook(order: OrderSummary, today: Date) -> Text {
  day = words.day(order.closed_on else order.ready_on else today, today)
  match order.standing {
    :waiting => "Waiting for a panel"
    :in_progress => "Can be ready {day}"
    :ready if order.ready_on == today => "Ready to collect"
    :ready => "Can be collected {day}"
    :collected => "Collected {day}"
    :canceled => "Canceled {day}"
  }
}

pub view NeededBy(order: OrderSummary, today: Date) {
  day = words.day(order.needed_by else return, today)

  if order.is_late {
    <span class="danger">"Running late: needed by {day}"</span>
  } else {
    <span class="muted">"Needed by {day}"</span>
  }
}
