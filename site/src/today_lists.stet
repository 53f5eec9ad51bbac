// The lists beside the day's coats.
import time { Date }
import widgets/dialog
import ../../src/inventory { PanelSummary }
import ../../src/orders
import ../../src/progress { OrderSummary }
import ./order_parts { NeededBy }
import ./panel_parts { purpose }
import ./today_presses { add_bare_panel }
import ./words

pub view ReadyList(orders: [OrderSummary], today: Date) {
  <section class="ready">
    <h2>"Ready to hand over"</h2>
    <ul class="list card">
      for order in orders {
        number = order.panel else continue
        <li>
          <div>
            <a href="/orders/{order.id}">{order.student}</a>
            <small>"Panel {number} · {order.finish_name}, {order.size.label()}"</small>
            if order.is_late { <small><NeededBy order={order} today={today}/></small> }
          </div>
          <button
            class="small"
            aria-label="Hand over panel {number}"
            on.click={hand_over(order, number)}
          >
            "Hand over"
          </button>
        </li>
      }
    </ul>
  </section>
}

action hand_over(order: OrderSummary, number: Int) {
  skip if running for number

  is_sure = await dialog.confirm(
    "Hand panel {number} to {order.student}?",
    detail: "This closes the order.",
    accept: "Hand it over",
  )
  if is_sure { await Server.orders.hand_over(order.id, number) }
}

pub view WaitingList(orders: [OrderSummary], today: Date) {
  <section class="waiting">
    <h2>"Waiting for a panel"</h2>
    <ul class="list card">
      for order in orders {
        <li>
          <div>
            <a href="/orders/{order.id}">{order.student}</a>
            <small>"{order.finish_name}, {order.size.label()}"</small>
            if order.needed_by is not none {
              <small><NeededBy order={order} today={today}/></small>
            }
          </div>
          // A bare panel goes to the oldest order of its size.
          if orders.first_where(it => it.size == order.size)?.id == order.id {
            <button
              class="small"
              aria-label="Add a bare panel of {order.size.label()}"
              on.click={await add_bare_panel(order.size)}
            >
              "Add a bare panel"
            </button>
          }
        </li>
      }
    </ul>
  </section>
}

pub view DryingList(panels: [PanelSummary], today: Date) {
  <section class="drying">
    <h2>"On the drying rack"</h2>
    if panels.is_empty() { <p class="empty">"Nothing is drying."</p> }
    <ul class="list card">
      for panel in panels key panel.seen.number {
        dry_on = panel.wet_until else continue
        <li>
          <div>
            <span>
              <a href="/panels/{panel.seen.number}">"Panel {panel.seen.number}"</a>
              " · {panel.top_coat}"
            </span>
            <small>
              if panel.holder is none { "Free" } else { {purpose(panel)} }
            </small>
          </div>
          <span class="badge">"Dry {words.day(dry_on, today)}"</span>
        </li>
      }
    </ul>
  </section>
}
