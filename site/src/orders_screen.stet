// A student's own orders, or everyone's for an assistant.
import icons { Icon }
import time { Date }
import widgets/tabs
import ../../share/layer
import ../../src/account
import ../../src/orders
import ../../src/progress { OrderSummary }
import ./drawings { CoatStrip, PanelPicture }
import ./layout { Shell }
import ./order_parts { NeededBy, StandingBadge, outlook }
import ./orders_table { OrdersTable }

view OrdersScreen(edit past: Bool = false) at "/orders" in Shell {
  live is_assistant = await Server.account.is_assistant()
  live list = await Server.orders.list(is_open: not @past)
  live title = if @is_assistant { "Orders" } else { "My orders" }

  <title>{@title}</title>
  <header>
    <h1>{@title}</h1>
    <a class="button primary" href="/orders/new"><Icon name={icons.plus}/>"Order a panel"</a>
  </header>
  <tabs.Tabs
    id="orders"
    aria-label="Which orders"
    items={[false, true]}
    selected={@past}
    on.select={@past = value}
  >
    view label(is_past) {
      if is_past { "Past" } else { "Open" }
    }
  </tabs.Tabs>
  <tabs.Panel id="orders" class="stack">
    if @list.orders.is_empty() {
      <p class="empty">
        if @past {
          "Orders that are collected or canceled will be listed here."
        } else {
          "There are no open orders."
        }
      </p>
    } else if @is_assistant {
      <OrdersTable key={@past} orders={@list.orders} today={@list.today}/>
    } else {
      <ul class="cards">
        for order in @list.orders { <OrderCard order={order} today={@list.today}/> }
      </ul>
    }
  </tabs.Panel>
}

view OrderCard(order: OrderSummary, today: Date) {
  <li class="card stack order-card">
    <div class="pictured">
      <PanelPicture
        tones={layer.tones_on(order.layers)}
        size={order.size}
        is_missing={order.panel is none}
      />
      <div>
        <h2><a href="/orders/{order.id}">{order.finish_name}</a></h2>
        <p class="muted">
          {order.size.label()}
          if order.panel is some(number) { " · Panel {number}" }
        </p>
        <p><NeededBy order={order} today={today}/></p>
      </div>
    </div>
    <CoatStrip layers={order.layers}/>
    <div class="row">
      <strong class="outlook">{outlook(order, today)}</strong>
      <span class="end"><StandingBadge standing={order.standing}/></span>
    </div>
  </li>
}
