// The next two weeks' coats and ready dates, day by day. Coats are recorded from Today.
import locale
import time { Date }
import ../../src/plan { PlanDay, PlannedCoats }
import ../../src/progress { OrderSummary }
import ./drawings { CoatName }
import ./layout { Shell }
import ./words

view PlanScreen() at "/plan" in Shell {
  live ahead = await Server.plan.ahead()

  <title>"Plan"</title>
  <hgroup>
    <h1>"The next two weeks"</h1>
    <p>"The work on ordered panels, if each coat goes on as planned."</p>
  </hgroup>
  <ol class="plan">
    for day in @ahead.days { <Day day={day} today={@ahead.today}/> }
  </ol>
}

view Day(day: PlanDay, today: Date) {
  live is_idle = day.coats.is_empty() and day.ready.is_empty()

  <li class="plan-day" class.closed={not day.is_open} class.idle={@is_idle}>
    <h2>
      {words.full_day(day.date, today)}
      if day.date == today { " " <span class="badge primary">"Today"</span> }
    </h2>
    <div>
      if not day.closure_names.is_empty() {
        <p class="muted">"Closed: {locale.list(day.closure_names)}"</p>
      } else if not day.is_open {
        <p class="muted">"Closed"</p>
      } else if @is_idle {
        <p class="muted">"Nothing planned"</p>
      }
      for group in day.coats key group.kind.id { <Coats group={group}/> }
      if not day.ready.is_empty() { <Ready orders={day.ready}/> }
    </div>
  </li>
}

view Coats(group: PlannedCoats) {
  <div class="planned-coats">
    <h3>
      <CoatName name={group.kind.name} tone={group.kind.tone}/>
      " " <span class="badge">{words.coats(group.panels.size)}</span>
    </h3>
    <ul>
      for i, panel in group.panels key i {
        <li>
          <a href="/panels/{panel.number}">"Panel {panel.number}"</a> " · {panel.size.label()}"
        </li>
      }
    </ul>
  </div>
}

view Ready(orders: [OrderSummary]) {
  <div class="planned-ready">
    <h3>"Ready " <span class="badge success">{orders.size.with_noun("order", "orders")}</span></h3>
    <ul>
      for order in orders {
        number = order.panel else continue
        <li>
          <a href="/orders/{order.id}">"{order.finish_name} for {order.student}"</a>
          " · Panel {number}"
          if order.is_late { " " <span class="danger">"(late)"</span> }
        </li>
      }
    </ul>
  </div>
}
