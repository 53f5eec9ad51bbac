// One order, with the day of each of its coats.
import calls
import widgets/dialog
import ../../share/layer
import ../../src/account
import ../../src/orders { OrderDetails }
import ../../src/progress { OrderSummary }
import ./change_finish_dialog { ChangeFinishDialog }
import ./drawings { CoatStrip, PanelPicture }
import ./layout { Shell }
import ./order_parts { NeededBy, StandingBadge, outlook }
import ./timeline { Timeline }
import ./words

view OrderScreen(id: Text) at "/orders/{id}" in Shell {
  live details = await Server.orders.one(id)
  live is_assistant = await Server.account.is_assistant()
  live order = @details.summary
  var is_changing = false

  // The dialog couldn't notice a change from before it opened.
  live decision = calls.deciding_on(@details.finish)

  <title>"{@order.finish_name}, {@order.size.label()}"</title>
  <header>
    <hgroup>
      <h1>"{@order.finish_name}, {@order.size.label()}"</h1>
      <p>"Ordered by {@order.student}, {words.day(@order.placed_on, @details.today)}"</p>
    </hgroup>
    if @order.closed_on is none {
      <button on.click={@is_changing = true}>"Change finish"</button>
    }
  </header>
  <div class="columns">
    <Overview details={@details} is_assistant={@is_assistant}/>
    <div class="card stack">
      <h2>"Coats"</h2>
      <Timeline stages={@details.stages} today={@details.today}/>
    </div>
  </div>
  if @order.closed_on is none { <div><CancelButton order={@order}/></div> }
  if @is_changing {
    <ChangeFinishDialog details={@details} seen={@decision.seen} on.close={@is_changing = false}/>
  }
}

view Overview(details: OrderDetails, is_assistant: Bool) {
  live order = details.summary

  <div class="card stack overview">
    <div class="pictured">
      <PanelPicture
        tones={layer.tones_on(@order.layers)}
        size={@order.size}
        is_missing={@order.panel is none}
      />
      <div>
        <p><StandingBadge standing={@order.standing}/></p>
        <h2 class="outlook">{outlook(@order, details.today)}</h2>
        if @order.panel is some(number) {
          <p>
            if is_assistant {
              <a href="/panels/{number}">"Panel {number}"</a>
            } else {
              "Panel {number}"
            }
          </p>
        }
        <p><NeededBy order={@order} today={details.today}/></p>
      </div>
    </div>
    <CoatStrip layers={@order.layers}/>
    match @order.standing {
      :waiting => <p class="muted">
        "No free panel fits this order yet. Orders get panels in the order that they were placed."
      </p>
      :in_progress => <p class="muted">"That date holds if each coat goes on as planned."</p>
      :ready => <p class="muted">
        if @order.ready_on == details.today {
          "The studio assistant will hand it over."
        } else {
          "The panel is finished and dry, but the studio is closed today."
        }
      </p>
      else => {}
    }
    if not details.note.is_blank() { <blockquote class="note">{details.note}</blockquote> }
  </div>
}

view CancelButton(order: OrderSummary) {
  action cancel() {
    skip if running

    is_sure = await dialog.confirm(
      "Cancel this order?",
      detail: if order.panel is none {
        "It will lose its place in line."
      } else {
        "Its panel keeps its coats, and may go straight to someone else."
      },
      accept: "Yes, cancel it",
      decline: "Keep it",
      is_destructive: true,
    )
    if is_sure { await Server.orders.cancel(order.id) }
  }

  <button on.click={cancel()}>"Cancel order"</button>
}
