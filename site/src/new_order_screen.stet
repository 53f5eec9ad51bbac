// Where a student chooses a size and a finish, and sees how soon each could be ready.
import calls
import router
import time { Date }
import ../../share/panel_size { PanelSize }
import ../../src/finishes { FinishChoice }
import ../../src/orders
import ../../src/quotes { Quote, Quotes }
import ../../src/sizes
import ./finish_option { FinishOption }
import ./layout { Field, FormButtons, Shell }
import ./size_picker { SizePicker }
import ./words

// The size and the finish are both in the address, so that neither comes back without the other.
view NewOrderScreen(edit finish: Text = "", edit size: Text = "") at "/orders/new" in Shell {
  live offered = await Server.sizes.list()
  live all_finishes = await Server.finishes.list()
  live quoted = await Server.quotes.list()
  live chosen_size = PanelSize.from_plain(@size)
  live chosen = @all_finishes.first_where(it => it.choice.id == @finish)

  // An address with no size is given the first, so that a change to the catalog can't move it.
  task fill_in_size {
    restart on @size

    if (@chosen_size else @offered.first()) is some(selected) { @size = selected.plain() }
  }

  // On a phone, the form that this brings up would be out of sight.
  fn pick_finish(id: Text) {
    @finish = id
    Window.scroll_into_view("order-form")
  }

  <title>"Order a panel"</title>
  <hgroup>
    <h1>"Order a panel"</h1>
    <p>"Choose a size and a finish, and you'll get the free panel that can be ready soonest."</p>
  </hgroup>
  if @offered.is_empty() or @all_finishes.is_empty() {
    <p class="empty">"The studio isn't offering any panels yet."</p>
    return
  }
  <SizePicker offered={@offered} chosen={@chosen_size} on.pick={@size = value.plain()}/>
  if @chosen_size is some(selected) {
    <fieldset class="cards finish-options">
      <legend>"Finish"</legend>
      for listed in @all_finishes key listed.choice.id {
        <FinishOption
          class="choice"
          finish={listed}
          size={selected}
          detail={listed.description}
          is_chosen={listed.choice.id == @finish}
          on.pick={pick_finish(listed.choice.id)}
        >
          <HowSoon
            quote={quote_for(@quoted, selected, listed.choice.id)}
            coat_count={listed.coats.size}
            today={@quoted.today}
          />
        </FinishOption>
      }
    </fieldset>
    if @chosen is some(listed) {
      <OrderForm size={selected} choice={listed.choice} quoted={@quoted}/>
    }
  }
}

fn quote_for(quoted: Quotes, size: PanelSize, finish_id: Str) -> Quote? {
  quoted.quotes.first_where(it => it.size == size and it.finish_id == finish_id)
}

// An order that's needed before this day would be late.
fn in_time_from(quoted: Quotes, size: PanelSize, finish_id: Str) -> Date? {
  if quote_for(quoted, size, finish_id) is some(quote) { return quote.ready_on }
  quoted.from_bare.first_where(it => it.finish_id == finish_id)?.ready_on
}

view OrderForm(size: PanelSize, choice: FinishChoice, quoted: Quotes) {
  var needed_by: Date? = none
  live decision = calls.deciding_on(choice)

  <form
    id="order-form"
    class="card wide-form"
    on.submit={
      id = await Server.orders.place(size, @decision.seen, form)
      router.replace("/orders/{id}")
    }
  >
    <h2>"{choice.name}, {size.label()}"</h2>
    <div class="order-extras">
      <Field label="Needed by (optional)" name="needed_by" type="date" value={edit @needed_by}/>
      <div>
        <label>
          "Note for the assistant (optional)" <textarea name="note" rows="1"></textarea>
        </label>
      </div>
    </div>
    if @needed_by is some(day)
        and in_time_from(quoted, size, choice.id) is some(ready_on)
        and quoted.today <= day < ready_on {
      <p class="alert warning" role="status">
        "This order would be late, since the earliest it can be ready is {words.day(ready_on, quoted.today)}. You can still place it."
      </p>
    }
    <FormButtons accept="Place order" on.cancel={router.push("/orders")}/>
  </form>
}

view HowSoon(quote: Quote?, coat_count: Int, today: Date) {
  if quote is some(it) {
    <span class="quote success">{promise(it, today)}</span>
    <small class="head-start muted">{head_start(it, coat_count)}</small>
  } else {
    <span class="quote warning">"No panel is free, so you'd wait for one"</span>
  }
}

fn promise(quote: Quote, today: Date) -> Text {
  if quote.coats_left == 0 and quote.ready_on == today { return "Ready now" }
  "Ready {words.day(quote.ready_on, today)}"
}

fn head_start(quote: Quote, coat_count: Int) -> Text {
  if quote.coats_left == coat_count { return "From bare wood" }
  words.already_on(coat_count - quote.coats_left, coat_count)
}
