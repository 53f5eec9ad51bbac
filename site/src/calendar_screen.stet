// The days that the studio is open. Everyone can read them, and assistants can change them.
import calls { Seen }
import icons { Icon }
import locale
import time { Date }
import widgets/dialog
import widgets/toasts
import ../../src/account
import ../../src/open_days { LateOrder, ListedClosure }
import ../../src/schedule { Weekday, Weekdays }
import ./layout { Field, Shell }
import ./words

const week: List<Weekday> = [1, 2, 3, 4, 5, 6, 7]

view CalendarScreen() at "/calendar" in Shell {
  live open = await Server.open_days.list()
  live is_assistant = await Server.account.is_assistant()
  var made_late: List<LateOrder> = []

  // The weekdays' form starts over when they change, so it couldn't notice that they had.
  live decision = calls.deciding_on(@open.weekdays)

  // On a phone, the notice would be out of sight.
  fn report(late: List<LateOrder>) {
    @made_late = late
    if not late.is_empty() { Window.scroll_into_view("made-late") }
  }

  <title>"Calendar"</title>
  <hgroup>
    <h1>"Calendar"</h1>
    <p>
      "Coats are planned, and panels are ready, on open days. Drying goes on through closed ones."
    </p>
  </hgroup>
  if not @made_late.is_empty() { <MadeLate orders={@made_late}/> }
  <div class="columns">
    <div class="stack">
      <h2>"Open weekdays"</h2>
      if @is_assistant {
        <WeekdaysForm
          key={@open.weekdays.map(it => "{it}").join("")}
          saved={@open.weekdays}
          seen={@decision.seen}
          on.save={report(value)}
        />
      } else {
        <p class="open-weekdays">"The studio is open {in_words(@open.weekdays)}."</p>
      }
    </div>
    <div class="stack">
      <h2>"Closures"</h2>
      if @is_assistant { <ClosureForm on.save={report(value)}/> }
      if @open.closures.is_empty() {
        <p class="empty">"No closures are coming up."</p>
      } else {
        <ul class="list card closures">
          for closure in @open.closures {
            <li>
              <div><span>{closure.name}</span><small>{span(closure, @open.today)}</small></div>
              if @is_assistant { <RemoveButton closure={closure} on.save={report([])}/> }
            </li>
          }
        </ul>
      }
    </div>
  </div>
}

fn in_words(weekdays: [Weekday]) -> Text {
  if week.all(it => weekdays.has(it)) { return "every day" }
  "on {locale.list(week.filter(it => weekdays.has(it)).map(it => locale.weekday_name(it)))}"
}

fn span(closure: ListedClosure, today: Date) -> Text {
  first = words.full_day(closure.first, today)
  if closure.last == closure.first {
    first
  } else {
    "{first} to {words.full_day(closure.last, today)}"
  }
}

view MadeLate(orders: [LateOrder]) {
  <div id="made-late" class="alert warning" role="alert">
    <strong>"That change has made {orders.size.with_noun("order", "orders")} late."</strong>
    <ul>
      for order in orders {
        <li>
          <a href="/orders/{order.id}">"{order.finish_name} for {order.student}"</a>
          ", {order.size.label()}"
        </li>
      }
    </ul>
  </div>
}

view WeekdaysForm(saved: [Weekday], seen: Seen<Weekdays>, on.save: List<LateOrder>) {
  <form
    class="card"
    on.submit={
      late = await Server.open_days.set_weekdays(seen, form)
      toasts.show("Saved the open weekdays.", kind: :success)
      await on.save(late)
    }
  >
    <fieldset class="weekdays" name="weekdays" aria-label="Open weekdays">
      for weekday in week {
        <label class="choice">
          <input type="checkbox" name="weekdays" value={weekday} checked={saved.has(weekday)}/>
          {locale.weekday_name(weekday)}
        </label>
      }
    </fieldset>
    <footer><button>"Save weekdays"</button></footer>
  </form>
}

view ClosureForm(on.save: List<LateOrder>) {
  <form
    class="card"
    on.submit={
      late = await Server.open_days.add_closure(form)
      form.reset()
      await on.save(late)
    }
  >
    <Field label="Name, which students can see" name="name" required/>
    <div class="closure-days">
      <Field label="First day" name="first" type="date" required/>
      <Field label="Last day" name="last" type="date" required/>
    </div>
    <footer><button class="primary"><Icon name={icons.plus}/>"Add closure"</button></footer>
  </form>
}

view RemoveButton(closure: ListedClosure, on.save) {
  action remove() {
    skip if running

    is_sure = await dialog.confirm(
      "Remove {closure.name}?",
      detail: "Orders may then be given earlier dates.",
      accept: "Remove closure",
    )
    if not is_sure { return }
    await Server.open_days.remove_closure(closure.id)
    await on.save()
  }

  <button class="ghost small" aria-label="Remove {closure.name}" on.click={remove()}>
    "Remove"
  </button>
}
