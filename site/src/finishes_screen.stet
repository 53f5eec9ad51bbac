// The studio's recipe book, which everyone can read.
import calls
import icons { Icon }
import widgets/dialog
import ../../src/account
import ../../src/finishes { FinishChoice, ListedFinish }
import ./drawings { CoatName, PanelPicture }
import ./finish_tree { FinishTree }
import ./layout { Shell }
import ./words

view FinishesScreen() at "/finishes" in Shell {
  live all_finishes = await Server.finishes.list()
  live is_assistant = await Server.account.is_assistant()

  <title>"Finishes"</title>
  <header>
    <hgroup><h1>"Finishes"</h1><p>"Each is a sequence of coats, from the wood outward."</p></hgroup>
    if @is_assistant {
      <a class="button primary" href="/finishes/new"><Icon name={icons.plus}/>"New finish"</a>
    }
  </header>
  if @all_finishes.is_empty() {
    <p class="empty">"The studio hasn't added any finishes yet."</p>
  }
  <ul class="cards">
    for finish in @all_finishes key finish.choice.id {
      <FinishCard finish={finish} may_edit={@is_assistant}/>
    }
  </ul>
  if @all_finishes.size > 1 {
    <section>
      <hgroup>
        <h2>"Where they part ways"</h2>
        <p>"A panel can become any finish that lies further along its branch."</p>
      </hgroup>
      <FinishTree finishes={@all_finishes}/>
    </section>
  }
}

view FinishCard(finish: ListedFinish, may_edit: Bool) {
  live drying_days = finish.coats.sum(kind => Int(kind.drying_days))

  <li class="card finish">
    <div class="pictured">
      <PanelPicture tones={finish.coats.map(kind => kind.tone)}/>
      <div>
        <h2>{finish.choice.name}</h2>
        <p class="total">
          "{words.coats(finish.coats.size)}, {words.days(@drying_days)} from bare wood"
        </p>
        <p class="muted">{finish.description}</p>
      </div>
    </div>
    <ol class="recipe">
      for i, kind in finish.coats key i {
        <li>
          <CoatName name={kind.name} tone={kind.tone}/>
          <small>{words.drying_time(kind.drying_days)}</small>
        </li>
      }
    </ol>
    <footer class="row">
      <a
        class="button small"
        href="/orders/new?finish={finish.choice.id}"
        aria-label="Order {finish.choice.name}"
      >
        "Order"
      </a>
      if may_edit { <FinishButtons choice={finish.choice}/> }
    </footer>
  </li>
}

view FinishButtons(choice: FinishChoice) {
  live decision = calls.deciding_on(choice)

  action remove() {
    skip if running

    is_sure = await dialog.confirm(
      "Remove {choice.name}?",
      detail: "Orders that have been placed for it will still be filled.",
      accept: "Remove finish",
      is_destructive: true,
    )
    if is_sure { await Server.finishes.remove(@decision.seen) }
  }

  <a
    class="button ghost small end"
    href="/finishes/{choice.id}/edit"
    aria-label="Edit {choice.name}"
  >
    "Edit"
  </a>
  <button class="ghost small" aria-label="Remove {choice.name}" on.click={remove()}>
    "Remove"
  </button>
}
