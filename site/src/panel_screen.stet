// One panel, where an assistant records its coats.
import calls
import widgets/dialog
import widgets/toasts
import ../../share/layer
import ../../src/coats
import ../../src/inventory { PanelDetails, PanelSummary }
import ../../src/kinds
import ../../src/panels { SeenPanel }
import ./coat_form { CoatForm }
import ./drawings { CoatStrip, PanelPicture }
import ./layout { Shell }
import ./panel_parts { UseBadge, purpose, surface }
import ./timeline { Timeline }
import ./words

view PanelScreen(number: Int) at "/panels/{number}" in Shell {
  live details = await Server.inventory.one(number)
  live all_kinds = await Server.kinds.list()
  live panel = @details.summary
  live is_in_studio = @panel.use is :free | :reserved

  // The coat form starts over when the coats change, so it couldn't notice that they had.
  live decision = calls.deciding_on(@panel.seen)

  <title>"Panel {number}"</title>
  <header>
    <hgroup>
      <h1>"Panel {number}"</h1>
      <p>"{@panel.size.label()}, added {words.day(@details.added_on, @details.today)}"</p>
    </hgroup>
  </header>
  <div class="columns">
    <Overview details={@details}/>
    <div class="stack">
      if @is_in_studio and @panel.wet_until is none {
        <CoatForm
          key={@panel.seen.coats.size}
          details={@details}
          all_kinds={@all_kinds}
          seen={@decision.seen}
        />
      }
      <History details={@details}/>
    </div>
  </div>
  if @is_in_studio { <div><DiscardButton panel={@panel}/></div> }
}

view History(details: PanelDetails) {
  <div class="card stack">
    <h2>"Coats"</h2>
    if details.stages.is_empty() { <p class="muted">"No coats have been recorded."</p> }
    <Timeline stages={details.stages} today={details.today}/>
    if details.may_take_back { <div><TakeBackButton panel={details.summary}/></div> }
  </div>
}

view Overview(details: PanelDetails) {
  live panel = details.summary

  <div class="card stack overview">
    <div class="pictured">
      <PanelPicture tones={layer.tones_on(@panel.layers)} size={@panel.size}/>
      <div>
        <p><UseBadge use={@panel.use}/></p>
        <h2>{surface(@panel, details.today)}</h2>
        if @panel.holder is some(holder) {
          <p><a href="/orders/{holder.order_id}">{purpose(@panel)}</a></p>
        }
      </div>
    </div>
    if @panel.use is :free {
      <Prospects details={details}/>
    } else {
      <CoatStrip layers={@panel.layers}/>
    }
  </div>
}

view Prospects(details: PanelDetails) {
  if details.prospects.is_empty() {
    <p class="alert warning">
      "No finish begins with these coats, so no order can have this panel."
    </p>
  } else {
    <h3>"It could become"</h3>
    <ul class="recipe prospects">
      for prospect in details.prospects key prospect.finish_name {
        <li>
          <span>{prospect.finish_name}</span>
          <small>"Ready {words.day(prospect.ready_on, details.today)}"</small>
        </li>
      }
    </ul>
  }
}

view TakeBackButton(panel: PanelSummary) {
  live decision = calls.deciding_on<List<SeenPanel>>([panel.seen])

  action take_back() {
    skip if running

    is_sure = await dialog.confirm(
      "Take back the last coat?",
      detail: "Do this only if {panel.top_coat} was recorded by mistake.",
      accept: "Take it back",
    )
    if not is_sure { return }
    for move in await Server.coats.take_back(@decision.seen) {
      text = "{move.student}'s {move.finish_name} order has moved to panel {move.panel}."
      toasts.show(text, kind: :success, duration: 15s)
    }
  }

  <button class="small" on.click={take_back()}>"Take back the last coat"</button>
}

view DiscardButton(panel: PanelSummary) {
  live decision = calls.deciding_on(panel.seen)

  action discard() {
    skip if running

    is_sure = await dialog.confirm(
      "Discard panel {panel.seen.number}?",
      detail: match panel.holder {
        some(holder) =>
          "This can't be undone, and {holder.student}'s order will need another panel."
        none => "This can't be undone."
      },
      accept: "Discard it",
      is_destructive: true,
    )
    if is_sure { await Server.panels.discard(@decision.seen) }
  }

  <button on.click={discard()}>"Discard panel"</button>
}
