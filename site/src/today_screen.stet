// The assistant's first screen: which panels can take a coat today, and what else needs doing.
import locale
import router
import ../../src/account
import ../../src/bench { Bench }
import ./layout { Shell }
import ./today_coats { BatchCard, SpareRow }
import ./today_lists { DryingList, ReadyList, WaitingList }
import ./today_presses { Watcher }
import ./words

view Home() at "/" in Shell {
  live is_assistant = await Server.account.is_assistant()

  task go_to_first_screen {
    router.replace(if @is_assistant { "/today" } else { "/orders" })
  }
}

view TodayScreen() at "/today" in Shell {
  live work = await Server.bench.today()

  <title>"Today"</title>
  <Watcher work={@work}/>
  <hgroup><h1>"Today at the bench"</h1><p>{locale.date(@work.today, :full)}</p></hgroup>
  if @work.opens_on != @work.today {
    <p class="alert warning">
      "The studio is closed today, and next opens {words.on_day(@work.opens_on, @work.today)}."
    </p>
  }
  if @work.is_new_studio { <FirstSteps/> }
  <dl class="stats day-stats">
    <div><dt>"Coats due"</dt><dd>{@work.batches.sum(batch => batch.jobs.size)}</dd></div>
    <div><dt>"Drying"</dt><dd>{@work.drying.size}</dd></div>
    <div><dt>"Ready"</dt><dd>{@work.ready.size}</dd></div>
    <div><dt>"Waiting"</dt><dd>{@work.waiting.size}</dd></div>
  </dl>
  <div class="bench">
    <div class="stack"><Coats work={@work}/></div>
    <div class="stack">
      if not @work.ready.is_empty() { <ReadyList orders={@work.ready} today={@work.today}/> }
      if not @work.waiting.is_empty() {
        <WaitingList orders={@work.waiting} today={@work.today}/>
      }
      <DryingList panels={@work.drying} today={@work.today}/>
    </div>
  </div>
}

view FirstSteps() {
  <div class="card stack first-steps">
    <h2>"Setting up the studio"</h2>
    <ol>
      <li>
        <a href="/catalog">"Fill the catalog"</a>
        " with coats and sizes, or start from the classic recipes."
      </li>
      <li><a href="/finishes">"Check the finishes"</a> " that students can order."</li>
      <li>
        <a href="/panels">"Add your panels"</a>
        ", entering any coats that they already have in the same form."
      </li>
      <li><a href="/people">"Invite the students"</a> "."</li>
    </ol>
  </div>
}

view Coats(work: Bench) {
  <section>
    <h2>"Coats due on orders"</h2>
    if work.batches.is_empty() {
      <p class="empty">"No ordered panel can take a coat today."</p>
    }
    for batch in work.batches key batch.kind.id { <BatchCard batch={batch} today={work.today}/> }
  </section>
  <section>
    <hgroup>
      <h2>"Free panels that can take a coat"</h2>
      <p>"Working ahead shortens the next student's wait. Press a coat once it's on."</p>
    </hgroup>
    if work.spares.is_empty() {
      <p class="empty">
        <span>"There are none today. " <a href="/panels">"See all panels"</a></span>
      </p>
    }
    <ul class="list card spares">
      for spare in work.spares key spare.panel.seen.number { <SpareRow spare={spare}/> }
    </ul>
  </section>
}
