// The panels that can take a coat today, each with a button that records it.
import icons { Icon }
import time { Date }
import ../../share/layer
import ../../src/bench { Batch, Job, Spare }
import ../../src/kinds { Kind }
import ./drawings { CoatName, PanelPicture }
import ./order_parts { NeededBy }
import ./today_presses { record_batch, record_one }
import ./words

pub view BatchCard(batch: Batch, today: Date) {
  <div class="card batch">
    <div class="row">
      <h3><CoatName name={batch.kind.name} tone={batch.kind.tone}/></h3>
      <small class="muted">{words.drying_time(batch.kind.drying_days)}</small>
      if batch.jobs.size > 1 {
        <button
          class="small end"
          aria-label="Record {batch.kind.name} on all {batch.jobs.size}"
          on.click={await record_batch(event, batch)}
        >
          "Record all {batch.jobs.size}"
        </button>
      }
    </div>
    <ul class="list">
      for job in batch.jobs key job.panel.number {
        <JobRow job={job} kind={batch.kind} today={today}/>
      }
    </ul>
  </div>
}

view JobRow(job: Job, kind: Kind, today: Date) {
  live order = job.order

  <li class="job">
    <PanelPicture tones={layer.tones_on(@order.layers)} size={@order.size}/>
    <div>
      <span>
        <a href="/panels/{job.panel.number}">"Panel {job.panel.number}"</a>
        " · {@order.size.label()}"
      </span>
      <small class="purpose">
        "Coat {job.panel.coats.size + 1} of {@order.layers.size} · {@order.finish_name} for {@order.student}"
      </small>
      if @order.needed_by is not none { <small><NeededBy order={@order} today={today}/></small> }
      if job.last_day is some(day) {
        <span class="last-day badge" class.warning={day == today}>
          "Last day: {words.day(day, today)}"
        </span>
      }
      if not job.note.is_blank() { <small class="note">"“{job.note}”"</small> }
    </div>
    <button
      class="primary small"
      aria-label="Record {kind.name} on panel {job.panel.number}"
      on.click={await record_one(event, job.panel, kind)}
    >
      <Icon name={icons.paintbrush}/>"Record"
    </button>
  </li>
}

pub view SpareRow(spare: Spare) {
  live number = spare.panel.seen.number

  <li class="job">
    <PanelPicture tones={layer.tones_on(spare.panel.layers)} size={spare.panel.size}/>
    <div>
      <span><a href="/panels/{@number}">"Panel {@number}"</a> " · {spare.panel.size.label()}"</span>
      <small>
        if spare.panel.layers.is_empty() {
          "Bare wood"
        } else {
          "{words.coats(spare.panel.layers.size)}, ending in {spare.panel.top_coat}"
        }
      </small>
      <span class="branches">
        for branch in spare.branches key branch.kind.id {
          <button
            class="small"
            aria-label="Record {branch.kind.name} on panel {@number}"
            on.click={await record_one(event, spare.panel.seen, branch.kind)}
          >
            <CoatName name={branch.kind.name} tone={branch.kind.tone}/>
            <span class="muted">"for {destination(branch.finish_names)}"</span>
          </button>
        }
      </span>
    </div>
  </li>
}

fn destination(finish_names: [Text]) -> Text {
  if finish_names is [only] { copy only } else { "{finish_names.size} finishes" }
}
