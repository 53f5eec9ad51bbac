// Each coat of a panel, with the day that it went on or can go on.
import time { Date }
import ../../src/stages { Stage }
import ./drawings { Swatch }
import ./words

pub view Timeline(stages: [Stage], today: Date) {
  <ol class="timeline">
    for i, stage in stages key i {
      <li class="coat-{stage.state.name}">
        <Swatch tone={stage.kind.tone}/>
        <div><strong>{stage.kind.name}</strong><small>{history(stage, today)}</small></div>
        match stage.state {
          :dry => <span class="badge">"Dry"</span>
          :drying => <span class="badge warning">"Drying"</span>
          :to_come => {}
        }
      </li>
    }
  </ol>
}

fn history(stage: Stage, today: Date) -> Text {
  (some(on), some(dry_on)) =
    (stage.on, stage.dry_on) else return words.drying_time(stage.kind.drying_days)
  (day, dry_day) = (words.day(on, today), words.day(dry_on, today))
  match stage.recorded_by {
    some(name) => "Put on {day}, dry {dry_day} · {name}"
    none => "Planned for {day}, dry {dry_day}"
  }
}
