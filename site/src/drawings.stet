// Pictures of coats and panels.
import ../../share/layer { Layer }
import ../../share/panel_size { PanelSize }
import ../../share/tone { Tone }
import ./words

pub view Swatch(tone: Tone) {
  <span class="swatch" style.background-color={tone.color}></span>
}

pub view CoatName(name: Str, tone: Tone) {
  <span class="coat-name"><Swatch tone={tone}/>{name}</span>
}

// A panel as a restorer would show it, with each coat set back to reveal the one beneath. It only
// repeats what's written beside it, so screen readers skip it.
pub view PanelPicture(tones: [Tone], size: PanelSize = PanelSize(3, 4), is_missing: Bool = false) {
  <span class="panel-picture" aria-hidden="true">
    <span class="wood" class.missing={is_missing} style.width="{100 * size.short / size.long}%">
      for i, tone in tones key i {
        <span
          style.height="{100 - 64 * (i + 1) / max(tones.size, 4)}%"
          style.background-color={tone.color}
        ></span>
      }
    </span>
  </span>
}

// A bar with a part for each coat. Those to come are only outlined.
pub view CoatStrip(layers: [Layer]) {
  live count = layer.tones_on(layers).size
  live label = if @count == layers.size {
    words.coats(@count)
  } else {
    "{@count} of {words.coats(layers.size)}"
  }

  <span class="strip" role="img" aria-label={@label}>
    for i, coat in layers key i {
      <span class="coat-{coat.state.name}" style.color={coat.tone.color}></span>
    }
  </span>
}

// One panel at each stage, to welcome a visitor.
pub view PanelRack() {
  tones: List<Tone> = [:amber, :linen, :chalk, :green_earth]

  <div class="rack">
    for count in 0..=tones.size { <PanelPicture tones={tones[..count]}/> }
  </div>
}
