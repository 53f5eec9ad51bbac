// Pictures of coats and panels.
import ../../share/tone { Tone }

pub view Swatch(tone: Tone) {
  <span class="swatch" style.background-color={tone.color}></span>
}

pub view CoatName(name: Str, tone: Tone) {
  <span class="coat-name"><Swatch tone={tone}/>{name}</span>
}
