import ./tone { Tone }

pub type CoatState = dry | drying | to_come

// Just enough of a coat to draw it.
pub data Layer { tone: Tone, state: CoatState }

pub fn tones_on(layers: [Layer]) -> List<Tone> {
  layers.filter(layer => layer.state is not :to_come).map(layer => layer.tone)
}
