// What the bench sounds like: a tick and a tock for the two squeezes, and a note for each kind.
import ./kinds { Kind }
import ./lab { Lab }
import ./trap { ticks_per_beat }

pub data Note { hertz: F64, volume: F64, seconds: F64 }

// The scale is pentatonic, so any shower of specks is in tune. Lighter kinds ring higher.
table pitch(kind: Kind) -> F64 {
  :orchid => 392.0
  :cobalt => 440.0
  :jade   => 523.25
  :amber  => 659.25
  :ruby   => 783.99
}

// Specks that hide their kind all have the scale's one other note.
const plain_pitch = 587.33

// This grows by one at each squeeze, of which a beat has two.
pub fn squeezes(lab: Lab) -> Size { lab.trap.ticks / (ticks_per_beat / 2) }

pub fn for_squeeze(squeeze: Size) -> Note {
  Note { hertz: if squeeze % 2 == 0 { 130.81 } else { 98.0 }, volume: 0.05, seconds: 0.12 }
}

// The note of a speck that came to rest in the latest step. Glass rings an octave above a pole.
pub fn for_landing(lab: Lab) -> Note? {
  speck = try lab.resting.last()
  if speck.age > 0 { return none }
  octave = if speck.spot is :jar(_, _) { 2.0 } else { 1.0 }
  hertz = lab.guise(speck.kind, resting_at: speck.spot).map(pitch) else plain_pitch
  Note { hertz: hertz * octave, volume: 0.06, seconds: 0.7 }
}
