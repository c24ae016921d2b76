// The two things that the student sets: how fast the poles alternate, and how strongly.
import shading { mix, vec2 }

const slowest_beat: F32 = 30.0
const fastest_beat: F32 = 360.0
const least_volts: F32 = 120.0
const most_volts: F32 = 1500.0

// A place on the chart. Both numbers run from 0 to 1, and both scales are logarithmic.
pub type Rhythm { pub readonly pace: F32, pub readonly strength: F32 }

// This holds a crowd of all five kinds at once, so it's the rhythm for any cloud that may have any
// of them. The rainbow and the unknowns are poured at it, the advice has her gather an unknown at
// it, and a scan sets out from it.
pub const holding_every_kind = Rhythm.tuned(335, 1400)

// A drag can leave the chart, and then the rhythm stays at its edge.
pub fn Rhythm.new(pace: F32, strength: F32) -> Rhythm {
  Rhythm { pace: pace.clamp(0.0, 1.0), strength: strength.clamp(0.0, 1.0) }
}

pub fn Rhythm.tuned(beats_a_minute: F32, volts: F32) -> Rhythm {
  Rhythm(
    (beats_a_minute / slowest_beat).ln() / (fastest_beat / slowest_beat).ln(),
    (volts / least_volts).ln() / (most_volts / least_volts).ln(),
  )
}

pub fn Rhythm.beats_a_minute(self) -> F32 {
  slowest_beat * (fastest_beat / slowest_beat).pow(@pace)
}

pub fn Rhythm.volts(self) -> F32 { least_volts * (most_volts / least_volts).pow(@strength) }

// The rhythm that's a share of the way across the chart to another.
pub fn Rhythm.toward(self, other: Rhythm, share: F32) -> Rhythm {
  Rhythm(mix(@pace, other.pace, share), mix(@strength, other.strength, share))
}

pub fn Rhythm.distance_to(self, other: Rhythm) -> F32 {
  vec2(other.pace - @pace, other.strength - @strength).length()
}

expect Rhythm.tuned(120.0, 250.0).beats_a_minute().is_near(120.0, 0.01)
expect Rhythm.tuned(120.0, 250.0).volts().is_near(250.0, 0.01)
expect Rhythm(-3.0, 7.0) == Rhythm(0.0, 1.0)
