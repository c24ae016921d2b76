// Predicts whether a rhythm holds a lone speck, from its charge and mass and without following it.
//
// Along each axis of the trap a speck obeys Mathieu's equation, x'' + (a ∓ 2q cos 2t) x = 0, where
// t grows by π with each beat. Here q is called the squeeze and -a the leak. The chart's shader
// calls these same functions for each pixel.
import ./kinds { Kind }
import ./rhythm { Rhythm }

// This stands for the trap's size, and is chosen so that the beats are slow enough to watch.
const coupling: F32 = 720.0

// The steady field that keeps the specks in one plane also pushes them outward within it.
const leak_volts: F32 = 60.0

pub data Drive { squeeze: F32, leak: F32 }

pub table Fate | label: Str {
  held         | "held"
  swings_out   | "swings out"
  drifts_out   | "drifts out"
}

pub fn charge_per_mass(kind: Kind) -> F32 { F32(kind.charge) / F32(kind.mass) }

pub fn Drive.new(rhythm: Rhythm, charge_over_mass: F32) -> Drive {
  beat = rhythm.beats_a_minute()
  per_volt = coupling * charge_over_mass / (beat * beat)
  Drive { squeeze: per_volt * rhythm.volts(), leak: per_volt * leak_volts }
}

pub fn Drive.on(kind: Kind, rhythm: Rhythm) -> Drive { Drive(rhythm, charge_per_mass(kind)) }

// This is negative if each squeeze throws the speck farther than the last. It's zero on the curve
// that tables of Mathieu's equation call b₁, by the first terms of its continued fraction.
pub fn Drive.calm(self) -> F32 {
  1 - (@squeeze + @squeeze * @squeeze / (9 + @leak)) / (1 + @leak)
}

// This is negative if the squeezes are too brief to make up for the leak. It's zero on the curve
// a₀, and only means something where the speck is calm or nearly so.
pub fn Drive.grip(self) -> F32 {
  square = @squeeze * @squeeze
  1 - @leak * (4 + @leak - square / (16 + @leak)) / (2 * square)
}

// How far inside its region of the chart a speck is. It's negative outside.
pub fn Drive.margin(self) -> F32 { min(@calm(), @grip()) }

pub fn fate(kind: Kind, rhythm: Rhythm) -> Fate {
  drive = Drive.on(kind, rhythm)
  if drive.calm() <= 0 { :swings_out } else if drive.grip() <= 0 { :drifts_out } else { :held }
}
