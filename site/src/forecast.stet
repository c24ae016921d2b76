// Predicts whether a rhythm holds a lone speck, from its charge and mass and without following it.
//
// Along each axis of the trap a speck obeys Mathieu's equation, in which t grows by π with each
// beat:
//
//     x'' = (leak ± 2 squeeze cos 2t) x - drag x'
//
// Textbooks call the squeeze q, and the leak -a.
import ./kinds { Kind }
import ./rhythm { Rhythm }

// This stands for the trap's size, and is chosen so that the beats are slow enough to watch.
const coupling: F32 = 660.0

// The steady field that keeps the specks in one plane also pushes them outward within it.
const leak_volts: F32 = 60.0

// A gas cools the specks. It takes the same share of their speed in each beat, whatever the rhythm.
const gas_drag: F32 = 0.3

pub data Drive { squeeze: F32, leak: F32, drag: F32 = gas_drag }

// Specks push each other apart, so with less grip than this a crowd of them overflows.
pub const firm_grip: F32 = 0.35

pub table Fate | label: Str {
  held         | "held"
  loosely_held | "loosely held"
  swings_out   | "swings out"
  drifts_out   | "drifts out"
}

pub fn charge_per_mass(kind: Kind) -> F32 { F32(kind.charge) / F32(kind.mass) }

pub fn Drive.new(rhythm: Rhythm, charge_over_mass: F32) -> Drive {
  beat = rhythm.beats_a_minute()
  per_volt = coupling * charge_over_mass / (beat * beat)
  Drive { squeeze: per_volt * rhythm.volts(), leak: per_volt * leak_volts }
}

pub fn Drive.on(kind: Kind, rhythm: Rhythm) -> Drive { Drive(rhythm, charge_per_mass(kind)) }

// This is negative if each squeeze throws the speck farther than the last. It's zero where a swing
// repeats every two beats, by the first terms of a continued fraction. With no drag, that's the
// curve that tables of Mathieu's equation call b₁.
pub fn Drive.calm(self) -> F32 {
  square = @squeeze * @squeeze
  loss = @drag * (1 + 3 * square / (9 + @leak).powi(2))
  1 - (max(square - loss * loss, 0).sqrt() + square / (9 + @leak)) / (1 + @leak)
}

// This is negative if the squeezes are too brief to make up for the leak. It's zero where a swing
// repeats every beat, which is the curve a₀.
pub fn Drive.grip(self) -> F32 {
  square = @squeeze * @squeeze

  // The fraction fails far beyond where the speck swings out, so it's kept from reaching zero.
  inertia = max(4 + @leak - square / (16 + @leak), 1)
  1 - @leak * (inertia + 4 * @drag * @drag / inertia) / (2 * square)
}

// How far inside its region of the chart a speck is. It's negative outside.
pub fn Drive.margin(self) -> F32 { min(@calm(), @grip()) }

pub fn fate(kind: Kind, rhythm: Rhythm) -> Fate {
  drive = Drive.on(kind, rhythm)
  if drive.calm() <= 0 { return :swings_out }
  if drive.grip() <= 0 { return :drifts_out }
  if drive.grip() < firm_grip { :loosely_held } else { :held }
}

pub fn holds(kind: Kind, rhythm: Rhythm) -> Bool { fate(kind, rhythm) is :held | :loosely_held }
