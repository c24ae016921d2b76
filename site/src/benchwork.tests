// Helpers and samples for the tests that work a bench directly, with no page.
import shading { vec2 }
import ./forecast { fate }
import ./kinds { Kind }
import ./lab { Lab }
import ./mixtures { Mixture }
import ./poles
import ./rhythm { Rhythm }
import ./samples { Sample }
import ./scan { Scan, count_by_mark }

// ## Samples

// These two unknowns both have 65 specks.
pub const amber_and_orchid = Sample.unknown([0, 25, 0, 0, 40])
pub const ruby_and_cobalt = Sample.unknown([25, 0, 0, 40, 0])

pub fn poured(mixture: Mixture) -> Lab { poured_sample(:known(mixture)) }

pub fn poured_sample(sample: Sample) -> Lab {
  var bench = Lab.with_sample(sample)
  bench.set_pouring(true)
  run(edit bench, 9)
  bench
}

// ## Working the bench

pub fn run(edit bench: Lab, seconds: Size) {
  for _ in 0..seconds * 20 { bench.step(0.05) }
}

// Takes a kind from the trap or the poles to its jar, by a rhythm that holds it alone. Its specks
// are still on their way when this returns.
pub fn bottle(edit bench: Lab, kind: Kind, rhythm: Rhythm) {
  bench.tune(rhythm)
  bench.shake_poles()
  run(edit bench, 20)
  bench.fill_jar(kind)
}

pub fn latest(bench: Lab) -> Scan { bench.scan else panic("nothing has been scanned") }

pub fn mark_counts(bench: Lab) -> List<Size> { count_by_mark(latest(bench).readings) }

// Holds the cloud for five seconds, scans it, and gives the counts.
pub fn scan_all(edit bench: Lab, frame_seconds: F32 = 0.05) -> List<Size> {
  run(edit bench, 5)
  bench.start_scan()
  for _ in 0..(75 / frame_seconds).to_int_clamped(0, 100_000) {
    if bench.is_scanning() { bench.step(frame_seconds) }
  }

  expect latest(bench).stage == :whole and bench.trap.specks.is_empty()
  mark_counts(bench)
}

// ## Choosing a rhythm

// The slowest and fastest beats that pass a test at one strength.
pub fn band(volts: F32, passes: fn(Rhythm) -> Bool) -> (F32, F32)? {
  beats =
    List.filled_by(3301, k => 30 + F32(k) / 10).filter(beat => passes(Rhythm.tuned(beat, volts)))
  (try beats.first(), try beats.last())
}

// The beats at which a kind would still be held if they were 10% slower or faster.
pub fn safe_band(kind: Kind, volts: F32) -> (F32, F32) {
  (slowest, fastest) = band(volts, rhythm => fate(kind, rhythm) == :held) else panic("never held")
  expect slowest / 0.9 < fastest / 1.1
  (slowest / 0.9, fastest / 1.1)
}

// ## Generated moves

// How far across its range a generated number is.
pub fn fraction(number: u8) -> F32 { F32(number) / 255 }

pub type Move =
  | pour(Bool)
  | tune(u8, u8)
  | stir(u8, u8)
  | lift_wand
  | shake
  | fill(Kind)
  | tip_back(Kind)
  | scan

pub fn make(move: Move, edit bench: Lab) {
  match move {
    :pour(is_pouring) => bench.set_pouring(is_pouring)
    :tune(pace, strength) => bench.tune(Rhythm(fraction(pace), fraction(strength)))
    :stir(x, y) => bench.wand =
      poles.within_wall((vec2(fraction(x), fraction(y)) * 2 - 1) * poles.chamber_radius)
    :lift_wand => bench.wand = none
    :shake => bench.shake_poles()
    :fill(jar) => bench.fill_jar(jar)
    :tip_back(jar) => bench.tip_back(jar)
    :scan => if bench.is_scanning() { bench.stop_scan() } else { bench.start_scan() }
  }
}
