// The forecast and the motion share their squeeze and leak, so a slip there would fool both. These
// tests hold each to a slow model that has neither: just force = mass × acceleration, in seconds
// and volts. The model's numbers are written out here, and must never be taken from the program.
import math { tau }
import shading { vec2 }
import vectors
import ./forecast { Fate }
import ./kinds { Kind }
import ./lab { Lab }
import ./rhythm { Rhythm }
import ./trap { Trap, ticks_per_beat }

// ## The model

type Point = vectors.Vec2<F64>

// The field that a steady volt makes, at one trap's radius from the center.
const field_per_volt = 1.8094
const steady_volts = 60.0

// The field of a unit of charge, at that distance from it.
const field_per_charge = 0.10857
const wand_charge = 80.0

// The share of a speck's speed that the gas leaves it after one beat.
const speed_kept = 0.38966

const steps_per_beat = 1024

data Body { mass: F64, charge: F64, at: Point, velocity: Point }
data Setting { beats_a_minute: F64, volts: F64, wand: Point? = none }

fn point(x: F64, y: F64) -> Point { Point { x, y } }

fn Body.new(kind: Kind, at: Point, velocity: Point = point(0, 0)) -> Body {
  (mass, charge) = match kind {
    :ruby => (12.0, 1.0)
    :amber => (34.0, 2.0)
    :jade => (24.0, 1.0)
    :cobalt => (34.0, 1.0)
    :orchid => (96.0, 2.0)
  }

  Body { mass, charge, at, velocity }
}

// The chart runs from 30 to 360 beats a minute and from 120 to 1500 volts, by equal ratios.
fn Setting.new(across: F64, up: F64) -> Setting {
  Setting { beats_a_minute: 30 * 12.0.pow(across), volts: 120 * 12.5.pow(up) }
}

// `blur` is the square of the width that the charge is spread over.
fn field_of(charge: F64, away: Point, blur: F64) -> Point {
  away * (field_per_charge * charge / (away.length_squared() + blur))
}

fn field(at: Point, bodies: [Body], setting: Setting, beats: F64) -> Point {
  volts_between_poles = 2 * setting.volts * (tau * beats).cos()
  var sum = (at * steady_volts - point(at.y, at.x) * volts_between_poles) * field_per_volt
  for body in bodies { sum += field_of(body.charge, at - body.at, 0.0002) }
  if setting.wand is some(tip) { sum += field_of(wand_charge, at - tip, 0.002) }
  sum
}

// `from` and `to` count steps from the start of a beat.
fn follow(edit bodies: List<Body>, setting: Setting, from: Int, to: Int) {
  seconds = 60 / setting.beats_a_minute / F64(steps_per_beat)
  kept = speed_kept.pow(1 / F64(steps_per_beat))
  for step in from..to {
    for i in 0..bodies.size {
      force =
        field(bodies[i].at, bodies, setting, F64(step) / F64(steps_per_beat)) * bodies[i].charge
      bodies[i].velocity = bodies[i].velocity * kept + force / bodies[i].mass * seconds
    }

    for edit body in bodies { body.at += body.velocity * seconds }
  }
}

// Along a diagonal, each beat multiplies a speck's place and speed by one matrix, which following
// two specks gives. A speck is held if neither eigenvalue is larger than 1.
fn modeled_fate(kind: Kind, setting: Setting) -> Fate {
  var placed: List<Body> = [Body(kind, point(1, 1))]
  var thrown: List<Body> = [Body(kind, point(0, 0), velocity: point(1, 1))]
  var has_swung_back = false
  for step in 0..steps_per_beat {
    follow(edit placed, setting, step, step + 1)
    follow(edit thrown, setting, step, step + 1)
    if thrown[0].at.x < 0 { has_swung_back = true }
  }

  trace = placed[0].at.x + thrown[0].velocity.x
  if trace.abs() <= 1 + speed_kept { return :held }
  if trace < 0 or has_swung_back { :swings_out } else { :drifts_out }
}

// ## The program beside it

test "all over the chart, the forecast's edges are within 1% of the beat of Newton's" {
  (kind, up) = (each(Kind.all), F64(each(0..=10)) / 10)

  // One column is 1% faster than the last, and each lies between two of these.
  modeled = List.filled_by(253, k => modeled_fate(kind, Setting(F64(k - 1) / 250, up)))
  for column in 0..=250 {
    rhythm = Rhythm(F32(column) / 250, F32(up))
    fate = if forecast.holds(kind, rhythm) { Fate.held } else { forecast.fate(kind, rhythm) }
    expect modeled[column..=column + 2].has(fate)
  }
}

// Lets the same specks go in the trap and in the model, and compares them at each tick of 3 beats.
fn check_paths(specks: [(Kind, Point)], setting: Setting) {
  rhythm = Rhythm.tuned(F32(setting.beats_a_minute), F32(setting.volts))
  var real = Trap(), bodies = List<Body>()
  for id, (kind, at) in specks {
    real.release(id, kind, at.to_f32())
    bodies.push(Body(kind, at))
  }

  // The trap's velocities are half a tick behind its places, so its specks are let go that early.
  steps_per_tick = steps_per_beat / ticks_per_beat
  follow(edit bodies, setting, -steps_per_tick / 2, 0)

  // Its ticks are coarse, which puts a speck off by up to 2% of the widest swing so far.
  var widest = 0.0
  for tick in 0..3 * ticks_per_beat {
    expect real.tick(rhythm, wand: setting.wand.map(tip => tip.to_f32())).is_empty()
    follow(edit bodies, setting, tick * steps_per_tick, (tick + 1) * steps_per_tick)
    for body in bodies { widest = max(widest, body.at.length()) }
    for i, body in bodies {
      expect F64((real.specks[i].at - body.at.to_f32()).length()) < 0.02 * widest
    }
  }
}

test "a lone speck takes the path that Newton's law gives its charge and mass" {
  (beats_a_minute, volts) = each((290.0, 1150.0), (290.0, 500.0), (170.0, 500.0), (100.0, 170.0))
  check_paths([(each(Kind.all), point(0.2, -0.08))], Setting { beats_a_minute, volts })
}

test "specks push each other by their charges, and so does the wand" {
  specks: List<(Kind, Point)> = [
    (:ruby, point(0.05, 0.02)),
    (:amber, point(-0.04, 0.07)),
    (:jade, point(-0.09, -0.03)),
    (:cobalt, point(0.01, -0.08)),
    (:orchid, point(0.11, -0.06)),
  ]

  wand: Point? = each(none, some(point(-0.5, 0.3)))
  check_paths(specks, Setting { beats_a_minute: 170, volts: 500, wand })
}

test "the poles beat as often in a minute as the rhythm says, however long the frames are" {
  (beats, frames_a_second) = (each(30, 104, 360), each(10, 60, 144))
  var bench = Lab(:three_gems)
  bench.tune(Rhythm.tuned(F32(beats), 500))
  for _ in 0..60 * frames_a_second { bench.step(1 / F32(frames_a_second)) }
  expect (bench.trap.ticks - beats * ticks_per_beat).abs() <= 1
}
