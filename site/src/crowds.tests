// The forecast is for a lone speck. These tests hold whole mixtures to what README.md says of a
// crowd.
import shading { mix }
import ./benchwork { band, fraction, poured, run, safe_band }
import ./forecast { Fate, fate, holds }
import ./kinds { Kind }
import ./lab { Lab }
import ./mixtures { Mixture }
import ./rhythm { Rhythm }

// The ways to get a poured mixture from its first rhythm to another: all at once, by a straight
// drag of 3 seconds, or by throwing it all onto the poles and shaking it back in.
type Approach = jump | drag | shake

fn brought_to(rhythm: Rhythm, take bench: Lab, approach: Approach) -> Lab {
  match approach {
    :jump => {}
    :drag => drag(edit bench, rhythm, 60)
    :shake => {
      bench.tune(Rhythm(0, 1))
      run(edit bench, 10)
      expect bench.trap.specks.is_empty()
      bench.shake_poles()
    }
  }

  bench.tune(rhythm)
  bench
}

// A frame is a twentieth of a second, and a drag of one frame is a jump.
fn drag(edit bench: Lab, to: Rhythm, frames: Size) {
  from = bench.rhythm
  for frame in 1..=frames {
    part = F32(frame) / F32(frames)
    bench.tune(Rhythm(mix(from.pace, to.pace, part), mix(from.strength, to.strength, part)))
    bench.step(0.05)
  }
}

// How many specks of a kind are aloft 40 seconds later.
fn survivors(take bench: Lab, kind: Kind) -> Size {
  for _ in 0..40 {
    if bench.ledger.count_of(kind, :trap) > 0 { run(edit bench, 1) }
  }

  bench.ledger.count_of(kind, :trap)
}

// A crowd strays most from the forecast near an edge, so these tests go as near as README.md
// allows.

test "a crowd keeps every speck of a kind that's held with 10% of the beat to spare" {
  set_time_limit(240s)
  (mixture, volts) = (each(Mixture.all), F32(each(300, 600, 1500)))
  start = poured(mixture)
  for portion in mixture.portions() {
    (slowest, fastest) = safe_band(portion.kind, volts)
    for beat in [slowest, fastest] {
      for approach in Approach.all {
        bench = brought_to(Rhythm.tuned(beat, volts), start, approach)
        expect survivors(bench, portion.kind) == portion.count
      }
    }
  }
}

test "a crowd loses every speck of a kind that's 15% of the beat from being held at all" {
  set_time_limit(240s)
  (mixture, volts) = (each(Mixture.all), F32(each(150, 300, 600, 1500)))
  start = poured(mixture)
  for kind in mixture.kinds() {
    (slowest, fastest) = band(volts, rhythm => holds(kind, rhythm)) else panic("never held")
    for beat in [slowest / 1.15, fastest / 0.85].filter(beat => 30 <= beat <= 360) {
      for approach in Approach.all {
        expect survivors(brought_to(Rhythm.tuned(beat, volts), start, approach), kind) == 0
      }
    }
  }
}

// A move of the ring to somewhere in a kind's safe band, and the pause after it.
data Hop { across: u8, up: u8, frames: u8, pause: u8 }

test "however fast the ring hops about inside a kind's color, none of that kind is lost" (
  mixture: Mixture,
  jar: u8,
  hops: [Hop; 4],
) {
  set_time_limit(240s)
  portion = mixture.portions()[jar % mixture.portions().size]
  var bench = poured(mixture)
  for hop in hops {
    volts = mix(300, 1500, fraction(hop.up))
    (slowest, fastest) = safe_band(portion.kind, volts)
    beat = mix(slowest, fastest, fraction(hop.across))
    drag(edit bench, Rhythm.tuned(beat, volts), 1 + hop.frames % 20)
    for _ in 0..hop.pause % 40 { bench.step(0.05) }
  }

  run(edit bench, 5)
  expect bench.ledger.count_of(portion.kind, :trap) == portion.count
}

test "a click well inside a kind's color keeps all of it" {
  (mixture, kind, rhythm, count) = each(
    (Mixture.pinch_of_amber, Kind.cobalt, Rhythm.tuned(146, 1032), 150),
    (Mixture.rainbow, Kind.orchid, Rhythm.tuned(111, 582), 60),
  )

  expect fate(kind, rhythm) == :held
  expect survivors(brought_to(rhythm, poured(mixture), each(Approach.jump, :drag)), kind) == count
}

test "at 104 beats and 300 volts, a shake of Three gems keeps all of the Jade at any moment" {
  set_time_limit(240s)
  var bench = brought_to(Rhythm.tuned(104, 300), poured(:three_gems), :jump)
  run(edit bench, 20)
  for _ in 0..each(0..24) { bench.step(0.025) }
  bench.shake_poles()
  run(edit bench, 30)
  expect bench.kinds_in(:trap) == [:jade] and bench.ledger.count(:trap) == 90
}

// ## A press soon after a click

test "a shake straight after a click keeps all of the Orchid" {
  set_time_limit(240s)
  (mixture, first, frames, orchids, mass, charge) = each(
    (Mixture.three_gems, Rhythm.tuned(78, 130), 0, 70, 9480, 280),
    (Mixture.three_gems, Rhythm.tuned(78, 130), 3, 70, 9480, 280),
    (Mixture.rainbow, Rhythm.tuned(90, 150), 0, 60, 11_596, 375),
  )

  var bench = brought_to(first, poured(mixture), :jump)
  run(edit bench, 12)
  bench.tune(Rhythm.tuned(72, 300))
  for _ in 0..frames { bench.step(0.05) }
  bench.shake_poles()
  expect bench.ledger.count(:poles) == 0

  run(edit bench, 15)
  expect bench.trap.specks.count(speck => speck.kind == :orchid) == orchids
  (masses, charges) = (bench.ledger.balance(:mass), bench.ledger.balance(:charge))
  expect masses.trap + masses.poles == mass and charges.trap + charges.poles == charge
}

test "a shake straight after a click also saves the specks that were still spilling" {
  var bench = brought_to(Rhythm.tuned(330, 920), poured(:same_weight), :jump)
  run(edit bench, 12)
  expect 0 < bench.ledger.count_of(:cobalt, :poles) < 140
  bench.tune(Rhythm.tuned(82, 313))
  bench.shake_poles()
  expect survivors(bench, :cobalt) == 140
}

// A rhythm that holds one of a mixture's kinds, if only just, so that something may stay aloft.
data Perch { jar: u8, across: u8, up: u8 }

fn Perch.rhythm(self, mixture: Mixture) -> Rhythm {
  (kinds, volts) = (mixture.kinds(), Rhythm(0, fraction(@up)).volts())
  (slowest, fastest) =
    band(volts, rhythm => holds(kinds[@jar % kinds.size], rhythm)) else panic("never held")
  Rhythm.tuned(mix(slowest, fastest, fraction(@across)), volts)
}

// A click at one end of a kind's safe band, and the pause before the next press.
data Click { is_fast: Bool, up: u8, frames: u8, is_slow_motion: Bool }

// Low strengths hold a crowd least well, so they come up most.
fn Click.make(self, edit bench: Lab, kind: Kind) {
  volts = mix(300, 1500, fraction(@up).powi(4))
  (slowest, fastest) = safe_band(kind, volts)
  bench.tune(Rhythm.tuned(if @is_fast { fastest } else { slowest }, volts))
  for _ in 0..@frames % 20 {
    bench.step(if @is_slow_motion { 0.0075 } else { 0.05 })
  }
}

test "wherever the ring was, a shake soon after a click leaves all of a held kind aloft" (
  mixture: Mixture,
  jar: u8,
  perch: Perch,
  click: Click,
) {
  set_time_limit(240s)
  portion = mixture.portions()[jar % mixture.portions().size]
  var bench = brought_to(perch.rhythm(mixture), poured(mixture), :jump)
  run(edit bench, 12)
  click.make(edit bench, portion.kind)

  // With nothing on the poles, the button is off.
  if bench.ledger.count(:poles) == 0 { return }
  bench.shake_poles()
  expect bench.ledger.count(:poles) == 0
  run(edit bench, 20)
  expect bench.trap.specks.count(speck => speck.kind == portion.kind) == portion.count
}

test "wherever the ring was, a jar that's tipped back soon after a click loses none of a held kind" (
  mixture: Mixture,
  jar: u8,
  perch: Perch,
  click: Click,
) {
  set_time_limit(240s)
  kind = mixture.kinds()[jar % mixture.kinds().size]

  // Most of the mixture goes into the jar, and the rest to the perch.
  var bench = Lab(mixture)
  bench.set_pouring(true)
  run(edit bench, 4)
  bench.set_pouring(false)
  run(edit bench, 1)
  bench.fill_jar(kind)
  (bottled, wanted) = (bench.ledger.count(:jar(kind)), bench.ledger.count_of(kind, :jar(kind)))
  bench.tune(perch.rhythm(mixture))
  bench.set_pouring(true)
  run(edit bench, 6)

  click.make(edit bench, kind)
  bench.tip_back(kind)
  expect bottled > 0 and bench.ledger.count(:jar(kind)) == 0
  run(edit bench, 20)
  expect bench.trap.specks.count(speck => speck.kind == kind and speck.id < bottled) == wanted
}

// ## Where a crowd and the forecast part

// A spill is chaotic, so these don't ask for its exact count.

test "even a drag spills a crowd where the hold is loose, or where it all but swings out" {
  (rhythm, forecast_fate, most_left) =
    each((Rhythm.tuned(80, 226), Fate.loosely_held, 75), (Rhythm.tuned(61, 226), Fate.held, 125))
  expect fate(:cobalt, rhythm) == forecast_fate
  expect 0 < survivors(brought_to(rhythm, poured(:pinch_of_amber), :drag), :cobalt) <= most_left
}

test "a held kind can shelter the whole of one that would just swing out alone" {
  rhythm = Rhythm.tuned(159, 954)
  expect fate(:jade, rhythm) == :swings_out and fate(:orchid, rhythm) == :held
  expect survivors(brought_to(rhythm, poured(:three_gems), each(Approach.jump, :drag)), :jade) == 90
}

test "a shake in one of the further regions leaves a few aloft, and a small move brings them down" {
  set_time_limit(240s)
  (mixture, kind, rhythm) = each(
    (Mixture.same_weight, Kind.cobalt, Rhythm.tuned(57.7, 1352)),
    (Mixture.pinch_of_amber, Kind.cobalt, Rhythm.tuned(60.9, 1500)),
    (Mixture.three_gems, Kind.jade, Rhythm.tuned(68.6, 1352)),
  )

  var bench = brought_to(rhythm, poured(mixture), :shake)
  run(edit bench, 120)
  expect fate(kind, rhythm) == :swings_out and 0 < bench.ledger.count_of(kind, :trap) < 10

  // This is one press of the left or right arrow key.
  bench.tune(Rhythm(rhythm.pace + F32(each(-0.01, 0.01)), rhythm.strength))
  run(edit bench, 10)
  expect bench.trap.specks.is_empty()
}
