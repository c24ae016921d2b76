import ./benchwork { Move, make, poured, run }

test "a mixture's first rhythm holds all of it" {
  mixture = each(Mixture.all)
  lab = poured(mixture)
  expect lab.flask.is_empty() and not lab.is_busy()
  for portion in mixture.portions() {
    expect lab.trap.specks.count(speck => speck.kind == portion.kind) == portion.count
  }
}

test "nothing is sorted before it has been poured" {
  expect not Lab(:three_gems).is_sorted(:ruby) and not Lab(:three_gems).is_finished()
}

test "two kinds are sorted by holding one, bottling it and shaking the other loose" {
  var lab = poured(:same_weight)
  lab.tune(Rhythm.tuned(140, 300))
  run(edit lab, 15)
  expect lab.ledger.count_of(:cobalt, :poles) == 140
  lab.fill_jar(:amber)
  expect lab.is_sorted(:amber) and not lab.is_finished()

  lab.tune(Mixture.same_weight.first_rhythm)
  lab.shake_poles()
  run(edit lab, 4)
  lab.fill_jar(:cobalt)
  expect lab.is_sorted(:cobalt) and not lab.is_finished()
  run(edit lab, 4)
  expect lab.is_finished()
}

test "a mixture isn't finished while its kinds are in each other's jars" {
  var lab = poured(:same_weight)
  lab.tune(Rhythm.tuned(140, 300))
  run(edit lab, 15)
  lab.fill_jar(:cobalt)
  lab.tune(Mixture.same_weight.first_rhythm)
  lab.shake_poles()
  run(edit lab, 4)
  lab.fill_jar(:amber)
  run(edit lab, 4)
  expect lab.ledger.count(:jar(:cobalt)) == 70 and lab.ledger.count(:jar(:amber)) == 140
  expect not lab.is_busy() and not lab.is_finished()
}

test "a jar that was filled too soon is impure, and can be tipped back" {
  var lab = poured(:same_weight)
  lab.fill_jar(:amber)
  expect lab.ledger.purity(:amber) == 33
  run(edit lab, 5)
  lab.tip_back(:amber)
  run(edit lab, 5)
  expect lab.ledger.purity(:amber) is none and lab.trap.specks.size == 210
}

// A ledger's entries, made afresh from the specks that would be drawn.
fn census(lab: Lab) -> List<(Size, Kind, Place?)> {
  aloft = lab.trap.specks.map(speck => (speck.id, speck.kind, some(Place.trap)))
  carried = lab.journeys.map(speck => (speck.id, speck.kind, speck.to.place()))
  resting = lab.resting.map(speck => (speck.id, speck.kind, speck.spot.place()))
  (aloft + carried + resting).sorted_by(speck => speck.0)
}

// The proofs say nothing of positions, so they'd still count a speck that was out of sight.
fn check_positions(lab: Lab) {
  for speck in lab.trap.specks { expect speck.at.length() < poles.chamber_radius }
  for speck in lab.resting {
    if speck.spot is :pole(at) {
      expect at.length() < poles.chamber_radius
      expect (at - poles.nearest_center(at)).length() < poles.radius + 0.001
    }
  }

  // A jar fills from the bottom, with one speck in each slot.
  spots = lab.resting.map(speck => speck.spot) + lab.journeys.map(speck => speck.to)
  for jar in Kind.all {
    inside = spots.filter(spot => spot.place() == Place.jar(jar))
    expect inside.is_empty() or lab.sample.shelf().has(jar)
    expect inside == List.filled_by(inside.size, slot => Spot.jar(jar, slot))
  }
}

// The legend's numbers, worked out from the specks that would be drawn.
fn check_legend(lab: Lab) {
  trapped = census(lab).filter(speck => speck.2 == Place.trap).map(speck => speck.1)
  for kind in Kind.all {
    if lab.sample.is_unknown() and not trapped.is_empty() {
      expect lab.shown_count(kind) is none and not lab.looks_stray(kind)
    } else {
      is_thrown_out = forecast.fate(kind, lab.rhythm) is :swings_out | :drifts_out
      expect lab.shown_count(kind) == trapped.count(other => other == kind)
      expect lab.looks_stray(kind) == (is_thrown_out and trapped.has(kind))
    }
  }
}

test "whatever is done and however hastily, the specks on the bench are those in the ledger" (
  sample: Sample,
  moves: [(Move, u8); 24],
) {
  set_time_limit(120s)
  var lab = Lab.with_sample(sample)
  specks = lab.flask
  lab.set_pouring(true)
  for (move, pause) in moves {
    for _ in 0..pause % 32 { lab.step(0.05) }
    make(move, edit lab)

    seen = census(lab)
    expect seen.size == lab.ledger.entries.size
    expect lab.flask + seen.map(speck => speck.1).reversed() == specks
    for id, entry in lab.ledger.entries { expect seen[id] == (id, entry.kind, some(entry.place)) }
    check_positions(lab)
    check_legend(lab)
  }
}

test "a jar that's filled twice in quick succession still fills from the bottom" {
  var lab = poured(:pinch_of_amber)
  lab.tune(Rhythm.tuned(81, 233))
  while lab.ledger.count(:poles) == 0 { lab.step(0.05) }
  lab.fill_jar(:cobalt)
  lab.shake_poles()
  while not lab.can_empty(:trap) { lab.step(0.05) }
  lab.fill_jar(:cobalt)
  while lab.is_busy() {
    lab.step(0.05)
    check_positions(lab)
  }
}

test "specks that the wand sweeps onto a pole are counted there" {
  // The wand only knocks specks out of a loose hold, where the cloud reaches nearly to the poles.
  var lab = poured(:rainbow)
  lab.tune(Rhythm.tuned(335, 1150))
  run(edit lab, 10)
  var unstirred = copy lab
  run(edit unstirred, 10)
  for step in 0..200 {
    lab.wand = direction(F32(step) * 0.03) * 0.6
    lab.step(0.05)
    check_positions(lab)
  }

  (mass, charge) = (lab.ledger.balance(:mass), lab.ledger.balance(:charge))
  expect lab.resting.size > unstirred.resting.size
  expect mass.poles == lab.resting.sum(speck => speck.kind.mass)
  expect mass.trap + mass.poles == 11_596 and charge.trap + charge.poles == 375
}

test "the poles reach a new rhythm within ten beats, and at once if nothing is aloft" {
  rhythm = Rhythm.tuned(130, 400)
  var full = poured(:three_gems), empty = Lab(:three_gems)
  full.tune(rhythm)
  empty.tune(rhythm)
  empty.step(0.01)
  expect empty.felt_rhythm == rhythm

  (start, frame_seconds) = (full.trap.ticks, F32(each(0.1, 0.01)))
  while full.trap.ticks < start + 10 * ticks_per_beat { full.step(frame_seconds) }
  expect not full.trap.specks.is_empty()
  expect full.felt_rhythm.beats_a_minute().is_near(130, 0.5)
  expect full.felt_rhythm.volts().is_near(400, 1)
}

// Ruby is aloft and the rest of "Three gems" is on the poles.
fn with_only_ruby_aloft() -> Lab {
  var lab = poured(:three_gems)
  lab.tune(Rhythm.tuned(78, 130))
  run(edit lab, 12)
  expect lab.kinds_in(:trap) == [:ruby]
  lab
}

test "specks that are shaken early set off at once, and arrive as the poles reach the ring" {
  var lab = with_only_ruby_aloft()
  (aloft, frame_seconds) = (lab.trap.specks.size, F32(each(0.1, 0.0025)))
  lab.tune(Rhythm.tuned(180, 500))
  lab.shake_poles()
  lab.step(frame_seconds)
  expect lab.journeys[0].progress > 0
  while lab.trap.specks.size == aloft { lab.step(frame_seconds) }
  expect 0.005 < lab.felt_rhythm.distance_to(lab.rhythm) < 0.0105
}

test "specks that are shaken early arrive even if the ring never rests" {
  var lab = with_only_ruby_aloft()
  lab.tune(Rhythm.tuned(180, 500))
  lab.shake_poles()
  for frame in 0..8 * 20 {
    lab.tune(if frame % 2 == 0 { Rhythm.tuned(150, 400) } else { Rhythm.tuned(210, 600) })
    lab.step(0.05)
  }

  expect lab.journeys.is_empty()
}

test "a shake has no wait once the poles have reached the ring, or if nothing is aloft" {
  var lab = with_only_ruby_aloft()
  if each(true, false) {
    lab.fill_jar(:ruby)
    lab.tune(Mixture.three_gems.first_rhythm)
  }

  // The first of the 160 takes 0.9 seconds, and the last 1.43 more.
  lab.shake_poles()
  for _ in 0..47 { lab.step(0.05) }
  expect lab.journeys.is_empty()
}

test "a kind that isn't held still ends on the poles after an early shake" {
  var lab = with_only_ruby_aloft()
  lab.tune(Rhythm.tuned(72, 300))
  lab.shake_poles()
  run(edit lab, 15)
  expect lab.kinds_in(:trap) == [:orchid] and lab.ledger.count(:poles) == 140
}
