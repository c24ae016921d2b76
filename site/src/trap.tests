import shading { direction, random }

fn filled(kinds: [Kind], count: Size, rhythm: Rhythm) -> Trap {
  var trap = Trap()
  for id in 0..count {
    trap.release(id, kinds[id % kinds.size], direction(F32(id) * 2.4) * (0.12 * random(id)))
    _ = trap.tick(rhythm)
  }

  trap
}

fn run(edit trap: Trap, rhythm: Rhythm, beats: Size) -> List<Speck> {
  var lost = List<Speck>()
  for _ in 0..beats * ticks_per_beat { lost.append(trap.tick(rhythm)) }
  lost
}

test "all over the chart, a lone speck stays aloft just where the forecast says that it will" {
  (kind, row) = (each(Kind.all), each(0..=8))
  for column in 0..=60 {
    rhythm = Rhythm(F32(column) / 60, F32(row) / 8)

    // On the very edge of its region, a speck takes too long to make up its mind.
    if Drive.on(kind, rhythm).margin().abs() < 0.02 { continue }
    var trap = Trap()
    trap.release(0, kind, vec2(0.03, 0.01))
    is_held = forecast.holds(kind, rhythm)
    for _ in 0..(if is_held { 100 } else { 5000 }) {
      if not run(edit trap, rhythm, 1).is_empty() { break }
    }

    expect trap.specks.is_empty() != is_held
  }
}

test "a lone speck that has cooled for a minute still leaves soon once it isn't held" {
  (firm, loose) = (Rhythm.tuned(290, 1150), each(Rhythm.tuned(290, 400), Rhythm.tuned(159, 954)))
  var trap = Trap()
  trap.release(0, :jade, vec2(0.03, 0.01))
  expect run(edit trap, firm, 290).is_empty()
  expect not forecast.holds(:jade, loose) and run(edit trap, loose, 80).size == 1
}

// Mathieu's equation has a second region of stability. It spans under 1% of the beat.
test "a sliver of rhythms that the chart leaves out holds a cold lone speck" {
  (beat, stays) = each((72.1, false), (72.5, true), (72.8, false))
  rhythm = Rhythm.tuned(F32(beat), 1500)
  var trap = filled([:jade], 1, Rhythm.tuned(290, 1150))
  _ = run(edit trap, Rhythm.tuned(290, 1150), 50)
  expect forecast.fate(:jade, rhythm) == :swings_out
  expect run(edit trap, rhythm, 200).is_empty() == stays
}

test "a speck that is thrown out ends on a pole, even if it heads straight for a gap" {
  var trap = Trap()
  trap.release(7, :ruby, direction(F32(each(0..16)) * tau / 16) * 0.5)
  lost = run(edit trap, each(Rhythm(0.7, 0), Rhythm(0, 0.2), Rhythm(0, 1)), 100)
  expect lost.map(speck => speck.id) == [7] and trap.specks.is_empty()
  expect poles.touches(lost[0].at) and lost[0].at.length() < poles.chamber_radius
}

test "a held mixture cools into shells, with the lightest for its charge inside" {
  rhythm = Rhythm.tuned(190, 650)
  var trap = filled([:amber, :cobalt], 60, rhythm)
  expect run(edit trap, rhythm, 60).is_empty() and trap.specks.size == 60
  for inner in trap.specks.filter(speck => speck.kind == :amber) {
    expect trap.specks.all(outer => outer.kind == :amber or outer.at.length() > inner.at.length())
  }

  // A cold speck is back in its place after each beat.
  before = trap.specks
  _ = run(edit trap, rhythm, 1)
  for i, speck in trap.specks { expect (speck.at - before[i].at).length() < 0.003 }
}

test "the middle of a cold speck's swing stands still while the speck swings" {
  rhythm = Rhythm.tuned(190, 650)

  // Releasing 16 specks takes half a beat, which leaves each at one end of its swing.
  var trap = filled([:cobalt], 16, rhythm)
  _ = run(edit trap, rhythm, 80)
  before = trap.specks
  for _ in 0..ticks_per_beat / 2 { _ = trap.tick(rhythm) }
  expect any i in 0..16 { (trap.specks[i].at - before[i].at).length() > 0.01 }
  for i, speck in trap.specks {
    expect (speck.mean_position(0.5) - before[i].mean_position(0)).length() < 0.001
  }
}

test "the wand pushes a speck away, and the trap brings it back" {
  rhythm = Rhythm.tuned(190, 650)
  var trap = filled([:cobalt], 1, rhythm)
  for _ in 0..20 * ticks_per_beat { _ = trap.tick(rhythm, wand: vec2(-0.15, 0)) }
  expect trap.specks[0].mean_position(0).x > 0.1
  _ = run(edit trap, rhythm, 20)
  expect trap.specks[0].at.length() < 0.01
}
