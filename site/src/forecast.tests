// These are q, -a₀ and -b₁, from table 20.1 of Abramowitz and Stegun's handbook.
const published: [(F32, F32, F32); _] = [(1.0, 0.45514, 0.11025), (2.0, 1.51396, 1.39068)]

test "the edges of a region are where the published tables put them" {
  for (squeeze, most_leak, least_leak) in published {
    expect Drive { squeeze, leak: most_leak - 0.01, drag: 0 }.margin() > 0
    expect Drive { squeeze, leak: most_leak + 0.01, drag: 0 }.grip() < 0
    expect Drive { squeeze, leak: least_leak + 0.01, drag: 0 }.margin() > 0
    expect Drive { squeeze, leak: least_leak - 0.01, drag: 0 }.calm() < 0
  }

  expect Drive { squeeze: 0.907, leak: 0, drag: 0 }.calm() > 0
  expect Drive { squeeze: 0.909, leak: 0, drag: 0 }.calm() < 0
}

test "one rhythm throws out the light, holds the middling and drops the heavy" {
  rhythm = Rhythm.tuned(66, 170)
  expect fate(:amber, rhythm) == :swings_out
  expect fate(:jade, rhythm) == :loosely_held
  expect fate(:cobalt, rhythm) == :drifts_out
}

test "charge tells apart two kinds of the same mass" {
  expect Kind.amber.mass == Kind.cobalt.mass
  expect fate(:amber, Rhythm.tuned(80, 170)) == :loosely_held
  expect fate(:cobalt, Rhythm.tuned(80, 170)) == :drifts_out
}

test "at any strength a kind swings out, is held and drifts out, in that order of beats" {
  (kind, strength) = (each(Kind.all), F32(each(0..=10)) / 10)
  var fates = List<Fate>()
  for step in 0..=200 {
    rhythm = Rhythm(F32(step) / 200, strength)
    next = if holds(kind, rhythm) { Fate.held } else { fate(kind, rhythm) }
    if fates.last() != next { fates.push(next) }
  }

  // The strongest rhythms still hold a speck at the chart's right edge.
  expect fates == [:swings_out, :held, :drifts_out]
    or (strength > 0.55 and fates == [:swings_out, :held])
}

test "the squeeze and the leak are those worked out by hand" {
  // 660 × charge ÷ mass ÷ beat² is 0.001375 a volt here, and the leak is that of 60 volts.
  drive = Drive.on(:orchid, Rhythm.tuned(100, 400))
  expect drive.squeeze.is_near(0.55, 0.0001) and drive.leak.is_near(0.0825, 0.0001)
}

// A speck of jade at 500 volts drifts out above 237 beats, as newton.tests checks.
test "the hold loosens well before a speck drifts out" {
  fates = [189, 194, 235, 239].map(beat => fate(:jade, Rhythm.tuned(F32(beat), 500)))
  expect fates == [:held, :loosely_held, :loosely_held, :drifts_out]
}
