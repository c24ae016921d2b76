import shading { mix }
import ./benchwork {
  fraction, latest, mark_counts, poured, poured_sample, run, safe_band, scan_all,
}
import ./kinds { Kind }
import ./lab { Lab }
import ./mixtures { Mixture }
import ./samples { Sample }

fn on_poles(bench: Lab) -> (Int, Int) {
  (bench.ledger.balance(:mass).poles, bench.ledger.balance(:charge).poles)
}

// ## The marks

expect Kind.all.map(kind => kind.mass / kind.charge) == marks

test "a reading counts for the mark that's nearest by ratio, and not by difference" {
  readings: List<F32> = [1, 14.2, 14.4, 20.1, 20.3, 28.5, 28.7, 40.3, 40.5, 900]
  expect readings.map(nearest_mark) == [0, 0, 1, 1, 2, 2, 3, 3, 4, 4]
  expect count_by_mark([]) == [0, 0, 0, 0, 0]
}

// ## Whole scans

test "a scan of Three gems counts each kind, and leaves them all on the poles" {
  set_time_limit(240s)
  var bench = poured(:three_gems)

  // The shortest frames are those of "Slow".
  expect scan_all(edit bench, F32(each(0.1, 0.0167, 0.0025))) == [50, 0, 90, 0, 70]
  expect on_poles(bench) == (9480, 280) and not bench.can_scan()
}

test "a scan tells kinds of one mass apart, and finds a pinch in a crowd" {
  set_time_limit(240s)
  (mixture, counts) = each(
    (Mixture.same_weight, [0, 70, 0, 140, 0]),
    (Mixture.pinch_of_amber, [0, 7, 100, 150, 0]),
    (Mixture.close_neighbors, [0, 0, 70, 80, 70]),
  )

  var bench = poured(mixture)
  expect scan_all(edit bench) == counts
}

test "the rainbow scans the same when it's shaken back in" {
  set_time_limit(240s)
  var bench = poured(:rainbow)
  expect scan_all(edit bench) == [37, 40, 66, 72, 60]
  bench.tune(Rhythm.tuned(335, 1400))
  bench.shake_poles()
  run(edit bench, 4)
  expect mark_counts(bench) == [37, 40, 66, 72, 60]
  expect scan_all(edit bench) == [37, 40, 66, 72, 60]
}

test "a scan counts only what's in the trap, and leaves the jars alone" {
  set_time_limit(240s)
  var bench = poured(:three_gems)
  bench.tune(Rhythm.tuned(104, 278))
  run(edit bench, 8)
  bench.fill_jar(:jade)
  bench.tune(Rhythm.tuned(290, 1150))
  bench.shake_poles()
  run(edit bench, 3)
  expect scan_all(edit bench) == [50, 0, 0, 0, 70]
  expect on_poles(bench) == (7320, 190)
  expect bench.ledger.count(:jar(:jade)) == 90 and bench.ledger.purity(:jade) == 100
}

// A lone speck leaves latest, and a crowd of one kind soonest.
test "any part of a mixture is counted exactly, from wherever it was held with room to spare" (
  mixture: Mixture,
  pouring_frames: u8,
  across: u8,
  up: u8,
) {
  set_time_limit(240s)
  var bench = Lab(mixture)
  bench.set_pouring(true)
  while bench.ledger.entries.is_empty() { bench.step(0.02) }
  for _ in 0..pouring_frames { bench.step(0.02) }
  bench.set_pouring(false)
  run(edit bench, 2)

  (kind, volts) = (bench.trap.specks[0].kind, mix(400, 1500, fraction(up)))
  (slowest, fastest) = safe_band(kind, volts)
  bench.tune(Rhythm.tuned(mix(slowest, fastest, fraction(across)), volts))
  run(edit bench, 10)
  bench.start_scan()
  while not bench.is_sweeping() { bench.step(0.05) }

  // The other kinds may have been spilling until now.
  aloft = Kind.all.map(other => bench.ledger.count_of(other, :trap))
  expect bench.ledger.count_of(kind, :poles) == 0
  run(edit bench, 72)
  expect latest(bench).stage == :whole and mark_counts(bench) == aloft
}

test "a scan waits for the poles at 335 beats and 1400 volts, and then only slows the beat" {
  set_time_limit(240s)
  var bench = poured(:three_gems)
  bench.tune(Rhythm.tuned(72, 300))
  run(edit bench, 12)
  bench.start_scan()
  while not bench.is_sweeping() {
    expect bench.rhythm == Rhythm.tuned(335, 1400)
    bench.step(0.05)
  }

  expect bench.felt_rhythm.distance_to(Rhythm.tuned(335, 1400)) <= 0.01
  while bench.is_scanning() {
    before = bench.rhythm
    bench.step(0.05)
    expect bench.rhythm.pace < before.pace and bench.rhythm.strength == before.strength
  }

  expect mark_counts(bench) == [0, 0, 0, 0, 70]
}

test "specks that hit a pole before the sweep begins aren't read" {
  set_time_limit(240s)
  var bench = poured(:three_gems)
  bench.tune(Rhythm.tuned(104, 278))
  while bench.ledger.count(:poles) == 0 { bench.step(0.05) }
  stuck = bench.ledger.count(:poles)
  bench.start_scan()
  while not bench.is_sweeping() { bench.step(0.05) }
  aloft = bench.trap.specks.size
  expect bench.ledger.count(:poles) > stuck and latest(bench).readings.is_empty()
  run(edit bench, 75)
  expect latest(bench).readings.size == aloft
}

test "however a cloud is spilling when Scan is pressed, each speck is read or said to have fallen" (
  sample: Sample,
  pace: u8,
  strength: u8,
  frames: u8,
) {
  set_time_limit(240s)
  var bench = poured_sample(sample)
  bench.tune(Rhythm(fraction(pace), fraction(strength)))
  for _ in 0..frames % 40 { bench.step(0.05) }
  aloft = bench.trap.specks.size
  if aloft == 0 { return }

  bench.start_scan()
  while latest(bench).stage == :approaching { bench.step(0.05) }
  fallen = aloft - bench.trap.specks.size
  while bench.is_scanning() { bench.step(0.1) }
  expect latest(bench).stage == :whole and latest(bench).fell_early == fallen
  expect mark_counts(bench).sum() + fallen == aloft
}

test "the wand doesn't stop a scan, and what it knocks out counts where it's read" {
  set_time_limit(240s)
  var bench = poured(:rainbow)
  bench.start_scan()
  for _ in 0..75 * 20 {
    // It chases the outermost speck, which is an Orchid.
    bench.wand = bench.trap.specks.max_by(speck => speck.at.length()).map(speck => speck.at * 0.9)
    bench.step(0.05)
    expect latest(bench).readings.size == bench.ledger.count(:poles)
  }

  counts = mark_counts(bench)
  expect latest(bench).stage == :whole and counts.sum() == 275 and counts[4] < 60
}

// ## Starting and stopping

test "a scan can't start while the trap is empty, or specks are on their way to it" {
  var bench = Lab(:three_gems)
  expect not bench.can_scan()
  bench.set_pouring(true)
  run(edit bench, 2)
  bench.set_pouring(false)
  bench.start_scan()
  expect not bench.trap.specks.is_empty() and bench.scan is none
  run(edit bench, 2)
  expect bench.can_scan()

  // The flask has yet to tip.
  bench.set_pouring(true)
  expect bench.journeys.is_empty() and not bench.can_scan()
}

test "a scan that's stopped by the ring reads none of the specks that then fall" {
  set_time_limit(240s)
  var bench = poured(:rainbow)
  bench.start_scan()
  while mark_counts(bench)[1] < 40 { bench.step(0.05) }

  // She needn't be quick.
  run(edit bench, each(0, 5))
  bench.tune(Rhythm.tuned(90, 1400))
  expect latest(bench).stage == :stopped_early and bench.trap.specks.size == 198
  run(edit bench, 10)
  expect bench.ledger.count(:poles) == 275 and mark_counts(bench) == [37, 40, 0, 0, 0]
  expect bench.rhythm == Rhythm.tuned(90, 1400)
}

type Interruption = pour | shake | fill | tip_back

// There are specks in the flask, in a jar, in the trap and on the poles.
fn in_mid_scan() -> Lab {
  var bench = Lab(:three_gems)
  for round in 0..2 {
    bench.set_pouring(true)
    run(edit bench, 1)
    bench.set_pouring(false)
    run(edit bench, 2)
    if round == 0 { bench.fill_jar(:jade) }
  }

  bench.start_scan()
  run(edit bench, 18)
  expect bench.is_sweeping() and bench.ledger.count(:poles) > 0
  bench
}

test "any other move stops a scan, and still happens" {
  var bench = in_mid_scan()
  counts = mark_counts(bench)
  match each(Interruption.all) {
    :pour => {
      bench.set_pouring(true)
      expect bench.is_pouring
    }
    :shake => {
      bench.shake_poles()
      expect bench.ledger.count(:poles) == 0
    }
    :fill => {
      bench.fill_jar(:ruby)
      expect bench.ledger.count(:trap) == 0
    }
    :tip_back => {
      bench.tip_back(:jade)
      expect bench.ledger.count(:jar(:jade)) == 0
    }
  }

  ring = bench.rhythm
  run(edit bench, 5)
  expect latest(bench).stage == :stopped_early and mark_counts(bench) == counts
  expect bench.rhythm == ring
}

test "a move that's off doesn't stop a scan" {
  var bench = poured(:three_gems)
  bench.start_scan()
  bench.set_pouring(true)
  bench.shake_poles()
  bench.tip_back(:jade)
  expect bench.is_scanning()
}
