import ./benchwork {
  amber_and_orchid, bottle, poured, poured_sample, ruby_and_cobalt, run, scan_all,
}
import ./lab { Lab }

test "the unknowns that are drawn have every set of two to four kinds, and every count allowed" {
  drawn = List.filled_by(1000, seed => draw_unknown(seed))
  sets = Set.of(drawn.map(unknown => Sample.unknown(unknown).kinds()))
  expect sets.size == 25 and sets.all(kinds => 2 <= kinds.size <= 4)

  portions = drawn.flat_map(unknown => Sample.unknown(unknown).portions())
  counts = Set.of(portions.map(portion => portion.count))
  expect counts.size == 51 and counts.all(count => 10 <= count <= 60)
}

test "an unknown starts in the flask, with all five jars" {
  bench = Lab.with_sample(amber_and_orchid)
  expect bench.flask.size == 65 and not bench.is_pouring and bench.rhythm == Rhythm.tuned(335, 1400)
  expect bench.sample.shelf() == [:orchid, :cobalt, :jade, :amber, :ruby]
}

test "two unknowns of 65 specks differ in the table and the spectrum" {
  (sample, mass, charge, counts) = each(
    (amber_and_orchid, 4690, 130, [0, 25, 0, 0, 40]),
    (ruby_and_cobalt, 1660, 65, [25, 0, 0, 40, 0]),
  )

  var bench = poured_sample(sample)
  expect bench.ledger.balance(:mass).trap == mass and bench.ledger.balance(:charge).trap == charge
  expect scan_all(edit bench) == counts
}

test "any unknown is counted exactly by a scan" (seed: u32) {
  set_time_limit(240s)
  unknown = draw_unknown(seed)
  var bench = poured_sample(:unknown(unknown))
  expect scan_all(edit bench) == unknown.map(count => Size(count))
}

test "a jar that an unknown has none of is impure once it's filled" {
  var bench = poured_sample(amber_and_orchid)
  bench.fill_jar(:ruby)
  expect bench.ledger.purity(:ruby) == 0 and bench.impure_jar() == :ruby
  run(edit bench, 4)
  expect not bench.is_finished()
  bench.tip_back(:ruby)
  run(edit bench, 4)
  bench.fill_jar(:amber)
  expect bench.ledger.count(:jar(:amber)) == 65 and bench.ledger.purity(:amber) == 38
}

test "an unknown is finished once every speck rests in its own jar" {
  var bench = poured_sample(amber_and_orchid)
  bottle(edit bench, :amber, Rhythm.tuned(116, 270))
  run(edit bench, 3)
  expect bench.ledger.count(:jar(:amber)) == 25 and not bench.is_finished()
  expect not Kind.all.any(kind => bench.looks_sorted(kind))
  bottle(edit bench, :orchid, Rhythm.tuned(72, 300))
  run(edit bench, 3)
  expect bench.is_finished() and bench.looks_sorted(:amber) and bench.looks_sorted(:orchid)
}

fn shown_counts(bench: Lab) -> List<Size?> { Kind.all.map(kind => bench.shown_count(kind)) }

test "an unknown's counts are hidden just while it has specks in the trap" {
  var bench = Lab.with_sample(amber_and_orchid)
  expect shown_counts(bench) == [0, 0, 0, 0, 0]
  bench.set_pouring(true)
  while bench.ledger.entries.is_empty() { bench.step(0.05) }
  expect shown_counts(bench) == [none, none, none, none, none]

  // This rhythm holds neither kind.
  run(edit bench, 4)
  bench.tune(Rhythm.tuned(40, 1000))
  expect not Kind.all.any(kind => bench.looks_stray(kind))
  run(edit bench, 10)
  expect shown_counts(bench) == [0, 0, 0, 0, 0]
  bench.shake_poles()
  expect shown_counts(bench) == [none, none, none, none, none]
}

test "a jar that isn't on the shelf can't be filled" {
  var bench = poured(:three_gems)
  bench.fill_jar(:amber)
  expect bench.ledger.count(:trap) == 210
}
