import ./benchwork { amber_and_orchid, poured, poured_sample, ruby_and_cobalt }
import ./rhythm { Rhythm }

fn pitches_heard(edit bench: Lab) -> List<F64> {
  var heard = List<F64>()
  for _ in 0..300 {
    bench.step(0.05)
    if for_landing(bench) is some(note) and not heard.has(note.hertz) { heard.push(note.hertz) }
  }

  heard
}

test "specks ring with their own notes as they land, and not while they lie still" {
  var bench = poured(:same_weight)
  bench.tune(Rhythm.tuned(140, 300))
  expect pitches_heard(edit bench) == [440.0]
  expect pitches_heard(edit bench) == []
  bench.fill_jar(:amber)
  expect pitches_heard(edit bench) == [1318.5]
}

test "an unknown's specks all ring with one note on the poles, and with their own only in a jar" {
  (sample, in_jar) = each((amber_and_orchid, [784.0, 1318.5]), (ruby_and_cobalt, [880.0, 1567.98]))
  var bench = poured_sample(sample), bottled = copy bench
  bench.tune(Rhythm(0, 1))
  expect pitches_heard(edit bench) == [587.33] and bench.ledger.count(:poles) == 65
  bottled.fill_jar(:jade)
  expect pitches_heard(edit bottled).sorted_by(hertz => hertz) == in_jar
}
