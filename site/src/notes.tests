import ./lab { poured }
import ./rhythm { Rhythm }

fn pitches_heard(edit bench: Lab) -> List<F64> {
  var heard = List<F64>()
  for _ in 0..300 {
    bench.step(0.05)
    if for_landing(bench) is some(note) and not heard.has(note.hertz) { heard.push(note.hertz) }
  }

  heard
}

test "specks ring with their own notes as they land, and not while they lie still" {
  var bench = poured(:same_weight)
  bench.tune(Rhythm.tuned(140, 300))
  expect pitches_heard(edit bench) == [440.0]
  expect pitches_heard(edit bench) == []
  bench.fill_jar(:amber)
  expect pitches_heard(edit bench) == [1318.5]
}
