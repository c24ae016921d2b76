import ./lab { run }
import ./rhythm { Rhythm }

test "the advice follows a student through a mixture, and through a mistake" {
  var bench = Lab(:same_weight)
  expect advise(bench) == :pour
  bench.set_pouring(true)
  for _ in 0..420 {
    bench.step(1.0 / 60.0)
    expect advise(bench) == :narrow
  }

  bench.tune(Rhythm.tuned(140, 300))
  expect advise(bench) == :watch
  run(edit bench, 15)
  expect advise(bench) == :fill(:amber)
  bench.fill_jar(:amber)
  expect advise(bench) == :retune
  bench.tune(Rhythm.tuned(130, 540))
  expect advise(bench) == :shake
  bench.shake_poles()
  run(edit bench, 4)

  var mistaken = copy bench
  mistaken.fill_jar(:amber)
  expect advise(mistaken) == :tip_back(:amber)

  bench.fill_jar(:cobalt)
  expect advise(bench) == :wait
  run(edit bench, 4)
  expect advise(bench) == :finished
}
