import ./benchwork { amber_and_orchid, poured, run }
import ./mixtures { Mixture }

fn finishes(edit lab: Lab, seconds: Size) -> Bool {
  var demonstrator = Demonstrator()
  for _ in 0..seconds * 10 {
    expect demonstrator.step(edit lab, 0.1) is none
    lab.step(0.1)
    if lab.is_finished() { return true }
  }

  false
}

test "every mixture can be sorted to the last speck" {
  mixture = each(Mixture.all)
  var bench = Lab(mixture)
  expect finishes(edit bench, 120)
  for portion in mixture.portions() {
    expect bench.ledger.purity(portion.kind) == 100
    expect bench.ledger.count(:jar(portion.kind)) == portion.count
  }
}

test "the demonstrator asks for the next mixture, and leaves the finished one on the bench" {
  var bench = Lab(:same_weight)
  expect finishes(edit bench, 120)
  var demonstrator = Demonstrator()
  expect demonstrator.step(edit bench, 0.1) == :pinch_of_amber and bench.is_finished()
}

test "a muddle can be sorted too" {
  var bench = poured(:rainbow)
  bench.tune(Rhythm(0.6, 0.6))
  run(edit bench, 2)
  bench.fill_jar(:amber)
  expect bench.impure_jar() == :amber and bench.ledger.count(:poles) > 0
  expect finishes(edit bench, 120)
}

test "whichever kinds are loose, some rhythm singles one out" {
  chosen = each(1..32)
  loose = Kind.all.filter(kind => ((chosen >> Int(kind)) & 1) == 1)
  plan = choose_plan(loose) else panic("no plan")
  expect loose.filter(kind => forecast.holds(kind, plan.rhythm)) == [plan.kind]
}

test "the demonstrator leaves an unknown alone" {
  var bench = Lab.with_sample(amber_and_orchid)
  expect not finishes(edit bench, 10) and bench.flask.size == 65
}
