import ../benchwork { Move, make }
import ../layout { layout_for }
import ../rhythm { Rhythm }
import ../samples { Sample }

fn drawn(bench: Lab, is_steady: Bool) -> Specks {
  Specks(bench, Scenery(bench, layout_for(:wide)), is_steady)
}

fn is_gray(color: Rgb) -> Bool { color.r == color.g and color.g == color.b }

fn check_disguise(bench: Lab, is_steady: Bool) {
  specks = drawn(bench, is_steady)
  plain = Bead(none, Vec2.zero(), 0)
  hidden = specks.beads.filter(bead => bead.color == plain.color and bead.radius == plain.radius)
  expect is_gray(plain.color)
  expect specks.beads.size - hidden.size == bench.resting.count(speck => speck.spot is :jar(_, _))
  expect specks.streaks.all(streak => is_gray(streak.color))
  expect specks.flashes.all(flash => flash.color == plain.color)
}

test "an unknown's specks have one gray and one size, wherever they are but at rest in a jar" {
  set_time_limit(120s)
  var bench = Lab.with_sample(Sample.unknown([10, 10, 0, 10, 10]))
  is_steady = each(true, false)
  for second in 0..14 {
    match second {
      1 => bench.set_pouring(true)
      4 => bench.fill_jar(:amber)
      7 => bench.tip_back(:amber)
      10 => bench.tune(Rhythm.tuned(100, 1400))
      13 => bench.shake_poles()
      else => {}
    }

    expect second != 6 or drawn(bench, is_steady).beads.all(bead => not is_gray(bead.color))
    expect second != 12 or bench.ledger.count(:poles) == 40
    for _ in 0..10 {
      bench.step(0.1)
      check_disguise(bench, is_steady)
    }
  }
}

test "in the steady view a speck that has just stuck looks as it will from then on" (
  sample: Sample,
  moves: [(Move, u8); 8],
) {
  set_time_limit(120s)
  var bench = Lab.with_sample(sample)
  bench.set_pouring(true)
  for (move, pause) in moves {
    for _ in 0..pause % 16 {
      bench.step(0.1)
      specks = drawn(bench, true)
      expect specks.flashes.is_empty()
      for i, speck in bench.resting {
        if speck.spot is :pole(at) {
          expect specks.beads[bench.flask.size + i] == Bead(bench.guise(speck.kind), at, 0)
        }
      }
    }

    make(move, edit bench)
  }
}
