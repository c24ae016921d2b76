import ./benchwork {
  amber_and_orchid, bottle, latest, mark_counts, poured_sample, ruby_and_cobalt, run, scan_all,
}
import ./rhythm { Rhythm }
import ./samples { Count, Sample }

test "the advice follows a student through a mixture, and through a mistake" {
  var bench = Lab(:same_weight)
  expect advise(bench) == :pour
  bench.set_pouring(true)
  for _ in 0..420 {
    bench.step(1.0 / 60.0)
    expect advise(bench) == :narrow
  }

  bench.tune(Rhythm.tuned(140, 300))
  expect advise(bench) == :watch
  run(edit bench, 15)
  expect advise(bench) == :fill(:amber)
  bench.fill_jar(:amber)
  expect advise(bench) == :retune
  bench.tune(Rhythm.tuned(130, 540))
  expect advise(bench) == :shake
  bench.shake_poles()
  run(edit bench, 4)

  var mistaken = copy bench
  mistaken.fill_jar(:amber)
  expect advise(mistaken) == :tip_back(:amber)

  bench.fill_jar(:cobalt)
  expect advise(bench) == :wait
  run(edit bench, 4)
  expect advise(bench) == :finished
}

// ## Unknowns

// This holds the kind, and every lighter one swings out.
table rhythm_for(kind: Kind) -> Rhythm {
  :orchid => Rhythm.tuned(93, 600)
  :cobalt => Rhythm.tuned(111, 600)
  :jade   => Rhythm.tuned(132, 600)
  :amber  => Rhythm.tuned(157, 600)
  :ruby   => Rhythm.tuned(186, 600)
}

fn heaviest_unsorted_peak(bench: Lab) -> Kind {
  counts = mark_counts(bench)
  Kind.all.last_where(kind => bench.ledger.count(:jar(kind)) < counts[Int(kind)])
    else panic("every peak is in its jar")
}

// She does only what she's told, and sees only the spectrum and the jars.
fn obey(advice: Advice, edit bench: Lab) {
  match advice {
    :pour_unknown => bench.set_pouring(true)
    :scan => {
      run(edit bench, 5)
      bench.start_scan()
    }
    :choose_peak => bench.tune(rhythm_for(heaviest_unsorted_peak(bench)))
    :shake_for_peak => bench.shake_poles()
    :fill_peak => {
      run(edit bench, 20)
      bench.fill_jar(heaviest_unsorted_peak(bench))
    }
    :tip_back(jar) => bench.tip_back(jar)
    :read_spectrum | :wait => {}
    else => panic("that advice is out of place")
  }
}

test "a student who follows the advice finishes any unknown" (seed: u32) {
  set_time_limit(240s)
  var bench = Lab.with_sample(:unknown(samples.draw_unknown(seed)))
  for _ in 0..200 {
    if bench.is_finished() { break }
    obey(advise(bench), edit bench)
    run(edit bench, 1)
  }

  expect advise(bench) == :identified(bench.sample.portions())
}

test "two unknowns get the same advice, though their scans leave the ring in different places" {
  var bench = Lab.with_sample(each(amber_and_orchid, ruby_and_cobalt))
  expect advise(bench) == :pour_unknown
  bench.set_pouring(true)
  expect advise(bench) == :scan
  run(edit bench, 8)
  bench.start_scan()
  expect advise(bench) == :read_spectrum
  run(edit bench, 75)
  expect advise(bench) == :choose_peak

  // Neither has any Jade, which is all that this holds.
  bench.tune(Rhythm.tuned(64, 150))
  expect advise(bench) == :shake_for_peak
  bench.shake_poles()
  expect advise(bench) == :fill_peak
  run(edit bench, 20)
  expect advise(bench) == :choose_peak
}

test "the advice brings an unknown back from the poles for a scan, and from an impure jar" {
  var bench = poured_sample(amber_and_orchid)
  bench.tune(Rhythm(0, 1))
  run(edit bench, 10)
  expect advise(bench) == :gather
  bench.tune(Rhythm.tuned(335, 1400))
  bench.shake_poles()
  run(edit bench, 3)
  expect advise(bench) == :scan
  jar = each(Kind.all)
  bench.fill_jar(jar)
  expect advise(bench) == :tip_back(jar)
}

expect Advice.identified(Sample.unknown([10, 0, 33, 60, 12]).portions()).sentence()
  == "It was 10 Ruby, 33 Jade, 60 Cobalt and 12 Orchid. Every speck is in its own jar."

// ## Scans that miss some specks

fn gather(edit bench: Lab) {
  bench.tune(Rhythm.tuned(335, 1400))
  bench.shake_poles()
  run(edit bench, 10)
}

// This unknown has 27 Ruby, which are on the poles, and 12 Orchid.
fn with_ruby_spilled() -> Lab {
  var bench = poured_sample(:unknown([27, 0, 0, 0, 12]))
  bench.tune(Rhythm.tuned(72, 300))
  run(edit bench, 15)
  expect bench.kinds_in(:poles) == [:ruby] and bench.kinds_in(:trap) == [:orchid]
  bench
}

test "a kind that's on the poles is gathered before a scan, and after one that missed it" {
  var bench = with_ruby_spilled()
  expect advise(bench) == :gather
  expect scan_all(edit bench) == [0, 0, 0, 0, 12] and advise(bench) == :gather
  gather(edit bench)
  expect advise(bench) == :scan
  expect scan_all(edit bench) == [27, 0, 0, 0, 12] and advise(bench) == :choose_peak
}

test "once the only peak is in its jar, the rest is gathered, and a scan needn't read that jar" {
  var bench = with_ruby_spilled()
  expect scan_all(edit bench) == [0, 0, 0, 0, 12]
  bench.tune(Rhythm.tuned(72, 300))
  bench.shake_poles()
  run(edit bench, 20)
  bench.fill_jar(:orchid)
  run(edit bench, 3)
  expect advise(bench) == :gather
  gather(edit bench)
  expect scan_all(edit bench) == [27, 0, 0, 0, 0] and advise(bench) == :choose_peak
}

test "a scan of part of the flask doesn't stand for the rest" {
  var bench = Lab.with_sample(:unknown([10, 0, 60, 0, 60]))
  bench.set_pouring(true)
  for _ in 0..14 { bench.step(0.05) }
  bench.set_pouring(false)
  run(edit bench, 2)
  expect scan_all(edit bench).sum() < 10 and advise(bench) == :pour_unknown
  bench.set_pouring(true)
  run(edit bench, 10)
  expect bench.ledger.count(:poles) == 130 and advise(bench) == :gather
  gather(edit bench)
  expect scan_all(edit bench) == [10, 0, 60, 0, 60] and advise(bench) == :choose_peak
}

test "a scan that everything fell before has no peaks to match" {
  var bench = poured_sample(amber_and_orchid)
  bench.tune(Rhythm.tuned(40, 1400))
  while bench.trap.specks.size > 20 { bench.step(0.05) }
  bench.start_scan()
  run(edit bench, 10)
  expect latest(bench).stage == :whole and latest(bench).readings.is_empty()
  expect advise(bench) == :gather
}

test "a speck that the scan missed is owed a reading just while it's out of its jar" {
  var bench = with_ruby_spilled()
  expect scan_all(edit bench) == [0, 0, 0, 0, 12]
  bench.tune(Rhythm.tuned(147, 300))
  bench.shake_poles()
  run(edit bench, 20)
  bench.fill_jar(:ruby)
  run(edit bench, 3)
  expect bench.ledger.count(:jar(:ruby)) == 27 and advise(bench) == :choose_peak
  bench.tip_back(:ruby)
  expect advise(bench) == :gather
}

test "the rhythm that's named for gathering keeps all of the largest unknowns" {
  set_time_limit(240s)
  expect Advice.gather.sentence().contains("335 beats and 1400 volts")
  var counts: [Count; 5] = [60; 5]
  counts[each(0..5)] = 0
  var bench = poured_sample(:unknown(counts))
  bench.tune(Rhythm(0, 1))
  run(edit bench, 10)
  gather(edit bench)
  run(edit bench, 20)
  expect bench.trap.specks.size == 240
}

// ## Any muddle

type Step =
  | pour_a_little
  | pour_the_rest
  | hold(Kind)
  | drop_all
  | gather
  | bottle_heaviest
  | fill(Kind)
  | tip_back
  | start_scan
  | whole_scan

// Looks on at a bench, and keeps its own list of the specks that the latest sweep has seen hit.
data Onlooker { bench: Lab, seen: List<Size> = [] }

fn Onlooker.watch(edit self, seconds: Size) {
  for _ in 0..seconds * 10 {
    @check_advice()
    (was_sweeping, stuck) = (@bench.is_sweeping(), @bench.resting.size)
    @bench.step(0.1)
    for speck in @bench.resting[stuck..] {
      if was_sweeping and speck.spot is :pole(_) { @seen.push(speck.id) }
    }
  }
}

fn Onlooker.check_advice(self) {
  if @bench.is_scanning() or @bench.is_finished() { return }
  (advice, entries) = (advise(@bench), @bench.ledger.entries)
  loose = List.filled_by(entries.size, id => id).filter(id => entries[id].place is not :jar(_))
  if @bench.impure_jar() is some(jar) {
    expect advice == :tip_back(jar)
  } else if not @bench.flask.is_empty() and not @bench.is_pouring {
    expect advice == :pour_unknown
  } else if @bench.flask.is_empty() and loose.is_empty() {
    expect advice == :wait
  } else if @bench.flask.is_empty()
      and @bench.scan?.stage is some(:whole)
      and loose.all(id => @seen.has(id)) {
    expect advice is :choose_peak | :shake_for_peak | :fill_peak
  } else {
    expect advice == (if loose.any(id => entries[id].place == :poles) { :gather } else { :scan })
  }
}

fn Onlooker.follow(edit self, step: Step) {
  match step {
    :pour_a_little | :pour_the_rest => {
      @bench.set_pouring(true)
      @watch(if step == :pour_a_little { 1 } else { 6 })
      @bench.set_pouring(false)
    }
    :hold(kind) => @bench.tune(rhythm_for(kind))
    :drop_all => @bench.tune(Rhythm(0, 1))
    :gather => gather(edit @bench)
    :bottle_heaviest => {
      loose = @bench.kinds_in(:trap) + @bench.kinds_in(:poles)
      if Kind.all.last_where(kind => loose.has(kind)) is some(kind) {
        bottle(edit @bench, kind, rhythm_for(kind))
      }
    }
    :fill(jar) => @bench.fill_jar(jar)
    :tip_back => for jar in Kind.all { @bench.tip_back(jar) }
    :start_scan | :whole_scan => {
      if @bench.can_scan() { @seen = [] }
      @bench.start_scan()
      while step == :whole_scan and @bench.is_scanning() { @watch(1) }
    }
  }

  @watch(2)
}

// When she's told of peaks, she tries each one that the spectrum has, from the heaviest down.
fn find_way_out(edit bench: Lab) {
  for _ in 0..300 {
    match advise(bench) {
      :identified(_) => return
      :gather => gather(edit bench)
      :choose_peak | :shake_for_peak | :fill_peak => for kind in Kind.all.reversed() {
        if mark_counts(bench)[Int(kind)] > 0 { bottle(edit bench, kind, rhythm_for(kind)) }
      }
      advice => obey(advice, edit bench)
    }

    run(edit bench, 1)
  }
}

test "whatever is done before and after a scan, the advice is of peaks just when none is missing" (
  seed: u32,
  before: [Step; 3],
  after: [Step; 4],
) {
  set_time_limit(240s)
  var onlooker = Onlooker { bench: Lab.with_sample(:unknown(samples.draw_unknown(seed))) }
  onlooker.follow(if seed % 4 == 3 { :pour_a_little } else { :pour_the_rest })
  for step in before { onlooker.follow(step) }
  onlooker.follow(:whole_scan)
  for step in after { onlooker.follow(step) }

  find_way_out(edit onlooker.bench)
  expect onlooker.bench.is_finished()
}
