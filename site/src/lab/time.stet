// What time does: the poles follow the ring, the flask pours, and specks move and hit the poles.
part of lab

const specks_poured_a_second: F32 = 55
const seconds_to_tilt: F32 = 0.6

// In this many beats the poles go about two thirds of the way to a new rhythm. A more sudden change
// would jolt a crowd onto them, even if both rhythms hold it.
const beats_to_ease: F32 = 1.5

// The poles have as good as reached the ring once they're within this much of the chart of it.
const near_enough: F32 = 0.01

// Time only takes specks from the flask to the trap, and from there to the poles.
spec fn has_only_fallen(now: [Entry], earlier: [Entry]) -> Bool {
  now.size >= earlier.size and every id, entry in now {
    if id < earlier.size and earlier[id].place != :trap {
      entry == earlier[id]
    } else {
      entry.place is :trap | :poles
    }
  }
}

pub fn Lab.step(edit self, seconds: F32) {
  // No rhythm and no wand gets a speck into a jar, out of one or off a pole.
  claim has_only_fallen(@ledger.entries, old @ledger.entries)
  claim if not old @is_pouring { @flask == old @flask }

  // A speck's fate is left to the forces on it, and is never read from the chart.
  claim forecast.Drive.calm never called and forecast.Drive.grip never called
  claim Trap.take_all never called

  // The spectrum comes from actual hits, and a scan runs until the trap is empty.
  claim @has_scanned_hits(old self)
  claim @is_scanning() == ((old self).is_scanning() and not @trap.specks.is_empty())

  for edit speck in @resting { speck.age += seconds }
  if not @trap.specks.is_empty() { @is_rhythm_untried = false }
  beats = seconds * @felt_rhythm.beats_a_minute() / 60
  if @is_sweeping() { @rhythm = scan.swept(@rhythm, beats) }
  @felt_rhythm = @eased_rhythm(beats)
  @pour(seconds)
  @carry(seconds)
  @beats_to_wait = min(max(@beats_to_wait - beats, 0), @beats_to_settle())
  @tick_debt += seconds * @felt_rhythm.beats_a_minute() / 60 * F32(ticks_per_beat)
  @pay_tick_debt()

  proof nothing_left_to_scan(self)
  are_poles_there = @felt_rhythm.distance_to(@rhythm) <= near_enough
  if edit @scan is some(latest) { latest.advance(@trap.specks.is_empty(), are_poles_there) }
}

fn Lab.eased_rhythm(self, beats: F32) -> Rhythm {
  // There's nothing to jolt in an empty trap, and what's shaken in next should meet the new rhythm.
  if @trap.specks.is_empty() { return @rhythm }
  @felt_rhythm.toward(@rhythm, 1 - (-beats / beats_to_ease).exp())
}

// How long the poles will take to get near enough to the ring, if it stays where it is.
fn Lab.beats_to_settle(self) -> F32 {
  if @trap.specks.is_empty() { return 0 }
  beats_to_ease * max(@felt_rhythm.distance_to(@rhythm) / near_enough, 1).ln()
}

fn Lab.pour(edit self, seconds: F32) {
  claim has_only_fallen(@ledger.entries, old @ledger.entries)
  claim if not old @is_pouring { @flask == old @flask }
  claim identical(@scan, old @scan) and @ledger.count(:poles) == (old @ledger).count(:poles)
  claim every id: Int { @ledger.is_stuck(id) == (old @ledger).is_stuck(id) }

  // The flask stays tipped until the last speck is clear of its neck.
  is_tipped = @is_pouring or @journeys.any(journey => journey.from is :flask(_))
  @tilt = saturate(@tilt + (if is_tipped { seconds } else { -seconds }) / seconds_to_tilt)
  if not @is_pouring or @tilt < 1 { return }
  @pour_debt += seconds * specks_poured_a_second
  while @pour_debt >= 1 {
    invariant agrees_with(@ledger, @trap.specks, @journeys, @resting)

    @pour_debt -= 1
    kind = @flask.pop() else break

    // No speck on the bench has the next id yet.
    prove copies(@ledger.entries.size, @trap.specks, @journeys, @resting) == 0
    @ledger.pour(kind)
    id = @ledger.entries.size - 1
    @journeys.push(departure(id, kind, :flask(@flask.size), release_spot(id), 0))
  }

  if @flask.is_empty() { @is_pouring = false }
}

// Ticks only take specks to the poles, and tell the scan of that. They leave the flask, the poles'
// rhythm and the scan's stage to the rest of the step.
spec fn Lab.has_only_ticked(self, earlier: Lab) -> Bool {
  has_only_fallen(@ledger.entries, earlier.ledger.entries)
    and @has_scanned_hits(earlier)
    and @flask == earlier.flask
    and identical(@felt_rhythm, earlier.felt_rhythm)
    and @scan?.stage == earlier.scan?.stage
}

fn Lab.pay_tick_debt(edit self) {
  claim @has_only_ticked(old self)

  while @tick_debt >= 1 {
    @tick_debt -= 1
    spec before = self
    @tick()
    proof hits_add_up(old self, before, self)
  }
}

fn Lab.tick(edit self) {
  claim @has_only_ticked(old self)

  hits = @trap.tick(@felt_rhythm, wand: @wand)

  // An early shake lasts through its wait, so that it takes in all that a later one would.
  shaken = @journeys.count(journey => journey.from is :pole(_))
  is_shaking = @beats_to_wait > 0 and shaken > 0
  for i, speck in hits {
    invariant agrees_with(@ledger, @trap.specks + hits[i..], @journeys, @resting)
    invariant has_stranded(@ledger, old @ledger, if is_shaking { [] } else { hits[..i] })

    if is_shaking {
      @journeys.push(homecoming(landing(speck), shaken + i, is_early: true))
    } else {
      proof can_stick(@ledger, @trap.specks, hits[i..], @journeys, @resting)
      @ledger.strand(speck.id)
      @resting.push(landing(speck))
    }
  }

  // A scan only heeds hits while it runs, and none runs while shaken specks are on their way to the
  // trap. So every hit that it counts has stuck.
  prove not (is_shaking and (old self).is_scanning())
  if edit @scan is some(latest) { latest.record(hits.map(speck => speck.id), @felt_rhythm) }
}

// Specks stick at different depths, so that a crust of them can be seen.
fn landing(speck: Speck) -> Resting {
  at = poles.face_near(speck.at, random(speck.id).powi(2) * 0.1)
  Resting { id: speck.id, kind: speck.kind, spot: :pole(at) }
}
