// The whole bench, and what the student can do at it. The ledger says where each speck is, and this
// module keeps the specks that are seen in step with it.
import math { tau }
import shading { Vec2, direction, random, saturate }
import ./forecast
import ./kinds { Kind }
import ./ledger { Entry, Ledger, Place }
import ./mixtures { Mixture }
import ./poles
import ./rhythm { Rhythm }
import ./samples { Sample }
import ./scan { Scan }
import ./spots { Journey, Resting, Spot }
import ./trap { Speck, Trap, ticks_per_beat }

part proofs/lab

const specks_poured_a_second: F32 = 55
const seconds_to_tilt: F32 = 0.6

// In this many beats the poles go about two thirds of the way to a new rhythm. A more sudden change
// would jolt a crowd onto them, even if both rhythms hold it.
const beats_to_ease: F32 = 1.5

// The poles have as good as reached the ring once they're within this much of the chart of it.
const near_enough: F32 = 0.01

// How much of a journey lies between one speck of a procession and the next.
const spacing: F32 = 0.01

// Specks are let go this near the trap's center, where the field is too weak to fling them.
const release_radius: F32 = 0.14

// `rhythm` is the one that the student or a scan has set, and `felt_rhythm` the one that the poles
// have reached. Specks that were shaken or tipped back before then have `beats_to_wait` until they
// may arrive. `tilt` goes from 0 for an upright flask to 1 for one that pours. The two debts are
// the parts of a speck and of a tick that earlier steps left over. `scan` is the latest one, which
// may be over, and `trapped_at_scan` is how many specks the trap had when it was started.
pub type Lab {
  pub readonly sample: Sample,
  pub readonly rhythm: Rhythm,
  pub readonly felt_rhythm: Rhythm,
  beats_to_wait: F32 = 0,
  pub wand: Vec2? = none,
  pub readonly flask: List<Kind>,
  pub readonly ledger: Ledger = Ledger(),
  pub readonly trap: Trap = Trap(),
  pub readonly journeys: List<Journey> = [],
  pub readonly resting: List<Resting> = [],
  pub readonly is_pouring: Bool = false,
  pub readonly tilt: F32 = 0,
  pour_debt: F32 = 0,
  pub readonly tick_debt: F32 = 0,
  pub readonly scan: Scan? = none,
  trapped_at_scan: ProofOnly<Int> = proof_only(0),

  // Whether the ring has been moved since a speck was last aloft.
  pub readonly is_rhythm_untried: Bool = false,
}
  // Whatever the ledger hasn't got of the sample is still in the flask.
  claim every kind: Kind {
    @flask.count_of(kind) + @ledger.entries.count(entry => entry.kind == kind)
      == @sample.count_of(kind)
  }

  // Pouring stops by itself, so it never keeps a sorted mixture from being finished.
  claim not (@is_pouring and @flask.is_empty())

  // Each speck in the ledger is on the bench just once, whether aloft, carried or resting.
  claim every id in 0..@ledger.entries.size { copies(id, @trap.specks, @journeys, @resting) == 1 }

  // Each speck on the bench is in the ledger, with the same kind and place.
  claim every speck in @trap.specks { @ledger.records(speck.id, speck.kind, Place.trap) }
  claim every speck in @journeys { @ledger.records(speck.id, speck.kind, speck.to.place()) }
  claim every speck in @resting { @ledger.records(speck.id, speck.kind, speck.spot.place()) }
  claim every speck in @resting { speck.spot is :pole(_) | :jar(_, _) }
  claim every speck in @journeys { not speck.is_homeward() or speck.to is :trap(_) }

  // No speck goes to a jar that isn't on the shelf.
  claim every entry in @ledger.entries {
    if entry.place is :jar(jar) { @sample.shelf().has(jar) }
  }

  // Nothing joins the cloud during a scan.
  claim if @scan is some(latest) and latest.is_running() {
    not @is_pouring and every speck in @journeys { speck.to is not :trap(_) }
  }

  // Each of the specks that a scan began with has been read, fell before the sweep or is still to
  // come. So when it runs to its end, the first two add up to what was in the trap.
  claim if @scan is some(latest) and latest.stage != :stopped_early {
    latest.readings.size
        + latest.fell_early
        + (if latest.is_running() { @ledger.count(:trap) } else { 0 })
      == @trapped_at_scan
  }

// How many of these specks have this id.
spec fn copies(id: Int, aloft: [Speck], carried: [Journey], resting: [Resting]) -> Int {
  aloft.count(speck => speck.id == id)
    + carried.count(speck => speck.id == id)
    + resting.count(speck => speck.id == id)
}

pub fn Lab.new(mixture: Mixture) -> Lab { Lab.with_sample(:known(mixture)) }

pub fn Lab.with_sample(sample: Sample) -> Lab {
  claim result.sample == sample and result.ledger.entries.is_empty() and result.scan is none

  rhythm = sample.first_rhythm()
  Lab { sample, rhythm, felt_rhythm: rhythm, flask: sample.specks() }
}

// ## The task

pub fn Lab.is_sorted(self, kind: Kind) -> Bool {
  // Its jar has as many of the kind as the sample did, and nothing else.
  spec whole = @sample.count_of(kind)
  claim result
    == (@ledger.count_of(kind, :jar(kind)) == whole and @ledger.count(:jar(kind)) == whole)

  not @flask.has(kind) and @ledger.is_sorted(kind)
}

pub fn Lab.is_finished(self) -> Bool {
  // No speck is anywhere but at rest in its own jar.
  claim result
    == (@flask.is_empty()
      and @trap.specks.is_empty()
      and @journeys.is_empty()
      and every speck in @resting { speck.spot.place() == Place.jar(speck.kind) })

  // Then every jar is full and pure, so not a speck was lost.
  claim if result {
    every portion in @sample.portions() {
      @ledger.count(:jar(portion.kind)) == portion.count and @ledger.purity(portion.kind) == 100
    }
  }

  proof all_sorted_in_ledger(self)
  proof all_jarred_on_bench(self)
  not @is_busy() and @sample.kinds().all(kind => @is_sorted(kind))
}

// Whether starting over would throw away some sorting.
pub fn Lab.is_half_sorted(self) -> Bool {
  @ledger.entries.any(entry => entry.place is :jar(_)) and not @is_finished()
}

pub fn Lab.kinds_in(self, place: Place) -> List<Kind> {
  // The advice never calls a kind alone in the trap while a single stray is there with it.
  claim every kind: Kind {
    result.has(kind) == any entry in @ledger.entries { entry.kind == kind and entry.place == place }
  }

  @sample.kinds().filter(kind => @ledger.count_of(kind, place) > 0)
}

pub fn Lab.impure_jar(self) -> Kind? {
  // It names a jar that has a stray in it, if any does.
  claim if result is some(jar) { @has_stray(jar) }
  claim if result is none {
    every jar: Kind { not @has_stray(jar) }
  }

  // A jar with a stray in it is on the shelf, and reads under 100%.
  prove every jar: Kind {
    if @has_stray(jar) {
      @sample.shelf().has(jar) and @ledger.purity(jar) is some(percent) and percent < 100
    }
  }

  @sample.shelf().first_where(jar => @ledger.purity(jar) is some(percent) and percent < 100)
}

spec fn Lab.has_stray(self, jar: Kind) -> Bool {
  any entry in @ledger.entries { entry.place == :jar(jar) and entry.kind != jar }
}

// ## What an unknown gives away

// The kind that a speck looks and sounds like, or none for the plain gray that hides it.
// `resting_at` is none while it's in the flask, aloft or carried.
pub fn Lab.guise(self, kind: Kind, resting_at: Spot? = none) -> Kind? {
  claim result is none or result == kind
  claim (result is none) == (@sample.is_unknown() and resting_at is not some(:jar(_, _)))

  if @sample.is_unknown() and resting_at is not some(:jar(_, _)) { none } else { kind }
}

// Whether a jar may glow and its region fade. For an unknown, that would tell her that she has all
// of a kind, or that there's none to find.
pub fn Lab.looks_sorted(self, kind: Kind) -> Bool {
  claim if @sample.is_unknown() and not @is_finished() { not result }

  @is_sorted(kind) and (not @sample.is_unknown() or @is_finished())
}

// Whether a kind's Fill button may light up.
pub fn Lab.looks_alone(self, kind: Kind) -> Bool {
  claim if @sample.is_unknown() { not result }

  not @sample.is_unknown() and @kinds_in(:trap) == [kind]
}

// The legend's count of a kind's specks in the trap, or none where it would name an unknown's
// kinds. Anyone can see that an empty trap has none of each.
pub fn Lab.shown_count(self, kind: Kind) -> Size? {
  claim (result is none)
    == (@sample.is_unknown() and any entry in @ledger.entries { entry.place == :trap })

  // No number ever says that an unknown has a kind.
  claim if @sample.is_unknown() { result is none or result == 0 }

  if @sample.is_unknown() and @ledger.count(:trap) > 0 { return none }
  @ledger.count_of(kind, :trap)
}

// Whether a kind's count stands out, as specks that the ring should throw out but hasn't yet.
pub fn Lab.looks_stray(self, kind: Kind) -> Bool {
  spec is_trapped = any entry in @ledger.entries { entry.kind == kind and entry.place == :trap }
  spec is_thrown_out = forecast.fate(kind, @rhythm) is :swings_out | :drifts_out
  claim result == (not @sample.is_unknown() and is_trapped and is_thrown_out)

  @shown_count(kind) is some(count) and count > 0 and not forecast.holds(kind, @rhythm)
}

// ## What the student does

pub fn Lab.tune(edit self, rhythm: Rhythm) {
  claim identical(@rhythm, rhythm) and @has_stopped_scan(old self)

  @stop_scan()
  @rhythm = rhythm
  @is_rhythm_untried = true
}

pub fn Lab.set_pouring(edit self, is_pouring: Bool) {
  claim if @is_pouring { @has_stopped_scan(old self) } else { identical(@scan, old @scan) }

  starts = is_pouring and not @flask.is_empty()
  if starts { @stop_scan() }
  @is_pouring = starts
}

pub fn Lab.is_busy(self) -> Bool { @is_pouring or not @journeys.is_empty() }

// A place can be emptied if it has specks, and none are still on their way to it.
pub fn Lab.can_empty(self, place: Place) -> Bool {
  // The moves' claims rest on this, so it mustn't refuse without cause.
  spec has_specks = any entry in @ledger.entries { entry.place == place }
  claim result == (has_specks and every journey in @journeys { journey.to.place() != place })

  @ledger.count(place) > 0 and not @journeys.any(journey => journey.to.place() == place)
}

// Whether all that was in one place has gone to another. If it couldn't yet, nothing has changed.
spec fn Lab.has_emptied(self, earlier: Lab, from: Place, to: Place) -> Bool {
  if earlier.can_empty(from) {
    @ledger.has_moved(earlier.ledger, from, to) and @has_stopped_scan(earlier)
  } else {
    identical(self, earlier)
  }
}

// Empties the trap into a jar, on top of whatever is there.
pub fn Lab.fill_jar(edit self, jar: Kind) {
  claim if @sample.shelf().has(jar) {
    @has_emptied(old self, :trap, :jar(jar))
  } else {
    identical(self, old self)
  }

  if not @sample.shelf().has(jar) or not @can_empty(:trap) { return }
  @stop_scan()
  first_slot = @ledger.count(:jar(jar))
  @ledger.transfer(:trap, :jar(jar))

  // The shells peel away from the outside, behind any specks that have yet to leave for this jar.
  waiting = @journeys.count(journey => journey.to.place() == :jar(jar) and journey.progress <= 0)
  leaving = @trap.take_all().sorted_by(speck => -speck.at.length())
  for turn, speck in leaving {
    invariant every id in 0..@ledger.entries.size {
      copies(id, leaving[turn..], @journeys, @resting) == 1
    }

    @journeys.push(
      departure(speck.id, speck.kind, :trap(speck.at), :jar(jar, first_slot + turn), waiting + turn)
    )
  }
}

pub fn Lab.shake_poles(edit self) {
  claim @has_emptied(old self, :poles, :trap)

  @return_to_trap(:poles)
}

pub fn Lab.tip_back(edit self, jar: Kind) {
  claim @has_emptied(old self, :jar(jar), :trap)

  @return_to_trap(:jar(jar))
}

fn Lab.return_to_trap(edit self, from: Place) {
  claim @has_emptied(old self, from, :trap)

  if not @can_empty(from) { return }
  @stop_scan()

  // The wait is set now, so that a ring that never rests can't keep them out.
  @beats_to_wait = @beats_to_settle()
  @ledger.transfer(from, :trap)
  leaving = pick_up(edit @resting, from)

  // The ledger already has these in the trap.
  prove every speck in leaving { @ledger.records(speck.id, speck.kind, Place.trap) }
  for turn, speck in leaving {
    invariant every id in 0..@ledger.entries.size {
      copies(id, @trap.specks, @journeys, @resting) + leaving[turn..].count(other => other.id == id)
        == 1
    }

    @journeys.push(homecoming(speck, turn, is_early: @beats_to_wait > 0))
  }
}

// Takes out the specks that rest in one place, with the last to land first.
fn pick_up(edit resting: List<Resting>, from: Place) -> List<Resting> {
  claim every id: Int {
    result.count(speck => speck.id == id) + resting.count(speck => speck.id == id)
      == (old resting).count(speck => speck.id == id)
  }

  claim every speck in result {
    speck.spot.place() == from and any before in old resting { identical(before, speck) }
  }

  leaving = resting.filter(speck => speck.spot.place() == from)
  resting.retain(speck => speck.spot.place() != from)
  leaving.reversed()
}

fn departure(id: Size, kind: Kind, from: Spot, to: Spot, turn: Size) -> Journey {
  Journey { id, kind, from, to, progress: -spacing * F32(turn) }
}

// A crowd that's still settling is more easily pushed out, so specks join it twice as far apart.
fn homecoming(speck: Resting, turn: Size, is_early: Bool) -> Journey {
  place_in_line = if is_early { 2 * turn } else { turn }
  departure(speck.id, speck.kind, speck.spot, release_spot(speck.id), place_in_line)
}

fn release_spot(id: Size) -> Spot {
  :trap(direction(random(2 * id) * tau) * (release_radius * random(2 * id + 1).sqrt()))
}

// ## Scanning

pub fn Lab.is_scanning(self) -> Bool { @scan is some(latest) and latest.is_running() }

pub fn Lab.is_sweeping(self) -> Bool { @scan?.stage is some(:sweeping) }

// Specks that are being poured are on their way, even while the flask is still tipping.
pub fn Lab.can_scan(self) -> Bool { @can_empty(:trap) and not @is_pouring }

pub fn Lab.start_scan(edit self) {
  claim if (old self).can_scan() {
    identical(self, Lab {
      ..old self,
      scan: Scan(),
      trapped_at_scan: @trapped_at_scan,
      rhythm: scan.first_rhythm,
    }) and @trapped_at_scan == (old @ledger).count(:trap)
  } else {
    identical(self, old self)
  }

  if not @can_scan() { return }
  @scan = Scan()
  @trapped_at_scan = proof_only(@ledger.count(:trap))
  @rhythm = scan.first_rhythm
}

pub fn Lab.stop_scan(edit self) {
  claim @has_stopped_scan(old self)

  if edit @scan is some(latest) { latest.stop() }
}

// Whether a scan that was running has stopped early, and the spectrum is otherwise as it was.
spec fn Lab.has_stopped_scan(self, earlier: Lab) -> Bool {
  if earlier.is_scanning() {
    @scan?.stage is some(:stopped_early) and identical(@readings(), earlier.readings())
  } else {
    identical(@scan, earlier.scan)
  }
}

pub fn Lab.readings(self) -> [F32] {
  if @scan is some(latest) { latest.readings } else { [] }
}

// Whether the latest scan ran to its end, and read every speck that's now outside the jars.
pub fn Lab.is_spectrum_complete(self) -> Bool {
  claim result == (@scan?.stage is some(:whole) and not @has_unread_speck())

  latest = @scan else return false
  if latest.stage != :whole or not @flask.is_empty() { return false }
  for id, entry in @ledger.entries {
    if entry.place is not :jar(_) and not latest.read_ids.has(id) { return false }
  }

  true
}

pub spec fn Lab.has_unread_speck(self) -> Bool {
  not @flask.is_empty()
    or any id, entry in @ledger.entries { entry.place is :trap | :poles and not @has_read(id) }
}

pub spec fn Lab.has_read(self, id: Int) -> Bool {
  @scan is some(latest) and any other in latest.read_ids { other == id }
}

// Whether the spectrum has gained one reading of the poles' rhythm for each speck that has stuck to
// them, if it was sweeping, and otherwise none.
spec fn Lab.has_read_hits(self, earlier: Lab) -> Bool {
  hits = @ledger.count(:poles) - earlier.ledger.count(:poles)
  hits >= 0
    and @readings().size == earlier.readings().size + (if earlier.is_sweeping() { hits } else { 0 })
    and every i, reading in @readings() {
      identical(
        reading,
        if i < earlier.readings().size {
          earlier.readings()[i]
        } else {
          scan.reading_at(@felt_rhythm)
        },
      )
    }
}

// Whether the specks that now count as read are those that already did, and if it was sweeping, the
// ones that have stuck to the poles since.
spec fn Lab.has_noted_hits(self, earlier: Lab) -> Bool {
  every id: Int {
    if earlier.is_stuck(id) {
      @is_stuck(id) and @has_read(id) == earlier.has_read(id)
    } else {
      @has_read(id) == (earlier.has_read(id) or (earlier.is_sweeping() and @is_stuck(id)))
    }
  }
}

spec fn Lab.is_stuck(self, id: Int) -> Bool {
  0 <= id < @ledger.entries.size and @ledger.entries[id].place == :poles
}

// ## What time does

// Time only takes specks from the flask to the trap, and from there to the poles.
spec fn has_only_fallen(now: [Entry], earlier: [Entry]) -> Bool {
  now.size >= earlier.size and every id, entry in now {
    if id < earlier.size and earlier[id].place != :trap {
      entry == earlier[id]
    } else {
      entry.place is :trap | :poles
    }
  }
}

pub fn Lab.step(edit self, seconds: F32) {
  // No rhythm and no wand gets a speck into a jar, out of one or off a pole.
  claim has_only_fallen(@ledger.entries, old @ledger.entries)
  claim if not old @is_pouring { @flask == old @flask }

  // A speck's fate is left to the forces on it, and is never read from the chart.
  claim forecast.Drive.calm never called and forecast.Drive.grip never called
  claim Trap.take_all never called

  // The spectrum comes from actual hits, and a scan runs until the trap is empty.
  claim @has_read_hits(old self) and @has_noted_hits(old self)
  claim @is_scanning() == ((old self).is_scanning() and not @trap.specks.is_empty())
  claim if not (old self).is_scanning() { identical(@scan, old @scan) }

  for edit speck in @resting { speck.age += seconds }
  if not @trap.specks.is_empty() { @is_rhythm_untried = false }
  beats = seconds * @felt_rhythm.beats_a_minute() / 60
  if @is_sweeping() { @rhythm = scan.swept(@rhythm, beats) }
  @felt_rhythm = @eased_rhythm(beats)
  @pour(seconds)
  @carry(seconds)
  @beats_to_wait = min(max(@beats_to_wait - beats, 0), @beats_to_settle())
  @tick_debt += seconds * @felt_rhythm.beats_a_minute() / 60 * F32(ticks_per_beat)
  @pay_tick_debt()

  proof nothing_left_to_scan(self)
  are_poles_there = @felt_rhythm.distance_to(@rhythm) <= near_enough
  if edit @scan is some(latest) { latest.advance(@trap.specks.is_empty(), are_poles_there) }
}

fn Lab.eased_rhythm(self, beats: F32) -> Rhythm {
  // There's nothing to jolt in an empty trap, and what's shaken in next should meet the new rhythm.
  if @trap.specks.is_empty() { return @rhythm }
  @felt_rhythm.toward(@rhythm, 1 - (-beats / beats_to_ease).exp())
}

// How long the poles will take to get near enough to the ring, if it stays where it is.
fn Lab.beats_to_settle(self) -> F32 {
  if @trap.specks.is_empty() { return 0 }
  beats_to_ease * max(@felt_rhythm.distance_to(@rhythm) / near_enough, 1).ln()
}

fn Lab.pour(edit self, seconds: F32) {
  claim has_only_fallen(@ledger.entries, old @ledger.entries)
  claim if not old @is_pouring { @flask == old @flask }
  claim identical(@scan, old @scan) and @ledger.count(:poles) == (old @ledger).count(:poles)
  claim every id: Int { @is_stuck(id) == (old self).is_stuck(id) }

  // The flask stays tipped until the last speck is clear of its neck.
  is_tipped = @is_pouring or @journeys.any(journey => journey.from is :flask(_))
  @tilt = saturate(@tilt + (if is_tipped { seconds } else { -seconds }) / seconds_to_tilt)
  if not @is_pouring or @tilt < 1 { return }
  @pour_debt += seconds * specks_poured_a_second
  while @pour_debt >= 1 {
    // The bench is in step with the ledger after each speck.
    invariant every id in 0..@ledger.entries.size {
      copies(id, @trap.specks, @journeys, @resting) == 1
    }

    invariant every other in @trap.specks { @ledger.records(other.id, other.kind, Place.trap) }
    invariant every other in @journeys { @ledger.records(other.id, other.kind, other.to.place()) }
    invariant every other in @resting { @ledger.records(other.id, other.kind, other.spot.place()) }

    @pour_debt -= 1
    kind = @flask.pop() else break

    // No speck on the bench has the next id yet.
    prove copies(@ledger.entries.size, @trap.specks, @journeys, @resting) == 0
    @ledger.pour(kind)
    id = @ledger.entries.size - 1
    @journeys.push(departure(id, kind, :flask(@flask.size), release_spot(id), 0))
  }

  if @flask.is_empty() { @is_pouring = false }
}

fn Lab.carry(edit self, seconds: F32) {
  claim identical(@scan, old @scan) and identical(@ledger, old @ledger)

  pace = @homeward_pace()
  for edit journey in @journeys {
    journey.progress += seconds * (if journey.is_homeward() { pace } else { 1 }) / journey.seconds()
  }

  @set_down_arrivals()
}

// Specks that have to wait set off at once, but so slowly that the first arrives as the wait ends.
fn Lab.homeward_pace(self) -> F32 {
  wait = @beats_to_wait * 60 / @felt_rhythm.beats_a_minute()
  homeward = @journeys.filter(journey => journey.is_homeward())
  soonest = homeward.map(journey => (1 - journey.progress) * journey.seconds()).min() else return 1
  if soonest < wait { soonest / wait } else { 1 }
}

fn Lab.set_down_arrivals(edit self) {
  for i, journey in @journeys {
    invariant every id in 0..@ledger.entries.size {
      copies(id, @trap.specks, @journeys[i..], @resting)
          + @journeys[..i].count(other => other.progress < 1 and other.id == id)
        == 1
    }

    if journey.progress < 1 { continue }
    if journey.to is :trap(at) {
      @trap.release(journey.id, journey.kind, at)
    } else {
      @resting.push(Resting { id: journey.id, kind: journey.kind, spot: journey.to })
    }
  }

  @journeys.retain(journey => journey.progress < 1)
}

fn Lab.pay_tick_debt(edit self) {
  claim has_only_fallen(@ledger.entries, old @ledger.entries) and @flask == old @flask
  claim @has_read_hits(old self) and identical(@felt_rhythm, old @felt_rhythm)
  claim @has_noted_hits(old self)
  claim @scan?.stage == (old @scan)?.stage
  claim if not (old self).is_scanning() { identical(@scan, old @scan) }

  while @tick_debt >= 1 {
    @tick_debt -= 1
    spec before = self
    @tick()
    proof hits_add_up(old self, before, self)
  }
}

fn Lab.tick(edit self) {
  claim has_only_fallen(@ledger.entries, old @ledger.entries)
  claim @has_read_hits(old self) and identical(@felt_rhythm, old @felt_rhythm)
  claim @has_noted_hits(old self)
  claim @scan?.stage == (old @scan)?.stage
  claim if not (old self).is_scanning() { identical(@scan, old @scan) }

  lost = @trap.tick(@felt_rhythm, wand: @wand)

  // An early shake lasts through its wait, so that it takes in all that a later one would.
  shaken = @journeys.count(journey => journey.from is :pole(_))
  if @beats_to_wait > 0 and shaken > 0 {
    for i, speck in lost {
      invariant every id in 0..@ledger.entries.size {
        copies(id, @trap.specks, @journeys, @resting) + lost[i..].count(other => other.id == id)
          == 1
      }

      @journeys.push(homecoming(landing(speck), shaken + i, is_early: true))
    }

    return
  }

  for i, speck in lost {
    invariant every id in 0..@ledger.entries.size {
      copies(id, @trap.specks, @journeys, @resting) + lost[i..].count(other => other.id == id) == 1
    }

    invariant every other in lost[i..] { @ledger.records(other.id, other.kind, Place.trap) }
    invariant every other in @trap.specks { @ledger.records(other.id, other.kind, Place.trap) }
    invariant every other in @journeys { @ledger.records(other.id, other.kind, other.to.place()) }
    invariant every other in @resting { @ledger.records(other.id, other.kind, other.spot.place()) }
    invariant @ledger.count(:poles) == (old @ledger).count(:poles) + i
    invariant @ledger.count(:trap) == (old @ledger).count(:trap) - i
    invariant every id: Int {
      @is_stuck(id) == ((old self).is_stuck(id) or any other in lost[..i] { other.id == id })
    }

    // No other speck has this id, so the others still agree with the ledger once it has changed.
    prove copies(speck.id, @trap.specks, @journeys, @resting) == 0
      and lost[i + 1..].count(other => other.id == speck.id) == 0
    @ledger.strand(speck.id)
    @resting.push(landing(speck))
  }

  if edit @scan is some(latest) { latest.record(lost.map(speck => speck.id), @felt_rhythm) }
}

// Specks stick at different depths, so that a crust of them can be seen.
fn landing(speck: Speck) -> Resting {
  at = poles.face_near(speck.at, random(speck.id).powi(2) * 0.1)
  Resting { id: speck.id, kind: speck.kind, spot: :pole(at) }
}
