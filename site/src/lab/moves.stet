// What the student does: tuning, pouring, filling a jar, shaking the poles and tipping a jar back.
part of lab

pub fn Lab.tune(edit self, rhythm: Rhythm) {
  claim identical(@rhythm, rhythm) and @has_stopped_scan(old self)

  @stop_scan()
  @rhythm = rhythm
  @is_rhythm_untried = true
}

pub fn Lab.set_pouring(edit self, is_pouring: Bool) {
  claim if @is_pouring { @has_stopped_scan(old self) } else { identical(@scan, old @scan) }

  starts = is_pouring and not @flask.is_empty()
  if starts { @stop_scan() }
  @is_pouring = starts
}

pub fn Lab.is_busy(self) -> Bool { @is_pouring or not @journeys.is_empty() }

// A place can be emptied if it has specks, and none are still on their way to it.
pub fn Lab.can_empty(self, place: Place) -> Bool {
  // The moves' claims rest on this, so it mustn't refuse without cause.
  spec has_specks = any entry in @ledger.entries { entry.place == place }
  claim result == (has_specks and every journey in @journeys { journey.to.place() != place })

  @ledger.count(place) > 0 and not @journeys.any(journey => journey.to.place() == place)
}

// Whether all that was in one place has gone to another. If it couldn't yet, nothing has changed.
spec fn Lab.has_emptied(self, earlier: Lab, from: Place, to: Place) -> Bool {
  if earlier.can_empty(from) {
    @ledger.has_moved(earlier.ledger, from, to) and @has_stopped_scan(earlier)
  } else {
    identical(self, earlier)
  }
}

// Empties the trap into a jar, on top of whatever is there.
pub fn Lab.fill_jar(edit self, jar: Kind) {
  claim if @sample.shelf().has(jar) {
    @has_emptied(old self, :trap, :jar(jar))
  } else {
    identical(self, old self)
  }

  if not @sample.shelf().has(jar) or not @can_empty(:trap) { return }
  @stop_scan()
  first_slot = @ledger.count(:jar(jar))
  @ledger.transfer(:trap, :jar(jar))

  // The shells peel away from the outside, behind any specks that have yet to leave for this jar.
  waiting = @journeys.count(journey => journey.to.place() == :jar(jar) and journey.progress <= 0)
  leaving = @trap.take_all().sorted_by(speck => -speck.at.length())
  for turn, speck in leaving {
    invariant every id in 0..@ledger.entries.size {
      copies(id, leaving[turn..], @journeys, @resting) == 1
    }

    @journeys.push(
      departure(speck.id, speck.kind, :trap(speck.at), :jar(jar, first_slot + turn), waiting + turn)
    )
  }
}

pub fn Lab.shake_poles(edit self) {
  claim @has_emptied(old self, :poles, :trap)

  @return_to_trap(:poles)
}

pub fn Lab.tip_back(edit self, jar: Kind) {
  claim @has_emptied(old self, :jar(jar), :trap)

  @return_to_trap(:jar(jar))
}

fn Lab.return_to_trap(edit self, from: Place) {
  claim @has_emptied(old self, from, :trap)

  if not @can_empty(from) { return }
  @stop_scan()

  // The wait is set now, so that a ring that never rests can't keep them out.
  @beats_to_wait = @beats_to_settle()
  @ledger.transfer(from, :trap)
  leaving = pick_up(edit @resting, from)

  // The ledger already has these in the trap.
  prove every speck in leaving { @ledger.records(speck.id, speck.kind, Place.trap) }
  for turn, speck in leaving {
    invariant every id in 0..@ledger.entries.size {
      copies(id, @trap.specks, @journeys, @resting) + leaving[turn..].count(other => other.id == id)
        == 1
    }

    @journeys.push(homecoming(speck, turn, is_early: @beats_to_wait > 0))
  }
}

// Takes out the specks that rest in one place, with the last to land first.
fn pick_up(edit resting: List<Resting>, from: Place) -> List<Resting> {
  claim every id: Int {
    result.count(speck => speck.id == id) + resting.count(speck => speck.id == id)
      == (old resting).count(speck => speck.id == id)
  }

  claim every speck in result {
    speck.spot.place() == from and any before in old resting { identical(before, speck) }
  }

  leaving = resting.filter(speck => speck.spot.place() == from)
  resting.retain(speck => speck.spot.place() != from)
  leaving.reversed()
}
