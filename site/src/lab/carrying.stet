// How specks are carried between the flask, the trap, the poles and the jars.
part of lab

// How much of a journey lies between one speck of a procession and the next.
const spacing: F32 = 0.01

// Specks are let go this near the trap's center, where the field is too weak to fling them.
const release_radius: F32 = 0.14

fn departure(id: Size, kind: Kind, from: Spot, to: Spot, turn: Size) -> Journey {
  Journey { id, kind, from, to, progress: -spacing * F32(turn) }
}

// A crowd that's still settling is more easily pushed out, so specks join it twice as far apart.
fn homecoming(speck: Resting, turn: Size, is_early: Bool) -> Journey {
  place_in_line = if is_early { 2 * turn } else { turn }
  departure(speck.id, speck.kind, speck.spot, release_spot(speck.id), place_in_line)
}

fn release_spot(id: Size) -> Spot {
  :trap(direction(random(2 * id) * tau) * (release_radius * random(2 * id + 1).sqrt()))
}

fn Lab.carry(edit self, seconds: F32) {
  claim identical(@scan, old @scan) and identical(@ledger, old @ledger)

  pace = @homeward_pace()
  for edit journey in @journeys {
    journey.progress += seconds * (if journey.is_homeward() { pace } else { 1 }) / journey.seconds()
  }

  @set_down_arrivals()
}

// Specks that have to wait set off at once, but so slowly that the first arrives as the wait ends.
fn Lab.homeward_pace(self) -> F32 {
  wait = @beats_to_wait * 60 / @felt_rhythm.beats_a_minute()
  homeward = @journeys.filter(journey => journey.is_homeward())
  soonest = homeward.map(journey => (1 - journey.progress) * journey.seconds()).min() else return 1
  if soonest < wait { soonest / wait } else { 1 }
}

fn Lab.set_down_arrivals(edit self) {
  for i, journey in @journeys {
    invariant every id in 0..@ledger.entries.size {
      copies(id, @trap.specks, @journeys[i..], @resting)
          + @journeys[..i].count(other => other.progress < 1 and other.id == id)
        == 1
    }

    if journey.progress < 1 { continue }
    if journey.to is :trap(at) {
      @trap.release(journey.id, journey.kind, at)
    } else {
      @resting.push(Resting { id: journey.id, kind: journey.kind, spot: journey.to })
    }
  }

  @journeys.retain(journey => journey.progress < 1)
}
