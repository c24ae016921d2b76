// Lemmas for the claims about a finished mixture, a scan, and specks that stick to the poles.
part of lab

// Once every kind is sorted, the flask is empty and the ledger has each speck in its own jar.
proof fn all_sorted_in_ledger(lab: Lab) {
  claim lab.sample.kinds().all(kind => lab.is_sorted(kind))
    == (lab.flask.is_empty() and lab.ledger.entries.all(entry => entry.place == :jar(entry.kind)))

  prove every kind in lab.flask {
    lab.flask.count_of(kind) > 0 and lab.sample.kinds().has(kind)
  }

  prove every entry in lab.ledger.entries {
    lab.ledger.entries.count(other => other.kind == entry.kind) > 0
      and lab.sample.kinds().has(entry.kind)
  }

  prove if not lab.flask.is_empty() { not lab.is_sorted(lab.flask[0]) }
}

// With nothing being carried, the bench shows that just when the ledger says it.
proof fn all_jarred_on_bench(lab: Lab) {
  claim if lab.journeys.is_empty() {
    lab.ledger.entries.all(entry => entry.place == :jar(entry.kind))
      == (lab.trap.specks.is_empty()
        and every speck in lab.resting { speck.spot.place() == Place.jar(speck.kind) })
  }

  prove if not lab.trap.specks.is_empty() {
    lab.ledger.entries[lab.trap.specks[0].id].place == :trap
  }
}

// Two stretches of a sweep at one rhythm read the same hits as one stretch.
proof fn hits_add_up(first: Lab, second: Lab, third: Lab) {
  require second.has_added_a_reading_per_hit(first) and third.has_added_a_reading_per_hit(second)
  require second.is_sweeping() == first.is_sweeping()
  require identical(second.felt_rhythm, third.felt_rhythm)
  claim third.has_added_a_reading_per_hit(first)
}

// Nothing is on its way to the trap during a scan, so once none is aloft the ledger has none there.
proof fn nothing_left_to_scan(lab: Lab) {
  claim if lab.is_scanning() and lab.trap.specks.is_empty() { lab.ledger.count(:trap) == 0 }

  prove if lab.is_scanning() and lab.trap.specks.is_empty() {
    every id in 0..lab.ledger.entries.size { lab.ledger.entries[id].place != :trap }
  }
}

// Whether these specks, and no others, have gone from the trap to the poles.
spec fn has_stranded(now: Ledger, earlier: Ledger, hits: [Speck]) -> Bool {
  now.count(:poles) == earlier.count(:poles) + hits.size
    and now.count(:trap) == earlier.count(:trap) - hits.size
    and every id: Int {
      now.is_stuck(id) == (earlier.is_stuck(id) or any speck in hits { speck.id == id })
    }
}

// No other speck has the id of the first of the hits, so the others will still agree with the
// ledger once that one's entry has changed.
proof fn can_stick(
  ledger: Ledger,
  aloft: [Speck],
  hits: [Speck],
  carried: [Journey],
  resting: [Resting],
) {
  require hits.size > 0 and agrees_with(ledger, aloft + hits, carried, resting)
  claim ledger.records(hits[0].id, hits[0].kind, Place.trap)
  claim every other in aloft + hits[1..] { other.id != hits[0].id }
  claim every other in carried { other.id != hits[0].id }
  claim every other in resting { other.id != hits[0].id }

  prove copies(hits[0].id, aloft + hits[1..], carried, resting) == 0
}
