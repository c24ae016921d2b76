// The whole bench. The ledger says where each speck is, and this module keeps the specks that are
// seen in step with it. This file has the bench's state and the rules that always hold of it, and
// each part in lab/ has one of its jobs.
import math { tau }
import shading { Vec2, direction, random, saturate }
import ./forecast
import ./kinds { Kind }
import ./ledger { Entry, Ledger, Place }
import ./mixtures { Mixture }
import ./poles
import ./rhythm { Rhythm, holding_every_kind }
import ./samples { Sample }
import ./scan { Scan }
import ./spots { Journey, Resting, Spot }
import ./trap { Speck, Trap, ticks_per_beat }

part lab/task, lab/disguise, lab/moves, lab/scanning, lab/carrying, lab/time, proofs/lab

// `rhythm` is the one that the student or a scan has set, and `felt_rhythm` the one that the poles
// have reached. Specks that were shaken or tipped back before then have `beats_to_wait` until they
// may arrive. `tilt` goes from 0 for an upright flask to 1 for one that pours. The two debts are
// the parts of a speck and of a tick that earlier steps left over. `scan` is the latest one, which
// may be over, and `trapped_at_scan` is how many specks the trap had when it was started.
pub type Lab {
  pub readonly sample: Sample,
  pub readonly rhythm: Rhythm,
  pub readonly felt_rhythm: Rhythm,
  beats_to_wait: F32 = 0,
  pub wand: Vec2? = none,
  pub readonly flask: List<Kind>,
  pub readonly ledger: Ledger = Ledger(),
  pub readonly trap: Trap = Trap(),
  pub readonly journeys: List<Journey> = [],
  pub readonly resting: List<Resting> = [],
  pub readonly is_pouring: Bool = false,
  pub readonly tilt: F32 = 0,
  pour_debt: F32 = 0,
  pub readonly tick_debt: F32 = 0,
  pub readonly scan: Scan? = none,
  trapped_at_scan: ProofOnly<Int> = proof_only(0),

  // Whether the ring has been moved since a speck was last aloft. This is only for the advice,
  // which won't suggest a shake at a rhythm that has already lost what's on the poles.
  pub readonly is_rhythm_untried: Bool = false,
}
  // Whatever the ledger hasn't got of the sample is still in the flask.
  claim every kind: Kind {
    @flask.count_of(kind) + @ledger.entries.count(entry => entry.kind == kind)
      == @sample.count_of(kind)
  }

  // Pouring stops by itself, so it never keeps a sorted mixture from being finished.
  claim not (@is_pouring and @flask.is_empty())

  claim agrees_with(@ledger, @trap.specks, @journeys, @resting)

  // A speck rests only on a pole or in a jar, and from there goes only to the trap.
  claim every speck in @resting { speck.spot is :pole(_) | :jar(_, _) }
  claim every speck in @journeys { not speck.is_homeward() or speck.to is :trap(_) }

  // No speck goes to a jar that isn't on the shelf.
  claim every entry in @ledger.entries {
    if entry.place is :jar(jar) { @sample.shelf().has(jar) }
  }

  // Nothing joins the cloud during a scan.
  claim if @scan is some(latest) and latest.is_running() {
    not @is_pouring and every speck in @journeys { speck.to is not :trap(_) }
  }

  // Each of the specks that a scan began with has been read, fell before the sweep or is still to
  // come. So when it runs to its end, the first two add up to what was in the trap.
  claim if @scan is some(latest) and latest.stage != :stopped_early {
    latest.readings.size
        + latest.fell_early
        + (if latest.is_running() { @ledger.count(:trap) } else { 0 })
      == @trapped_at_scan
  }

// The bench agrees with the ledger if each speck in the ledger is on the bench just once, whether
// aloft, carried or resting, and each speck on the bench is in the ledger with its kind and place.
spec fn agrees_with(
  ledger: Ledger,
  aloft: [Speck],
  carried: [Journey],
  resting: [Resting],
) -> Bool {
  (every id in 0..ledger.entries.size { copies(id, aloft, carried, resting) == 1 })
    and (every speck in aloft { ledger.records(speck.id, speck.kind, Place.trap) })
    and (every speck in carried { ledger.records(speck.id, speck.kind, speck.to.place()) })
    and (every speck in resting { ledger.records(speck.id, speck.kind, speck.spot.place()) })
}

// How many of these specks have this id.
spec fn copies(id: Int, aloft: [Speck], carried: [Journey], resting: [Resting]) -> Int {
  aloft.count(speck => speck.id == id)
    + carried.count(speck => speck.id == id)
    + resting.count(speck => speck.id == id)
}

pub fn Lab.new(mixture: Mixture) -> Lab { Lab.with_sample(:known(mixture)) }

pub fn Lab.with_sample(sample: Sample) -> Lab {
  claim result.sample == sample and result.ledger.entries.is_empty() and result.scan is none

  rhythm = sample.first_rhythm()
  Lab { sample, rhythm, felt_rhythm: rhythm, flask: sample.specks() }
}
