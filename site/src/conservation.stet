// The proofs that the table's figures are the mass and charge of the specks themselves, and that
// the legend counts the same specks. Nothing in this file runs.
import ./kinds { Kind }
import ./lab { Lab }
import ./ledger { Entry, Ledger, Measure, Place, measured }

// ## The table

pub proof fn is_conserved(lab: Lab, measure: Measure) {
  spec balance = lab.ledger.balance(measure)
  spec specks = census(lab)
  claim balance.trap == total(specks, :trap, measure)
  claim balance.poles == total(specks, :poles, measure)
  claim balance.jars == total(specks, :jars, measure)
  claim balance.poured == gone_from_flask(lab, measure)
  claim total(specks, :trap, measure)
      + total(specks, :poles, measure)
      + total(specks, :jars, measure)
    == gone_from_flask(lab, measure)

  bench_agrees(lab, (kind, place) => share(kind, place, :trap, measure))
  bench_agrees(lab, (kind, place) => share(kind, place, :poles, measure))
  bench_agrees(lab, (kind, place) => share(kind, place, :jars, measure))
  adds_up_by_kind(lab.ledger.entries, measure)
}

type Column = trap | poles | jars

spec data Sighting { id: Size, kind: Kind, place: Place? }

// Every speck that's aloft, carried or resting, by its own account and not the ledger's.
spec fn census(lab: Lab) -> [Sighting] {
  lab.trap.specks.map(speck => Sighting { id: speck.id, kind: speck.kind, place: Place.trap })
    + lab.journeys.map(speck => Sighting {
      id: speck.id,
      kind: speck.kind,
      place: speck.to.place(),
    })
    + lab.resting.map(speck => Sighting {
      id: speck.id,
      kind: speck.kind,
      place: speck.spot.place(),
    })
}

spec fn total(specks: [Sighting], column: Column, measure: Measure) -> Int {
  specks.sum(speck => share(speck.kind, speck.place, column, measure))
}

// What one speck adds to a column of the table.
spec fn share(kind: Kind, place: Place?, column: Column, measure: Measure) -> Int {
  is_counted = match column {
    :trap => place is some(:trap)
    :poles => place is some(:poles)
    :jars => place is some(:jar(_))
  }

  if is_counted { measured(kind, measure) } else { 0 }
}

spec fn gone_from_flask(lab: Lab, measure: Measure) -> Int {
  Kind.all.sum(
    kind => (lab.sample.count_of(kind) - lab.flask.count_of(kind)) * measured(kind, measure)
  )
}

// ## The legend

// A number in the legend counts the specks of its kind that are aloft or on their way to the trap.
pub proof fn legend_counts_specks(lab: Lab, kind: Kind) {
  spec aloft = lab.trap.specks.count(speck => speck.kind == kind)
  spec coming = lab.journeys.count(speck => speck.kind == kind and speck.to.place() == Place.trap)
  claim if lab.shown_count(kind) is some(count) { count == aloft + coming }

  bench_agrees(lab, (other, place) => if place == Place.trap and other == kind { 1 } else { 0 })
  spec trapped = census(lab).count(speck => speck.place == Place.trap and speck.kind == kind)
  prove trapped == lab.ledger.count_of(kind, :trap)
}

// Unless they're hidden, the numbers on the shelf's rows make up the table's figure for the trap.
pub proof fn legend_agrees_with_table(lab: Lab, measure: Measure) {
  require every kind: Kind { lab.shown_count(kind) is not none }
  claim lab.ledger.balance(measure).trap
    == Kind.all.sum(kind => (lab.shown_count(kind) else 0) * measured(kind, measure))
  claim every kind: Kind { lab.sample.shelf().has(kind) or lab.shown_count(kind) == 0 }

  spec trapped = lab.ledger.entries.filter(entry => entry.place == :trap)
  adds_up_by_kind(trapped, measure)
  prove every kind: Kind {
    lab.ledger.count_of(kind, :trap) == trapped.count(entry => entry.kind == kind)
  }
}

// ## The argument for both

// Whatever each speck counts for, going by its kind and place, the specks on the bench add up to
// the same as the ledger's entries.
proof fn bench_agrees(lab: Lab, worth: fn(Kind, Place?) -> Int) {
  claim census(lab).sum(speck => worth(speck.kind, speck.place))
    == lab.ledger.entries.sum(entry => worth(entry.kind, entry.place))

  first_specks_agree(census(lab), lab.ledger, lab.ledger.entries.size, worth)
}

// The first `count` specks to be poured add up to the same on the bench as in the ledger.
proof fn first_specks_agree(
  specks: [Sighting],
  record: Ledger,
  count: Size,
  worth: fn(Kind, Place?) -> Int,
) {
  require count <= record.entries.size
  require every id in 0..record.entries.size { specks.count(speck => speck.id == id) == 1 }
  require every speck in specks { record.records(speck.id, speck.kind, speck.place) }
  claim specks.filter(speck => speck.id < count).sum(speck => worth(speck.kind, speck.place))
    == record.entries[..count].sum(entry => worth(entry.kind, entry.place))

  if count > 0 {
    first_specks_agree(specks, record, count - 1, worth)
    next_id_adds(specks, count - 1, record.entries[count - 1], worth)
  }
}

// Taking in one more id adds its entry's worth, if a speck has that id.
proof fn next_id_adds(specks: [Sighting], id: Int, entry: Entry, worth: fn(Kind, Place?) -> Int) {
  require every speck in specks {
    speck.id != id or (speck.kind == entry.kind and speck.place == entry.place)
  }

  claim specks.filter(speck => speck.id < id + 1).sum(speck => worth(speck.kind, speck.place))
    == specks.filter(speck => speck.id < id).sum(speck => worth(speck.kind, speck.place))
      + specks.count(speck => speck.id == id) * worth(entry.kind, entry.place)

  if specks.size > 0 { next_id_adds(specks[..specks.size - 1], id, entry, worth) }
}

proof fn adds_up_by_kind(entries: [Entry], measure: Measure) {
  claim entries.sum(entry => measured(entry.kind, measure))
    == Kind.all.sum(kind => entries.count(entry => entry.kind == kind) * measured(kind, measure))

  if entries.size > 0 { adds_up_by_kind(entries[..entries.size - 1], measure) }
}
