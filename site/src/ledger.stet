// The record of every speck that has been poured, and of where it is now. Other modules can only
// change a Ledger through these methods, so its rules hold whatever the physics does.
import ./kinds { Kind }

// Each jar is named for the kind that belongs in it, though any kind can end up there.
pub type Place = trap | poles | jar(Kind)

pub data Entry { kind: Kind, place: Place }

// What can be added up over specks.
pub type Measure = mass | charge

pub spec fn measured(kind: Kind, measure: Measure) -> Int {
  match measure {
    :mass => kind.mass
    :charge => kind.charge
  }
}

// How much of one measure is in each place.
pub data Balance { trap: Int, poles: Int, jars: Int, poured: Int }

// A speck's id is its position in `entries`. The two totals are counted as specks leave the flask.
pub type Ledger {
  pub readonly entries: List<Entry> = [],
  poured_mass: Int = 0,
  poured_charge: Int = 0,
}
  claim @poured_mass == @entries.sum(entry => entry.kind.mass)
  claim @poured_charge == @entries.sum(entry => entry.kind.charge)

pub fn Ledger.new() -> Ledger {
  claim result.entries.is_empty()

  Ledger {}
}

// ## Moving specks

pub fn Ledger.pour(edit self, kind: Kind) {
  claim @entries == old @entries + [Entry { kind, place: :trap }]

  @entries.push(Entry { kind, place: :trap })
  @poured_mass += kind.mass
  @poured_charge += kind.charge
}

// Records that one speck has hit a pole. Only a speck in the trap can.
pub fn Ledger.strand(edit self, id: Size) {
  require id < @entries.size
  claim @entries.size == old @entries.size
  claim every i, before in old @entries {
    @entries[i].kind == before.kind
      and @entries[i].place
        == (if i == id and before.place == :trap { :poles } else { before.place })
  }

  claim if (old @entries)[id].place == :trap {
    @count(:poles) == (old self).count(:poles) + 1 and @count(:trap) == (old self).count(:trap) - 1
  }

  if @entries[id].place == :trap { @entries[id].place = :poles }
}

// Moves everything that's in one place to another, without picking among the kinds.
pub fn Ledger.transfer(edit self, from: Place, to: Place) {
  claim @has_moved(old self, from, to)

  for edit entry in @entries {
    if entry.place == from { entry.place = to }
  }
}

// Whether all that was in `from` is now in `to`, and nothing else has changed.
pub spec fn Ledger.has_moved(self, earlier: Ledger, from: Place, to: Place) -> Bool {
  @entries.size == earlier.entries.size and every i, before in earlier.entries {
    @entries[i].kind == before.kind
      and @entries[i].place == (if before.place == from { to } else { before.place })
  }
}

// ## Reading the record

// Whether there's a speck with this id, of this kind and in this place.
pub spec fn Ledger.records(self, id: Size, kind: Kind, place: Place?) -> Bool {
  id < @entries.size and @entries[id].kind == kind and place == @entries[id].place
}

pub spec fn Ledger.is_stuck(self, id: Int) -> Bool {
  0 <= id < @entries.size and @entries[id].place == :poles
}

pub fn Ledger.balance(self, measure: Measure) -> Balance {
  claim result.trap + result.poles + result.jars == result.poured
  claim result.trap == @entries.filter(e => e.place == :trap).sum(e => measured(e.kind, measure))
  claim result.poles == @entries.filter(e => e.place == :poles).sum(e => measured(e.kind, measure))
  claim result.jars == @entries.filter(e => e.place is :jar(_)).sum(e => measured(e.kind, measure))
  claim result.poured == @entries.sum(e => measured(e.kind, measure))

  var trap = 0, poles = 0, jars = 0
  for i, entry in @entries {
    invariant trap + poles + jars == @entries[..i].sum(e => measured(e.kind, measure))
    invariant trap
      == @entries[..i].filter(e => e.place == :trap).sum(e => measured(e.kind, measure))
    invariant poles
      == @entries[..i].filter(e => e.place == :poles).sum(e => measured(e.kind, measure))
    invariant jars
      == @entries[..i].filter(e => e.place is :jar(_)).sum(e => measured(e.kind, measure))

    match entry.place {
      :trap => trap += amount(entry.kind, measure)
      :poles => poles += amount(entry.kind, measure)
      :jar(_) => jars += amount(entry.kind, measure)
    }
  }

  Balance {
    trap,
    poles,
    jars,
    poured: if measure == :mass { @poured_mass } else { @poured_charge },
  }
}

fn amount(kind: Kind, measure: Measure) -> Int {
  if measure == :mass { kind.mass } else { kind.charge }
}

pub fn Ledger.count(self, place: Place) -> Size { @entries.count(entry => entry.place == place) }

pub fn Ledger.count_of(self, kind: Kind, place: Place) -> Size {
  @entries.count(entry => entry.place == place and entry.kind == kind)
}

// The percentage of a jar's specks that are of its own kind, or none if it's empty.
pub fn Ledger.purity(self, jar: Kind) -> Int? {
  spec inside = @entries.count(entry => entry.place == :jar(jar))
  spec belonging = @entries.count(entry => entry.place == :jar(jar) and entry.kind == jar)
  claim (result is none) == (inside == 0)
  claim if result is some(percent) { percent * inside <= 100 * belonging < (percent + 1) * inside }

  // Rounding never hides a stray speck, however full the jar is.
  claim if result == 100 {
    every entry in @entries { entry.place != :jar(jar) or entry.kind == jar }
  }

  total = @count(:jar(jar))
  if total == 0 { return none }
  100 * @count_of(jar, :jar(jar)) / total
}

// Whether a kind's jar has every speck of that kind that was poured, and nothing else.
pub fn Ledger.is_sorted(self, kind: Kind) -> Bool {
  spec poured = @entries.count(entry => entry.kind == kind)
  claim result == (@count_of(kind, :jar(kind)) == poured and @count(:jar(kind)) == poured)
  claim if result and @count(:jar(kind)) > 0 { @purity(kind) == 100 }

  // None of a sorted kind is left in the trap, on the poles or in another kind's jar.
  claim every place: Place {
    if result and place != :jar(kind) { @count_of(kind, place) == 0 }
  }

  @entries.all(entry => (entry.kind == kind) == (entry.place == :jar(kind)))
}
