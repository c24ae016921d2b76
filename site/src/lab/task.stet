// How far the student has got with the task of sorting each kind into its own jar.
part of lab

pub fn Lab.is_sorted(self, kind: Kind) -> Bool {
  // Its jar has as many of the kind as the sample did, and nothing else.
  spec whole = @sample.count_of(kind)
  claim result
    == (@ledger.count_of(kind, :jar(kind)) == whole and @ledger.count(:jar(kind)) == whole)

  not @flask.has(kind) and @ledger.is_sorted(kind)
}

pub fn Lab.is_finished(self) -> Bool {
  // No speck is anywhere but at rest in its own jar.
  claim result
    == (@flask.is_empty()
      and @trap.specks.is_empty()
      and @journeys.is_empty()
      and every speck in @resting { speck.spot.place() == Place.jar(speck.kind) })

  // Then every jar is full and pure, so not a speck was lost.
  claim if result {
    every portion in @sample.portions() {
      @ledger.count(:jar(portion.kind)) == portion.count and @ledger.purity(portion.kind) == 100
    }
  }

  proof all_sorted_in_ledger(self)
  proof all_jarred_on_bench(self)
  not @is_busy() and @sample.kinds().all(kind => @is_sorted(kind))
}

// Whether starting over would throw away some sorting.
pub fn Lab.is_half_sorted(self) -> Bool {
  @ledger.entries.any(entry => entry.place is :jar(_)) and not @is_finished()
}

pub fn Lab.kinds_in(self, place: Place) -> List<Kind> {
  // The advice never calls a kind alone in the trap while a single stray is there with it.
  claim every kind: Kind {
    result.has(kind) == any entry in @ledger.entries { entry.kind == kind and entry.place == place }
  }

  @sample.kinds().filter(kind => @ledger.count_of(kind, place) > 0)
}

pub fn Lab.impure_jar(self) -> Kind? {
  // It names a jar that has a stray in it, if any does.
  claim if result is some(jar) { @has_stray(jar) }
  claim if result is none {
    every jar: Kind { not @has_stray(jar) }
  }

  // A jar with a stray in it is on the shelf, and reads under 100%.
  prove every jar: Kind {
    if @has_stray(jar) {
      @sample.shelf().has(jar) and @ledger.purity(jar) is some(percent) and percent < 100
    }
  }

  @sample.shelf().first_where(jar => @ledger.purity(jar) is some(percent) and percent < 100)
}

spec fn Lab.has_stray(self, jar: Kind) -> Bool {
  any entry in @ledger.entries { entry.place == :jar(jar) and entry.kind != jar }
}
