// What the page may show of each kind, so that an unknown gives nothing away.
part of lab

// The kind that a speck looks and sounds like, or none for the plain gray that hides it.
// `resting_at` is none while it's in the flask, aloft or carried.
pub fn Lab.guise(self, kind: Kind, resting_at: Spot? = none) -> Kind? {
  claim result is none or result == kind
  claim (result is none) == (@sample.is_unknown() and resting_at is not some(:jar(_, _)))

  if @sample.is_unknown() and resting_at is not some(:jar(_, _)) { none } else { kind }
}

// Whether a jar may glow and its region fade. For an unknown, that would tell her that she has all
// of a kind, or that there's none to find.
pub fn Lab.looks_sorted(self, kind: Kind) -> Bool {
  claim if @sample.is_unknown() and not @is_finished() { not result }

  @is_sorted(kind) and (not @sample.is_unknown() or @is_finished())
}

// Whether a kind's Fill button may light up.
pub fn Lab.looks_alone(self, kind: Kind) -> Bool {
  claim if @sample.is_unknown() { not result }

  not @sample.is_unknown() and @kinds_in(:trap) == [kind]
}

// The legend's count of a kind's specks in the trap, or none where it would name an unknown's
// kinds. Anyone can see that an empty trap has none of each.
pub fn Lab.shown_count(self, kind: Kind) -> Size? {
  claim (result is none)
    == (@sample.is_unknown() and any entry in @ledger.entries { entry.place == :trap })

  // No number ever says that an unknown has a kind.
  claim if @sample.is_unknown() { result is none or result == 0 }

  if @sample.is_unknown() and @ledger.count(:trap) > 0 { return none }
  @ledger.count_of(kind, :trap)
}

// Whether a kind's count stands out, as specks that the ring should throw out but hasn't yet.
pub fn Lab.looks_stray(self, kind: Kind) -> Bool {
  spec is_trapped = any entry in @ledger.entries { entry.kind == kind and entry.place == :trap }
  spec is_thrown_out = forecast.fate(kind, @rhythm) is :swings_out | :drifts_out
  claim result == (not @sample.is_unknown() and is_trapped and is_thrown_out)

  @shown_count(kind) is some(count) and count > 0 and not forecast.holds(kind, @rhythm)
}
