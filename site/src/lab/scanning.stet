// Starting and stopping a scan, and what it has read.
part of lab

pub fn Lab.is_scanning(self) -> Bool { @scan is some(latest) and latest.is_running() }

pub fn Lab.is_sweeping(self) -> Bool { @scan?.stage is some(:sweeping) }

// Specks that are being poured are on their way, even while the flask is still tipping.
pub fn Lab.can_scan(self) -> Bool { @can_empty(:trap) and not @is_pouring }

pub fn Lab.start_scan(edit self) {
  claim if (old self).can_scan() {
    identical(self, Lab {
      ..old self,
      scan: Scan(),
      trapped_at_scan: @trapped_at_scan,
      rhythm: holding_every_kind,
    }) and @trapped_at_scan == (old @ledger).count(:trap)
  } else {
    identical(self, old self)
  }

  if not @can_scan() { return }
  @scan = Scan()
  @trapped_at_scan = proof_only(@ledger.count(:trap))
  @rhythm = holding_every_kind
}

pub fn Lab.stop_scan(edit self) {
  claim @has_stopped_scan(old self)

  if edit @scan is some(latest) { latest.stop() }
}

// Whether a scan that was running has stopped early, and the spectrum is otherwise as it was.
spec fn Lab.has_stopped_scan(self, earlier: Lab) -> Bool {
  if earlier.is_scanning() {
    @scan?.stage is some(:stopped_early) and identical(@readings(), earlier.readings())
  } else {
    identical(@scan, earlier.scan)
  }
}

pub fn Lab.readings(self) -> [F32] {
  if @scan is some(latest) { latest.readings } else { [] }
}

// Whether the latest scan ran to its end, and read every speck that's now outside the jars.
pub fn Lab.is_spectrum_complete(self) -> Bool {
  claim result == (@scan?.stage is some(:whole) and not @has_unread_speck())

  latest = @scan else return false
  if latest.stage != :whole or not @flask.is_empty() { return false }
  for id, entry in @ledger.entries {
    if entry.place is not :jar(_) and not latest.read_ids.has(id) { return false }
  }

  true
}

pub spec fn Lab.has_unread_speck(self) -> Bool {
  not @flask.is_empty()
    or any id, entry in @ledger.entries { entry.place is :trap | :poles and not @has_read(id) }
}

pub spec fn Lab.has_read(self, id: Int) -> Bool { @scan is some(latest) and latest.has_read(id) }

// ## What a scan makes of hits

// Whether the scan has kept up with the specks that have stuck to the poles. One that wasn't
// running is just as it was.
spec fn Lab.has_scanned_hits(self, earlier: Lab) -> Bool {
  @has_added_a_reading_per_hit(earlier)
    and @has_marked_hit_specks_as_read(earlier)
    and (earlier.is_scanning() or identical(@scan, earlier.scan))
}

// Whether the spectrum has gained one reading of the poles' rhythm for each speck that has stuck to
// them, if it was sweeping, and otherwise none.
spec fn Lab.has_added_a_reading_per_hit(self, earlier: Lab) -> Bool {
  hits = @ledger.count(:poles) - earlier.ledger.count(:poles)
  hits >= 0
    and @readings().size == earlier.readings().size + (if earlier.is_sweeping() { hits } else { 0 })
    and every i, reading in @readings() {
      identical(
        reading,
        if i < earlier.readings().size {
          earlier.readings()[i]
        } else {
          scan.reading_at(@felt_rhythm)
        },
      )
    }
}

// Whether the specks that now count as read are those that already did, and if it was sweeping, the
// ones that have stuck to the poles since.
spec fn Lab.has_marked_hit_specks_as_read(self, earlier: Lab) -> Bool {
  every id: Int {
    if earlier.ledger.is_stuck(id) {
      @ledger.is_stuck(id) and @has_read(id) == earlier.has_read(id)
    } else {
      @has_read(id) == (earlier.has_read(id) or (earlier.is_sweeping() and @ledger.is_stuck(id)))
    }
  }
}
