// A scan slows the beat until every speck has swung out, and reads a mass per charge for each from
// the rhythm at which it hit. Nothing here knows a speck's kind.
import ./forecast { Drive }
import ./rhythm { Rhythm }

// How much of the chart the ring crosses in a beat, which slows it by about half a percent. Going
// by beats, and not by seconds, makes every kind equally late.
const sweep_per_beat: F32 = 0.0019

// A speck starts to swing out at a squeeze of about 1, but takes many beats to reach a pole. This
// is the middle of the squeezes at which specks were measured to hit, in clouds of every size.
const squeeze_at_hit: F32 = 1.22

pub const marks = [12, 17, 24, 34, 48]

pub type Stage = approaching | sweeping | whole | stopped_early

// `read_ids` are the specks that the readings came from, and `fell_early` is how many others hit a
// pole before the sweep began.
pub type Scan {
  pub readonly stage: Stage = :approaching,
  pub readonly readings: List<F32> = [],
  pub readonly read_ids: List<Size> = [],
  pub readonly fell_early: Size = 0,
}

pub fn Scan.new() -> Scan { Scan {} }

pub fn Scan.is_running(self) -> Bool { @stage is :approaching | :sweeping }

pub spec fn Scan.has_read(self, id: Int) -> Bool {
  any other in @read_ids { other == id }
}

pub fn Scan.stop(edit self) {
  if @is_running() { @stage = :stopped_early }
}

// Notes that the specks with these ids have just hit the poles, which were at this rhythm.
pub fn Scan.record(edit self, ids: [Size], rhythm: Rhythm) {
  claim every id: Int {
    @has_read(id)
      == ((old self).has_read(id) or (@stage == :sweeping and any hit in ids { hit == id }))
  }

  match @stage {
    :approaching => @fell_early += ids.size
    :sweeping => {
      @readings.grow_by(ids.size, reading_at(rhythm))
      @read_ids.extend(ids)
    }
    :whole | :stopped_early => {}
  }
}

pub fn Scan.advance(edit self, is_trap_empty: Bool, are_poles_there: Bool) {
  if not @is_running() { return }
  if is_trap_empty { @stage = :whole } else if are_poles_there { @stage = :sweeping }
}

// Where a sweep has the ring some beats later.
pub fn swept(ring: Rhythm, beats: F32) -> Rhythm {
  Rhythm(ring.pace - sweep_per_beat * beats, ring.strength)
}

// The mass per charge of a speck that hits a pole as a sweep passes this rhythm.
pub fn reading_at(rhythm: Rhythm) -> F32 { Drive(rhythm, 1).squeeze / squeeze_at_hit }

// For each mark, how many readings are nearest to it by ratio.
pub fn count_by_mark(readings: [F32]) -> List<Size> {
  claim result.size == marks.size and result.sum() == readings.size
  claim every i, count in result {
    count == readings.count(reading => nearest_mark(reading) == i)
  }

  var counts = List.filled(marks.size, Size(0))
  for reading in readings { counts[nearest_mark(reading)] += 1 }
  counts
}

// The position of a reading's mark. By ratio, two marks are equally near at their geometric mean.
fn nearest_mark(reading: F32) -> Size {
  for i in 1..marks.size {
    if reading * reading < F32(marks[i - 1] * marks[i]) { return i - 1 }
  }

  marks.size - 1
}
