// The motion of the specks that are aloft. Nothing here asks what a speck's fate should be: it's
// pushed by the poles and by the other specks, and is lost only by touching a pole.
import math { pi, tau }
import shading { Vec2, vec2 }
import ./forecast { Drive }
import ./kinds { Kind }
import ./poles
import ./rhythm { Rhythm }

// Time moves in equal parts of a beat, so that the motion is as accurate at any rhythm.
pub const ticks_per_beat = 32

// A tick's length in the time of Mathieu's equation, which velocities use too.
const tick_length: F32 = pi / 32

// How hard a unit of charge pushes at a distance of 1, compared with the leak. The world is flat,
// so the push falls with the distance and not with its square.
const repulsion: F32 = 0.001

// This keeps the push finite between two specks that overlap.
const softening: F32 = 0.0002

// The wand pushes like a wide speck with this much charge, and gives none of it away.
const wand_charge: F32 = 80
const wand_softening: F32 = 0.002

// No trap is quite even. In one that was, a lone speck would cool onto the very center, and stay
// balanced there for minutes at a rhythm that doesn't hold it. This is too slight to see.
const stray_push = vec2(0, 0.0005)

// A speck that slips this far out between two poles is drawn onto the nearer one.
const rim: F32 = 1.15

// `trail` is where the speck was before each tick of the last beat, with the latest first.
pub data Speck { id: Size, kind: Kind, at: Vec2, velocity: Vec2 = Vec2.zero(), trail: List<Vec2> }

pub type Trap { pub readonly specks: List<Speck> = [], pub readonly ticks: Size = 0 }

pub fn Trap.new() -> Trap { Trap {} }

pub fn Trap.release(edit self, id: Size, kind: Kind, at: Vec2) {
  @specks.push(Speck { id, kind, at, trail: List.filled(ticks_per_beat, at) })
}

pub fn Trap.take_all(edit self) -> List<Speck> { replace(edit @specks, []) }

// The charge of the upper left and lower right poles, from -1 to 1. The others have its opposite.
pub fn polarity(beats: F32) -> F32 { (beats * tau).cos() }

// Moves every speck on by one tick. Those that hit a pole are taken out and returned.
pub fn Trap.tick(edit self, rhythm: Rhythm, wand: Vec2? = none) -> List<Speck> {
  // Whatever the forces come to, no speck is made, dropped or changed into another kind.
  claim every id: Int {
    @specks.count(speck => speck.id == id) + result.count(speck => speck.id == id)
      == (old @specks).count(speck => speck.id == id)
  }

  claim every speck in @specks + result {
    any before in old @specks { before.id == speck.id and before.kind == speck.kind }
  }

  // A speck is lost if it touches a pole, and only then.
  claim result.all(speck => poles.touches(speck.at))
  claim not @specks.any(speck => poles.touches(speck.at))

  swing = polarity(F32(@ticks % ticks_per_beat) / F32(ticks_per_beat))
  drives = Kind.all.map(kind => Drive.on(kind, rhythm))
  pushes = crowding(@specks)
  for i, edit speck in @specks {
    speck.move(drives[Int(speck.kind)], swing, pushes[i] + wand_push(speck.at, wand))
  }

  prove every id: Int {
    @specks.count(other => other.id == id) == (old @specks).count(other => other.id == id)
  }

  @ticks += 1

  lost = @specks.filter(speck => poles.touches(speck.at))
  if not lost.is_empty() { @specks.retain(speck => not poles.touches(speck.at)) }
  lost
}

fn Speck.move(edit self, drive: Drive, swing: F32, push: Vec2) {
  claim @id == old @id and @kind == old @kind

  if @at.length() > rim {
    @velocity = @velocity.mix((poles.nearest_center(@at) - @at).normalize_or_zero(), 0.4)
  } else {
    // Positive poles squeeze the specks along their diagonal, and negative ones stretch them.
    squeeze = vec2(@at.y, @at.x) * (-2 * drive.squeeze * swing)
    kick = (squeeze + (@at + push + stray_push) * drive.leak) * tick_length
    slowing = drive.drag * tick_length / 2
    @velocity = (@velocity * (1 - slowing) + kick) / (1 + slowing)
  }

  _ = @trail.pop()
  @trail.insert(0, @at)
  @at = poles.within_wall(@at + @velocity * tick_length)
}

// Where the speck was some ticks ago, which needn't be a whole number of them.
pub fn Speck.was_at(self, ticks_ago: F32) -> Vec2 {
  whole = ticks_ago.to_int_clamped(0, ticks_per_beat - 1)
  later = if whole == 0 { @at } else { @trail[whole - 1] }
  later.mix(@trail[whole], ticks_ago - F32(whole))
}

// The middle of the speck's swing over the beat that ended some ticks ago.
pub fn Speck.mean_position(self, ticks_ago: F32) -> Vec2 {
  var sum = Vec2.zero()
  for tick in 0..ticks_per_beat by 4 { sum += @was_at(ticks_ago + F32(tick)) }
  sum / F32(ticks_per_beat / 4)
}

fn wand_push(at: Vec2, wand: Vec2?) -> Vec2 {
  tip = wand else return Vec2.zero()
  (at - tip) * (repulsion * wand_charge / ((at - tip).length_squared() + wand_softening))
}

// The push that each speck gets from all the others. This loop is most of the program's work.
fn crowding(specks: [Speck]) -> List<Vec2> {
  xs = specks.map(speck => F64(speck.at.x))
  ys = specks.map(speck => F64(speck.at.y))
  charges = specks.map(speck => F64(speck.kind.charge))
  List.filled_by(specks.size, i => {
    var push_x = 0.0, push_y = 0.0
    for j in 0..specks.size {
      (dx, dy) = (xs[i] - xs[j], ys[i] - ys[j])
      strength = charges[j] / (dx * dx + dy * dy + F64(softening))
      push_x += dx * strength
      push_y += dy * strength
    }

    vec2(F32(push_x), F32(push_y)) * repulsion
  })
}
