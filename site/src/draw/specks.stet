// The specks, as beads of light with halos and tails.
import gpu
import graphics { RenderPass }
import shading { Quad, Rgb, Rgba, Vec2, smoothstep, white }
import ../kinds { Kind }
import ../lab { Lab }
import ../scenery { Scenery, along }
import ../spots { Journey, Resting }
import ../trap { Speck, ticks_per_beat }
import ./paint { color_of, cover, distance_to_line, glow }

// A speck that hides its kind is the size of one with this mass.
const middling_mass = 30

const tail_pieces = 10
const halo_radius: F32 = 0.13
const flash_radius: F32 = 0.15
const flash_seconds: F32 = 0.6

// `shine` runs from 0 for a speck at rest to 1 for one that's aloft.
data Bead { at: Vec2, radius: F32, color: Rgb, shine: F32 }
data Streak { from: Vec2, to: Vec2, radius: F32, color: Rgb }

// The ring of light where a speck has just hit a pole. `age` runs from 0 to 1.
data Flash { at: Vec2, color: Rgb, age: F32 }

pub type Specks { beads: List<Bead> = [], streaks: List<Streak> = [], flashes: List<Flash> = [] }

pub fn Specks.new(lab: Lab, scenery: Scenery, is_steady: Bool) -> Specks {
  var specks = Specks {}
  for slot, kind in lab.flask {
    specks.beads.push(Bead(lab.guise(kind), scenery.locate(:flask(slot)), 0))
  }

  for speck in lab.resting {
    (guise, at) = (lab.guise(speck.kind, resting_at: speck.spot), scenery.locate(speck.spot))
    specks.add_resting(speck, guise, at, is_steady)
  }

  for journey in lab.journeys {
    specks.add_carried(journey, lab.guise(journey.kind), scenery.route(journey))
  }

  // Drawing a moment between the last two ticks keeps a slow beat smooth.
  lag = 1 - lab.tick_debt
  for speck in lab.trap.specks {
    guise = lab.guise(speck.kind)
    if is_steady {
      specks.add_steadied(speck, guise, lag)
    } else {
      specks.add_aloft(speck, guise, lag)
    }
  }

  specks
}

// A heavier speck looks larger.
fn Bead.new(guise: Kind?, at: Vec2, shine: F32) -> Bead {
  mass = guise?.mass else middling_mass
  Bead { at, radius: 0.0074 * F32(mass).pow(0.22), color: color_of(guise), shine }
}

// A speck that has just landed glows for a while, and on a pole it flashes too. The steady view has
// neither on a pole, since even with no rings, the fading halos of a spill would add up to a flash.
fn Specks.add_resting(edit self, speck: Resting, guise: Kind?, at: Vec2, is_steady: Bool) {
  is_stuck = speck.spot is :pole(_)
  @beads.push(Bead(guise, at, if is_stuck and is_steady { 0 } else { (-speck.age).exp() }))
  if is_stuck and not is_steady and speck.age < flash_seconds {
    @flashes.push(Flash { at, color: color_of(guise), age: speck.age / flash_seconds })
  }
}

fn Specks.add_carried(edit self, journey: Journey, guise: Kind?, route: [Vec2]) {
  is_lit = journey.progress > 0 or journey.from is :trap(_)
  bead = Bead(guise, along(route, journey.progress), if is_lit { 1 } else { 0 })
  @beads.push(bead)
  if journey.progress > 0 {
    @add_tail(bead, age => along(route, journey.progress - age * 0.06))
  }
}

fn Specks.add_aloft(edit self, speck: Speck, guise: Kind?, lag: F32) {
  bead = Bead(guise, speck.was_at(lag), 1)
  @beads.push(bead)
  @add_tail(bead, age => speck.was_at(lag + age * 10))
}

// This is like a long exposure: the whole swing is a faint streak, with the bead at its middle.
fn Specks.add_steadied(edit self, speck: Speck, guise: Kind?, lag: F32) {
  bead = Bead(guise, speck.mean_position(lag), 1)
  @beads.push(bead)
  for tick in 0..ticks_per_beat by 2 {
    @streaks.push(Streak {
      from: speck.trail[tick],
      to: speck.trail[(tick + 2) % ticks_per_beat],
      radius: 0.003,
      color: bead.color * 0.14,
    })
  }
}

// `path` gives the tail's points, from the bead at 0 to the tip at 1.
fn Specks.add_tail(edit self, bead: Bead, path: fn(F32) -> Vec2) {
  var from = path(0)
  for piece in 1..=tail_pieces {
    age = F32(piece) / F32(tail_pieces)
    to = path(age)
    color = bead.color * (0.5 * (1.1 - age).powi(2))
    @streaks.push(Streak { from, to, radius: bead.radius * (0.7 - 0.5 * age), color })
    from = to
  }
}

pub fn Specks.draw(self, edit pass: RenderPass, pixel_size: F32) {
  // Keeping the brighter color hides the joints where a tail's pieces overlap.
  pass.draw_quads(
    gpu.Buffer.of(@streaks),
    :max,
    streak => Quad.stroke(streak.from, streak.to, streak.radius + pixel_size),
    (pixel, streak) => streak.color_at(pixel.position_2d(), pixel_size),
  )
  pass.draw_quads(
    gpu.Buffer.of(@flashes),
    :add,
    flash => Quad.square(flash.at, flash_radius),
    (pixel, flash) => flash.color_at(pixel.position_2d()),
  )

  beads = gpu.Buffer.of(@beads)
  pass.draw_quads(
    beads,
    :add,
    bead => Quad.square(bead.at, halo_radius),
    (pixel, bead) => bead.halo_at(pixel.position_2d()),
  )
  pass.draw_quads(
    beads,
    :alpha,
    bead => Quad.square(bead.at, bead.radius + pixel_size),
    (pixel, bead) => bead.color_at(pixel.position_2d(), pixel_size),
  )
}

fn Flash.color_at(self, at: Vec2) -> Rgba {
  distance = (at - @at).length() / flash_radius
  ring = glow(distance - @age.sqrt() * 0.85, 0.05) * 0.5
  @color.mix(white, 0.15).with_alpha((ring + glow(distance, 0.25) * 2) * (1 - @age).powi(3))
}

fn Streak.color_at(self, at: Vec2, pixel_size: F32) -> Rgba {
  @color.opaque() * cover(distance_to_line(at, @from, @to) - @radius, pixel_size)
}

fn Bead.halo_at(self, at: Vec2) -> Rgba {
  distance = (at - @at).length()
  near = glow(distance, @radius * 1.7) * 0.28 * @shine
  far = smoothstep(halo_radius, 0, distance).powi(2) * (0.006 + 0.008 * @shine)
  @color.with_alpha(near + far)
}

fn Bead.color_at(self, at: Vec2, pixel_size: F32) -> Rgba {
  glint = glow((at - @at + @radius * 0.2).length(), @radius * 0.45)
  color = @color * (0.65 + 0.5 * @shine + glint) + white * (glint * (0.15 + 0.4 * @shine))
  color.with_alpha(cover((at - @at).length() - @radius, pixel_size))
}
