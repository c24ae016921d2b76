// Turns the bench's spots into places in the picture, and journeys into the routes between them.
import shading { Vec2, direction, mix, random, smoothstep, vec2 }
import ./kinds { Kind }
import ./lab { Lab }
import ./layout { Layout }
import ./mixtures { Mixture }
import ./samples { Sample, Unknown }
import ./spots { Journey, Spot }

pub const flask_center = vec2(0.53, -1.73)
pub const flask_radius: F32 = 0.24

// From the flask's center to its lip.
pub const flask_length: F32 = 0.48

// The specks that lie side by side in a jar, and the most that they can be piled.
const jar_columns = 10
const highest_pile: F32 = 0.4

pub data Scenery { layout: Layout, kinds: List<Kind>, flask_angle: F32 }

// The flask's angle is measured from upright, toward the funnel on its left.
pub fn Scenery.new(lab: Lab, layout: Layout) -> Scenery {
  Scenery {
    layout,
    kinds: lab.sample.shelf(),
    flask_angle: mix(1.15, 1.92, smoothstep(0, 1, lab.tilt)),
  }
}

pub fn Scenery.jar_base(self, jar: Kind) -> Vec2 { @layout.jar_base(jar, @kinds) }

pub fn Scenery.locate(self, spot: Spot) -> Vec2 {
  match spot {
    :flask(slot) => flask_center + flask_slots[slot].rotate(direction((@flask_angle - 1.15) * 0.7))
    :trap(at) | :pole(at) => at
    :jar(jar, slot) => @jar_base(jar) + place_in_jar(slot)
  }
}

// Points that fill the bulb as evenly as a sunflower's seeds, with the lowest first.
const flask_slots: List<Vec2> =
  sunflower(Mixture.all.map(mixture => Sample.known(mixture).specks().size).max() else 0)

fn sunflower(count: Size) -> List<Vec2> {
  golden_angle: F32 = 2.39996
  seeds =
    List.filled_by(count, k => direction(F32(k) * golden_angle) * (F32(k) / F32(count)).sqrt())
  seeds.map(seed => seed * (flask_radius - 0.028)).sorted_by(seed => -seed.y)
}

// The higher rows lie closer together, so that a whole mixture fits in one jar.
fn place_in_jar(slot: Size) -> Vec2 {
  (row, column) = (slot / jar_columns, slot * 3 % jar_columns)
  across = (F32(column) - 4.75 + F32(row % 2) * 0.5) * 0.034
  up = highest_pile * (F32(row) * 0.034 / highest_pile).tanh()
  vec2(across, -0.038 - up) + (vec2(random(slot), random(slot + 999)) - 0.5) * 0.01
}

pub fn Scenery.route(self, journey: Journey) -> List<Vec2> {
  (start, end) = (@locate(journey.from), @locate(journey.to))
  between = match (journey.from, journey.to) {
    (:flask(_), _) => @way_from_flask()
    (_, :jar(jar, _)) => @way_to_jar(jar)
    (:jar(jar, _), _) => @way_to_jar(jar).reversed()
    else => spiral_inward(start)
  }

  // Each speck keeps a little to one side, so that a stream has some width.
  lane = (vec2(random(journey.id), random(journey.id + 999)) - 0.5) * 0.04
  [start] + between.map(point => point + lane) + [end]
}

fn Scenery.way_from_flask(self) -> List<Vec2> {
  neck = vec2(0, -1).rotate(direction(-@flask_angle))
  [
    flask_center + neck * flask_radius * 0.8,
    flask_center + neck * flask_length,
    vec2(0.02, -1.51),
    vec2(0, -1.4),
    vec2(0, -1.1),
  ]
}

fn Scenery.way_to_jar(self, jar: Kind) -> List<Vec2> {
  (elbow, spout_x) = (@layout.elbow, @jar_base(jar).x)
  [
    vec2(1.15, 0),
    vec2(elbow.x, 0),
    elbow,
    vec2(spout_x, elbow.y),
    vec2(spout_x, @layout.jars.top + 0.08),
  ]
}

fn spiral_inward(start: Vec2) -> List<Vec2> {
  List.filled_by(8, k => start.rotate(direction(F32(k * k) * 0.035)) * (0.92 - F32(k) * 0.1))
}

// The place that a journey has reached. It sets off and arrives gently.
pub fn along(route: [Vec2], progress: F32) -> Vec2 {
  var length: F32 = 0
  for i in 1..route.size { length += (route[i] - route[i - 1]).length() }

  var remaining = length * smoothstep(0, 1, progress)
  for i in 1..route.size {
    leg = (route[i] - route[i - 1]).length()
    if remaining < leg { return route[i - 1].mix(route[i], remaining / leg) }
    remaining -= leg
  }

  route[route.size - 1]
}

expect along([vec2(0, 0), vec2(1, 0), vec2(1, 3)], 0.5) == vec2(1, 1)
expect along([vec2(0, 0), vec2(1, 0)], -2) == vec2(0, 0)

test "any unknown fits in the flask" (unknown: Unknown) {
  expect Sample.unknown(unknown).specks().size <= flask_slots.size
}

test "the largest mixture fits in one jar" {
  for slot in 0..flask_slots.size {
    at = place_in_jar(slot)
    expect at.x.abs() < 0.18 and -0.44 < at.y < -0.02
  }
}
