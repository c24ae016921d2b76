// The flask, the pipes and the jars. They're drawn over the specks, which show through the glass.
import gpu
import graphics { RenderPass }
import shading { Quad, Rgb, Rgba, Vec2, abs, direction, noise, rgb, saturate, smoothstep, vec2 }
import ../kinds { Kind }
import ../lab { Lab }
import ../layout { Area }
import ../poles { chamber_radius }
import ../scenery { Scenery, flask_center, flask_length, flask_radius }
import ./paint { brass, color_of, cover, distance_to_box, distance_to_line, glow, metal, over }

const glass_tint = rgb(0.62, 0.76, 1)
const pipe_radius: F32 = 0.04

// `gleam` is the seconds for which a jar has held all of its kind and nothing else.
data Jar { base: Vec2, pipe_y: F32, color: Rgb, gleam: F32 }
data Flask { angle: F32 }

// The pipe's last stretch runs from `left` to `right`, through its elbow and over every jar.
data Pipe { elbow: Vec2, left: F32, right: F32 }

pub type Glassware { flask: Flask, pipe: Pipe, jars: List<Jar>, shelf: Area }

pub fn Glassware.new(lab: Lab, scenery: Scenery) -> Glassware {
  (elbow, row) = (scenery.layout.elbow, scenery.layout.jars)
  jars = scenery.kinds.map(kind => Jar {
    base: scenery.jar_base(kind),
    pipe_y: elbow.y,
    color: color_of(kind),
    gleam: seconds_finished(kind, lab),
  })

  (first, last) = (jars[0].base.x, jars[jars.size - 1].base.x)
  Glassware {
    flask: Flask { angle: scenery.flask_angle },
    pipe: Pipe { elbow, left: min(first, elbow.x), right: max(last, elbow.x) },
    jars,
    shelf: Area { ..row, top: row.top + row.height, height: 0.03 },
  }
}

fn seconds_finished(jar: Kind, lab: Lab) -> F32 {
  if not lab.looks_sorted(jar) or not lab.can_empty(:jar(jar)) { return 0 }
  lab.resting.last_where(speck => speck.kind == jar)?.age else 0
}

pub fn Glassware.draw(self, edit pass: RenderPass, pixel_size: F32) {
  pass.draw_quads(
    gpu.Buffer.of([@shelf]),
    :alpha,
    shelf => Quad.rectangle(shelf.center(), shelf.size(), 0),
    (pixel, _) => metal(brass * 0.4, vec2(0, pixel.uv.y * 1.7 - 0.85)).opaque(),
  )
  pass.draw_quads(
    gpu.Buffer.of([@flask]),
    :premultiplied,
    _ => Quad.square(flask_center - vec2(0.2, 0), 0.55),
    (pixel, flask) => flask.color_at(pixel.position_2d(), pixel_size),
  )
  pass.draw_quads(
    gpu.Buffer.of([@pipe]),
    :premultiplied,
    pipe => pipe.quad(),
    (pixel, pipe) => pipe.color_at(pixel.position_2d(), pixel_size),
  )
  pass.draw_quads(
    gpu.Buffer.of(@jars),
    :premultiplied,
    jar => Quad.square(jar.base - vec2(0, 0.27), 0.5),
    (pixel, jar) => jar.color_at(pixel.position_2d() - jar.base, pixel_size),
  )
}

// Glass is brightest at its edge, where the eye looks through the most of it.
fn glass(distance: F32, pixel_size: F32) -> Rgba {
  inside = cover(distance, pixel_size)
  light =
    cover(abs(distance) - 0.002, pixel_size) * 0.2 + inside * (0.008 + glow(distance, 0.025) * 0.04)
  (glass_tint * light).with_alpha(inside * 0.1)
}

// A brass sleeve around the origin, which is a cylinder that stands upright.
fn sleeve(at: Vec2, half_size: Vec2, color: Rgb, pixel_size: F32) -> Rgba {
  metal(color, vec2(at.x / half_size.x * 0.85, -0.3)).opaque()
    * cover(distance_to_box(at, half_size, 0.012), pixel_size)
}

// Joins two shapes with a rounded seam, as a glassblower would.
fn fuse(a: F32, b: F32, seam: F32) -> F32 {
  min(a, b) - saturate(1 - abs(a - b) / seam).powi(2) * seam / 4
}

// The flask comes with the post that it turns on, and the funnel that it pours into.
fn Flask.color_at(self, at: Vec2, pixel_size: F32) -> Rgba {
  from_center = at - flask_center
  upright = from_center.rotate(direction(@angle))
  neck = distance_to_box(upright + vec2(0, flask_length / 2), vec2(0.052, flask_length / 2), 0)
  lip = distance_to_box(upright + vec2(0, flask_length), vec2(0.07, 0.012), 0.012)
  body = min(fuse(upright.length() - flask_radius, neck, 0.08), lip)
  glint =
    glow(from_center.length() - 0.195, 0.01) * glow((from_center - vec2(0.1, -0.17)).length(), 0.09)

  flare = 0.05 + smoothstep(-1.38, -1.58, at.y) * 0.17
  funnel = glass(max((abs(at.x) - flare) * 0.75, abs(at.y + 1.44) - 0.055), pixel_size)
  inlet = sleeve(at + vec2(0, chamber_radius + 0.05), vec2(0.065, 0.068), brass * 0.7, pixel_size)
  post = sleeve(from_center - vec2(0, 0.36), vec2(0.016, 0.11), brass * 0.7, pixel_size)
  cradle = sleeve(from_center - vec2(0, 0.255), vec2(0.07, 0.014), brass * 0.7, pixel_size)
  vessels = glass(body, pixel_size) + funnel + (glass_tint * (glint * 0.4)).with_alpha(0)
  over(over(cradle, inlet + post), vessels)
}

fn Pipe.quad(self) -> Quad {
  (least, most) = (vec2(min(chamber_radius, @left), 0), vec2(@right, @elbow.y))
  Quad.rectangle((least + most) / 2, most - least + 0.25, 0)
}

fn Pipe.color_at(self, at: Vec2, pixel_size: F32) -> Rgba {
  outlet = distance_to_line(at, vec2(chamber_radius + 0.05, 0), vec2(@elbow.x, 0))
  drop = distance_to_line(at, vec2(@elbow.x, 0), @elbow)
  run = distance_to_line(at, vec2(@left, @elbow.y), vec2(@right, @elbow.y))
  collar =
    sleeve(vec2(at.y, at.x - chamber_radius - 0.05), vec2(0.065, 0.068), brass * 0.7, pixel_size)
  over(collar, glass(min(outlet, min(drop, run)) - pipe_radius, pixel_size) * 0.6)
}

// Here `at` is measured from the jar's base.
fn Jar.color_at(self, at: Vec2, pixel_size: F32) -> Rgba {
  belly = distance_to_box(at + vec2(0, 0.215), vec2(0.2, 0.215), 0.05)
  body = fuse(belly, distance_to_box(at + vec2(0, 0.46), vec2(0.12, 0.05), 0), 0.05)
  glint = glow(at.x + 0.155, 0.009) * smoothstep(0.17, 0.05, abs(at.y + 0.24))
  band = sleeve(at + vec2(0, 0.5), vec2(0.14, 0.022), @color * 0.7, pixel_size)
  tap = sleeve(at - vec2(0, @pipe_y - @base.y + 0.02), vec2(0.052, 0.072), brass * 0.7, pixel_size)
  light = glass_tint * (glint * 0.25)
    + @color * (smoothstep(0, 0.3, @gleam) * aura(at + vec2(0, 0.23), body, @gleam))
  over(band + tap, glass(body, pixel_size) + light.with_alpha(0))
}

// The rays around a finished jar.
fn aura(from_middle: Vec2, from_glass: F32, seconds: F32) -> F32 {
  rays = noise(from_middle.normalize_or_zero() * 7 + seconds * 0.5).powi(2)
    * smoothstep(0, 0.03, from_glass)
  glow(from_glass, 0.012) * 0.6
    + smoothstep(0.46, 0.1, from_middle.length()).powi(2) * (0.06 + rays * 0.6)
}
