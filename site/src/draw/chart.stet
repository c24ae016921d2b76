// The chart, on which each kind's region is worked out for every pixel from its charge and mass.
import gpu
import graphics { Fragment, RenderPass }
import shading { Quad, Rgb, Rgba, Vec2, abs, exp, fract, mix, rgb, smoothstep, vec2, white }
import ../forecast { Drive, charge_per_mass, firm_grip }
import ../kinds { Kind }
import ../lab { Lab }
import ../layout { Area }
import ../rhythm { Rhythm }
import ./paint { brass, color_of, cover, distance_to_box, glow }

const hatch_spacing: F32 = 0.06

// Overlapping colors would blend to gray, so regions are hatched, each with its own offset.
data Region { charge_over_mass: F32, color: Rgb, hatch_offset: F32, brightness: F32 }

pub fn draw(edit pass: RenderPass, area: Area, lab: Lab, pixel_size: F32) {
  (kinds, rhythm) = (lab.sample.shelf(), lab.rhythm)
  quad = Quad.rectangle(area.center(), area.size(), 0)
  handle = gpu.Buffer.of([
    vec2(area.left, area.top) + area.size() * vec2(rhythm.pace, 1 - rhythm.strength),
  ])
  regions = List.filled_by(kinds.size, i => Region {
    charge_over_mass: charge_per_mass(kinds[i]),
    color: color_of(kinds[i]),
    hatch_offset: F32(i) / F32(kinds.size),
    brightness: brightness_of(kinds[i], lab),
  })

  pass.draw_quads(
    handle,
    :alpha,
    _ => quad,
    (pixel, center) => board(pixel.position_2d(), area, center, pixel_size),
  )
  pass.draw_quads(
    gpu.Buffer.of(regions),
    :add,
    _ => quad,
    (pixel, region) => region.color_at(pixel, pixel_size),
  )
  pass.draw_quads(
    handle,
    :premultiplied,
    center => Quad.square(center, 0.14),
    (pixel, center) => ring((pixel.position_2d() - center).length(), pixel_size),
  )
}

// A kind that's safe in its jar fades, so that the ones still to be sorted stand out.
fn brightness_of(kind: Kind, lab: Lab) -> F32 {
  if lab.is_finished() { return 1 }
  if lab.looks_sorted(kind) { return 0.1 }
  if forecast.holds(kind, lab.rhythm) { 1 } else { 0.5 }
}

// A dark board with a brass edge, and hairlines that cross at the handle.
pub fn board(at: Vec2, area: Area, handle: Vec2, pixel_size: F32) -> Rgba {
  dots = cover(((at * 10).map(fract) - 0.5).length() / 10 - 0.003, pixel_size)
  hairlines = cover(min(abs(at.x - handle.x), abs(at.y - handle.y)) - 0.001, pixel_size)
  edge = cover(-distance_to_box(at - area.center(), area.size() / 2, 0) - 0.006, pixel_size)
  (rgb(0.002, 0.003, 0.009) + rgb(0.03, 0.04, 0.08) * (dots + hairlines * 1.5)).mix(
    brass * 0.3,
    edge,
  ).opaque()
}

fn Region.color_at(self, pixel: Fragment, pixel_size: F32) -> Rgba {
  drive = Drive(Rhythm(pixel.uv.x, 1 - pixel.uv.y), @charge_over_mass)
  margin = drive.margin()
  depth = margin / max(pixel.derivative(_ => margin).length(), 1e-6) * pixel_size

  at = pixel.position_2d()
  from_hatch =
    abs(fract((at.y - at.x) * 0.707 / hatch_spacing + @hatch_offset) - 0.5) * hatch_spacing
  firmness = smoothstep(firm_grip - 0.04, firm_grip + 0.04, drive.grip())
  hatch = cover(from_hatch - 0.003, pixel_size) * mix(0.07, 0.6, firmness)
  wash = mix(0.012, 0.03, firmness) + exp(-max(drive.calm(), 0) * 9) * 0.2
  outline = cover(abs(depth) - 0.003, pixel_size) * mix(0.4, 1, smoothstep(0, 0.2, drive.grip()))
  @color.with_alpha((cover(-depth, pixel_size) * (wash + hatch) + outline) * @brightness)
}

fn ring(distance: F32, pixel_size: F32) -> Rgba {
  mark = cover(min(abs(distance - 0.05) - 0.006, distance - 0.014), pixel_size)
  shade = smoothstep(0.09, 0.04, distance) * 0.7
  (white * (mark * 2 + glow(distance - 0.05, 0.03) * 0.08)).with_alpha(max(mark, shade))
}
