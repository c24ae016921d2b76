// Colors and shapes that several shaders use.
import shading { Rgb, Rgba, Vec2, Vec3, rgb, saturate, sqrt, srgb, vec3 }
import ../kinds { Kind }

pub const brass = rgb(0.68, 0.4, 0.13)

const gray = rgb(0.42, 0.42, 0.42)
const toward_lamp = vec3(-0.42, -0.62, 0.66)
const kind_colors: List<Rgb> = Kind.all.map(kind => srgb(kind.color))

// A speck that hides its kind is gray.
pub fn color_of(kind: Kind?) -> Rgb {
  if kind is some(shown) { kind_colors[Int(shown)] } else { gray }
}

// How much of a pixel a shape covers, given the distance to its edge, which is negative inside.
pub fn cover(distance: F32, pixel_size: F32) -> F32 { saturate(0.5 - distance / pixel_size) }

// A soft bump, which is 1 where `distance` is 0.
pub fn glow(distance: F32, width: F32) -> F32 { (-(distance / width).powi(2)).exp() }

pub fn distance_to_line(at: Vec2, from: Vec2, to: Vec2) -> F32 {
  span = to - from
  along = saturate((at - from).dot(span) / max(span.length_squared(), 1e-10))
  (at - from - span * along).length()
}

// The distance to a box around the origin, whose corners are rounded.
pub fn distance_to_box(at: Vec2, half_size: Vec2, corner: F32) -> F32 {
  beyond = at.abs() - half_size + corner
  beyond.max(Vec2.zero()).length() + min(max(beyond.x, beyond.y), 0) - corner
}

// Lays one color over another. Both are already multiplied by their alphas.
pub fn over(top: Rgba, bottom: Rgba) -> Rgba { top + bottom * (1 - top.a) }

// Polished metal, whose surface leans by `slope` from facing the viewer.
pub fn metal(color: Rgb, slope: Vec2) -> Rgb {
  facing = saturate(Vec3.of(slope, sqrt(saturate(1 - slope.length_squared()))).dot(toward_lamp))
  color * (0.1 + facing * facing * 0.9 + facing.powi(24) * 1.8)
}
