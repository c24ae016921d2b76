// Colors and shapes that several shaders use.
import shading { Rgb, Vec2, rgb, saturate, srgb }
import ../kinds { Kind }

pub const brass = rgb(0.68, 0.4, 0.13)

const kind_colors: List<Rgb> = Kind.all.map(kind => srgb(kind.color))

pub fn color_of(kind: Kind) -> Rgb { kind_colors[Int(kind)] }

// How much of a pixel a shape covers, given the distance to its edge, which is negative inside.
pub fn cover(distance: F32, pixel_size: F32) -> F32 { saturate(0.5 - distance / pixel_size) }

// A soft bump, which is 1 where `distance` is 0.
pub fn glow(distance: F32, width: F32) -> F32 { (-(distance / width).powi(2)).exp() }

pub fn distance_to_line(at: Vec2, from: Vec2, to: Vec2) -> F32 {
  span = to - from
  along = saturate((at - from).dot(span) / max(span.length_squared(), 1e-10))
  (at - from - span * along).length()
}
