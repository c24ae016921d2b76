// A rosette of the mixture's colors, which unfurls in the empty trap once every jar is finished.
import gpu
import graphics { RenderPass }
import math { tau }
import shading { Quad, Rgb, Rgba, Vec2, abs, cos, sin, smoothstep, sqrt }
import ../lab { Lab }
import ./paint { color_of, cover, glow }

const petals = 8
const strands = 4

data Braid { radius: F32, width: F32, turn: F32, color: Rgb }

pub fn draw(edit pass: RenderPass, lab: Lab, pixel_size: F32) {
  if not lab.is_finished() { return }
  seconds = lab.resting.last()?.age else return
  kinds = lab.sample.kinds()
  growth = smoothstep(-0.1, 2, seconds)
  spacing = 0.85 * growth / (F32(kinds.size) + 0.5)
  braids = List.filled_by(kinds.size, i => Braid {
    radius: spacing * F32(kinds.size - i),
    width: spacing * 0.46,
    turn: (seconds * (if i % 2 == 0 { 0.8 } else { -0.8 })).floor_mod(tau),
    color: color_of(kinds[i]) * growth,
  })

  pass.draw_quads(
    gpu.Buffer.of(braids),
    :add,
    _ => Quad.square(Vec2.zero(), 0.95),
    (pixel, braid) => braid.color_at(pixel.position_2d(), pixel_size),
  )
}

fn Braid.color_at(self, at: Vec2, pixel_size: F32) -> Rgba {
  var light: F32 = 0
  for strand in 0..strands {
    phase = at.y.atan2(at.x) * F32(petals) + @turn + F32(strand) * tau / F32(strands)
    slope = @width * F32(petals) * sin(phase) / max(at.length(), @radius - @width)
    distance = abs(at.length() - @radius - @width * cos(phase)) / sqrt(1 + slope * slope)
    light += cover(distance - 0.003, pixel_size) * 0.8 + glow(distance, 0.015) * 0.07
  }

  // Where a strand is steep, that distance is too short far from the braid.
  @color.with_alpha(light * smoothstep(@width + 0.03, @width, abs(at.length() - @radius)))
}
