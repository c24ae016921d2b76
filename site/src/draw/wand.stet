// The tip of the charged wand, with sparks crawling around it.
import gpu
import graphics { RenderPass }
import shading { Quad, Rgba, Vec2, abs, noise, rgb, smoothstep, vec2 }
import ./paint { glow }

const reach: F32 = 0.22

// The sparks change their shapes as `beats` grows.
pub fn draw(edit pass: RenderPass, tip: Vec2, beats: F32) {
  pass.draw_quads(
    gpu.Buffer.of([tip]),
    :add,
    at => Quad.square(at, reach),
    (pixel, at) => corona(pixel.position_2d() - at, beats),
  )
}

fn corona(at: Vec2, beats: F32) -> Rgba {
  distance = at.length()
  wobble = noise(at * 25 + beats) * 0.6
  filaments = glow(abs(noise(at.normalize_or_zero() * 2.2 + vec2(beats, wobble)) - 0.5), 0.035)
  light = glow(distance, 0.028) * 6 + smoothstep(reach, 0, distance).powi(3) * (0.15 + filaments)
  (rgb(0.6, 0.75, 1) * light).opaque()
}
