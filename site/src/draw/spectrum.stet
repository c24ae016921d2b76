// The spectrum, which takes the chart's place. It has none of the kinds' colors.
import gpu
import graphics { RenderPass }
import shading { Quad, Rgba, Vec2, abs, mix, rgb, saturate, smoothstep, vec2 }
import ../lab { Lab }
import ../layout { Area }
import ../peaks
import ../scan
import ./chart { board }
import ./paint { cover, distance_to_line, glow }

const strips = 240
const trace_color = rgb(0.8, 0.8, 0.8)

// The peaks stay in this much of the board's height, below the words and the counts.
const headroom: F32 = 0.62

// The piece of the peaks' outline that's over one strip, which stands on `floor`.
data Strip { from: Vec2, to: Vec2, floor: F32 }

// An upright line: a faint one at each mark, and a bright one where a sweep has got to.
data Rule { x: F32, brightness: F32 }

pub fn draw(edit pass: RenderPass, area: Area, lab: Lab, pixel_size: F32) {
  (floor, height) = (area.top + area.height - 0.03, area.height * headroom)
  heights = peaks.outline(lab.readings(), strips)
  points = List.filled_by(
    strips + 1,
    i => vec2(area.left + area.width * F32(i) / F32(strips), floor - height * heights[i]),
  )

  var rules = List<Rule>()
  for mark in scan.marks { rules.push(Rule(area, F32(mark), 0.06)) }
  if lab.is_sweeping() {
    rules.push(Rule(area, scan.reading_at(lab.felt_rhythm), 0.5))
  }

  // The board's hairlines are for the ring, so they're put along its edges.
  pass.draw_quads(
    gpu.Buffer.of([vec2(area.left, area.top)]),
    :alpha,
    _ => Quad.rectangle(area.center(), area.size(), 0),
    (pixel, corner) => board(pixel.position_2d(), area, corner, pixel_size),
  )
  pass.draw_quads(
    gpu.Buffer.of(rules),
    :add,
    rule => Quad.rectangle(vec2(rule.x, floor - height / 2), vec2(0.06, height + 0.06), 0),
    (pixel, rule) => rule.color_at(pixel.position_2d(), pixel_size),
  )

  // The outline stops short of the frame. Keeping the brighter color hides the strips' joints.
  pieces = List.filled_by(strips, i => Strip { from: points[i], to: points[i + 1], floor })
  pass.draw_quads(
    gpu.Buffer.of(pieces[2..strips - 2]),
    :max,
    strip => strip.quad(pixel_size),
    (pixel, strip) => strip.color_at(pixel.position_2d(), pixel_size),
  )
}

fn Rule.new(area: Area, reading: F32, brightness: F32) -> Rule {
  Rule { x: area.left + area.width * peaks.position(reading), brightness }
}

fn Rule.color_at(self, at: Vec2, pixel_size: F32) -> Rgba {
  light = cover(abs(at.x - @x) - 0.002, pixel_size) + glow(at.x - @x, 0.012) * 0.15
  trace_color.with_alpha(light * @brightness)
}

fn Strip.quad(self, pixel_size: F32) -> Quad {
  (least, most) = (@from.min(@to), vec2(@to.x, @floor))
  Quad.rectangle((least + most) / 2, most - least + (0.005 + pixel_size) * 2, 0)
}

fn Strip.color_at(self, at: Vec2, pixel_size: F32) -> Rgba {
  line = cover(distance_to_line(at, @from, @to) - 0.004, pixel_size)
  top = mix(@from.y, @to.y, saturate((at.x - @from.x) / (@to.x - @from.x)))
  is_over = @from.x - 0.001 <= at.x <= @to.x + 0.001
  wash: F32 = if is_over and top <= at.y <= @floor { 0.2 } else { 0 }
  trace_color.opaque() * max(line, wash)
}
