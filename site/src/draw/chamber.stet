// The trap itself: a round window on four poles, and the field between them.
import gpu
import graphics { RenderPass }
import math { tau }
import shading {
  Quad, Rgb, Rgba, Vec2, abs, black, cos, direction, exp, fract, mix, noise, rgb, round, sign,
  smoothstep, vec2,
}
import ../lab { Lab }
import ../poles { chamber_radius }
import ../trap { ticks_per_beat }
import ./paint { brass, color_of, cover, distance_to_line, glow, metal }

const frame_width: F32 = 0.1

// This leaves room for the chamber's shadow.
const reach: F32 = chamber_radius + frame_width + 0.2

const positive = rgb(1, 0.36, 0.12)
const negative = rgb(0.12, 0.5, 1.25)

// `swing` is the polarity as it's shown, and `cloud_light` is what the specks shed on the poles.
pub type Chamber { swing: F32, brightness: F32, cloud_light: Rgb, pixel_size: F32 }

pub fn Chamber.new(lab: Lab, is_steady: Bool, pixel_size: F32) -> Chamber {
  beats = (F32(lab.trap.ticks % ticks_per_beat) + lab.tick_debt - 1) / F32(ticks_per_beat)

  // Fast flashing is hard on the eyes, so the colors alternate less as the beat quickens.
  contrast = mix(1, 0.4, smoothstep(90, 180, lab.felt_rhythm.beats_a_minute()))
  var cloud_light = black
  for speck in lab.trap.specks { cloud_light += color_of(lab.guise(speck.kind)) / 200 }
  Chamber {
    swing: if is_steady { 0 } else { trap.polarity(beats) * contrast },
    brightness: 0.7 + lab.felt_rhythm.strength * 0.6,
    cloud_light,
    pixel_size,
  }
}

pub fn Chamber.draw(self, edit pass: RenderPass) {
  pass.draw_quads(
    gpu.Buffer.of([self]),
    :alpha,
    _ => Quad.square(Vec2.zero(), reach),
    (pixel, chamber) => chamber.color_at(pixel.position_2d()),
  )
}

fn Chamber.color_at(self, at: Vec2) -> Rgba {
  from_pole = (at - poles.nearest_center(at)).length() - poles.radius
  from_wall = at.length() - chamber_radius
  inside = @field(at, from_pole).mix(@pole(at, from_pole), cover(from_pole, @pixel_size))
  shaded = inside * mix(1, 0.35, smoothstep(-0.07, 0, from_wall))
  body = cover(from_wall - frame_width, @pixel_size)
  shadow = 0.6 * smoothstep(reach - 0.05, chamber_radius, (at - vec2(0.02, 0.04)).length())
  (shaded.mix(@frame(at), cover(-from_wall, @pixel_size)) * body).with_alpha(max(body, shadow))
}

fn charge_color(charge: F32) -> Rgb {
  rgb(0.3, 0.33, 0.62).mix(if charge > 0 { positive } else { negative }, abs(charge))
}

// The lines of equal voltage are hyperbolas. So are the lines of force that cross them, along which
// dashes slide the way that the specks do.
fn Chamber.field(self, at: Vec2, from_pole: F32) -> Rgb {
  voltage = 2 * at.x * at.y
  slope = 2 * at.length() + 0.001
  levels = cover(abs(fract(voltage * 5) - 0.5) / (5 * slope) - 0.001, @pixel_size)
  lines =
    cover(abs(fract((at.x * at.x - at.y * at.y) * 7) - 0.5) / (7 * slope) - 0.002, @pixel_size)
  dashes = smoothstep(0.2, 1, cos((voltage * 5 - @swing * at.length_squared()) * tau))
  pattern = (levels * 0.03 + lines * (0.015 + dashes * 0.07)) * smoothstep(0.3, 1.1, at.length())
  haze = voltage * voltage * 0.035 + exp(-max(from_pole, 0) * 16) * 0.1
  rgb(0.002, 0.003, 0.009)
    + charge_color(@swing * (voltage * 4).tanh()) * ((pattern + haze) * @brightness)
}

fn Chamber.pole(self, at: Vec2, from_pole: F32) -> Rgb {
  center = poles.nearest_center(at)
  charge = @swing * sign(center.x * center.y)
  outward = (at - center).normalize_or_zero()
  bevel = smoothstep(-0.16, 0, from_pole)
  turned = 0.9 + 0.2 * noise(vec2(from_pole * 170, 0))
  steel = metal(rgb(0.085, 0.1, 0.15), outward * bevel * 0.85) * turned
  edge_light = charge_color(charge) * (glow(from_pole, 0.011) * 0.7 * @brightness)
  mark = @sign_mark(at - center.normalize_or_zero() * 1.175, charge)
  (steel + edge_light + @cloud_light * (bevel.powi(4) * 0.07)).mix(charge_color(charge) * 0.8, mark)
}

// A plus or a minus, which fades as the charge passes through zero.
fn Chamber.sign_mark(self, at: Vec2, charge: F32) -> F32 {
  upright = vec2(0, if charge > 0 { 0.035 } else { 0 })
  across = distance_to_line(at, vec2(-0.035, 0), vec2(0.035, 0))
  cover(min(across, distance_to_line(at, upright * -1, upright)) - 0.007, @pixel_size)
    * smoothstep(0, 0.15, abs(charge))
}

// A brass ring, with sixteen rivets.
fn Chamber.frame(self, at: Vec2) -> Rgb {
  middle = chamber_radius + frame_width / 2
  across = ((at.length() - middle) / (frame_width / 2)).clamp(-1, 1)
  sheen = 0.5 + 0.22 * cos(2 * at.y.atan2(at.x) - 2) + 0.1 * noise(vec2(across * 9, 0))
  ring = metal(brass * sheen, at.normalize_or_zero() * across.powi(3) * 0.95)
  rivet = direction((round(at.y.atan2(at.x) * 16 / tau + 0.5) - 0.5) * tau / 16) * middle
  from_rivet = (at - rivet).length() - 0.017
  (ring * mix(0.4, 1, smoothstep(0, 0.009, from_rivet))).mix(
    metal(brass, (at - rivet) * 45),
    cover(from_rivet, @pixel_size),
  )
}
