// Draws one frame of the bench, from back to front.
import browser
import graphics { Frame }
import shading { Rgb, Vec2, black, noise, rgb, tanh, transparent, vec2 }
import ../lab { Lab }
import ../layout { Layout, Sheet }
import ../scenery { Scenery }
import ../trap { ticks_per_beat }
import ./chamber { Chamber }
import ./chart
import ./glassware { Glassware }
import ./paint { glow }
import ./rosette
import ./specks { Specks }
import ./spectrum
import ./wand

pub fn draw(canvas: HTMLCanvasElement, lab: Lab, layout: Layout, sheet: Sheet, is_steady: Bool) {
  var frame = Frame(canvas)
  camera = layout.camera(F32(frame.width) / F32(frame.height))
  pixel_size = camera.size.y / F32(frame.height)
  scenery = Scenery(lab, layout)
  light = frame.render_to_texture(frame.width, frame.height, transparent, (edit pass) => {
    pass.camera = camera
    pass.fill(pixel => wall(pixel.position_2d()))
    match sheet {
      :chart => chart.draw(edit pass, layout.chart, lab, pixel_size)
      :spectrum => spectrum.draw(edit pass, layout.chart, lab, pixel_size)
    }

    Chamber(lab, is_steady, pixel_size).draw(edit pass)
    rosette.draw(edit pass, lab, pixel_size)
    Specks(lab, scenery, is_steady).draw(edit pass, pixel_size)
    if lab.wand is some(tip) {
      beats = if is_steady { 0 } else { F32(lab.trap.ticks % 4096) / F32(ticks_per_beat) }
      wand.draw(edit pass, tip, beats)
    }

    Glassware(lab, scenery).draw(edit pass, pixel_size)
  })

  // Where many halos add up, the light rolls off gently toward white.
  frame.render_to_screen(
    black,
    (edit pass) => pass.fill(pixel => pixel.sample(light, pixel.uv).rgb().map(tanh)),
  )
}

// Its grain keeps the dark gradient from showing bands.
fn wall(at: Vec2) -> Rgb {
  lamplight = glow((at - vec2(0.6, -0.3)).length(), 3.6)
  (rgb(0.003, 0.004, 0.01) + rgb(0.008, 0.011, 0.026) * lamplight) * (0.94 + 0.12 * noise(at * 140))
}
