// Helpers for the tests that open the page and look at it. The places here are written out, and not
// taken from the layout, so that a thing that's drawn in the wrong place fails a test.
import shading { Vec2, vec2, vec3 }
import test_tabs { BrowserTab, TestColor, css, open_blank_tab, wait }
import ./kinds { Kind }

// At this size, the trap's radius is 150 pixels.
const window_width = 960
const window_height = 600

// The GPU here is slow, so it only draws when a test looks.
pub fn open_bench(has_touch_screen: Bool = false) -> BrowserTab {
  tab = open_blank_tab()
  tab.add_gpu()
  if has_touch_screen { tab.add_touch_screen() }
  tab.resize(window_width, window_height)
  tab.set_frame_rate(10)
  tab.visit("/")
  tab.set_gpu_drawing(false)
  wait(100ms)
  tab
}

pub fn look(tab: BrowserTab) {
  tab.set_gpu_drawing(true)
  wait(200ms)
}

pub fn look_after(tab: BrowserTab, time: Duration) {
  tab.set_gpu_drawing(false)
  wait(time)
  look(tab)
}

pub fn color_at(tab: BrowserTab, at: Vec2) -> TestColor {
  tab.color_at(css("canvas"), F64(at.x + 1.65) * 150, F64(at.y + 2.05) * 150)
}

pub fn kind_at(tab: BrowserTab, at: Vec2) -> Kind? { kind_of(color_at(tab, at)) }

// The kind that has this color, if any. Where two colors blend, it's too gray to count.
pub fn kind_of(color: TestColor) -> Kind? {
  TestColor { r, g, b, .. } = color
  (most, least) = (max(r, max(g, b)), min(r, min(g, b)))
  if most - least < 85 { return none }
  Kind.all.max_by(
    kind => hue(r, g, b).dot(hue(kind.color >> 16, (kind.color >> 8) & 255, kind.color & 255))
  )
}

fn hue(red: Int, green: Int, blue: Int) -> shading.Vec3 {
  (vec3(F32(red), F32(green), F32(blue)) - F32(red + green + blue) / 3).normalize_or_zero()
}

// The kinds that are met along a line, each once and in order.
pub fn kinds_along(tab: BrowserTab, from: Vec2, to: Vec2, steps: Int = 30) -> List<Kind> {
  var met = List<Kind>()
  for step in 0..=steps {
    if kind_at(tab, from.mix(to, F32(step) / F32(steps))) is some(kind) and not met.has(kind) {
      met.push(kind)
    }
  }

  met
}

// Fractions of the chart's width and height, from its lower left corner.
pub fn on_chart(pace: F32, strength: F32) -> Vec2 {
  vec2(1.86 + 2.76 * pace, -0.04 - 1.62 * strength)
}

pub fn drag_to(tab: BrowserTab, pace: F64, strength: F64) {
  tab.point_at(css(".chart"), 380, 25)
  tab.pointer_down()
  tab.point_at(css(".chart"), 414 * pace, 243 * (1 - strength))
  tab.pointer_up()
}

pub fn is_white(color: TestColor) -> Bool { min(color.r, min(color.g, color.b)) > 210 }

pub fn accounts(tab: BrowserTab) -> Text { tab.texts(css(".accounts tbody :is(th, td)")).join(" ") }

pub fn counts(tab: BrowserTab) -> Text { tab.texts(css(".spectrum .mark b")).join(" ") }

pub fn scan_stage(tab: BrowserTab) -> Text { tab.texts(css(".scan-stage")).join(" ") }

// The kinds that lie at the bottom of one of three jars.
pub fn kinds_in_jar(tab: BrowserTab, position: F32) -> List<Kind> {
  kinds_along(tab, vec2(1.96 + position, 0.89), vec2(2.28 + position, 0.89))
}
