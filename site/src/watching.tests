// Helpers for the tests that open the page, work it and look at it. The places here are written
// out, and not taken from the layout, so that a thing that's drawn in the wrong place fails a test.
import shading { Vec2, vec2, vec3 }
import test_tabs { BrowserTab, TestColor, css, open_blank_tab, role, wait }
import ./kinds { Kind }
import ./samples { Unknown }
import ./stockroom { Stockroom }

// ## Opening the page

// At this size, the trap's radius is 150 pixels.
const window_width = 960
const window_height = 600

// The GPU here is slow, so it only draws when a test looks.
pub fn open_bench(
  has_touch_screen: Bool = false,
  asks_for_less_motion: Bool = false,
) -> BrowserTab {
  tab = open_blank_tab()
  tab.add_gpu()
  if has_touch_screen { tab.add_touch_screen() }
  if asks_for_less_motion { tab.set_reduced_motion(true) }
  tab.resize(window_width, window_height)
  tab.set_frame_rate(10)
  tab.visit("/")
  tab.set_gpu_drawing(false)
  wait(100ms)
  tab
}

// It gives out these unknowns, from the last to the first.
pub data FakeStockroom { unknowns: List<Unknown> }

pub FakeStockroom is Stockroom {
  fn fetch(edit self) -> Unknown { @unknowns.pop() else panic("the stockroom is empty") }
}

// ## Working the bench

// Picks a mixture, or "An unknown", from the menu.
pub fn pick(tab: BrowserTab, title: Str) {
  tab.click("Start a mixture")
  tab.click(role(:menuitemradio, title))
}

pub fn pour_all(tab: BrowserTab, title: Str) {
  pick(tab, title)
  tab.click("Pour")
  wait(8s)
}

// Drags the ring to a point that's measured in pixels from the chart's top left corner.
pub fn drag_to(tab: BrowserTab, x: F64, y: F64) {
  tab.point_at(css(".chart"), 380, 25)
  tab.pointer_down()
  tab.point_at(css(".chart"), x, y)
  tab.pointer_up()
}

// The chart is 414 pixels by 243. Its scales are logarithmic, from 30 to 360 beats a minute and
// from 120 to 1500 volts.
pub fn tune(tab: BrowserTab, beats: F64, volts: F64) {
  (across, up) = ((beats / 30).ln() / F64(12).ln(), (volts / 120).ln() / F64(12.5).ln())
  drag_to(tab, 414 * across, 243 * (1 - up))
}

// Clicks on the chart, at a point that's measured in pixels from the window's top left corner.
pub fn press_chart(tab: BrowserTab, x: F64, y: F64) {
  chart = tab.bounding_box(css(".chart"))
  tab.point_at(css(".chart"), x - chart.x, y - chart.y)
  tab.pointer_down()
  tab.pointer_up()
}

// The point of the window that's in line with a number on each of the chart's axes.
pub fn in_line_with(tab: BrowserTab, beats: Int, volts: Int) -> (F64, F64) {
  below = tab.bounding_box(css(".beat-tick", text: "{beats}"))
  beside = tab.bounding_box(css(".volt-tick", text: "{volts}"))
  (below.x + below.width / 2, beside.y + beside.height / 2)
}

// ## Reading the words

// The beats a minute and the volts, as the chart writes them.
pub fn ring(tab: BrowserTab) -> List<Text> { tab.texts(css(".reading b")) }

// Whether the ring's numbers are within 1% of these.
pub fn is_ring_near(tab: BrowserTab, beats: Int, volts: Int) -> Bool {
  shown = ring(tab).map(text => text.to_float() else panic("not a number"))
  (shown[0] / F64(beats)).is_near(1, 0.01) and (shown[1] / F64(volts)).is_near(1, 0.01)
}

pub fn jars(tab: BrowserTab) -> List<Text> { tab.texts(css(".jar .contents")) }

pub fn accounts(tab: BrowserTab) -> Text { tab.texts(css(".accounts tbody :is(th, td)")).join(" ") }

pub fn mixture_title(tab: BrowserTab) -> Text { tab.texts(css("button.mixture")).join(" ") }

pub fn legend_numbers(tab: BrowserTab) -> List<Int> { numbers_in(tab, ".legend .count") }

pub fn standing_out(tab: BrowserTab) -> List<Int> { numbers_in(tab, ".legend .stray") }

fn numbers_in(tab: BrowserTab, selector: Str) -> List<Int> {
  tab.texts(css(selector)).map(text => text.cut(' ').0.to_int() else panic("not a number"))
}

// The count at each of the spectrum's marks.
pub fn counts(tab: BrowserTab) -> Text { tab.texts(css(".spectrum .mark b")).join(" ") }

pub fn scan_stage(tab: BrowserTab) -> Text { tab.texts(css(".scan-stage")).join(" ") }

// ## Looking at the picture

pub fn look(tab: BrowserTab) {
  tab.set_gpu_drawing(true)
  wait(200ms)
}

pub fn look_after(tab: BrowserTab, time: Duration) {
  tab.set_gpu_drawing(false)
  wait(time)
  look(tab)
}

// `at` is measured in the trap's radius, from its center.
pub fn color_at(tab: BrowserTab, at: Vec2) -> TestColor {
  tab.color_at(css("canvas"), F64(at.x + 1.65) * 150, F64(at.y + 2.05) * 150)
}

// `x` and `y` are pixels from the window's top left corner, so this works in any window.
pub fn drawn_at(tab: BrowserTab, x: F64, y: F64) -> TestColor {
  canvas = tab.bounding_box(css("canvas"))
  tab.color_at(css("canvas"), x - canvas.x, y - canvas.y)
}

// A grid of pixels over a part of the picture.
pub fn pixels(tab: BrowserTab, from: Vec2, to: Vec2, side: Size) -> List<TestColor> {
  List.filled_by(side * side, k => {
    color_at(tab, from + (to - from) * vec2(F32(k % side), F32(k / side)) / F32(side))
  })
}

pub fn is_white(color: TestColor) -> Bool { min(color.r, min(color.g, color.b)) > 210 }

pub fn kind_at(tab: BrowserTab, at: Vec2) -> Kind? { kind_of(color_at(tab, at)) }

// The kind that has this color, if any. Where two colors blend, it's too gray to count.
pub fn kind_of(color: TestColor) -> Kind? {
  TestColor { r, g, b, .. } = color
  (most, least) = (max(r, max(g, b)), min(r, min(g, b)))
  if most - least < 85 { return none }
  Kind.all.max_by(
    kind => hue(r, g, b).dot(hue(kind.color >> 16, (kind.color >> 8) & 255, kind.color & 255))
  )
}

fn hue(red: Int, green: Int, blue: Int) -> shading.Vec3 {
  (vec3(F32(red), F32(green), F32(blue)) - F32(red + green + blue) / 3).normalize_or_zero()
}

// The kinds that are met along a line, each once and in order.
pub fn kinds_along(tab: BrowserTab, from: Vec2, to: Vec2, steps: Int = 30) -> List<Kind> {
  var met = List<Kind>()
  for step in 0..=steps {
    if kind_at(tab, from.mix(to, F32(step) / F32(steps))) is some(kind) and not met.has(kind) {
      met.push(kind)
    }
  }

  met
}

// Fractions of the chart's width and height, from its lower left corner.
pub fn on_chart(pace: F32, strength: F32) -> Vec2 {
  vec2(1.86 + 2.76 * pace, -0.04 - 1.62 * strength)
}

// How far across the picture the middle of each jar is, on a shelf of three and on one of five.
pub const three_jars: [F32; 3] = [2.12, 3.12, 4.12]
pub const five_jars: [F32; 5] = [1.92, 2.52, 3.12, 3.72, 4.32]

// The kind of each colored pixel in the lower half of a jar, where its specks lie.
pub fn kinds_in_jar(tab: BrowserTab, middle: F32) -> List<Kind> {
  pixels(tab, vec2(middle - 0.16, 0.7), vec2(middle + 0.16, 0.9), 12).filter_map(kind_of)
}

// This sees only the first specks to arrive, and gives each kind once.
pub fn kinds_at_bottom_of_jar(tab: BrowserTab, middle: F32) -> List<Kind> {
  kinds_along(tab, vec2(middle - 0.16, 0.89), vec2(middle + 0.16, 0.89))
}
