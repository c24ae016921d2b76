import shading { Vec2, direction, vec2, vec3 }
import test_tabs { BrowserTab, TestColor, css, open_blank_tab, open_tab, wait }
import ./kinds { Kind }

with test_tabs

// At this size, the trap's radius is 150 pixels.
const window_width = 960
const window_height = 600

// The GPU here is slow, so it only draws when a test looks.
fn open_bench() -> BrowserTab {
  tab = open_blank_tab()
  tab.add_gpu()
  tab.resize(window_width, window_height)
  tab.set_frame_rate(10)
  tab.visit("/")
  tab.set_gpu_drawing(false)
  wait(100ms)
  tab
}

fn look(tab: BrowserTab) {
  tab.set_gpu_drawing(true)
  wait(200ms)
}

fn look_after(tab: BrowserTab, time: Duration) {
  tab.set_gpu_drawing(false)
  wait(time)
  look(tab)
}

fn color_at(tab: BrowserTab, at: Vec2) -> TestColor {
  tab.color_at(css("canvas"), F64(at.x + 1.65) * 150, F64(at.y + 2.05) * 150)
}

// The kind that a place has the color of, if any. Where two colors blend, it's too gray to count.
fn kind_at(tab: BrowserTab, at: Vec2) -> Kind? {
  TestColor { r, g, b, .. } = color_at(tab, at)
  (most, least) = (max(r, max(g, b)), min(r, min(g, b)))
  if most - least < 85 { return none }
  Kind.all.max_by(
    kind => hue(r, g, b).dot(hue(kind.color >> 16, (kind.color >> 8) & 255, kind.color & 255))
  )
}

fn hue(red: Int, green: Int, blue: Int) -> shading.Vec3 {
  (vec3(F32(red), F32(green), F32(blue)) - F32(red + green + blue) / 3).normalize_or_zero()
}

// The kinds that are met along a line, each once and in order.
fn kinds_along(tab: BrowserTab, from: Vec2, to: Vec2, steps: Int = 30) -> List<Kind> {
  var met = List<Kind>()
  for step in 0..=steps {
    if kind_at(tab, from.mix(to, F32(step) / F32(steps))) is some(kind) and not met.has(kind) {
      met.push(kind)
    }
  }

  met
}

test "the first mixture pours itself, and settles in shells between four poles" {
  set_time_limit(120s)
  tab = open_bench()
  look_after(tab, 6s)
  expect kinds_along(tab, vec2(0, 0), vec2(-0.75, 0)) == [:ruby, :jade, :orchid]
  expect kinds_along(tab, vec2(-0.85, 0), vec2(-1.2, 0)) == []

  // Poles that face each other have the same charge, and so the same color on their signs.
  signs = [0.785, 2.356, 3.927, 5.498].map(angle => color_at(tab, direction(F32(angle)) * 1.175))
  expect signs.all(sign => sign.r + sign.g + sign.b > 300)
  warmths = signs.map(sign => sign.r - sign.b)
  expect (warmths[0] - warmths[2]).abs() < 8 and (warmths[1] - warmths[3]).abs() < 8
  expect (warmths[0] - warmths[1]).abs() > 15
}

test "a browser with no GPU is told so" {
  expect open_tab("/").is_visible("This page needs a browser that has WebGPU.")
}

test "the flask empties in a stream through the funnel" {
  set_time_limit(120s)
  tab = open_bench()
  look(tab)
  (heap_left, heap_right) = (vec2(0.35, -1.56), vec2(0.65, -1.56))
  expect kinds_along(tab, heap_left, heap_right).size == 3
  expect kinds_along(tab, vec2(0, -1.5), vec2(0, -1.1)).size >= 2
  look_after(tab, 4s)
  expect kinds_along(tab, heap_left, heap_right) == []
  expect kinds_along(tab, vec2(0, -1.25), vec2(0, -0.9)) == []
}

// Fractions of the chart's width and height, from its lower left corner.
fn on_chart(pace: F32, strength: F32) -> Vec2 { vec2(1.86 + 2.76 * pace, -0.04 - 1.62 * strength) }

fn drag_to(tab: BrowserTab, pace: F64, strength: F64) {
  tab.point_at(css(".chart"), 380, 25)
  tab.pointer_down()
  tab.point_at(css(".chart"), 414 * pace, 243 * (1 - strength))
  tab.pointer_up()
}

fn is_white(color: TestColor) -> Bool { min(color.r, min(color.g, color.b)) > 210 }

test "a drag on the chart sets the rhythm, and the kinds that it doesn't hold land on the poles" {
  set_time_limit(120s)
  tab = open_bench()
  expect tab.texts(css(".legend li")) == ["Orchid held", "Jade held", "Ruby held"]
  drag_to(tab, 0.5, 1.0 / 3.0)

  // With the button up, the pointer changes nothing.
  tab.point_at(css(".chart"), 10, 10)
  expect tab.texts(css(".reading b")) == ["104", "278"]
  expect tab.texts(css(".legend li")) == ["Orchid drifts out", "Jade held", "Ruby swings out"]

  look_after(tab, 8s)
  expect is_white(color_at(tab, on_chart(0.5, 0.333)))
  expect kinds_along(tab, on_chart(0.05, 0.1), on_chart(0.6, 0.1), steps: 120)
    == [:orchid, :jade, :ruby]
  expect kinds_along(tab, vec2(-0.4, -0.1), vec2(0.4, 0.1)) == [:jade]
  crust = kinds_along(tab, vec2(0.62, 0.84), vec2(0.84, 0.62))
    + kinds_along(tab, vec2(-0.62, 0.84), vec2(-0.84, 0.62))
  expect crust.has(:ruby) and crust.has(:orchid)
}

test "the arrow keys move the rhythm too" {
  set_time_limit(120s)
  tab = open_bench()
  expect tab.texts(css(".reading b")) == ["290", "1150"]
  tab.press_in(css(".chart"), "left")
  tab.press_in(css(".chart"), "up")
  expect tab.texts(css(".reading b")) == ["283", "1179"]
}

fn accounts(tab: BrowserTab) -> Text { tab.texts(css(".accounts tbody :is(th, td)")).join(" ") }

// The kinds that lie at the bottom of one of three jars.
fn kinds_in_jar(tab: BrowserTab, position: F32) -> List<Kind> {
  kinds_along(tab, vec2(1.96 + position, 0.89), vec2(2.28 + position, 0.89))
}

test "a kind that's alone in the trap goes down the pipe into its jar" {
  set_time_limit(120s)
  tab = open_bench()
  wait(3s)
  expect accounts(tab) == "Mass 9,480 0 0 9,480 Charge 280 0 0 280"
  expect tab.is_disabled("Shake the poles") and tab.is_disabled("Pour")
  drag_to(tab, 0.5, 1.0 / 3.0)
  wait(6s)
  tab.click("Fill the Jade jar")
  expect accounts(tab) == "Mass 0 7,320 2,160 9,480 Charge 0 190 90 280"
  expect tab.texts(css(".jar .contents")) == ["empty", "90/90 100% pure", "empty"]

  look_after(tab, 1s)
  expect kinds_along(tab, vec2(2.3, 0.3), vec2(2.9, 0.3)) == [:jade]
  look_after(tab, 3s)
  expect kinds_in_jar(tab, 0) == [] and kinds_in_jar(tab, 1) == [:jade]

  // A finished jar's glass glows, above its specks too.
  expect kind_at(tab, vec2(3.32, 0.62)) == :jade

  tab.click("Shake the poles")
  expect accounts(tab) == "Mass 7,320 0 2,160 9,480 Charge 190 0 90 280"
}

test "a jar of the whole mixture shows its purity, and can be tipped back" {
  set_time_limit(120s)
  tab = open_bench()
  expect tab.is_disabled("Fill the Ruby jar")
  expect tab.texts(css(".jar small"))
    == ["mass 96 charge +2", "mass 24 charge +1", "mass 12 charge +1"]
  wait(3s)
  tab.click("Fill the Ruby jar")
  expect tab.texts(css(".jar .contents")) == ["empty", "empty", "50/50 23% pure"]
  look_after(tab, 5s)
  expect kinds_in_jar(tab, 2).has(:orchid) and kind_at(tab, vec2(4.32, 0.62)) is none
  tab.click("Tip the Ruby jar back")
  expect accounts(tab) == "Mass 9,480 0 0 9,480 Charge 280 0 0 280"
}

test "another mixture waits in the flask, and can be poured a little at a time" {
  set_time_limit(120s)
  tab = open_bench()
  tab.click("Start a mixture")
  tab.click("The same weight")
  expect tab.texts(css(".jar .kind-name")) == ["Cobalt", "Amber"]
  expect accounts(tab) == "Mass 0 0 0 0 Charge 0 0 0 0"
  expect tab.is_visible("Pour in the mixture. Each kind belongs in its own jar.")

  tab.click("Pour")
  wait(1s)
  tab.click("Stop pouring")
  part = accounts(tab)
  wait(1s)
  expect accounts(tab) == part and not part.starts_with("Mass 0") and not tab.is_disabled("Pour")
}

test "the demonstrator moves the ring until the student takes over" {
  set_time_limit(120s)
  tab = open_bench()
  tab.click("Show me")
  wait(4s)
  expect tab.texts(css(".reading b")) != ["290", "1150"]
  drag_to(tab, 0.5, 1.0 / 3.0)
  wait(1s)
  expect tab.texts(css(".reading b")) == ["104", "278"]
  expect tab.attribute("Show me", "aria-pressed") == "false"
}

test "slow motion draws out a pour that would be over in two seconds" {
  set_time_limit(120s)
  tab = open_bench()
  tab.click("Slow")
  wait(2s)
  expect tab.is_visible("Stop pouring")
  tab.click("Slow")
  wait(2s)
  expect not tab.is_visible("Stop pouring")
}

test "in the steady view the shells show, and the poles don't flash" {
  set_time_limit(120s)
  tab = open_bench()
  tab.click("Steady")
  look_after(tab, 5s)
  expect kinds_along(tab, vec2(0, 0), vec2(-0.75, 0)) == [:ruby, :jade, :orchid]
  beside_pole = color_at(tab, vec2(0.68, 0.68))
  wait(100ms)
  expect color_at(tab, vec2(0.68, 0.68)) == beside_pole
}

test "pressing on the trap holds the wand there, which clears the specks from around it" {
  set_time_limit(120s)
  tab = open_bench()
  wait(3s)
  tab.point_at(css(".trap-window"), 192 - 0.55 * 150, 192)
  tab.pointer_down()
  look_after(tab, 2s)
  expect is_white(color_at(tab, vec2(-0.55, 0)))
  expect not kinds_along(tab, vec2(-0.42, 0), vec2(-0.7, 0.1)).has(:orchid)
  tab.pointer_up()
  look(tab)
  expect not is_white(color_at(tab, vec2(-0.55, 0)))
}

test "the keys work the bench, and the help lists them" {
  set_time_limit(120s)
  tab = open_bench()
  tab.press("p")
  wait(1s)
  tab.press("1")
  expect tab.texts(css(".jar .contents")).map(text => text == "empty") == [false, true, true]

  tab.click("Help")
  expect tab.has_text(css("dialog"), "Fill the Orchid jar")
  tab.click("Back to the bench")
  expect tab.count(css("dialog")) == 0
}

test "the bench runs on with the sound turned on" {
  set_time_limit(120s)
  tab = open_bench()
  tab.click("Sound")
  drag_to(tab, 0.2, 0.9)
  wait(4s)
  expect tab.attribute("Sound", "aria-pressed") == "true"
  expect accounts(tab) == "Mass 0 9,480 0 9,480 Charge 0 280 0 280"
}

test "on a phone the bench stands in a column, and its picture still lines up with its controls" {
  set_time_limit(120s)
  tab = open_bench()
  tab.resize(390, 800)
  wait(100ms)
  tab.point_at(css(".chart"), 60, 100)
  tab.pointer_down()
  look(tab)
  chart = tab.bounding_box(css(".chart"))
  expect chart.width > 280 and not tab.overflows_horizontally(css("html"))
  top = tab.bounding_box(css("canvas")).y
  expect is_white(tab.color_at(css("canvas"), chart.x + 60, chart.y + 100 - top))
}

test "a whole mixture is sorted by hand, which earns a rosette and the next mixture" {
  set_time_limit(240s)
  tab = open_bench()
  tab.click("Start a mixture")
  tab.click("The same weight")
  drag_to(tab, 0.59, 0.6)
  tab.click("Pour")
  wait(8s)
  expect tab.is_visible("Only Cobalt is left dancing. Fill its jar.")
  tab.click("Fill the Cobalt jar")
  drag_to(tab, 0.73, 0.6)
  tab.click("Shake the poles")
  look_after(tab, 2s)
  expect kinds_along(tab, on_chart(0.05, 0.1), on_chart(0.6, 0.1), steps: 120) == [:amber]

  tab.click("Fill the Amber jar")
  expect not tab.is_visible("Next mixture")
  look_after(tab, 5s)
  expect tab.texts(css(".jar .contents")) == ["140/140 100% pure", "70/70 100% pure"]
  expect kinds_along(tab, vec2(0.1, 0), vec2(0.9, 0), steps: 120) == [:amber, :cobalt]
  tab.click("Next mixture")
  expect tab.texts(css(".jar .kind-name")) == ["Cobalt", "Jade", "Amber"]
}
