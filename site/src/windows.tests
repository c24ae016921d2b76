// These tests open the bench in windows of many shapes.
import test_tabs { BoundingBox, BrowserTab, css, role, wait }
import ./kinds { Kind }
import ./mixtures { Mixture }
import ./stockroom { Stockroom }
import ./watching {
  FakeStockroom, accounts, counts, drawn_at, in_line_with, is_ring_near, is_white, jars, kind_of,
  legend_numbers, look, open_bench, pick, pour_all, ring, scan_stage, standing_out, tune,
}

with test_tabs

test "a finger can pick Fill on a phone that's held sideways" {
  set_time_limit(240s)
  tab = open_bench()
  tab.resize(800, 360)
  wait(100ms)
  (fill, tip) = (tab.bounding_box("Fill the Jade jar"), tab.bounding_box("Tip the Jade jar back"))
  expect min(fill.width, fill.height) >= 24 and min(tip.width, tip.height) >= 24
  expect tip.x - (fill.x + fill.width) >= 8
}

test "each icon fits in its button, however the window is shaped" {
  set_time_limit(240s)
  tab = open_bench()
  for (width, height) in [(800, 360), (320, 560), (1920, 1080)] {
    tab.resize(width, height)
    wait(100ms)
    icons = tab.bounding_boxes(css("button.icon svg"))
    for i, button in tab.bounding_boxes(css("button.icon:has(svg)")) {
      expect 0.4 < icons[i].width / button.width < 0.7
    }
  }
}

// ## Room for everything

// These include the sizes of common phones held sideways, and both sides of each size at which the
// bench is rearranged.
const widths = [568, 640, 800, 844, 899, 900, 959, 960, 1280, 1920]
const heights = [320, 360, 390, 400, 599, 600, 800, 1200, 2000]

const on_spectrum = ".spectrum > :not(.mark), .mark > *"
const around_chart = "h1, .trap-window, .placed button, .advice, .jar p, .accounts :is(th, td)"

fn turn(tab: BrowserTab, width: Int, height: Int) {
  tab.set_gpu_drawing(false)
  tab.resize(width, height)
  wait(100ms)
}

// Boxes that only touch can seem to overlap by a rounding error.
fn inset(box: BoundingBox) -> BoundingBox {
  BoundingBox { x: box.x + 0.1, y: box.y + 0.1, width: box.width - 0.2, height: box.height - 0.2 }
}

fn is_inside(box: BoundingBox, outer: BoundingBox) -> Bool {
  outer.x <= box.x <= outer.x + outer.width - box.width
    and outer.y <= box.y <= outer.y + outer.height - box.height
}

fn check_apart(tab: BrowserTab, selector: Str) {
  page = tab.bounding_box(css("canvas"))
  boxes = tab.bounding_boxes(css(selector)).map(inset)
  for i, box in boxes {
    expect is_inside(box, page)
    expect boxes[..i].filter(other => other.overlaps(box)) == []
  }
}

// How much of the page's height these take, from the top of the highest to the bottom of the
// lowest.
fn span_of(tab: BrowserTab, selector: Str) -> F64 {
  boxes = tab.bounding_boxes(css(selector))
  edges = boxes.flat_map(box => [box.y, box.y + box.height]).sorted_by(y => y)
  edges[edges.size - 1] - edges[0]
}

fn check_buttons(tab: BrowserTab) {
  expect tab.bounding_boxes(css("button")).filter(box => min(box.width, box.height) < 24) == []
}

const in_legend = ".legend .forecast, .legend .count"

// The words and the numbers are on the chart and clear of each other, with the numbers in a column.
fn check_legend(tab: BrowserTab) {
  check_apart(tab, ".chart > *, {in_legend}")
  expect not tab.overflows_horizontally(css(".legend .kind-name, {in_legend}"))
  (chart, column) = (tab.bounding_box(css(".chart")), tab.bounding_boxes(css(".legend .count")))
  expect is_inside(tab.bounding_box(css(".legend")), chart)
  expect column.all(box => box.x == column[0].x and box.width == column[0].width)
}

test "in any window of at least 568 by 320, five jars and all the rest have room" {
  set_time_limit(600s)
  tab = open_bench(has_touch_screen: each(true, false))

  // This gives a jar its figures, and brings out the longest advice and the longest fate.
  pick(tab, "The whole rainbow")
  tab.click("Pour")
  wait(1s)
  tab.click("Stop pouring")
  wait(1s)
  tab.click("Fill the Cobalt jar")
  tab.click("Slow")
  tab.click("Pour")
  tune(tab, 360, 574)
  expect tab.has_text(css(".advice"), "go wider") and tab.has_text(css(".legend"), "loosely held")

  // Frames are slow in a large window, and nothing here needs them.
  tab.set_frame_rate(1)
  for width in widths {
    for height in heights {
      turn(tab, width, height)
      check_buttons(tab)
      check_apart(tab, "{around_chart}, .chart")
      check_apart(tab, "{around_chart}, .chart > *, .legend")
      expect not tab.overflows_horizontally(css("html, .legend, {around_chart}"))
      check_legend(tab)

      // The picture is as large as the canvas allows, so the labels only line up if their stage is.
      (stage, canvas) = (tab.bounding_box(css(".stage")), tab.bounding_box(css("canvas")))
      expect min(canvas.width - stage.width, canvas.height - stage.height).abs() < 0.5

      if width > height { expect span_of(tab, ".trap-window, .chart") <= F64(height) }
    }
  }
}

fn check_spectrum(tab: BrowserTab) {
  check_buttons(tab)
  check_apart(tab, "{around_chart}, .spectrum")
  check_apart(tab, "{around_chart}, {on_spectrum}")
  expect not tab.overflows_horizontally(css("html, {around_chart}"))
}

test "in any window of at least 568 by 320, the spectrum has room too" {
  set_time_limit(600s)
  tab = open_bench()
  pick(tab, "A pinch of amber")
  tab.click("Pour")
  wait(7s)
  tab.click("Scan")

  // These are the widest counts that stand side by side.
  wait(50s)
  expect counts(tab) == "0 7 100 150 0"
  tab.set_frame_rate(1)
  for width in widths {
    for height in heights {
      turn(tab, width, height)
      check_spectrum(tab)
      if width > height {
        expect span_of(tab, ".trap-window, {on_spectrum}") <= F64(height)
      }
    }
  }
}

test "in any window of at least 568 by 320, a scan has room to say that hundreds fell" {
  set_time_limit(600s)
  tab = open_bench()
  pour_all(tab, "The whole rainbow")
  tune(tab, 40, 1400)
  wait(400ms)
  aloft = legend_numbers(tab).sum()
  tab.click("Scan")
  wait(5s)
  expect aloft >= 100 and scan_stage(tab) == "finished, but {aloft} fell before the sweep"
  tab.set_frame_rate(1)
  for width in widths {
    for height in heights {
      turn(tab, width, height)
      check_apart(tab, on_spectrum)
      expect is_inside(tab.bounding_box(css(".scan-stage")), tab.bounding_box(css(".spectrum")))
    }
  }

  check_tight_windows(tab)
}

// These are the smallest window that's promised, an upright phone's and a laptop's, and then the
// most cramped of each layout.
const tight_windows = [
  (568, 320), (390, 800), (1280, 800), (960, 600), (959, 599), (1920, 320), (568, 600),
]

fn check_tight_windows(tab: BrowserTab) {
  for (width, height) in tight_windows {
    turn(tab, width, height)
    check_spectrum(tab)

    // As with the chart, a squat upright window has to scroll from one to the other.
    expect span_of(tab, ".trap-window, {on_spectrum}") <= F64(height)
      or (width, height) == (568, 600)
  }

  turn(tab, 960, 600)
}

// Checks the legend in each of those windows, and gives the places of its parts on the chart.
fn legend_in_tight_windows(tab: BrowserTab) -> List<BoundingBox> {
  var places = List<BoundingBox>()
  for (width, height) in tight_windows {
    turn(tab, width, height)
    check_legend(tab)
    chart = tab.bounding_box(css(".chart"))
    for box in tab.bounding_boxes(css(".legend .kind-name, {in_legend}")) {
      places.push(BoundingBox { ..box, x: box.x - chart.x, y: box.y - chart.y })
    }
  }

  turn(tab, 960, 600)
  places
}

test "the legend has room for its widest numbers, and doesn't shift as they change" {
  set_time_limit(600s)
  (title, full) = each<(Str, List<Int>)>(
    ("A pinch of amber", [150, 100, 7]),
    ("The whole rainbow", [60, 72, 66, 40, 37]),
  )

  tab = open_bench()
  pour_all(tab, title)

  // In "Slow", and with few frames, nothing has time to spill.
  tab.click("Slow")
  tab.set_frame_rate(1)
  tune(tab, 185, 530)
  expect tab.texts(css(".legend .cobalt .forecast")) == ["Cobalt loosely held"]
  boxes = legend_in_tight_windows(tab)
  expect legend_numbers(tab) == full

  tune(tab, 360, 120)
  expect legend_in_tight_windows(tab) == boxes and standing_out(tab) == full

  tab.click("Fill the Jade jar")
  expect legend_in_tight_windows(tab) == boxes and legend_numbers(tab) == full.map(_ => 0)
}

test "an unknown has room at each stage, with the poles and its spectrum in view together"
    with Stockroom = FakeStockroom { unknowns: [[10, 0, 0, 0, 60]] } {
  set_time_limit(600s)
  tab = open_bench(has_touch_screen: true)
  pour_all(tab, "An unknown")
  tab.click("Scan")
  wait(20s)
  expect counts(tab) == "10 0 0 0 0"
  check_tight_windows(tab)

  // This brings out the longest advice.
  wait(50s)
  expect counts(tab) == "10 0 0 0 60" and tab.has_text(css(".advice"), "Match each peak")
  check_tight_windows(tab)

  tab.click("Chart")
  for (jar, beats) in [("Orchid", 93), ("Ruby", 186)] {
    tune(tab, F64(beats), 600)
    tab.click("Shake the poles")
    wait(10s)
    tab.click("Fill the {jar} jar")
  }

  wait(3s)
  tab.click("Spectrum")
  expect tab.is_visible("Another unknown")
  check_tight_windows(tab)
}

test "the menu, the help and the question about the jars fit the smallest window" {
  set_time_limit(240s)
  tab = open_bench(has_touch_screen: true)
  wait(3s)
  tab.click("Fill the Jade jar")
  turn(tab, 568, 320)
  window = BoundingBox { x: 0, y: 0, width: 568, height: 320 }
  for (press, popup) in [
    ("Start a mixture", role(:menu)),
    (role(:menuitemradio, "The whole rainbow"), css("dialog")),
  ] {
    tab.click(press)
    wait(500ms)
    check_buttons(tab)
    expect is_inside(tab.bounding_box(popup), window) and not tab.overflows_horizontally(popup)
  }

  tab.click("Keep sorting")
  tab.click("Help")
  wait(500ms)
  expect is_inside(tab.bounding_box(css(".help")), window)
  expect not tab.overflows_horizontally(css(".help"))
  tab.click("Back to the bench")
  expect tab.count(css("dialog")) == 0
}

// ## Lining up with the picture

test "on a phone the bench stands in a column, and its picture still lines up with its controls" {
  set_time_limit(240s)
  tab = open_bench()
  tab.resize(390, 800)
  wait(100ms)
  tab.point_at(css(".chart"), 60, 100)
  tab.pointer_down()
  look(tab)
  chart = tab.bounding_box(css(".chart"))
  expect chart.width > 280 and not tab.overflows_horizontally(css("html"))
  expect is_white(drawn_at(tab, chart.x + 60, chart.y + 100))
}

fn scrolled(tab: BrowserTab) -> F64 { -tab.bounding_box(css("canvas")).y }

// Each jar's colored band is 0.57 of the trap's radius above its label.
fn kinds_over_labels(tab: BrowserTab) -> List<Kind?> {
  look(tab)
  radius = tab.bounding_box(css(".trap-window")).width / 2.56
  tab.bounding_boxes(css(".jar"))
    .map(label => kind_of(drawn_at(tab, label.x + label.width / 2, label.y - 0.57 * radius)))
}

// Between each jar and the next, the pipe's glass is brighter than the wall below it.
fn check_pipe(tab: BrowserTab) {
  radius = tab.bounding_box(css(".trap-window")).width / 2.56
  for label in tab.bounding_boxes(css(".jar"))[1..] {
    wall = drawn_at(tab, label.x, label.y - 0.55 * radius)
    expect drawn_at(tab, label.x, label.y - 0.73 * radius).g > wall.g + 8
  }
}

fn check_ring_and_wand(tab: BrowserTab) {
  (chart, trap) = (tab.bounding_box(css(".chart")), tab.bounding_box(css(".trap-window")))
  (x, y) = in_line_with(tab, 90, 400)
  tab.finger_down(css(".chart"), x - chart.x, y - chart.y)
  tab.finger_up()
  expect is_ring_near(tab, 90, 400)

  tab.finger_down(css(".trap-window"), trap.width * 0.2, trap.height * 0.6)
  look(tab)
  expect is_white(drawn_at(tab, x, y))
  expect is_white(drawn_at(tab, trap.x + trap.width * 0.2, trap.y + trap.height * 0.6))
  tab.finger_up()
}

test "the labels, the ring and the wand line up with the picture, wherever it's scrolled to" {
  set_time_limit(240s)
  tab = open_bench(has_touch_screen: true)
  pick(tab, "The whole rainbow")
  (width, height) = each((800, 360), (568, 320), (1280, 400), (920, 1000), (600, 1700))
  turn(tab, width, height)

  // Any farther would hide some of the chart, and a test's finger would then scroll back to it.
  tab.scroll_by(css(".trap-window"), 0, 35)
  wait(500ms)
  check_ring_and_wand(tab)
  expect scrolled(tab) == (if width > height { 35 } else { 0 })
  expect kinds_over_labels(tab) == Mixture.rainbow.kinds().map(kind => some(kind))
  check_pipe(tab)
}

test "a finger scrolls a short window, except on the chart, where it moves the ring" {
  set_time_limit(240s)
  tab = open_bench(has_touch_screen: true)
  turn(tab, 800, 360)
  tab.finger_down(css(".chart"), 100, 120)
  pressed = ring(tab)
  tab.finger_move(css(".chart"), 100, 20)
  tab.finger_up()
  expect scrolled(tab) == 0 and ring(tab)[1] != pressed[1]

  target = css(each(".trap-window", ".advice"))
  tab.finger_down(target, 120, 20)
  tab.finger_move(target, 120, -40)
  tab.finger_up()
  expect scrolled(tab) > 20
}

test "turning the phone and turning it back leaves the jar, the table and the rhythm as they were" {
  set_time_limit(240s)
  tab = open_bench(has_touch_screen: true)
  turn(tab, 390, 800)
  wait(3s)
  tab.click("Fill the Jade jar")
  tab.press_in(css(".chart"), "left")
  for (width, height) in [(390, 800), (800, 390), (390, 800)] {
    turn(tab, width, height)
    expect jars(tab) == ["empty", "90/90 42% pure", "empty"]
    expect accounts(tab) == "Mass 0 0 9,480 9,480 Charge 0 0 280 280"
    expect ring(tab) == ["283", "1150"]
    expect kinds_over_labels(tab) == Mixture.three_gems.kinds().map(kind => some(kind))
  }
}
