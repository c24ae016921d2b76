// These tests measure the chart in the picture, and compare it with the forecast and with the words
// on the page.
import shading { Vec3, srgb, vec3 }
import test_tabs { BrowserTab, css, wait }
import ./forecast
import ./kinds { Kind }
import ./mixtures { Mixture }
import ./rhythm { Rhythm }
import ./watching { in_line_with, is_ring_near, look, open_bench, pick, press_chart, tune }

with test_tabs

// ## Reading the picture

// The chart's place on the canvas, in pixels.
const left = 526.5
const top = 58.5
const width = 414.0
const height = 243.0

// These rows of the canvas run between the board's dots, and these columns inside its frame.
const rows = [82, 111, 143, 172, 201, 233, 262, 292]
const first_column = 529
const last_column = 937

// Between them these have all five kinds, and each has three, which a pixel's color can tell apart.
const trios: List<Mixture> = [:three_gems, :pinch_of_amber]

fn rhythm_at(column: Int, row: Int) -> Rhythm {
  Rhythm(F32((F64(column) + 0.5 - left) / width), F32(1 - (F64(row) + 0.5 - top) / height))
}

// With the ring in a corner, its hairlines are out of the way and every kind is equally dim.
fn open_chart(mixture: Mixture) -> BrowserTab {
  tab = open_bench()
  pick(tab, mixture.title)
  tune(tab, 30, 1500)
  look(tab)
  tab
}

// The light at each pixel of a row, as it was before it was rolled off toward white.
fn light_along(tab: BrowserTab, row: Int) -> List<Vec3> {
  List.filled_by(last_column - first_column + 1, k => {
    pixel = tab.color_at(css("canvas"), F64(first_column + k) + 0.5, F64(row) + 0.5)
    linear(u32((pixel.r << 16) | (pixel.g << 8) | pixel.b)).map(shown => shown.atanh())
  })
}

fn linear(color: u32) -> Vec3 {
  light = srgb(color)
  vec3(light.r, light.g, light.b)
}

// Where regions overlap their colors add up. This is how much of each pixel is one kind's.
fn amounts_of(kind: Kind, mixture: Mixture, lights: [Vec3]) -> List<F32> {
  others = mixture.kinds().filter(other => other != kind)
  blind_to_others = linear(others[0].color).cross(linear(others[1].color))
  lights.map(light => light.dot(blind_to_others) / linear(kind.color).dot(blind_to_others))
}

// The first and last columns that pass a test.
fn span(passes: fn(Int) -> Bool) -> (Int, Int)? {
  columns = List.filled_by(last_column - first_column + 1, k => first_column + k).filter(passes)
  (try columns.first(), try columns.last())
}

fn drawn_edges(amounts: [F32]) -> (Int, Int) {
  span(column => amounts[column - first_column] > 0.06) else panic("the kind isn't drawn")
}

fn legend_at(tab: BrowserTab, kind: Kind, column: Int, row: Int) -> Text {
  rhythm = rhythm_at(column, row)
  tune(tab, F64(rhythm.beats_a_minute()), F64(rhythm.volts()))
  tab.texts(css(".legend .{kind.name} .forecast"))[0]
}

// ## The regions

// How far a pixel stands out from those beside it, which leaves out the glow along an edge.
fn stripe_at(amounts: [F32], column: Int) -> F32 {
  k = column - first_column
  amounts[k] - (amounts[k - 2] + amounts[k + 2]) / 2
}

// A stripe comes every 13 pixels, and they fade over 5 each side of where the hold loosens.
fn check_stripes(amounts: [F32], kind: Kind, row: Int) {
  if span(column => forecast.fate(kind, rhythm_at(column, row)) == :held) is some((from, to)) {
    for column in from + 3..=to - 5 - 13 {
      expect any near in column..=column + 13 { stripe_at(amounts, near) > 0.14 }
    }
  }

  if span(column => forecast.fate(kind, rhythm_at(column, row)) == :loosely_held)
      is some((from, to)) {
    for column in from + 5..=to - 3 { expect stripe_at(amounts, column) < 0.06 }
  }
}

test "each region's edges, and the fading of its stripes, are where the forecast puts them" {
  set_time_limit(240s)
  mixture = each(trios)
  tab = open_chart(mixture)
  for row in rows {
    lights = light_along(tab, row)
    for kind in mixture.kinds() {
      amounts = amounts_of(kind, mixture, lights)
      (from, to) =
        span(column => forecast.holds(kind, rhythm_at(column, row))) else panic("never held")
      (drawn_from, drawn_to) = drawn_edges(amounts)
      expect (drawn_from - from).abs() <= 2

      // A region that runs off the chart has no edge there.
      if to < last_column { expect (drawn_to - to).abs() <= 2 }
      check_stripes(amounts, kind, row)
    }
  }
}

test "the legend changes its word as the ring crosses an edge that's drawn" {
  set_time_limit(240s)
  (mixture, row) = (each(trios), 201)
  tab = open_chart(mixture)
  lights = light_along(tab, row)
  tab.set_gpu_drawing(false)
  for kind in mixture.kinds() {
    (from, to) = drawn_edges(amounts_of(kind, mixture, lights))
    expect legend_at(tab, kind, from - 1, row) == "{kind.label} swings out"
    expect legend_at(tab, kind, from + 2, row) == "{kind.label} held"
    expect legend_at(tab, kind, to - 2, row) == "{kind.label} loosely held"
    expect legend_at(tab, kind, to + 1, row) == "{kind.label} drifts out"
  }
}

// ## The axes

test "a press in line with a number on an axis sets that number, on a phone too" {
  set_time_limit(240s)
  tab = open_bench()
  (window_width, window_height) = each((960, 600), (390, 900))
  tab.resize(window_width, window_height)
  wait(100ms)
  expect tab.count(css(".beat-tick")) == 5 and tab.count(css(".volt-tick")) == 5
  for (beat, volts) in [(40, 1000), (60, 150), (90, 600), (130, 250), (200, 400)] {
    (x, y) = in_line_with(tab, beat, volts)
    press_chart(tab, x, y)
    expect is_ring_near(tab, beat, volts)
  }
}
