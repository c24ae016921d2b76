// These tests scan on the page, and read the spectrum's words and its picture.
import shading { vec2 }
import test_tabs { BrowserTab, css, wait }
import ./watching {
  accounts, color_at, counts, jars, kinds_along, look_after, mixture_title, on_chart, open_bench,
  pick, ring, scan_stage, tune,
}

with test_tabs

fn open_in_mid_scan() -> BrowserTab {
  tab = open_bench()
  wait(3s)
  tab.click("Scan")
  wait(18s)
  expect counts(tab) == "50 0 0 0 0" and scan_stage(tab).starts_with("sweeping at")
  tab
}

// How many pixels high the peak is that's within 18 pixels of a mark's number.
fn peak_height(tab: BrowserTab, mark: Int) -> Int {
  label = tab.bounding_box(css(".mark small", text: "{mark}"))
  x = F32(label.x + label.width / 2) / 150 - 1.65
  var height = 0
  for row in 0..160 by 5 {
    y = -0.1 - F32(row) / 150
    strip = List.filled_by(36, column => color_at(tab, vec2(x + F32(column - 18) / 150, y)))
    if strip.any(pixel => pixel.g > 100) { height = row + 5 }
  }

  height
}

test "a scan of Three gems grows three gray peaks, and counts each" {
  set_time_limit(600s)
  tab = open_bench()
  expect tab.is_disabled("Scan")
  wait(8s)
  tab.click("Scan")
  expect scan_stage(tab) == "going to 335 beats, 1400 volts" and counts(tab) == "0 0 0 0 0"
  expect tab.texts(css(".mark small")) == ["12", "17", "24", "34", "48"]
  look_after(tab, 18s)
  expect counts(tab) == "50 0 0 0 0" and peak_height(tab, 12) > 100 and peak_height(tab, 24) == 0

  look_after(tab, 56s)
  expect counts(tab) == "50 0 90 0 70" and scan_stage(tab) == "finished"
  expect accounts(tab) == "Mass 0 9,480 0 9,480 Charge 0 280 0 280" and tab.is_disabled("Scan")
  heights = [12, 17, 24, 34, 48].map(mark => peak_height(tab, mark))
  expect heights[2] > heights[4] > heights[0] > 60 and heights[1] == 0 and heights[3] == 0
  expect kinds_along(tab, on_chart(0.02, 0.1), on_chart(0.98, 0.1), steps: 200) == []
}

test "each of her moves stops a scan, and the spectrum says so" {
  set_time_limit(240s)
  tab = open_in_mid_scan()
  move = each("Scan", "c", "ring", "Shake the poles", "Fill the Jade jar", "Show me")
  match move {
    "c" => tab.press("c")
    "ring" => {
      tab.click("Chart")
      expect tab.attribute("Scan", "aria-pressed") == "true"
      tune(tab, 104, 278)
      wait(3s)
      expect ring(tab) == ["104", "278"]
      tab.click("Spectrum")
    }
    else => tab.click(move)
  }

  expect scan_stage(tab) == "stopped early" and tab.attribute("Scan", "aria-pressed") == "false"
  expect accounts(tab).starts_with("Mass 9,480 0 0") == (move == "Shake the poles")
  expect accounts(tab).starts_with("Mass 0 600 8,880") == (move == "Fill the Jade jar")
  expect (tab.attribute("Show me", "aria-pressed") == "true") == (move == "Show me")
  wait(3s)
  expect counts(tab) == "50 0 0 0 0" and scan_stage(tab) == "stopped early"
}

test "the keys of jars that aren't on the shelf don't stop a scan" {
  set_time_limit(600s)
  tab = open_bench()
  wait(8s)
  tab.click("Scan")
  wait(3s)
  tab.press("4")
  tab.press("5")
  expect tab.attribute("Scan", "aria-pressed") == "true"
  wait(72s)
  expect counts(tab) == "50 0 90 0 70" and scan_stage(tab) == "finished"
  expect jars(tab) == ["empty", "empty", "empty"]
}

test "a scan that's stopped early says only that, though specks fell before its sweep" {
  set_time_limit(240s)
  tab = open_bench()
  wait(3s)
  tune(tab, 104, 278)
  wait(1s)
  before = accounts(tab)
  tab.click("Scan")
  wait(500ms)
  expect scan_stage(tab).starts_with("going to") and accounts(tab) != before
  tab.click("Scan")
  expect scan_stage(tab) == "stopped early" and counts(tab) == "0 0 0 0 0"
}

test "the spectrum stays until the next scan or mixture" {
  set_time_limit(240s)
  tab = open_in_mid_scan()
  tab.click("Scan")
  tab.click("Chart")
  tab.click("Spectrum")
  expect counts(tab) == "50 0 0 0 0"
  if each(true, false) {
    tab.click("Scan")
  } else {
    pick(tab, "The same weight")
    expect tab.count(css(".chart")) == 1
    tab.click("Spectrum")
    expect scan_stage(tab) == "no scan yet"
  }

  expect counts(tab) == "0 0 0 0 0"
}

fn is_chart_in_front(tab: BrowserTab) -> Bool {
  tab.count(css(".chart, .legend")) == 2 and tab.count(css(".spectrum")) == 0
}

test "a scan that Show me cuts short is seen to stop, and its next mixture brings the chart back" {
  set_time_limit(600s)
  tab = open_bench()
  wait(3s)
  tab.click("Scan")
  wait(2s)
  tab.click("Show me")
  while mixture_title(tab) == "Three gems" {
    expect scan_stage(tab) == "stopped early"
    wait(1s)
  }

  expect mixture_title(tab) == "The same weight" and is_chart_in_front(tab)
}

test "whoever starts a mixture, it brings the chart back, and the spectrum stays until then" {
  set_time_limit(600s)
  tab = open_bench()
  for title in ["Three gems", "An unknown", "The same weight"] {
    tab.click("Spectrum")
    pick(tab, title)
    expect mixture_title(tab) == title and is_chart_in_front(tab)
  }

  tab.click("Show me")
  tab.click("Spectrum")
  while not tab.is_visible("Next mixture") { wait(1s) }
  expect scan_stage(tab) == "no scan yet"
  is_by_hand = each(true, false)
  if is_by_hand { tab.click("Next mixture") } else { wait(7s) }
  expect mixture_title(tab) == "A pinch of amber" and is_chart_in_front(tab)
}

test "the scan's key does nothing while it's off, and otherwise takes over from the demonstrator" {
  set_time_limit(240s)
  tab = open_bench()
  tab.press("c")
  expect tab.count(css(".spectrum")) == 0 and tab.is_visible("Stop pouring")
  wait(3s)
  tab.click("Show me")
  tab.press_in(css(".chart"), "c")
  wait(3s)
  expect scan_stage(tab).starts_with("sweeping")
    and tab.attribute("Show me", "aria-pressed") == "false"

  // The chart had the focus when it went, and the keys still work.
  tab.press("c")
  tab.press("d")
  expect tab.count(css(".chart")) == 1
}
