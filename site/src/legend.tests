// These tests read the numbers in the chart's legend.
import test_tabs { BrowserTab, becomes_true, css, wait }
import ./rhythm { Rhythm }
import ./watching {
  accounts, counts, legend_numbers, open_bench, pick, pour_all, press_chart, ring, standing_out,
  tune,
}

with test_tabs

// Each row, as a screen reader gets it.
fn rows(tab: BrowserTab) -> List<Text> { tab.texts(css(".legend li")) }

test "the legend leaves out the flask, and agrees with the table all through a pour" {
  set_time_limit(240s)
  tab = open_bench()
  pick(tab, "The same weight")
  expect rows(tab) == ["Cobalt held 0 in the trap", "Amber held 0 in the trap"]

  tab.click("Pour")
  for _ in 0..10 {
    wait(500ms)
    [cobalt, amber] = legend_numbers(tab) else panic("the legend should have two rows")
    expect accounts(tab).starts_with("Mass {(34 * (cobalt + amber)).with_commas()} 0 0 ")
    expect accounts(tab).contains("Charge {cobalt + 2 * amber} 0 0 ")
  }

  expect legend_numbers(tab) == [140, 70] and standing_out(tab) == []
  expect accounts(tab) == "Mass 7,140 0 0 7,140 Charge 280 0 0 280"
}

test "the numbers follow a shake, a fill and a tip at once, and strays stand out until they go" {
  set_time_limit(240s)
  tab = open_bench()
  pour_all(tab, "Three gems")
  tune(tab, 104, 300)
  wait(20s)
  expect rows(tab) == [
    "Orchid drifts out 0 in the trap",
    "Jade held 90 in the trap",
    "Ruby swings out 0 in the trap",
  ]
  expect standing_out(tab) == []

  tab.click("Shake the poles")
  expect legend_numbers(tab) == [70, 90, 50] and standing_out(tab) == [70, 50]
  expect becomes_true(30s, () => legend_numbers(tab) == [0, 90, 0])
  expect standing_out(tab) == []

  tab.click("Fill the Jade jar")
  expect legend_numbers(tab) == [0, 0, 0]
  wait(4s)
  tab.click("Tip the Jade jar back")
  expect legend_numbers(tab) == [0, 90, 0]
}

test "a kind that's sheltered is counted against the forecast, and stands out" {
  set_time_limit(240s)
  tab = open_bench()
  pour_all(tab, "Three gems")
  tune(tab, 159, 954)
  wait(40s)
  expect rows(tab) == [
    "Orchid held 70 in the trap",
    "Jade swings out 90 in the trap",
    "Ruby swings out 0 in the trap",
  ]
  expect accounts(tab) == "Mass 8,880 600 0 9,480 Charge 230 50 0 280"

  // It stands out in every frame, through more than two beats.
  for _ in 0..10 {
    expect standing_out(tab) == [90]
    wait(100ms)
  }
}

test "specks that stay where the chart holds none stand out, and go when the ring is moved" {
  set_time_limit(600s)
  tab = open_bench()
  pour_all(tab, "The same weight")
  tune(tab, 57.7, 1352)
  wait(10s)
  tab.click("Shake the poles")
  wait(40s)
  left = legend_numbers(tab)[0]
  expect rows(tab) == ["Cobalt swings out {left} in the trap", "Amber swings out 0 in the trap"]
  expect 0 < left < 10 and standing_out(tab) == [left]
  tune(tab, 70, 1352)
  expect becomes_true(20s, () => legend_numbers(tab) == [0, 0])
}

test "the legend counts what a scan has left, while the scan goes on" {
  set_time_limit(240s)
  tab = open_bench()
  pour_all(tab, "The whole rainbow")
  tab.click("Scan")
  expect becomes_true(75s, () => counts(tab) == "37 40 0 0 0")
  tab.click("Chart")
  expect legend_numbers(tab) == [60, 72, 66, 0, 0]
    and tab.attribute("Scan", "aria-pressed") == "true"
}

test "a screen reader can reach the numbers and isn't told of each change, and the help has them" {
  set_time_limit(240s)
  tab = open_bench()
  around = "[aria-live], [role=status], [role=alert], [role=log], [role=application], [aria-hidden]"
  expect tab.count(css(".count")) == 3 and tab.count(css(":is({around}) .count")) == 0
  expect tab.count(css(".legend:is({around}), .legend :is({around})")) == 0
  tab.click("Help")
  expect tab.has_text(css("dialog"), "The legend counts each kind's specks in the trap")
}

test "a press on a number moves the ring" {
  set_time_limit(240s)
  tab = open_bench()
  (chart, number) = (tab.bounding_box(css(".chart")), tab.bounding_box(css(".ruby .count")))
  (x, y) = ((number.x + 10).round(), (number.y + 5).round())
  press_chart(tab, x, y)
  pressed = Rhythm(F32((x - chart.x) / chart.width), F32(1 - (y - chart.y) / chart.height))
  expect ring(tab) == [pressed.beats_a_minute().to_fixed(0), pressed.volts().to_fixed(0)]
}
