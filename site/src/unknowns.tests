// These tests sort unknowns on the page, and look for anything that would give one away.
import shading { vec2 }
import test_tabs { BrowserTab, TestColor, becomes_true, css, role, wait }
import ./stockroom { Stockroom }
import ./watching {
  FakeStockroom, accounts, color_at, counts, five_jars, jars, kinds_along, kinds_in_jar, look,
  look_after, on_chart, open_bench, pick, pixels, ring, scan_stage, tune,
}

fn two_of_65() -> FakeStockroom {
  FakeStockroom { unknowns: [[25, 0, 0, 40, 0], [0, 25, 0, 0, 40]] }
}

// Whether each jar's glass has a color, above where any specks lie.
fn glows(tab: BrowserTab) -> List<Bool> {
  five_jars.map(middle => {
    TestColor { r, g, b, .. } = color_at(tab, vec2(middle + 0.2, 0.62))
    max(r, max(g, b)) - min(r, min(g, b)) > 45
  })
}

fn is_cloud_gray(tab: BrowserTab) -> Bool {
  cloud = pixels(tab, vec2(-0.2, -0.2), vec2(0.2, 0.2), 12).filter(pixel => pixel.g > 150)
  not cloud.is_empty() and cloud.all(pixel => (pixel.r - pixel.b).abs() < 12)
}

test "each pick of the menu's last item draws a fresh unknown" with test_tabs {
  set_time_limit(240s)
  tab = open_bench()
  tab.click("Start a mixture")
  expect tab.texts(role(:menuitemradio)).last() == "An unknown"
  tab.press("escape")
  var poured = Set<Text>()
  for _ in 0..3 {
    pick(tab, "An unknown")
    expect ring(tab) == ["335", "1400"] and accounts(tab).starts_with("Mass 0")
    tab.click("Pour")
    wait(6s)
    poured.add(accounts(tab))
  }

  expect poured.size == 3
}

test "two unknowns look alike until they're poured, and then differ in the table and the spectrum"
    with test_tabs, Stockroom = two_of_65() {
  set_time_limit(600s)
  tab = open_bench()
  var sights = List<(Text, List<TestColor>)>()
  for (table, spectrum) in [
    ("Mass 4,690 0 0 4,690 Charge 130 0 0 130", "0 25 0 0 40"),
    ("Mass 1,660 0 0 1,660 Charge 65 0 0 65", "25 0 0 40 0"),
  ] {
    pick(tab, "An unknown")

    // This stops the poles' flashing.
    tab.click("Steady")
    look(tab)
    flask = pixels(tab, vec2(0.3, -1.75), vec2(0.76, -1.5), 20)
    sights.push((tab.screen(), flask + pixels(tab, vec2(-1.5, -1.7), vec2(4.7, 1), 30)))
    expect flask.any(pixel => pixel.g > 150)
    expect tab.count(css(".legend li")) == 5 and jars(tab) == List.filled(5, "empty")

    tab.click("Steady")
    tab.click("Pour")
    look_after(tab, 8s)
    expect accounts(tab) == table and is_cloud_gray(tab)
    tab.set_gpu_drawing(false)
    tab.click("Scan")
    wait(70s)
    expect counts(tab) == spectrum
  }

  expect sights[0] == sights[1]
}

test "the page has her gather and scan again, until a scan has read all of an unknown"
    with test_tabs, Stockroom = FakeStockroom { unknowns: [[27, 0, 0, 0, 12]] } {
  set_time_limit(600s)
  gather = "Drag the ring on the chart to 335 beats and 1400 volts, and shake the poles for a scan."
  tab = open_bench()
  pick(tab, "An unknown")
  tab.click("Pour")
  wait(4s)
  tune(tab, 72, 300)
  wait(15s)
  expect tab.is_visible(gather)
  tab.click("Scan")
  wait(75s)
  expect counts(tab) == "0 0 0 0 12" and scan_stage(tab) == "finished" and tab.is_visible(gather)

  tab.click("Chart")
  tune(tab, 335, 1400)
  tab.click("Shake the poles")
  wait(10s)
  expect tab.has_text(css(".advice"), "and then scan it")
  tab.click("Scan")
  wait(75s)
  expect counts(tab) == "27 0 0 0 12" and tab.has_text(css(".advice"), "Match each peak")
}

test "a scan of a falling unknown says how many fell before the sweep"
    with test_tabs, Stockroom = two_of_65() {
  set_time_limit(600s)
  tab = open_bench()
  pick(tab, "An unknown")
  tab.click("Pour")
  wait(4s)
  tune(tab, 40, 1400)
  (pause, is_any_read) = each((300ms, true), (600ms, false))
  wait(pause)
  tab.click("Scan")

  // Amber and Orchid both have a charge of 2.
  aloft = (accounts(tab).split(' ').list()[6].to_int() else panic("not a number")) / 2
  expect becomes_true(80s, () => tab.is_disabled("Scan"))
  readings = counts(tab).split(' ').list().sum(count => count.to_int() else panic("not a number"))
  expect readings < aloft and (readings > 0) == is_any_read
  expect scan_stage(tab) == "finished, but {aloft - readings} fell before the sweep"
  expect tab.has_text(css(".advice"), "335 beats and 1400 volts, and shake")
}

// Each of the legend's numbers, as a screen reader gets it.
fn spoken_numbers(tab: BrowserTab) -> List<Text> { tab.texts(css(".legend .count")) }

test "two unknowns have the same legend, with no counts while they're in the trap"
    with test_tabs, Stockroom = two_of_65() {
  set_time_limit(240s)
  tab = open_bench()
  zeros = List<Text>.filled(5, "0 in the trap")
  hidden = List<Text>.filled(5, "? an unknown number in the trap")
  for _ in 0..2 {
    pick(tab, "An unknown")
    expect spoken_numbers(tab) == zeros
    tab.click("Pour")
    wait(3s)
    expect spoken_numbers(tab) == hidden

    // This rhythm holds no kind, so every speck is a stray.
    tune(tab, 40, 1000)
    expect spoken_numbers(tab) == hidden and tab.count(css(".stray")) == 0
    wait(5s)
    expect spoken_numbers(tab) == zeros
    tab.click("Shake the poles")
    expect spoken_numbers(tab) == hidden and tab.count(css(".stray")) == 0
  }
}

test "an unknown's specks show their kinds in a jar, and are gray again once it's tipped back"
    with test_tabs, Stockroom = two_of_65() {
  set_time_limit(240s)
  tab = open_bench()
  pick(tab, "An unknown")
  tab.click("Pour")
  wait(4s)
  tab.click("Fill the Ruby jar")
  look_after(tab, 4s)
  expect jars(tab) == ["empty", "empty", "empty", "empty", "65 specks 0% pure"]
  inside = kinds_in_jar(tab, five_jars[4])
  expect inside.has(:amber) and inside.has(:orchid)
  expect tab.is_visible("The Ruby jar has strays in it. Tip it back, and sort it again.")

  tab.click("Tip the Ruby jar back")
  look(tab)
  expect kinds_in_jar(tab, five_jars[4]) == []
  look_after(tab, 4s)
  expect is_cloud_gray(tab)
  tab.press("4")
  expect jars(tab) == ["empty", "empty", "empty", "65 specks 38% pure", "empty"]
}

test "nothing glows, fades or lights up until an unknown is finished, and then it's named"
    with test_tabs, Stockroom = two_of_65() {
  set_time_limit(600s)
  tab = open_bench()
  pick(tab, "An unknown")
  tune(tab, 116, 270)
  look(tab)
  chart = pixels(tab, on_chart(0.02, 0.98), on_chart(0.98, 0.02), 20)
  expect kinds_along(tab, on_chart(0.02, 0.02), on_chart(0.4, 0.02), steps: 160).size == 5

  tab.set_gpu_drawing(false)
  tab.click("Pour")
  wait(10s)
  expect accounts(tab).starts_with("Mass 850 3,840") and tab.count(css(".jar .primary")) == 0
  tab.click("Fill the Amber jar")
  look_after(tab, 4s)
  expect jars(tab) == ["empty", "empty", "empty", "25 specks 100% pure", "empty"]
  expect glows(tab) == [false, false, false, false, false]
  expect pixels(tab, on_chart(0.02, 0.98), on_chart(0.98, 0.02), 20) == chart

  tab.set_gpu_drawing(false)
  tune(tab, 72, 300)
  tab.click("Shake the poles")
  wait(4s)
  tab.click("Fill the Orchid jar")
  expect not tab.is_visible("Another unknown")
  look_after(tab, 4s)
  expect tab.is_visible("It was 25 Amber and 40 Orchid. Every speck is in its own jar.")
  expect glows(tab) == [true, false, false, true, false]

  tab.set_gpu_drawing(false)
  tab.click("Another unknown")
  tab.click("Pour")
  wait(3s)
  expect accounts(tab) == "Mass 1,660 0 0 1,660 Charge 65 0 0 65"
}

test "Show me is off for an unknown, and its key doesn't stop a scan" with test_tabs {
  set_time_limit(240s)
  tab = open_bench()
  tab.click("Show me")
  pick(tab, "An unknown")
  tab.click("Pour")
  wait(7s)
  tab.click("Scan")
  tab.press("d")
  expect tab.is_disabled("Show me") and tab.attribute("Show me", "aria-pressed") == "false"
  expect tab.attribute("Scan", "aria-pressed") == "true"
}
