// These tests try each way in which a student could lose her sorting.
import test_tabs { BrowserTab, wait }
import ./mixtures { Mixture }
import ./stockroom { Stockroom }
import ./watching {
  FakeStockroom, accounts, jars, kinds_at_bottom_of_jar, look_after, open_bench, pick, pour_all,
  three_jars, tune,
}

with test_tabs

const one_jar_filled: List<Text> = ["empty", "90/90 42% pure", "empty"]

fn open_with_a_jar_filled() -> BrowserTab {
  tab = open_bench()
  wait(3s)
  tab.click("Fill the Jade jar")
  expect jars(tab) == one_jar_filled
  tab
}

test "a click on the mixture that's already chosen doesn't empty the jars" {
  set_time_limit(240s)
  tab = open_with_a_jar_filled()
  pick(tab, "Three gems")
  expect jars(tab) == one_jar_filled
}

test "no mixture takes the place of half-sorted jars until she agrees" {
  set_time_limit(240s)
  tab = open_with_a_jar_filled()
  for mixture in Mixture.all {
    pick(tab, mixture.title)
    tab.click("Keep sorting")
    expect jars(tab) == one_jar_filled
  }

  pick(tab, "The same weight")
  tab.click("Empty the jars")
  expect jars(tab) == ["empty", "empty"]
}

test "no unknown takes the place of a half-sorted one until she agrees"
    with Stockroom = FakeStockroom { unknowns: List.filled(3, [0, 25, 0, 0, 40]) } {
  set_time_limit(240s)
  amber_jar_filled: List<Text> = ["empty", "empty", "empty", "65 specks 38% pure", "empty"]
  tab = open_bench()
  pour_all(tab, "An unknown")
  tab.click("Fill the Amber jar")
  expect jars(tab) == amber_jar_filled

  pick(tab, "An unknown")
  expect tab.is_visible("Start “An unknown” from the beginning?")
  tab.click("Keep sorting")
  expect jars(tab) == amber_jar_filled

  pick(tab, "An unknown")
  tab.click("Empty the jars")
  expect jars(tab) == List.filled(5, "empty")
}

fn open_with_same_weight_finished() -> BrowserTab {
  tab = open_bench()
  pick(tab, "The same weight")
  tune(tab, 130, 546)
  tab.click("Pour")
  wait(8s)
  tab.click("Fill the Cobalt jar")
  tune(tab, 184, 546)
  tab.click("Shake the poles")
  wait(3s)
  tab.click("Fill the Amber jar")
  wait(5s)
  expect tab.is_visible("Next mixture")
  tab
}

test "a finished mixture has no sorting to lose" {
  set_time_limit(240s)
  tab = open_with_same_weight_finished()
  tab.reload()
  expect tab.browser_messages() == []
}

test "a finished mixture has sorting to lose again once a jar is tipped back" {
  set_time_limit(240s)
  tab = open_with_same_weight_finished()
  tab.click("Tip the Amber jar back")
  expect not tab.is_visible("Next mixture") and jars(tab) == ["140/140 100% pure", "empty"]
  expect accounts(tab).starts_with("Mass 2,380 0 4,760 7,140 ")
  pick(tab, "Three gems")
  expect tab.is_visible("Start “Three gems” from the beginning?")
}

test "the browser asks before leaving, but only while there's sorting to lose" {
  set_time_limit(240s)
  tab = open_with_a_jar_filled()
  tab.reload()
  expect tab.browser_messages() == ["Leave site?"]
  tab.reload()
  expect tab.browser_messages() == ["Leave site?"]
}

test "the work so far outlasts the loss of the GPU" {
  set_time_limit(240s)
  tab = open_bench()
  wait(3s)
  tab.click("Fill the Jade jar")
  tab.lose_gpu(missing_for: 1s)
  look_after(tab, 6s)
  expect accounts(tab) == "Mass 0 0 9,480 9,480 Charge 0 0 280 280"
  expect kinds_at_bottom_of_jar(tab, three_jars[1]).has(:orchid)
}
