// These tests try each way in which a student could lose her sorting.
import test_tabs { BrowserTab, wait }
import ./mixtures { Mixture }
import ./watching {
  accounts, jars, kinds_at_bottom_of_jar, look_after, open_bench, pick, three_jars,
}

with test_tabs

const one_jar_filled: List<Text> = ["empty", "90/90 42% pure", "empty"]

fn open_with_a_jar_filled() -> BrowserTab {
  tab = open_bench()
  wait(3s)
  tab.click("Fill the Jade jar")
  expect jars(tab) == one_jar_filled
  tab
}

test "a click on the mixture that's already chosen doesn't empty the jars" {
  set_time_limit(240s)
  tab = open_with_a_jar_filled()
  pick(tab, "Three gems")
  expect jars(tab) == one_jar_filled
}

test "no mixture takes the place of half-sorted jars until she agrees" {
  set_time_limit(240s)
  tab = open_with_a_jar_filled()
  for mixture in Mixture.all {
    pick(tab, mixture.title)
    tab.click("Keep sorting")
    expect jars(tab) == one_jar_filled
  }

  pick(tab, "The same weight")
  tab.click("Empty the jars")
  expect jars(tab) == ["empty", "empty"]
}

test "the browser asks before leaving, but only while there's sorting to lose" {
  set_time_limit(240s)
  tab = open_with_a_jar_filled()
  tab.reload()
  expect tab.browser_messages() == ["Leave site?"]
  tab.reload()
  expect tab.browser_messages() == ["Leave site?"]
}

test "the work so far outlasts the loss of the GPU" {
  set_time_limit(240s)
  tab = open_bench()
  wait(3s)
  tab.click("Fill the Jade jar")
  tab.lose_gpu(missing_for: 1s)
  look_after(tab, 6s)
  expect accounts(tab) == "Mass 0 0 9,480 9,480 Charge 0 0 280 280"
  expect kinds_at_bottom_of_jar(tab, three_jars[1]).has(:orchid)
}
