// These tests work the bench as real hands do, which hold keys down and touch two places at once.
import test_tabs
import ./watching { open_bench }

with test_tabs

test "holding V leaves the steady view on" {
  set_time_limit(240s)
  tab = open_bench()
  tab.key_down("v")
  tab.key_repeat("v")
  expect tab.attribute("Steady", "aria-pressed") == "true"
}
