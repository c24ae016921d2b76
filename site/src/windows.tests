// These tests open the bench in windows of many shapes.
import test_tabs { wait }
import ./watching { open_bench }

with test_tabs

test "a finger can pick Fill on a phone that's held sideways" {
  set_time_limit(240s)
  tab = open_bench()
  tab.resize(800, 360)
  wait(100ms)
  (fill, tip) = (tab.bounding_box("Fill the Jade jar"), tab.bounding_box("Tip the Jade jar back"))
  expect min(fill.width, fill.height) >= 24 and min(tip.width, tip.height) >= 24
  expect tip.x - (fill.x + fill.width) >= 8
}
