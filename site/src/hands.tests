// These tests work the bench as real hands do, which hold keys down and touch two places at once.
import test_tabs { becomes_true, css }
import ./watching { drag_to, open_bench }

with test_tabs

test "holding V leaves the steady view on" {
  set_time_limit(240s)
  tab = open_bench()
  tab.key_down("v")
  tab.key_repeat("v")
  expect tab.attribute("Steady", "aria-pressed") == "true"
}

test "each shortcut acts once, however long its key is held" {
  set_time_limit(240s)
  tab = open_bench()
  drag_to(tab, 0.2, 1)
  expect becomes_true(1s, () => tab.is_enabled("Shake the poles"))
  for key in ["p", "d", "z", "v", "s"] {
    before = tab.screen()
    tab.key_down(key)
    pressed = tab.screen()
    tab.key_repeat(key)
    tab.key_up(key)
    expect pressed != before and tab.screen() == pressed
  }
}

test "a thumb that brushes the chart doesn't take the ring from the finger that's dragging it" {
  set_time_limit(240s)
  tab = open_bench()
  tab.finger_down(css(".chart"), 207, 162)
  tab.finger_down(css(".chart"), 30, 200, finger: 2)
  expect tab.texts(css(".reading b")) == ["104", "278"]
}
