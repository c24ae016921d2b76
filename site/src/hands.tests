// These tests work the bench with keys, a mouse and fingers. Real hands also hold keys down, and
// touch two places at once.
import shading { vec2 }
import test_tabs { BrowserTab, becomes_true, css, wait }
import ./watching {
  color_at, drag_to, drawn_at, is_white, jars, kinds_along, look, look_after, open_bench, pick,
  ring, tune,
}

with test_tabs

// ## Keys

test "the keys work the bench, and the help lists them" {
  set_time_limit(240s)
  tab = open_bench()
  tab.press("p")
  wait(1s)
  tab.press("1")
  expect jars(tab).map(text => text == "empty") == [false, true, true]

  tab.click("Help")
  expect tab.has_text(css("dialog"), "Fill the Orchid jar")
  tab.click("Back to the bench")
  expect tab.count(css("dialog")) == 0
}

// Each key that the help lists, with what it does.
fn keys_in_help(tab: BrowserTab) -> List<Text> {
  tab.click("Help")
  (keys, labels) = (tab.texts(css("dialog dd")), tab.texts(css("dialog dt")))
  tab.click("Back to the bench")
  List.filled_by(keys.size, i => "{keys[i]}: {labels[i]}")
}

test "the help has a key for each jar on the shelf, and none for Show me with an unknown" {
  set_time_limit(240s)
  tab = open_bench()
  for_moves: List<Text> = ["P: Pour, or stop", "S: Shake the poles", "C: Scan, or stop"]
  for_viewing: List<Text> = ["Z: Slow motion", "V: Steady view", "?: This page"]
  for_three: List<Text> = ["1: Fill the Orchid jar", "2: Fill the Jade jar", "3: Fill the Ruby jar"]
  expect keys_in_help(tab) == for_three + for_moves + ["D: Show me"] + for_viewing

  pick(tab, "An unknown")
  for_five: List<Text> = [
    "1: Fill the Orchid jar",
    "2: Fill the Cobalt jar",
    "3: Fill the Jade jar",
    "4: Fill the Amber jar",
    "5: Fill the Ruby jar",
  ]
  expect keys_in_help(tab) == for_five + for_moves + for_viewing
}

test "the arrow keys move the rhythm too" {
  set_time_limit(240s)
  tab = open_bench()
  expect ring(tab) == ["290", "1150"]
  tab.press_in(css(".chart"), "left")
  tab.press_in(css(".chart"), "up")
  expect ring(tab) == ["283", "1179"]
}

test "holding V leaves the steady view on" {
  set_time_limit(240s)
  tab = open_bench()
  tab.key_down("v")
  tab.key_repeat("v")
  expect tab.attribute("Steady", "aria-pressed") == "true"
}

test "each shortcut acts once, however long its key is held" {
  set_time_limit(240s)
  tab = open_bench()
  tune(tab, 49, 1500)
  expect becomes_true(1s, () => tab.is_enabled("Shake the poles"))
  for key in ["p", "d", "z", "v", "s"] {
    before = tab.screen()
    tab.key_down(key)
    pressed = tab.screen()
    tab.key_repeat(key)
    tab.key_up(key)
    expect pressed != before and tab.screen() == pressed
  }
}

// ## The ring and the wand

test "pressing on the trap holds the wand there, which clears the specks from around it" {
  set_time_limit(240s)
  tab = open_bench()
  wait(3s)
  tab.point_at(css(".trap-window"), 192 - 0.55 * 150, 192)
  tab.pointer_down()
  look_after(tab, 2s)
  expect is_white(color_at(tab, vec2(-0.55, 0)))
  expect not kinds_along(tab, vec2(-0.42, 0), vec2(-0.7, 0.1)).has(:orchid)
  tab.pointer_up()
  look(tab)
  expect not is_white(color_at(tab, vec2(-0.55, 0)))
}

test "the ring stops at the chart's corner, and one step back moves it from there" {
  set_time_limit(240s)
  tab = open_bench()
  drag_to(tab, 414 + 15, -30)
  expect ring(tab) == ["360", "1500"]
  for key in ["right", "up"] { tab.press_in(css(".chart"), key) }
  expect ring(tab) == ["360", "1500"]
  for key in ["left", "down"] { tab.press_in(css(".chart"), key) }
  expect ring(tab) == ["351", "1463"]
}

test "a thumb that brushes the chart doesn't take the ring from the finger that's dragging it" {
  set_time_limit(240s)
  tab = open_bench()
  tab.finger_down(css(".chart"), 207, 162)
  tab.finger_down(css(".chart"), 30, 200, finger: 2)
  expect ring(tab) == ["104", "278"]
}

// The ring and the wand are both white at their centers. `x` and `y` are pixels within the target.
fn is_marked(tab: BrowserTab, target: Str, x: F64, y: F64) -> Bool {
  look(tab)
  box = tab.bounding_box(target)
  is_white(drawn_at(tab, box.x + x, box.y + y))
}

test "whatever can be dragged follows the finger that took it, whatever another does" {
  set_time_limit(240s)
  (tab, target) = (open_bench(), css(each(".chart", ".trap-window")))
  tab.finger_down(target, 60, 192)
  tab.finger_down(target, 300, 192, finger: 2)
  tab.finger_move(target, 330, 192, finger: 2)
  tab.finger_up(finger: 2)
  expect is_marked(tab, target, 60, 192)
  tab.finger_move(target, 30, 192)
  expect is_marked(tab, target, 30, 192)

  // Once that finger has gone, any other may take over.
  tab.cancel_touch()
  tab.finger_down(target, 330, 192, finger: 2)
  expect is_marked(tab, target, 330, 192)
}

type Interruption = lost_gpu | help | hidden_tab

test "the wand is gone once it's let go, whatever happened during the press" {
  set_time_limit(240s)
  (tab, window) = (open_bench(), css(".trap-window"))
  tab.point_at(window, 60, 192)
  tab.pointer_down()
  expect is_marked(tab, window, 60, 192)
  tab.set_gpu_drawing(false)
  match each(Interruption.all) {
    :lost_gpu => tab.lose_gpu(missing_for: 3s)
    :help => tab.press("?")
    :hidden_tab => {
      tab.hide()
      tab.show()
    }
  }

  wait(2.5s)
  tab.pointer_up()
  if tab.count(css("dialog")) > 0 { tab.click("Back to the bench") }
  wait(2s)
  expect not is_marked(tab, window, 60, 192)
}

test "the keyboard can hold the wand, and lift it" {
  set_time_limit(240s)
  (tab, window) = (open_bench(), css(".trap-window"))
  for _ in 0..11 { tab.press_in(window, "left") }
  expect is_marked(tab, window, 60, 192)
  tab.press(each("escape", "tab"))
  expect not is_marked(tab, window, 60, 192)
}

test "whatever can be dragged is reached by Tab, and goes where the arrow keys point" {
  set_time_limit(240s)
  tab = open_bench()

  // Where each ends up, ten steps left of its start and six steps below it.
  (selector, x, y) = each((".chart", 336.6, 40.1), (".trap-window", 72.0, 264.0))
  for _ in 0..10 {
    if not tab.is_focused(css(selector)) { tab.press("tab") }
  }

  expect tab.is_focused(css(selector))
  for (key, times) in [("left", 12), ("right", 2), ("up", 3), ("down", 9)] {
    for _ in 0..times { tab.press(key) }
  }

  expect is_marked(tab, css(selector), x, y)
}
