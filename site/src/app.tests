import shading { direction, vec2 }
import test_tabs { BrowserTab, css, open_tab, wait }
import ./kinds { Kind }
import ./watching {
  accounts, color_at, drawn_at, is_white, jars, kind_at, kinds_along, kinds_at_bottom_of_jar, look,
  look_after, on_chart, open_bench, pick, pixels, ring, three_jars, tune,
}

with test_tabs

test "the first mixture pours itself, and settles in shells between four poles" {
  set_time_limit(240s)
  tab = open_bench()
  look_after(tab, 6s)
  expect kinds_along(tab, vec2(0, 0), vec2(-0.75, 0)) == [:ruby, :jade, :orchid]
  expect kinds_along(tab, vec2(-0.85, 0), vec2(-1.2, 0)) == []

  // Poles that face each other have the same charge, and so the same color on their signs.
  signs = [0.785, 2.356, 3.927, 5.498].map(angle => color_at(tab, direction(F32(angle)) * 1.175))
  expect signs.all(sign => sign.r + sign.g + sign.b > 300)
  warmths = signs.map(sign => sign.r - sign.b)
  expect (warmths[0] - warmths[2]).abs() < 8 and (warmths[1] - warmths[3]).abs() < 8
  expect (warmths[0] - warmths[1]).abs() > 15
}

test "a browser with no GPU is told so" {
  expect open_tab("/").is_visible("This page needs a browser that has WebGPU.")
}

test "the flask empties in a stream through the funnel" {
  set_time_limit(240s)
  tab = open_bench()
  look(tab)
  (heap_left, heap_right) = (vec2(0.35, -1.56), vec2(0.65, -1.56))
  expect kinds_along(tab, heap_left, heap_right).size == 3
  expect kinds_along(tab, vec2(0, -1.5), vec2(0, -1.1)).size >= 2
  look_after(tab, 4s)
  expect kinds_along(tab, heap_left, heap_right) == []
  expect kinds_along(tab, vec2(0, -1.25), vec2(0, -0.9)) == []
}

test "a drag on the chart sets the rhythm, and the kinds that it doesn't hold land on the poles" {
  set_time_limit(240s)
  tab = open_bench()
  expect tab.texts(css(".legend .forecast")) == ["Orchid held", "Jade held", "Ruby held"]
  tune(tab, 104, 278)

  // With the button up, the pointer changes nothing.
  tab.point_at(css(".chart"), 10, 10)
  expect ring(tab) == ["104", "278"]
  expect tab.texts(css(".legend .forecast"))
    == ["Orchid drifts out", "Jade held", "Ruby swings out"]

  look_after(tab, 8s)
  expect is_white(color_at(tab, on_chart(0.5, 0.333)))
  expect kinds_along(tab, on_chart(0.05, 0.1), on_chart(0.6, 0.1), steps: 120)
    == [:orchid, :jade, :ruby]
  expect kinds_along(tab, vec2(-0.4, -0.1), vec2(0.4, 0.1)) == [:jade]
  crust = kinds_along(tab, vec2(0.62, 0.84), vec2(0.84, 0.62))
    + kinds_along(tab, vec2(-0.62, 0.84), vec2(-0.84, 0.62))
  expect crust.has(:ruby) and crust.has(:orchid)
}

test "the arrow keys move the rhythm too" {
  set_time_limit(240s)
  tab = open_bench()
  expect ring(tab) == ["290", "1150"]
  tab.press_in(css(".chart"), "left")
  tab.press_in(css(".chart"), "up")
  expect ring(tab) == ["283", "1179"]
}

test "a kind that's alone in the trap goes down the pipe into its jar" {
  set_time_limit(240s)
  tab = open_bench()
  wait(3s)
  expect accounts(tab) == "Mass 9,480 0 0 9,480 Charge 280 0 0 280"
  expect tab.is_disabled("Shake the poles") and tab.is_disabled("Pour")
  tune(tab, 104, 278)
  wait(6s)
  tab.click("Fill the Jade jar")
  expect accounts(tab) == "Mass 0 7,320 2,160 9,480 Charge 0 190 90 280"
  expect jars(tab) == ["empty", "90/90 100% pure", "empty"]

  look_after(tab, 1s)
  expect kinds_along(tab, vec2(2.3, 0.3), vec2(2.9, 0.3)) == [:jade]
  look_after(tab, 3s)
  expect kinds_at_bottom_of_jar(tab, three_jars[0]) == []
    and kinds_at_bottom_of_jar(tab, three_jars[1]) == [:jade]

  // A finished jar's glass glows, above its specks too.
  expect kind_at(tab, vec2(3.32, 0.62)) == :jade

  tab.click("Shake the poles")
  expect accounts(tab) == "Mass 7,320 0 2,160 9,480 Charge 190 0 90 280"
}

test "a jar of the whole mixture shows its purity, and can be tipped back" {
  set_time_limit(240s)
  tab = open_bench()
  expect tab.is_disabled("Fill the Ruby jar")
  expect tab.texts(css(".jar small"))
    == ["mass 96 charge +2", "mass 24 charge +1", "mass 12 charge +1"]
  wait(3s)
  tab.click("Fill the Ruby jar")
  expect jars(tab) == ["empty", "empty", "50/50 23% pure"]
  look_after(tab, 5s)
  expect kinds_at_bottom_of_jar(tab, three_jars[2]).has(:orchid)
    and kind_at(tab, vec2(4.32, 0.62)) is none
  tab.click("Tip the Ruby jar back")
  expect accounts(tab) == "Mass 9,480 0 0 9,480 Charge 280 0 0 280"
}

test "another mixture waits in the flask, and can be poured a little at a time" {
  set_time_limit(240s)
  tab = open_bench()
  pick(tab, "The same weight")
  expect tab.texts(css(".jar .kind-name")) == ["Cobalt", "Amber"]
  expect accounts(tab) == "Mass 0 0 0 0 Charge 0 0 0 0"
  expect tab.is_visible("Pour in the mixture. Each kind belongs in its own jar.")

  tab.click("Pour")
  wait(1s)
  tab.click("Stop pouring")
  part = accounts(tab)
  wait(1s)
  expect accounts(tab) == part and not part.starts_with("Mass 0") and not tab.is_disabled("Pour")
}

test "the demonstrator moves the ring until the student takes over" {
  set_time_limit(240s)
  tab = open_bench()
  tab.click("Show me")
  wait(4s)
  expect ring(tab) != ["290", "1150"]
  tune(tab, 104, 278)
  wait(1s)
  expect ring(tab) == ["104", "278"]
  expect tab.attribute("Show me", "aria-pressed") == "false"
}

test "slow motion draws out a pour that would be over in two seconds" {
  set_time_limit(240s)
  tab = open_bench()
  tab.click("Slow")
  wait(2s)
  expect tab.is_visible("Stop pouring")
  tab.click("Slow")
  wait(2s)
  expect not tab.is_visible("Stop pouring")
}

test "in the steady view the shells stand still, and the poles don't flash" {
  set_time_limit(600s)
  tab = open_bench()
  tab.click("Steady")
  look_after(tab, 5s)
  expect kinds_along(tab, vec2(0, 0), vec2(-0.75, 0)) == [:ruby, :jade, :orchid]
  beside_pole = color_at(tab, vec2(0.68, 0.68))
  for _ in 0..5 {
    wait(100ms)
    expect color_at(tab, vec2(0.68, 0.68)) == beside_pole

    // Only faint streaks reach this far from the jade shell. Its beads would, at the end of a
    // swing.
    gap = List.filled_by(20, k => direction(0.5 + F32(k) * 0.03) * 0.255)
    expect gap.all(at => color_at(tab, at).g < 170)
  }
}

test "pressing on the trap holds the wand there, which clears the specks from around it" {
  set_time_limit(240s)
  tab = open_bench()
  wait(3s)
  tab.point_at(css(".trap-window"), 192 - 0.55 * 150, 192)
  tab.pointer_down()
  look_after(tab, 2s)
  expect is_white(color_at(tab, vec2(-0.55, 0)))
  expect not kinds_along(tab, vec2(-0.42, 0), vec2(-0.7, 0.1)).has(:orchid)
  tab.pointer_up()
  look(tab)
  expect not is_white(color_at(tab, vec2(-0.55, 0)))
}

test "the keys work the bench, and the help lists them" {
  set_time_limit(240s)
  tab = open_bench()
  tab.press("p")
  wait(1s)
  tab.press("1")
  expect jars(tab).map(text => text == "empty") == [false, true, true]

  tab.click("Help")
  expect tab.has_text(css("dialog"), "Fill the Orchid jar")
  tab.click("Back to the bench")
  expect tab.count(css("dialog")) == 0
}

test "the bench runs on with the sound turned on" {
  set_time_limit(240s)
  tab = open_bench()
  tab.click("Sound")
  tune(tab, 49, 1165)
  wait(4s)
  expect tab.attribute("Sound", "aria-pressed") == "true"
  expect accounts(tab) == "Mass 0 9,480 0 9,480 Charge 0 280 0 280"
}

test "on a phone the bench stands in a column, and its picture still lines up with its controls" {
  set_time_limit(240s)
  tab = open_bench()
  tab.resize(390, 800)
  wait(100ms)
  tab.point_at(css(".chart"), 60, 100)
  tab.pointer_down()
  look(tab)
  chart = tab.bounding_box(css(".chart"))
  expect chart.width > 280 and not tab.overflows_horizontally(css("html"))
  expect is_white(drawn_at(tab, chart.x + 60, chart.y + 100))
}

test "a whole mixture is sorted by hand, which earns a rosette and the next mixture" {
  set_time_limit(240s)
  tab = open_bench()
  pick(tab, "The same weight")
  tune(tab, 130, 546)
  tab.click("Pour")
  wait(8s)
  expect tab.is_visible("Only Cobalt is left dancing. Fill its jar.")
  tab.click("Fill the Cobalt jar")
  tune(tab, 184, 546)
  tab.click("Shake the poles")
  look_after(tab, 2s)
  expect kinds_along(tab, on_chart(0.05, 0.1), on_chart(0.6, 0.1), steps: 120) == [:amber]

  tab.click("Fill the Amber jar")
  expect not tab.is_visible("Next mixture")
  look_after(tab, 5s)
  expect jars(tab) == ["140/140 100% pure", "70/70 100% pure"]
  expect kinds_along(tab, vec2(0.1, 0), vec2(0.9, 0), steps: 120) == [:amber, :cobalt]
  tab.click("Next mixture")
  expect tab.texts(css(".jar .kind-name")) == ["Cobalt", "Jade", "Amber"]
}

test "the work so far outlasts the loss of the GPU" {
  set_time_limit(240s)
  tab = open_bench()
  wait(3s)
  tab.click("Fill the Jade jar")
  tab.lose_gpu(missing_for: 1s)
  look_after(tab, 6s)
  expect accounts(tab) == "Mass 0 0 9,480 9,480 Charge 0 0 280 280"
  expect kinds_at_bottom_of_jar(tab, three_jars[1]).has(:orchid)
}

test "the flask, the pipe, the jars and the shelf are drawn even while they're empty" {
  set_time_limit(240s)
  tab = open_bench()
  look(tab)
  expect three_jars.map(middle => kind_at(tab, vec2(middle, 0.43))) == [:orchid, :jade, :ruby]
  for brass in [color_at(tab, vec2(2.6, 0.94)), color_at(tab, vec2(-1.33, 0))] {
    expect brass.r > brass.g > brass.b + 25
  }

  // Glass shows as an edge that's brighter than the wall beside it.
  wall = color_at(tab, vec2(1, -1.73))
  for edge in [vec2(0.768, -1.73), vec2(2.6, 0.262), vec2(2.318, 0.7)] {
    expect color_at(tab, edge).g > wall.g + 20
  }
}

test "a falling speck has a tail" {
  set_time_limit(240s)
  tab = open_bench()
  look(tab)

  // No bead is over 8 pixels across, so only a tail makes a long run of one color down the stream.
  var longest = 0
  for column in -2..=2 {
    var run = 0, last: Kind? = none
    for row in 0..60 {
      kind = kind_at(tab, vec2(F32(column), F32(row) - 170) / 150)
      run = if kind is not none and kind == last { run + 1 } else { 1 }
      (longest, last) = (max(longest, run), kind)
    }
  }

  expect longest > 16
}

test "specks flash as they hit a pole" {
  set_time_limit(240s)
  tab = open_bench()
  wait(3s)
  tune(tab, 49, 1500)
  wait(500ms)
  look(tab)
  before_poles = [vec2(0.66, 0.66), vec2(-0.66, 0.66)]
  expect before_poles.any(at => color_at(tab, at).g > 150)
  look_after(tab, 3s)
  expect before_poles.all(at => color_at(tab, at).g < 150)
}

// The mean brightness of a band along the face of each pole.
fn pole_faces(tab: BrowserTab) -> List<Int> {
  List.filled_by(4, pole => {
    outward = direction(0.785 + F32(pole) * 1.571)
    band = List.filled_by(60, k => {
      toward_trap = outward.rotate(direction(F32(k / 3) * 0.08 - 0.76)) * -1
      color_at(tab, outward * 1.58 + toward_trap * (0.5 + F32(k % 3) * 0.05))
    })

    band.sum(pixel => pixel.r + pixel.g + pixel.b) / (3 * band.size)
  })
}

test "in the steady view a whole cloud sticks to the poles, and never lights them up" {
  set_time_limit(600s)
  tab = open_bench()
  wait(5s)
  tab.click("Steady")
  tune(tab, 40, 1400)
  look(tab)
  frames = List.filled_by(12, _ => {
    wait(100ms)
    pole_faces(tab)
  })

  look_after(tab, 5s)
  expect accounts(tab) == "Mass 0 9,480 0 9,480 Charge 0 280 0 280"
  for pole, at_rest in pole_faces(tab) {
    for frame in frames { expect frame[pole] <= at_rest + 10 }
  }
}

test "in the steady view the trap's picture stands still from the moment that nothing is aloft" {
  set_time_limit(600s)
  is_steady = each(true, false)
  tab = open_bench()
  wait(3s)
  if is_steady { tab.click("Steady") }
  tune(tab, 60, 1400)
  tab.point_at(css(".trap-window"), 192, 192)
  tab.pointer_down()
  while not accounts(tab).starts_with("Mass 0 ") { wait(100ms) }

  // The wand is at the first of these, and specks have just hit the others.
  places = [vec2(0, 0), vec2(0.72, 0.72), vec2(-0.72, 0.72)]
  look(tab)
  first = places.map(at => pixels(tab, at - 0.1, at + 0.1, 10))
  look_after(tab, 1s)
  later = places.map(at => pixels(tab, at - 0.1, at + 0.1, 10))
  expect List.filled_by(3, k => later[k] == first[k]) == List.filled(3, is_steady)
}

test "each icon fits in its button, however the window is shaped" {
  set_time_limit(240s)
  tab = open_bench()
  for (width, height) in [(800, 360), (320, 560), (1920, 1080)] {
    tab.resize(width, height)
    wait(100ms)
    icons = tab.bounding_boxes(css("button.icon svg"))
    for i, button in tab.bounding_boxes(css("button.icon:has(svg)")) {
      expect 0.4 < icons[i].width / button.width < 0.7
    }
  }
}
