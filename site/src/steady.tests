// These tests turn Steady on, and look for anything that still swings or flashes.
import shading { direction, vec2 }
import test_tabs { BrowserTab, css, wait }
import ./watching { accounts, color_at, kinds_along, look, look_after, open_bench, pixels, tune }

with test_tabs

test "Steady starts on just if the device asks for less motion, and a press changes it" {
  set_time_limit(240s)
  asks_for_less_motion = each(true, false)
  tab = open_bench(asks_for_less_motion: asks_for_less_motion)
  expect tab.attribute("Steady", "aria-pressed") == "{asks_for_less_motion}"
  tab.click("Steady")
  expect tab.attribute("Steady", "aria-pressed") == "{not asks_for_less_motion}"
}

test "in the steady view the shells stand still, and the poles don't flash" {
  set_time_limit(600s)
  tab = open_bench()
  tab.click("Steady")
  look_after(tab, 5s)
  expect kinds_along(tab, vec2(0, 0), vec2(-0.75, 0)) == [:ruby, :jade, :orchid]
  beside_pole = color_at(tab, vec2(0.68, 0.68))
  for _ in 0..5 {
    wait(100ms)
    expect color_at(tab, vec2(0.68, 0.68)) == beside_pole

    // Only faint streaks reach this far from the jade shell. Its beads would, at the end of a
    // swing.
    gap = List.filled_by(20, k => direction(0.5 + F32(k) * 0.03) * 0.255)
    expect gap.all(at => color_at(tab, at).g < 170)
  }
}

// The mean brightness of a band along the face of each pole.
fn pole_faces(tab: BrowserTab) -> List<Int> {
  List.filled_by(4, pole => {
    outward = direction(0.785 + F32(pole) * 1.571)
    band = List.filled_by(60, k => {
      toward_trap = outward.rotate(direction(F32(k / 3) * 0.08 - 0.76)) * -1
      color_at(tab, outward * 1.58 + toward_trap * (0.5 + F32(k % 3) * 0.05))
    })

    band.sum(pixel => pixel.r + pixel.g + pixel.b) / (3 * band.size)
  })
}

test "in the steady view a whole cloud sticks to the poles, and never lights them up" {
  set_time_limit(600s)
  tab = open_bench()
  wait(5s)
  tab.click("Steady")
  tune(tab, 40, 1400)
  look(tab)
  frames = List.filled_by(12, _ => {
    wait(100ms)
    pole_faces(tab)
  })

  look_after(tab, 5s)
  expect accounts(tab) == "Mass 0 9,480 0 9,480 Charge 0 280 0 280"
  for pole, at_rest in pole_faces(tab) {
    for frame in frames { expect frame[pole] <= at_rest + 10 }
  }
}

test "in the steady view the trap's picture stands still from the moment that nothing is aloft" {
  set_time_limit(600s)
  is_steady = each(true, false)
  tab = open_bench()
  wait(3s)
  if is_steady { tab.click("Steady") }
  tune(tab, 60, 1400)
  tab.point_at(css(".trap-window"), 192, 192)
  tab.pointer_down()
  while not accounts(tab).starts_with("Mass 0 ") { wait(100ms) }

  // The wand is at the first of these, and specks have just hit the others.
  places = [vec2(0, 0), vec2(0.72, 0.72), vec2(-0.72, 0.72)]
  look(tab)
  first = places.map(at => pixels(tab, at - 0.1, at + 0.1, 10))
  look_after(tab, 1s)
  later = places.map(at => pixels(tab, at - 0.1, at + 0.1, 10))
  expect List.filled_by(3, k => later[k] == first[k]) == List.filled(3, is_steady)
}
