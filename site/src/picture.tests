// These tests look in the picture for the specks, the poles and the glassware.
import shading { direction, vec2 }
import test_tabs { wait }
import ./kinds { Kind }
import ./watching { color_at, kind_at, kinds_along, look, look_after, open_bench, three_jars, tune }

with test_tabs

test "the first mixture pours itself, and settles in shells between four poles" {
  set_time_limit(240s)
  tab = open_bench()
  look_after(tab, 6s)
  expect kinds_along(tab, vec2(0, 0), vec2(-0.75, 0)) == [:ruby, :jade, :orchid]
  expect kinds_along(tab, vec2(-0.85, 0), vec2(-1.2, 0)) == []

  // Poles that face each other have the same charge, and so the same color on their signs.
  signs = [0.785, 2.356, 3.927, 5.498].map(angle => color_at(tab, direction(F32(angle)) * 1.175))
  expect signs.all(sign => sign.r + sign.g + sign.b > 300)
  warmths = signs.map(sign => sign.r - sign.b)
  expect (warmths[0] - warmths[2]).abs() < 8 and (warmths[1] - warmths[3]).abs() < 8
  expect (warmths[0] - warmths[1]).abs() > 15
}

test "the flask empties in a stream through the funnel" {
  set_time_limit(240s)
  tab = open_bench()
  look(tab)
  (heap_left, heap_right) = (vec2(0.35, -1.56), vec2(0.65, -1.56))
  expect kinds_along(tab, heap_left, heap_right).size == 3
  expect kinds_along(tab, vec2(0, -1.5), vec2(0, -1.1)).size >= 2
  look_after(tab, 4s)
  expect kinds_along(tab, heap_left, heap_right) == []
  expect kinds_along(tab, vec2(0, -1.25), vec2(0, -0.9)) == []
}

test "the flask, the pipe, the jars and the shelf are drawn even while they're empty" {
  set_time_limit(240s)
  tab = open_bench()
  look(tab)
  expect three_jars.map(middle => kind_at(tab, vec2(middle, 0.43))) == [:orchid, :jade, :ruby]
  for brass in [color_at(tab, vec2(2.6, 0.94)), color_at(tab, vec2(-1.33, 0))] {
    expect brass.r > brass.g > brass.b + 25
  }

  // Glass shows as an edge that's brighter than the wall beside it.
  wall = color_at(tab, vec2(1, -1.73))
  for edge in [vec2(0.768, -1.73), vec2(2.6, 0.262), vec2(2.318, 0.7)] {
    expect color_at(tab, edge).g > wall.g + 20
  }
}

test "a falling speck has a tail" {
  set_time_limit(240s)
  tab = open_bench()
  look(tab)

  // No bead is over 8 pixels across, so only a tail makes a long run of one color down the stream.
  var longest = 0
  for column in -2..=2 {
    var run = 0, last: Kind? = none
    for row in 0..60 {
      kind = kind_at(tab, vec2(F32(column), F32(row) - 170) / 150)
      run = if kind is not none and kind == last { run + 1 } else { 1 }
      (longest, last) = (max(longest, run), kind)
    }
  }

  expect longest > 16
}

test "specks flash as they hit a pole" {
  set_time_limit(240s)
  tab = open_bench()
  wait(3s)
  tune(tab, 49, 1500)
  wait(500ms)
  look(tab)
  before_poles = [vec2(0.66, 0.66), vec2(-0.66, 0.66)]
  expect before_poles.any(at => color_at(tab, at).g > 150)
  look_after(tab, 3s)
  expect before_poles.all(at => color_at(tab, at).g < 150)
}
