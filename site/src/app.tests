// These tests use the page's controls to pour and sort mixtures, as a student would.
import shading { vec2 }
import test_tabs { css, open_tab, wait }
import ./watching {
  accounts, color_at, is_white, jars, kind_at, kinds_along, kinds_at_bottom_of_jar, look_after,
  mixture_title, on_chart, open_bench, pick, ring, three_jars, tune,
}

with test_tabs

test "a browser with no GPU is told so" {
  expect open_tab("/").is_visible("This page needs a browser that has WebGPU.")
}

test "a drag on the chart sets the rhythm, and the kinds that it doesn't hold land on the poles" {
  set_time_limit(240s)
  tab = open_bench()
  expect tab.texts(css(".legend .forecast")) == ["Orchid held", "Jade held", "Ruby held"]
  tune(tab, 104, 278)

  // With the button up, the pointer changes nothing.
  tab.point_at(css(".chart"), 10, 10)
  expect ring(tab) == ["104", "278"]
  expect tab.texts(css(".legend .forecast"))
    == ["Orchid drifts out", "Jade held", "Ruby swings out"]

  look_after(tab, 8s)
  expect is_white(color_at(tab, on_chart(0.5, 0.333)))
  expect kinds_along(tab, on_chart(0.05, 0.1), on_chart(0.6, 0.1), steps: 120)
    == [:orchid, :jade, :ruby]
  expect kinds_along(tab, vec2(-0.4, -0.1), vec2(0.4, 0.1)) == [:jade]
  crust = kinds_along(tab, vec2(0.62, 0.84), vec2(0.84, 0.62))
    + kinds_along(tab, vec2(-0.62, 0.84), vec2(-0.84, 0.62))
  expect crust.has(:ruby) and crust.has(:orchid)
}

test "a kind that's alone in the trap goes down the pipe into its jar" {
  set_time_limit(240s)
  tab = open_bench()
  wait(3s)
  expect accounts(tab) == "Mass 9,480 0 0 9,480 Charge 280 0 0 280"
  expect tab.is_disabled("Shake the poles") and tab.is_disabled("Pour")
  tune(tab, 104, 278)
  wait(6s)
  tab.click("Fill the Jade jar")
  expect accounts(tab) == "Mass 0 7,320 2,160 9,480 Charge 0 190 90 280"
  expect jars(tab) == ["empty", "90/90 100% pure", "empty"]

  look_after(tab, 1s)
  expect kinds_along(tab, vec2(2.3, 0.3), vec2(2.9, 0.3)) == [:jade]
  look_after(tab, 3s)
  expect kinds_at_bottom_of_jar(tab, three_jars[0]) == []
    and kinds_at_bottom_of_jar(tab, three_jars[1]) == [:jade]

  // A finished jar's glass glows, above its specks too.
  expect kind_at(tab, vec2(3.32, 0.62)) == :jade

  tab.click("Shake the poles")
  expect accounts(tab) == "Mass 7,320 0 2,160 9,480 Charge 190 0 90 280"
}

test "a jar of the whole mixture shows its purity, and can be tipped back" {
  set_time_limit(240s)
  tab = open_bench()
  expect tab.is_disabled("Fill the Ruby jar")
  expect tab.texts(css(".jar small"))
    == ["mass 96 charge +2", "mass 24 charge +1", "mass 12 charge +1"]
  wait(3s)
  tab.click("Fill the Ruby jar")
  expect jars(tab) == ["empty", "empty", "50/50 23% pure"]
  look_after(tab, 5s)
  expect kinds_at_bottom_of_jar(tab, three_jars[2]).has(:orchid)
    and kind_at(tab, vec2(4.32, 0.62)) is none
  tab.click("Tip the Ruby jar back")
  expect accounts(tab) == "Mass 9,480 0 0 9,480 Charge 280 0 0 280"
}

test "another mixture waits in the flask, and can be poured a little at a time" {
  set_time_limit(240s)
  tab = open_bench()
  pick(tab, "The same weight")
  expect tab.texts(css(".jar .kind-name")) == ["Cobalt", "Amber"]
  expect accounts(tab) == "Mass 0 0 0 0 Charge 0 0 0 0"
  expect tab.is_visible("Pour in the mixture. Each kind belongs in its own jar.")

  tab.click("Pour")
  wait(1s)
  tab.click("Stop pouring")
  part = accounts(tab)
  wait(1s)
  expect accounts(tab) == part and not part.starts_with("Mass 0") and not tab.is_disabled("Pour")
}

test "the demonstrator moves the ring until the student takes over" {
  set_time_limit(240s)
  tab = open_bench()
  tab.click("Show me")
  wait(4s)
  expect ring(tab) != ["290", "1150"]
  tune(tab, 104, 278)
  wait(1s)
  expect ring(tab) == ["104", "278"]
  expect tab.attribute("Show me", "aria-pressed") == "false"
}

test "slow motion draws out a pour that would be over in two seconds" {
  set_time_limit(240s)
  tab = open_bench()
  tab.click("Slow")
  wait(2s)
  expect tab.is_visible("Stop pouring")
  tab.click("Slow")
  wait(2s)
  expect not tab.is_visible("Stop pouring")
}

test "the bench runs on with the sound turned on" {
  set_time_limit(240s)
  tab = open_bench()
  tab.click("Sound")
  tune(tab, 49, 1165)
  wait(4s)
  expect tab.attribute("Sound", "aria-pressed") == "true"
  expect accounts(tab) == "Mass 0 9,480 0 9,480 Charge 0 280 0 280"
}

// README.md walks a newcomer through these steps, so keep the two alike.
test "the first mixture is sorted at 600 volts, from its heaviest kind to its lightest" {
  set_time_limit(600s)
  tab = open_bench()
  wait(8s)
  for (jar, beats, masses) in [
    ("Orchid", 93, "0 2,760 6,720"),
    ("Jade", 132, "0 600 8,880"),
    ("Ruby", 186, "0 0 9,480"),
  ] {
    tune(tab, F64(beats), 600)
    if jar != "Orchid" { tab.click("Shake the poles") }
    wait(20s)
    tab.click("Fill the {jar} jar")
    expect accounts(tab).starts_with("Mass {masses} 9,480 ")
  }

  expect jars(tab) == ["70/70 100% pure", "90/90 100% pure", "50/50 100% pure"]
  wait(5s)
  expect tab.is_visible("Every kind is in its own jar, and not a speck was lost.")
}

test "a whole mixture is sorted by hand, which earns a rosette and the next mixture" {
  set_time_limit(240s)
  tab = open_bench()
  pick(tab, "The same weight")
  tune(tab, 130, 546)
  tab.click("Pour")
  wait(8s)
  expect tab.is_visible("Only Cobalt is left dancing. Fill its jar.")
  tab.click("Fill the Cobalt jar")
  tune(tab, 184, 546)
  tab.click("Shake the poles")
  look_after(tab, 2s)
  expect kinds_along(tab, on_chart(0.05, 0.1), on_chart(0.6, 0.1), steps: 120) == [:amber]

  tab.click("Fill the Amber jar")
  expect not tab.is_visible("Next mixture")
  look_after(tab, 5s)
  expect jars(tab) == ["140/140 100% pure", "70/70 100% pure"]
  expect kinds_along(tab, vec2(0.1, 0), vec2(0.9, 0), steps: 120) == [:amber, :cobalt]
  tab.click("Next mixture")
  expect tab.texts(css(".jar .kind-name")) == ["Cobalt", "Jade", "Amber"]
}

test "the mixture after the rainbow is the first again, and it starts with no question" {
  set_time_limit(600s)
  tab = open_bench()
  pick(tab, "The whole rainbow")
  tab.click("Show me")
  while not tab.is_visible("Next mixture") { wait(1s) }
  tab.click("Show me")
  expect mixture_title(tab) == "The whole rainbow"

  tab.click("Next mixture")
  wait(1s)
  expect tab.count(css("dialog")) == 0 and mixture_title(tab) == "Three gems"
  expect accounts(tab) == "Mass 0 0 0 0 Charge 0 0 0 0" and tab.is_enabled("Pour")
  expect ring(tab) == ["290", "1150"]
}
