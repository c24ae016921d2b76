// What the page remembers. None of it is on the GPU, so the work so far outlasts the loss of one.
import router
import shading { Vec2 }
import widgets/dialog
import ./demonstrator { Demonstrator }
import ./kinds { Kind }
import ./lab { Lab }
import ./layout { Shape, Sheet, layout_for }
import ./rhythm { Rhythm }
import ./samples { Sample }
import ./stockroom { Stockroom }

const slow_motion: F32 = 0.15

pub var bench = opening_lab()
var demonstration: Demonstrator? = none
pub var shape = window_shape()
pub var sheet = Sheet.chart
pub var is_slow = false

// A steady view hides the quick swing and all that flashes, and leaves the shells standing still.
pub var is_steady = Window.matches_media("(prefers-reduced-motion: reduce)")

pub live is_demonstrating = @demonstration is not none
pub live arrangement = layout_for(@shape)

fn window_shape() -> Shape {
  (width, height) = Window.size()
  Shape.for_window(width, height)
}

task follow_window {
  loop {
    await Window.wait_for(["resize"])
    @shape = window_shape()
  }
}

// The first mixture pours itself, so that there's something to watch at once.
fn opening_lab() -> Lab {
  var opening = Lab(:three_gems)
  opening.set_pouring(true)
  for _ in 0..90 { opening.step(1.0 / 30.0) }
  opening
}

pub fn advance(real_seconds: F32) {
  seconds = if @is_slow { real_seconds * slow_motion } else { real_seconds }
  if edit @demonstration is some(running) {
    if running.step(edit @bench, seconds) is some(next) { set_out(:known(next)) }
  }

  @bench.step(seconds)
}

pub fn hold_wand(tip: Vec2?) { @bench.wand = tip }

pub fn toggle_slow() { @is_slow = not @is_slow }

pub fn toggle_steady() { @is_steady = not @is_steady }

pub fn show(chosen: Sheet) { @sheet = chosen }

pub fn toggle_demonstration() {
  if @bench.sample.is_unknown() { return }

  // The demonstrator works on the chart, but a scan that it cuts short should be seen to stop.
  if @bench.is_scanning() { @bench.stop_scan() } else if not @is_demonstrating { show(:chart) }
  @demonstration = if @is_demonstrating { none } else { Demonstrator() }
}

pub fn start_unknown() { start(:unknown(Stockroom.fetch())) }

pub action start(sample: Sample) {
  skip if running

  if @bench.is_half_sorted() {
    is_sure = await dialog.confirm(
      "Start “{sample.title()}” from the beginning?",
      detail: "What you've sorted so far will be lost.",
      accept: "Empty the jars",
      decline: "Keep sorting",
      is_destructive: true,
    )
    if not is_sure { return }
  }

  @demonstration = none
  set_out(sample)
}

// Every new mixture starts here, whether the student chose it or the demonstrator did.
fn set_out(sample: Sample) {
  @bench = Lab.with_sample(sample)
  show(:chart)
}

task ask_before_leaving {
  run while @bench.is_half_sorted()

  await router.ask_before_leaving("Leave, and lose what you've sorted so far?")
}

pub type Move =
  | tune(Rhythm)
  | toggle_pouring
  | toggle_scan
  | shake_poles
  | fill_jar(Kind)
  | tip_back(Kind)

// Any move of the student's takes the controls back from the demonstrator.
pub fn make(move: Move) {
  @demonstration = none
  match move {
    :tune(rhythm) => @bench.tune(rhythm)
    :toggle_pouring => @bench.set_pouring(not @bench.is_pouring)
    :toggle_scan => toggle_scan()
    :shake_poles => @bench.shake_poles()
    :fill_jar(jar) => @bench.fill_jar(jar)
    :tip_back(jar) => @bench.tip_back(jar)
  }
}

fn toggle_scan() {
  if @bench.is_scanning() { @bench.stop_scan() } else { @bench.start_scan() }
  if @bench.is_scanning() { show(:spectrum) }
}
