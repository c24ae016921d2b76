// What the page remembers. None of it is on the GPU, so the work so far outlasts the loss of one.
import ./demonstrator { Demonstrator }
import ./kinds { Kind }
import ./lab { Lab }
import ./layout
import ./mixtures { Mixture }
import ./rhythm { Rhythm }

pub var bench = opening_lab()
var demonstration: Demonstrator? = none

pub live is_demonstrating = @demonstration is not none
pub live arrangement = layout.wide

// The first mixture pours itself, so that there's something to watch at once.
fn opening_lab() -> Lab {
  var opening = Lab(:three_gems)
  opening.set_pouring(true)
  for _ in 0..90 { opening.step(1.0 / 30.0) }
  opening
}

pub fn advance(seconds: F32) {
  if edit @demonstration is some(running) { running.step(edit @bench, seconds) }
  @bench.step(seconds)
}

pub fn toggle_demonstration() {
  @demonstration = if @is_demonstrating { none } else { Demonstrator() }
}

pub type Move =
  | start(Mixture)
  | tune(Rhythm)
  | toggle_pouring
  | shake_poles
  | fill_jar(Kind)
  | tip_back(Kind)

// Any move of the student's takes the controls back from the demonstrator.
pub fn make(move: Move) {
  @demonstration = none
  match move {
    :start(mixture) => @bench = Lab(mixture)
    :tune(rhythm) => @bench.rhythm = rhythm
    :toggle_pouring => @bench.set_pouring(not @bench.is_pouring)
    :shake_poles => @bench.shake_poles()
    :fill_jar(jar) => @bench.fill_jar(jar)
    :tip_back(jar) => @bench.tip_back(jar)
  }
}
