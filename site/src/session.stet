// What the page remembers. None of it is on the GPU, so the work so far outlasts the loss of one.
import ./kinds { Kind }
import ./lab { Lab }
import ./layout
import ./mixtures { Mixture }
import ./rhythm { Rhythm }

pub var bench = opening_lab()
pub live arrangement = layout.wide

// The first mixture pours itself, so that there's something to watch at once.
fn opening_lab() -> Lab {
  var opening = Lab(:three_gems)
  opening.set_pouring(true)
  for _ in 0..90 { opening.step(1.0 / 30.0) }
  opening
}

pub fn advance(seconds: F32) { @bench.step(seconds) }

pub fn start(mixture: Mixture) { @bench = Lab(mixture) }

pub fn tune(rhythm: Rhythm) { @bench.rhythm = rhythm }

pub fn toggle_pouring() { @bench.set_pouring(not @bench.is_pouring) }

pub fn shake_poles() { @bench.shake_poles() }

pub fn fill_jar(jar: Kind) { @bench.fill_jar(jar) }

pub fn tip_back(jar: Kind) { @bench.tip_back(jar) }
