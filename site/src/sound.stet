// Plays the bench's notes, once the student has turned the sound on.
import browser
import ./lab { Lab }
import ./notes { Note }

// A shower of specks is thinned to one note in this many seconds.
const least_gap = 0.07

pub var is_on = false
var audio: AudioContext? = none
var last_squeeze = 0
var last_landing = 0.0

// A browser allows sound only after a click, so the context is made here.
pub fn toggle() {
  if @audio is none and window.supports("AudioContext") { @audio = AudioContext() }
  @is_on = not @is_on
}

pub fn follow(lab: Lab) {
  if not @is_on { return }
  context = @audio else return
  squeeze = notes.squeezes(lab)
  if replace(edit @last_squeeze, squeeze) != squeeze { play(context, notes.for_squeeze(squeeze)) }
  if context.current_time - @last_landing >= least_gap and notes.for_landing(lab) is some(note) {
    @last_landing = context.current_time
    play(context, note)
  }
}

fn play(context: AudioContext, note: Note) {
  now = context.current_time
  tone = OscillatorNode(context, frequency: note.hertz, type: :sine)
  volume = GainNode(context)
  volume.gain.set_value_at_time(0, now)
  volume.gain.linear_ramp_to_value_at_time(note.volume, now + 0.005)
  volume.gain.exponential_ramp_to_value_at_time(0.0005, now + note.seconds)
  tone.connect(volume)
  volume.connect(context.destination)
  tone.start(now)
  tone.stop(now + note.seconds)
}
