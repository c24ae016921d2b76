// The words on the spectrum. The GPU draws its peaks.
import ../peaks
import ../scan
import ../session

live counts = scan.count_by_mark(session.bench.readings())
live fell_early = session.bench.scan?.fell_early else 0

live progress = match session.bench.scan?.stage {
  none => "no scan yet"
  some(:approaching) => "going to {rhythm_in_words()}"
  some(:sweeping) => "sweeping at {rhythm_in_words()}"
  some(:whole) if @fell_early > 0 => "finished, but {@fell_early} fell before the sweep"
  some(:whole) => "finished"
  some(:stopped_early) => "stopped early"
}

fn rhythm_in_words() -> Text {
  ring = session.bench.rhythm
  "{ring.beats_a_minute().to_fixed(0)} beats, {ring.volts().to_fixed(0)} volts"
}

pub view Spectrum() {
  <div class="spectrum">
    <p class="scan-stage">{@progress}</p>
    for i, mark in scan.marks key i {
      <p class="mark" style.left="{peaks.position(F32(mark)) * 100}%">
        <small>"{mark}"</small>" "<b>"{@counts[i]}"</b>
      </p>
    }
    <small class="count-axis">"readings"</small>
    <small class="mark-axis">"mass ÷ charge"</small>
  </div>
}
