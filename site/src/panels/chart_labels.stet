// The words on the chart, and the dragging that sets the rhythm. The GPU draws its regions.
import ../forecast
import ../kinds { Kind }
import ../rhythm { Rhythm }
import ../session
import ./drag_area { DragArea }

const key_step: F32 = 0.01

live current = session.bench.rhythm
live kinds = session.bench.sample.shelf()

fn drag(event: PointerEvent) {
  session.make(
    :tune(Rhythm(F32(event.x / max(event.width, 1)), F32(1 - event.y / max(event.height, 1))))
  )
}

fn nudge(right: F32, up: F32) {
  session.make(:tune(Rhythm(@current.pace + right * key_step, @current.strength + up * key_step)))
}

pub view Chart() {
  var holder: Int? = none

  <DragArea
    class="chart"
    role="application"
    aria-label="Chart of rhythms. Left and right set the beat, and up and down the strength."
    tabindex="0"
    holder={edit @holder}
    on.drag={drag(value)}
    on.keydown.left.prevent={nudge(-1, 0)}
    on.keydown.right.prevent={nudge(1, 0)}
    on.keydown.up.prevent={nudge(0, 1)}
    on.keydown.down.prevent={nudge(0, -1)}
  >
    <p class="reading">
      <b>{@current.beats_a_minute().to_fixed(0)}</b> <small>" beats a minute"</small> <br/>
      <b>{@current.volts().to_fixed(0)}</b> <small>" volts"</small>
    </p>
    <Axes/>
  </DragArea>

  // Some screen readers can't reach text that's inside an application, so this only lies over it.
  <Legend/>
}

view Legend() {
  <ul class="legend">
    for kind in @kinds {
      <li class={kind.name} class.lost={not forecast.holds(kind, @current)}>
        <span class="forecast">
          <span class="kind-name">{kind.label}</span> " {forecast.fate(kind, @current).label}"
        </span>
        " "
        <Count kind={kind}/>
      </li>
    }
  </ul>
}

view Count(kind: Kind) {
  <span class="count" class.stray={session.bench.looks_stray(kind)}>
    if session.bench.shown_count(kind) is some(count) {
      "{count}"<span class="sr-only">" in the trap"</span>
    } else {
      <span aria-hidden="true">"?"</span>
      <span class="sr-only">"an unknown number in the trap"</span>
    }
  </span>
}

view Axes() {
  for beat in [40, 60, 90, 130, 200] {
    <small class="beat-tick" style.left="{Rhythm.tuned(F32(beat), 500).pace * 100}%">
      "{beat}"
    </small>
  }
  for volts in [150, 250, 400, 600, 1000] {
    <small class="volt-tick" style.bottom="{Rhythm.tuned(100, F32(volts)).strength * 100}%">
      "{volts}"
    </small>
  }
  <small class="beat-axis">"faster →"</small>
  <small class="volt-axis"><span>"stronger "</span>"↑"</small>
}
