// Pressing on the trap's window holds a charged wand there.
import shading { vec2 }
import ../layout { area }
import ../poles { chamber_radius }
import ../session
import ./stage { Placed }

fn hold(event: PointerEvent) {
  across = vec2(F32(event.x / max(event.width, 1)), F32(event.y / max(event.height, 1)))
  session.hold_wand(poles.within_wall((across * 2 - 1) * chamber_radius))
}

pub view TrapWindow() {
  // The pointer that has the wand. Any other is ignored until it lets go.
  var holder: Int? = none

  fn let_go() {
    @holder = none
    session.hold_wand(none)
  }

  <Placed area={area(-chamber_radius, -chamber_radius, 2 * chamber_radius, 2 * chamber_radius)}>
    <div
      class="trap-window"
      // The window goes when the GPU does, and may have missed the end of a press.
      on.mount={let_go()}
      on.pointerdown={
        if @holder is none and event.button == 0 { @holder = event.id }
        if @holder == event.id { hold(event) }
      }
      on.pointermove={if @holder == event.id { hold(event) }}
      on.pointerup={if @holder == event.id { let_go() }}
      on.pointercancel={if @holder == event.id { let_go() }}
    ></div>
  </Placed>
}
