// Pressing on the trap's window holds a charged wand there.
import shading { vec2 }
import ../layout { area }
import ../poles { chamber_radius }
import ../session
import ./stage { Placed }

fn hold(event: PointerEvent) {
  across = vec2(F32(event.x / max(event.width, 1)), F32(event.y / max(event.height, 1)))
  session.hold_wand(poles.within_wall((across * 2 - 1) * chamber_radius))
}

pub view TrapWindow() {
  <Placed area={area(-chamber_radius, -chamber_radius, 2 * chamber_radius, 2 * chamber_radius)}>
    <div
      class="trap-window"
      on.pointerdown={if event.button == 0 { hold(event) }}
      on.pointermove={if session.bench.wand is not none { hold(event) }}
      on.pointerup={session.hold_wand(none)}
      on.pointercancel={session.hold_wand(none)}
    ></div>
  </Placed>
}
