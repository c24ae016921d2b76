// Pressing on the trap's window holds a charged wand there, and so do the arrow keys.
import shading { Vec2, vec2 }
import ../layout { area }
import ../poles { chamber_radius }
import ../session
import ./drag_area { DragArea }
import ./stage { Placed }

const key_step: F32 = 0.08

fn hold(event: PointerEvent) {
  across = vec2(F32(event.x / max(event.width, 1)), F32(event.y / max(event.height, 1)))
  session.hold_wand(poles.within_wall((across * 2 - 1) * chamber_radius))
}

// The wand starts from the trap's center.
fn nudge(right: F32, down: F32) {
  tip = session.bench.wand else Vec2.zero()
  session.hold_wand(poles.within_wall(tip + vec2(right, down) * key_step))
}

pub view TrapWindow() {
  var holder: Int? = none

  fn let_go() {
    @holder = none
    session.hold_wand(none)
  }

  <Placed area={area(-chamber_radius, -chamber_radius, 2 * chamber_radius, 2 * chamber_radius)}>
    <DragArea
      class="trap-window"
      role="application"
      aria-label="The trap. The arrow keys stir it with a charged wand, and Escape lifts that out."
      tabindex="0"
      // The window goes when the GPU does, and may have missed the end of a press.
      on.mount={let_go()}
      holder={edit @holder}
      on.drag={hold(value)}
      on.let_go={let_go()}
      on.keydown.left.prevent={nudge(-1, 0)}
      on.keydown.right.prevent={nudge(1, 0)}
      on.keydown.up.prevent={nudge(0, -1)}
      on.keydown.down.prevent={nudge(0, 1)}
      on.keydown.escape={let_go()}
      on.blur={let_go()}
    />
  </Placed>
}
