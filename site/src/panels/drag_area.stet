// A part of the page that a mouse or a finger can drag across.

// The first pointer to press keeps hold, and any other is ignored until it lets go. `holder` is
// that pointer's id, which the caller can clear to end a drag early.
pub view DragArea(edit holder: Int?, on.drag: PointerEvent, on.let_go, children: view(), ...div) {
  fn lift(pointer: Int) {
    if @holder != pointer { return }
    @holder = none
    on.let_go()
  }

  <div
    ...
    on.pointerdown={
      if @holder is none and event.button == 0 { @holder = event.id }
      if @holder == event.id { on.drag(event) }
    }
    on.pointermove={if @holder == event.id { on.drag(event) }}
    on.pointerup={lift(event.id)}
    on.pointercancel={lift(event.id)}
  >
    children()
  </div>
}
