// The page: a canvas that the GPU draws the bench on, with labels and controls laid over it.
import browser
import gpu
import graphics
import widgets/dialog
import widgets/tooltips
import ./draw/scene
import ./panels/accounts { Accounts }
import ./panels/board { Board }
import ./panels/controls { JarLabels, TrapActions }
import ./panels/help { Help }
import ./panels/stage { Placed, Stage }
import ./panels/toolbar { Toolbar }
import ./panels/trap_window { TrapWindow }
import ./session
import ./sound
import ./stockroom { RandomStockroom, Stockroom }

with Stockroom = RandomStockroom {}

// A hidden tab gets no frames, so the time that one frame can cover is limited.
const longest_frame_ms = 100.0

var screen: HTMLCanvasElement? = none
var has_gpu: Bool? = none

// A browser may take its GPU away, as after a long sleep, and then have none for a while.
task find_gpu {
  loop {
    @has_gpu = await gpu.start()
    if @has_gpu == true {
      await gpu.lost()
      @has_gpu = none
    }

    await sleep(2s)
  }
}

task play {
  run while @has_gpu == true and @screen is some(canvas)

  var last_frame = await Window.next_frame()
  loop {
    now = await Window.next_frame()
    session.advance(F32(min(now - last_frame, longest_frame_ms) / 1000))
    last_frame = now
    sound.follow(session.bench)
    graphics.resize_to_display(canvas)
    scene.draw(canvas, session.bench, session.arrangement, session.sheet, session.is_steady)
  }
}

view Page() {
  <main class="dark" on.keydown={help.press(event)}>
    <canvas
      role="img"
      aria-label="An ion trap, in which colored specks dance between four poles."
      on.mount={@screen = element}
    ></canvas>
    if @has_gpu == false {
      <p class="alert">"This page needs a browser that has WebGPU."</p>
    } else {
      <Panels/>
    }
    <Help/>
    <dialog.ConfirmDialog/>
    <tooltips.Tooltips/>
  </main>
}

view Panels() {
  <Stage>
    <TrapWindow/>
    <Placed area={session.arrangement.title}>
      <h1>"Dancing " <span>"between the poles"</span></h1>
    </Placed>
    <Placed area={session.arrangement.toolbar}><Toolbar/></Placed>
    <Board/>
    <Placed area={session.arrangement.actions}><TrapActions/></Placed>
    <Placed area={session.arrangement.jar_labels}><JarLabels/></Placed>
    <Placed area={session.arrangement.accounts}><Accounts/></Placed>
  </Stage>
}
