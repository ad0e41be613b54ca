// The canvas, which draws the world on each frame and takes the viewer's taps and drags.
import browser
import gpu
import graphics
import extra/gestures
import ../paint/scene { Scenery }
import ./session

var screen: HTMLCanvasElement? = none
var has_gpu: Bool? = none
var pointers = gestures.Pointers.new()

// A browser may take its GPU away, as after a long sleep, and then have none for a while.
task find_gpu {
  loop {
    @has_gpu = await gpu.start()
    if @has_gpu == true {
      await gpu.lost()
      @has_gpu = none
    }

    await sleep(2s)
  }
}

task play {
  run while @has_gpu == true and @screen is some(canvas)

  scenery = Scenery()
  var last_frame = await Window.next_frame()
  loop {
    now = await Window.next_frame()
    session.advance((now - last_frame) / 1000.0)
    last_frame = now
    graphics.resize_to_display(canvas)
    scenery.draw(canvas, session.world, session.camera.view(), session.subject, session.waved)
  }
}

// The arrows pan, + and - zoom, and Enter uses the tool in the middle of the window.
fn hear_key(event: KeyEvent) {
  (width, height) = Window.size()
  if event.key == "Enter" {
    session.use_tool(session.camera.place_at(F64(width) / 2.0, F64(height) / 2.0))
  } else if gestures.key(event, F64(width), F64(height)) is some(motion) {
    session.move_camera(motion)
  }
}

pub view Stage() {
  <canvas
    role="img"
    aria-label="A sprawling vine, where caterpillars pay ants in syrup to guard them from wasps."
    tabindex="0"
    on.mount={@screen = element}
    on.keydown={hear_key(event)}
    on.pointerdown={if event.button == 0 { @pointers.press(event) }}
    on.pointermove={if @pointers.move(event) is some(motion) { session.move_camera(motion) }}
    on.pointerup={
      if @pointers.lift(event) { session.use_tool(session.camera.place_at(event.x, event.y)) }
    }
    on.pointercancel={@pointers.cancel(event)}
    on.wheel.prevent={session.move_camera(gestures.wheel(event, always_zooms: true))}
  ></canvas>
  if @has_gpu == false { <p class="panel no-gpu">"This page needs WebGPU."</p> }
}
