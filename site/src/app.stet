// The page: it finds a GPU, steps the print 30 times a second, and draws it.
import browser
import gpu
import graphics
import shading { vec2 }
import site
import widgets/toasts
import widgets/tooltips
import ./aim
import ./commands { Help }
import ./drawing/scene
import ./panel { Panel }
import ./print { steps_per_second }
import ./shelf
import ./snapshot { Snapshot }
import ./studio

const config = site.Config { wasm: ["site/src/print"] }
const step_milliseconds = 1000.0 / steps_per_second

var screen: HTMLCanvasElement? = none
var has_gpu: Bool? = none

// A browser may take its GPU away, as after a long sleep, and then have none for a while.
task find_gpu {
  loop {
    @has_gpu = await gpu.start()
    if @has_gpu == true {
      await gpu.lost()
      @has_gpu = none
    }

    await sleep(2s)
  }
}

// The print is kept on the CPU, so it outlasts a lost GPU. A slow computer takes fewer steps, and
// never tries to catch up.
task play {
  run while @screen is some(canvas)
  restart on studio.plate_number

  var due = await Window.next_frame()
  var print = studio.begin_print(vec2(F32(canvas.client_width), F32(canvas.client_height)))
  loop {
    now = await Window.next_frame()
    if now < due or @has_gpu != true { continue }
    due = max(due, now - step_milliseconds / 2) + step_milliseconds
    studio.step(edit print)
    draw(canvas, print.snapshot())
  }
}

fn draw(canvas: HTMLCanvasElement, take print: Snapshot) {
  graphics.resize_to_display(canvas)

  // These come first, since each also draws its own print on the canvas.
  shelf.fill_orders(canvas)
  scene.draw(canvas, print)
  shelf.watch(studio.label, print)
}

view Page() {
  <main class="dark" on.keydown={commands.press(event)}>
    <canvas
      role="application"
      tabindex="0"
      aria-label="Colored water branching through syrup between two glass plates"
      on.mount={@screen = element}
      on.pointerdown={
        aim.put_away()
        studio.touch(event)
      }
      on.pointermove={studio.drag(event)}
      on.pointerup={studio.lift(event)}
      on.pointercancel={studio.lift(event)}
      on.keydown={aim.press(event)}
      on.keyup={aim.release(event)}
      on.blur={aim.lift()}
    ></canvas>
    <aim.Ring/>
    if @has_gpu == false { <p class="no-gpu" role="alert">"This page needs WebGPU."</p> }
    <Panel/>
    <Help/>
    <toasts.ToastList/>
    <tooltips.Tooltips/>
  </main>
}
