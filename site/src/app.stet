// The page: it finds a GPU, steps the print 30 times a second, and draws it.
import browser
import gpu
import graphics
import site
import widgets/toasts
import widgets/tooltips
import ./aim
import ./commands { Help }
import ./drawing/scene
import ./keeping/leaving
import ./keeping/orders
import ./panel { Panel }
import ./print { steps_per_second }
import ./session { Session }
import ./studio

const config = site.Config { wasm: ["site/src/session"] }
const step_milliseconds = 1000.0 / steps_per_second

var screen: HTMLCanvasElement? = none
var has_gpu: Bool? = none

// A browser may take its GPU away, as after a long sleep, and then have none for a while.
task find_gpu {
  loop {
    @has_gpu = await gpu.start()
    if @has_gpu == true {
      await gpu.lost()
      @has_gpu = none
      orders.start_over()
    }

    await sleep(2s)
  }
}

// The session is kept on the CPU, so it outlasts a lost GPU. A slow computer takes fewer steps, and
// never tries to catch up.
task play {
  run while @screen is some(canvas)

  var due = await Window.next_frame()
  var session = studio.open(canvas)
  loop {
    studio.serve(edit session, canvas)
    if session.standing().is_working {
      // The page answers between the slices of a replay, and keeps its last picture.
      await sleep(1ms)
      session.work()
      continue
    }

    now = await next_frame_unless_asked() else continue
    if now < due or @has_gpu != true { continue }
    due = max(due, now - step_milliseconds / 2) + step_milliseconds
    studio.step(edit session)
    draw(canvas, session)
  }
}

// A request is served at once, even if there are no frames.
fn next_frame_unless_asked() -> F64? {
  await race(
    () => some(await Window.next_frame()),
    () => {
      await until studio.has_requests
      none
    },
  )
}

fn draw(canvas: HTMLCanvasElement, session: Session) {
  graphics.resize_to_display(canvas)
  print = session.snapshot()

  // These come first, since each also draws its own print on the canvas.
  orders.fill(canvas)
  scene.draw(canvas, print)
  leaving.note_plate(session)
}

view Page() {
  <main class="dark" on.keydown={commands.press(event)}>
    <canvas
      role="application"
      tabindex="0"
      aria-label="Colored water branching through syrup between two glass plates"
      on.mount={@screen = element}
      on.pointerdown={
        aim.put_away()
        studio.touch(event)
      }
      on.pointermove={studio.drag(event)}
      on.pointerup={studio.lift(event)}
      on.pointercancel={studio.lift(event)}
      on.keydown={aim.press(event)}
      on.keyup={aim.release(event)}
      on.blur={aim.lift()}
    ></canvas>
    <aim.Ring/>
    if @has_gpu == false { <p class="no-gpu" role="alert">"This page needs WebGPU."</p> }
    <Panel/>
    <Help/>
    <toasts.ToastList/>
    <tooltips.Tooltips/>
  </main>
}
