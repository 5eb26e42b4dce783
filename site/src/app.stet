// The page: it finds a GPU, steps the print 30 times a second, and draws it.
import browser
import gpu
import graphics
import shading { vec2 }
import site
import ./drawing/scene
import ./print { Print, steps_per_second }

const config = site.Config { wasm: ["site/src/print"] }
const step_milliseconds = 1000.0 / steps_per_second

var screen: HTMLCanvasElement? = none
var has_gpu: Bool? = none

// A browser may take its GPU away, as after a long sleep, and then have none for a while.
task find_gpu {
  loop {
    @has_gpu = await gpu.start()
    if @has_gpu == true {
      await gpu.lost()
      @has_gpu = none
    }

    await sleep(2s)
  }
}

task play {
  run while @has_gpu == true and @screen is some(canvas)

  layout = scene.layout_for(vec2(F32(canvas.client_width), F32(canvas.client_height)))
  var print = Print(layout, :honey, 1)
  _ = print.inject(layout.size() / 2, :indigo)
  var due = 0.0
  loop {
    now = await Window.next_frame()
    if now < due { continue }
    due = max(due, now - step_milliseconds / 4) + step_milliseconds
    print.step()
    graphics.resize_to_display(canvas)
    scene.draw(canvas, print.snapshot())
  }
}

view Page() {
  <main>
    <canvas
      role="img"
      aria-label="Colored water branching through syrup"
      on.mount={@screen = element}
    ></canvas>
    if @has_gpu == false { <p>"This page needs WebGPU."</p> }
  </main>
}
