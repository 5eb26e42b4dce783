// Draws a print: the plate, lying on a dark bench.
import browser
import gpu
import graphics { Frame }
import shading { Camera2d, Rgb, Vec2, srgb, transparent, vec2 }
import ../layout { Layout }
import ../snapshot { Snapshot }
import ./edges
import ./pane { Pane }
import ./syrup { Pool }
import ./water { Water }

const bench = srgb(0x14110f)

// How many cells of the bench show around the plate.
const margin = 8

// A step of a plate this large fits in one frame on an ordinary computer.
const most_cells = 150_000

// A plate that suits a window of this size. Its cells are two pixels wide, or more in a large one.
pub fn layout_for(window: Vec2) -> Layout {
  cells = window / max(2, (window.x * window.y / most_cells).sqrt()) - 2 * margin
  Layout { width: cells.x.to_int_clamped(40, 1000), height: cells.y.to_int_clamped(40, 1000) }
}

// Fits the whole plate in the middle of a window of this size.
pub fn camera_for(layout: Layout, window: Vec2) -> Camera2d {
  needed = (layout.size() + 2 * margin) / window.max(vec2(1, 1))
  size = window * max(needed.x, needed.y)
  Camera2d { top_left: (layout.size() - size) / 2, size }
}

pub fn draw(canvas: HTMLCanvasElement, print: Snapshot) {
  var frame = Frame(canvas)
  camera = camera_for(print.layout, vec2(F32(frame.width), F32(frame.height)))
  (layout, pixel_size) = (print.layout, camera.size.y / F32(frame.height))
  cells = gpu.Buffer.of(print.cells)
  water = Water(edit frame, print, cells)
  pool = Pool(edit frame, print, cells)
  pane = Pane(edit frame, print, cells)

  frame.render_to_screen(bench, (edit pass) => {
    pass.camera = camera
    pass.draw_quads(
      gpu.Buffer.of(print.beads),
      :alpha,
      bead => edges.bead_quad(bead),
      (pixel, _) => edges.bead_color(pixel.uv),
    )
    pass.fill_with_alpha(:premultiplied, pixel => {
      at = pixel.position_2d()
      outside = edges.distance_outside(at, layout.size())
      if outside > margin { return transparent }
      picture = pane.cover(water.cover(pool.color_at(at, pixel_size), at, pixel_size), at)
      edges.trim(picture, at, outside, pane.sealed_at(layout.edge_near(at)), pixel_size)
    })
  })
}
