// Draws a print: as a plate on a dark bench, or as a picture to keep.
import browser
import gpu
import graphics { Frame, Texture, create_texture_by_drawing }
import shading { Camera2d, Rgb, Vec2, srgb, transparent, vec2 }
import ../layout { Layout }
import ../snapshot { Snapshot }
import ./edges
import ./pane { Pane }
import ./syrup { Pool }
import ./water { Water }

const bench = srgb(0x14110f)
const paper = srgb(0xfdfbf6)
const sheet_pixels_per_cell = 4

// How many cells of the bench show around the plate.
const margin = 8

// A step of a plate this large takes an ordinary computer about half of the time that it has.
const most_cells = 150_000

// A plate that suits a window of this size. Its cells are two pixels wide, or more in a large one.
pub fn layout_for(window: Vec2) -> Layout {
  cells = window / max(2, (window.x * window.y / most_cells).sqrt()) - 2 * margin
  Layout { width: cells.x.to_int_clamped(40, 1000), height: cells.y.to_int_clamped(40, 1000) }
}

// Fits the whole plate in the middle of a window of this size.
pub fn camera_for(layout: Layout, window: Vec2) -> Camera2d {
  needed = (layout.size() + 2 * margin) / window.max(vec2(1, 1))
  size = window * max(needed.x, needed.y)
  Camera2d { top_left: (layout.size() - size) / 2, size }
}

// What's between the plates, from the bottom up. Its textures last for one frame.
data Layers { pool: Pool, water: Water, pane: Pane }

fn Layers.new(edit frame: Frame, print: Snapshot) -> Layers {
  cells = gpu.Buffer.of(print.cells)
  pool = Pool(edit frame, print, cells)
  water = Water(edit frame, print, cells)
  Layers { pool, water, pane: Pane(edit frame, print, cells) }
}

fn Layers.color_at(self, at: Vec2, pixel_size: F32) -> Rgb {
  @pane.cover(@water.cover(@pool.color_at(at, pixel_size), at, pixel_size), at)
}

pub fn draw(canvas: HTMLCanvasElement, print: Snapshot) {
  var frame = Frame(canvas)
  layers = Layers(edit frame, print)
  show_on_bench(frame, layers, print)
}

// Draws as usual, and also returns the print by itself on a sheet of paper.
pub fn draw_with_sheet(canvas: HTMLCanvasElement, print: Snapshot) -> Texture {
  var frame = Frame(canvas)
  layers = Layers(edit frame, print)
  sheet = print_on_paper(layers, print.layout)
  show_on_bench(frame, layers, print)
  sheet
}

fn show_on_bench(take frame: Frame, layers: Layers, print: Snapshot) {
  camera = camera_for(print.layout, vec2(F32(frame.width), F32(frame.height)))
  (layout, pixel_size) = (print.layout, camera.size.y / F32(frame.height))
  frame.render_to_screen(bench, (edit pass) => {
    pass.camera = camera
    pass.draw_quads(
      gpu.Buffer.of(print.beads),
      :alpha,
      bead => edges.bead_quad(bead),
      (pixel, _) => edges.bead_color(pixel.uv),
    )
    pass.fill_with_alpha(:premultiplied, pixel => {
      at = pixel.position_2d()
      outside = edges.distance_outside(at, layout.size())
      if outside > margin { return transparent }
      sealed = layers.pane.sealed_at(layout.edge_near(at))
      edges.trim(layers.color_at(at, pixel_size), at, outside, sealed, pixel_size)
    })
  })
}

fn print_on_paper(layers: Layers, layout: Layout) -> Texture {
  (border, pixel_size) = (2 * margin, F32(1) / sheet_pixels_per_cell)
  width = (layout.width + 2 * border) * sheet_pixels_per_cell
  height = (layout.height + 2 * border) * sheet_pixels_per_cell
  create_texture_by_drawing(width, height, transparent, (edit pass) => pass.fill(pixel => {
    at = pixel.position_2d() * pixel_size - F32(border)
    if edges.distance_outside(at, layout.size()) > 0 {
      paper
    } else {
      layers.color_at(at, pixel_size)
    }
  }))
}
