// The upper pane of glass, which everything else is seen through.
import gpu
import graphics { Frame, Texture }
import shading { Rgb, Vec2, cos, rgb, rgba, smoothstep, vec2 }
import ../snapshot { Contents, Snapshot }
import ./sampling { map_cells, sample_at, sample_rounded }

// Scratched glass is gray, so it shows on both pale and dark syrup.
const frosting = rgb(0.16, 0.13, 0.11)

// The red channel of `relief` has each cell's dent, the green has its groove, and the blue is 1.0
// unless it's an outlet.
pub data Pane { relief: Texture }

pub fn Pane.new(edit frame: Frame, print: Snapshot, cells: gpu.Buffer<u32>) -> Pane {
  dents = gpu.Buffer.of(print.dents)
  relief = map_cells(edit frame, print.layout, cell => {
    contents = Contents.unpack(cells.items()[cell])
    rgba(dents.items()[cell], F32(contents.groove) / 255, if contents.is_outlet { 0 } else { 1 }, 0)
  })

  Pane { relief }
}

pub fn Pane.cover(self, below: Rgb, at: Vec2) -> Rgb {
  relief = sample_rounded(@relief, at)
  slope = relief - sample_rounded(@relief, at - vec2(0.4, 0.55))
  lit = below.mix(frosting, relief.g * 0.22) * (1 - slope.r * 5 - slope.g * 0.5)
  lit.mix(lit * 0.4 + newtons_rings(relief.r) * 0.6, smoothstep(0.01, 0.35, relief.r) * 0.6)
}

// From 0.0 to 1.0, for a place on the plate's outline.
pub fn Pane.sealed_at(self, edge: Vec2) -> F32 { sample_at(@relief, edge).b }

// Light interferes in a thin gap, and each color has its own spacing of bright rings. They all
// agree where the plates nearly touch, which looks like pearl.
fn newtons_rings(dent: F32) -> Rgb {
  (rgb(30, 35, 41) * (1 - dent).powi(2)).map(cos) * 0.42 + 0.58
}
