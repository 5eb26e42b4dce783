// The colored water. Its shade and its growth rings both show when each cell was reached.
import gpu
import graphics { Frame, Texture }
import math { tau }
import shading {
  Rgb, Rgba, Vec2, Vec3, direction, exp, rgba, saturate, smoothstep, transparent, vec2, vec3, white,
}
import ../snapshot { Contents, Snapshot }
import ./sampling { sample_at, sample_blurred, sample_rounded }

const seconds_per_ring: F32 = 1.3

// Each texture has a pixel for each cell, scaled by how wet the cell is. `dye` has the color, with
// the wetness as its alpha, and `haze` is the same blurred. `age` has the angle that the rings had
// reached, as a direction so that it can be blended, and then how fresh the water is.
pub data Water { dye: Texture, haze: Texture, age: Texture }

pub fn Water.new(edit frame: Frame, print: Snapshot, cells: gpu.Buffer<u32>) -> Water {
  (layout, now, reached) = (print.layout, print.seconds, gpu.Buffer.of(print.reached))
  dye = sampling.map_cells(edit frame, layout, cell => {
    contents = Contents.unpack(cells.items()[cell])
    contents.ink.color_at(reached.items()[cell]).opaque() * contents.wetness()
  })

  age = sampling.map_cells(edit frame, layout, cell => {
    ring = direction(reached.items()[cell] / seconds_per_ring * tau)
    freshness = exp((reached.items()[cell] - now) * 1.2)
    rgba(ring.x, ring.y, freshness, 1) * Contents.unpack(cells.items()[cell]).wetness()
  })

  haze = sampling.map_cells(edit frame, layout, cell => sample_blurred(dye, layout.center_of(cell)))
  Water { dye, haze, age }
}

// Draws the water over the syrup's color. `pixel_size` is in cells.
pub fn Water.cover(self, syrup: Rgb, at: Vec2, pixel_size: F32) -> Rgb {
  dye = sample_rounded(@dye, at)
  shadow = sample_at(@haze, at - vec2(0.8, 1.3))
  shaded = syrup * (white * (1 - shadow.a * 0.6) + shadow.rgb() * 0.45)
  if dye.a < 0.1 { return shaded }

  edge = min(pixel_size * 0.45, 0.4)
  shaded.mix(@color_at(at, dye), smoothstep(0.5 - edge, 0.5 + edge, dye.a))
}

fn Water.color_at(self, at: Vec2, dye: Rgba) -> Rgb {
  (ink, age) = (dye.rgb() / dye.a, sample_rounded(@age, at) / dye.a)
  pale = ink.map(shading.sqrt)
  line =
    smoothstep(0.8, 1, age.rg().normalize_or_zero().x) * smoothstep(0.3, 0.7, age.rg().length())
  ringed = (ink * (1 - age.g * 0.25)).mix(pale, saturate(line * 0.55 + age.b * 0.8))
  meniscus = 0.35 + 0.65 * smoothstep(0.55, 0.92, dye.a)
  ringed * meniscus + (pale + 0.3) * @gloss_at(at)
}

// The water's rounded edge catches a light from the top left.
fn Water.gloss_at(self, at: Vec2) -> F32 {
  toward_light = vec2(-0.45, -0.6)
  slope = sample_at(@haze, at - toward_light).a - sample_at(@haze, at + toward_light).a
  smoothstep(0.12, 0.42, slope).powi(2) * 0.3
}
