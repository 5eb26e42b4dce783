// The syrup, with the lines of equal pressure that run through it, and its islands.
import gpu
import graphics { Frame, Texture }
import shading { Rgb, Vec2, abs, fract, ln, noise, rgba, saturate, smoothstep, sqrt, srgb, vec2 }
import ../flow/syrups { Syrup }
import ../islands { top_level }
import ../snapshot { Contents, Snapshot }
import ./sampling { map_cells, sample_at, sample_rounded }

// Each island's color is somewhere between `island` and `other_island`.
pub data Colors { resting: Rgb, squeezed: Rgb, island: Rgb, other_island: Rgb }

fn Colors.new(resting: u32, squeezed: u32, island: u32, other: u32) -> Colors {
  Colors {
    resting: srgb(resting),
    squeezed: srgb(squeezed),
    island: srgb(island),
    other_island: srgb(other),
  }
}

pub table colors_of(syrup: Syrup) -> Colors {
  :nectar  => Colors(0xfbf5ea, 0xe6d3c0, 0xe59a1c, 0xffdc6e)
  :honey   => Colors(0xfdeab8, 0xf0bd5e, 0x080b26, 0x47200f)
  :treacle => Colors(0x100a0a, 0x2c150e, 0xf0c260, 0xfff6e0)
}

// Each pixel of `state` has a cell's pressure. Its other channels have the firmness and the shade,
// both scaled by the last, which is how much of the cell is syrup.
pub data Pool { colors: Colors, state: Texture }

pub fn Pool.new(edit frame: Frame, print: Snapshot, cells: gpu.Buffer<u32>) -> Pool {
  pressures = gpu.Buffer.of(print.pressures)
  state = map_cells(edit frame, print.layout, cell => {
    contents = Contents.unpack(cells.items()[cell])
    amount = 1 - contents.wetness()
    (firmness, shade) = (F32(contents.firmness) / top_level, F32(contents.shade) / top_level)
    rgba(pressures.items()[cell], firmness * amount, shade * amount, amount)
  })

  Pool { colors: colors_of(print.syrup), state }
}

pub fn Pool.color_at(self, at: Vec2, pixel_size: F32) -> Rgb {
  state = sample_rounded(@state, at)
  (pressure, amount) = (saturate(state.r), max(state.a, 0.001))
  streaks = noise(at * 0.012 + noise(at * 0.03) * 0.8) * 0.22
  tint = streaks + sqrt(pressure) * 0.6 + @isobar_at(at, pressure, pixel_size) * 0.45
  @colors.resting
    .mix(@colors.squeezed, tint)
    .mix(@island_at(at, state.b / amount), smoothstep(0, 1, state.g / amount))
}

// The pressure falls by the same share from each line to the next, so they crowd around the fingers
// that are about to race ahead.
fn Pool.isobar_at(self, at: Vec2, pressure: F32, pixel_size: F32) -> F32 {
  if not (0.01 < pressure < 0.9) { return 0 }
  across = sample_at(@state, at + vec2(1, 0)).r - sample_at(@state, at - vec2(1, 0)).r
  down = sample_at(@state, at + vec2(0, 1)).r - sample_at(@state, at - vec2(0, 1)).r
  lines_per_pixel = max(vec2(across, down).length() * 1.5 / pressure * pixel_size, 0.001)
  pixels_away = abs(fract(ln(pressure) * 3 + 0.5) - 0.5) / lines_per_pixel
  smoothstep(1.3, 0.2, pixels_away) * smoothstep(0.01, 0.15, pressure)
    * smoothstep(0.4, 0.2, lines_per_pixel)
}

// An island has a fine grain, like sugar that has crystallized.
fn Pool.island_at(self, at: Vec2, shade: F32) -> Rgb {
  grain = noise(at.rotate(vec2(1.3, 0.8))) * 0.24 + noise(at * 0.06) * 0.16
  @colors.island.mix(@colors.other_island, shade) * (0.78 + grain)
}
