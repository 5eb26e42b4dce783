// Smooth ways to read a texture that has one pixel for each cell. Places are in cells.
import graphics { Frame, Texture }
import shading { Rgba, Vec2, direction, floor, transparent, vec2 }
import ../layout { Layout }

pub inline fn sample_at(texture: Texture, at: Vec2) -> Rgba {
  texture.sample(at / vec2(F32(texture.width), F32(texture.height)))
}

// A cubic B-spline over the 16 nearest cells, which leaves no trace of their corners. The GPU
// blends four cells in each sample, so four well-placed samples are enough.
pub fn sample_rounded(texture: Texture, at: Vec2) -> Rgba {
  (x, y) = (spline_taps(at.x), spline_taps(at.y))
  top = sample_at(texture, vec2(x.low, y.low)).mix(sample_at(texture, vec2(x.high, y.low)), x.share)
  bottom =
    sample_at(texture, vec2(x.low, y.high)).mix(sample_at(texture, vec2(x.high, y.high)), x.share)
  top.mix(bottom, y.share)
}

// Two places to sample along one axis, and the share that the higher one gets.
data Taps { low: F32, high: F32, share: F32 }

fn spline_taps(at: F32) -> Taps {
  cell = floor(at - 0.5)
  t = at - 0.5 - cell
  (first, last) = ((1 - t).powi(3) / 6, t.powi(3) / 6)
  second = (3 * t.powi(3) - 6 * t * t + 4) / 6
  share = 1 - first - second
  Taps { low: cell - 0.5 + second / (1 - share), high: cell + 1.5 + last / share, share }
}

// The average over a few cells in each direction.
pub fn sample_blurred(texture: Texture, at: Vec2) -> Rgba {
  var sum = transparent
  for k in 0..8 {
    angle = F32(k) * 0.7854
    sum += sample_at(texture, at + direction(angle) * 1.1)
      + sample_at(texture, at + direction(angle + 0.39) * 2.4)
  }

  sum / 16
}

// A texture for this frame, with a pixel for each cell.
pub inline fn map_cells(
  edit frame: Frame,
  layout: Layout,
  value: pure fn(Size) -> Rgba,
) -> Texture {
  frame.render_to_texture(layout.width, layout.height, transparent, (edit pass) => {
    pass.fill_with_alpha(:replace, pixel => value(pixel.row() * layout.width + pixel.column()))
  })
}
