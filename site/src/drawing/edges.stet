// The plate's edges: the beads of syrup where they're open, and the wax where they're sealed.
import shading { Quad, Rgb, Rgba, Vec2, noise, smoothstep, srgb, tanh, vec2, white }
import ../beads { Bead }

const amber = srgb(0xe8a232)
const wax = srgb(0xb3222b)
const glint = srgb(0xd8f5ea)

// How far a place is outside the syrup of a plate of this size. It's negative inside.
pub fn distance_outside(at: Vec2, size: Vec2) -> F32 {
  beyond = (at - size / 2).abs() - size / 2 + 1
  beyond.max(Vec2.zero()).length() + min(max(beyond.x, beyond.y), 0)
}

// Cuts the picture to the plate's shape, and runs wax along the parts that are `sealed`.
pub fn trim(picture: Rgb, at: Vec2, outside: F32, sealed: F32, pixel_size: F32) -> Rgba {
  polished = picture.mix(glint, smoothstep(-0.9, -0.3, outside) * 0.45)
  glass = polished.opaque() * smoothstep(pixel_size, 0, outside)

  half_width = sealed * (2.1 + noise(at * 0.15) * 0.7)
  off_center = (outside - 1.7).abs()
  sheen = smoothstep(1, 0, (outside - 1.4).abs()) * noise(at * 0.3)
  lit = wax * (1.1 - off_center * 0.3) + white * (sheen * 0.06)
  glass.mix(lit.opaque(), smoothstep(0, pixel_size, half_width - off_center))
}

// A bead swells more and more slowly, so that it always fits beside the plate.
fn radius_of(bead: Bead) -> F32 {
  (4 + noise(bead.at * 0.11) * 4) * tanh(bead.volume.pow(0.4) * 0.09)
}

pub fn bead_quad(bead: Bead) -> Quad { Quad.square(bead.at, radius_of(bead)) }

pub fn bead_color(uv: Vec2) -> Rgba {
  offset = uv * 2 - 1
  from_center = offset.length()
  highlight =
    smoothstep(0.16, 0.02, (from_center - 0.68).abs()) * (0.5 - (offset.x + offset.y) * 0.4)
  glow = amber * (0.85 - from_center.powi(2) * 0.6)
  (glow + white * (highlight * 0.25)).with_alpha(smoothstep(1, 0.9, from_center))
}
