// Patterns of grooves. A groove is a line where the gap is wider, so fingers like to follow it.
import math { tau }
import shading { Vec2, abs, direction, ln, round, sin }

pub table Pattern | label: Str {
  smooth          | "Smooth"
  frost           | "Frost"
  weave           | "Weave"
  waves           | "Waves"
  whirl           | "Whirl"
  web             | "Web"
}

// How far a place is from the nearest groove. It's measured from the middle of the plate, in cells.
pub fn Pattern.distance_from(self, at: Vec2) -> F32? {
  match self {
    :smooth => none
    :frost => to_triangles(at.rotate(direction(tau / 24)), 13)
    :weave => min(to_ruling(at, tau / 8, 16), to_ruling(at, -tau / 8, 16))
    :waves => to_multiple(at.y + sin(at.x * 0.04) * 16, 13)
    :whirl => to_spiral(at, 24, 1.2)
    :web => min(to_multiple(at.length(), 15), to_spiral(at, 7, 0))
  }
}

fn to_multiple(x: F32, spacing: F32) -> F32 { abs(x - round(x / spacing) * spacing) }

fn to_ruling(at: Vec2, angle: F32, spacing: F32) -> F32 {
  to_multiple(at.dot(direction(angle)), spacing)
}

fn to_triangles(at: Vec2, spacing: F32) -> F32 {
  slanting = min(to_ruling(at, tau / 6, spacing), to_ruling(at, -tau / 6, spacing))
  min(to_ruling(at, 0, spacing), slanting)
}

// With no twist, the arms are straight spokes.
fn to_spiral(at: Vec2, arms: F32, twist: F32) -> F32 {
  radius = max(at.length(), 0.01)
  angle = at.y.atan2(at.x) - ln(radius) * twist
  to_multiple(angle, tau / arms) * radius / (1 + twist * twist).sqrt()
}
