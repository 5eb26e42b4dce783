// The studio's own prints, which it makes one after another until somebody joins in. They use the
// same tools that a person has.
import math { tau }
import shading { Vec2, direction, vec2 }
import ./flow/patterns { Pattern }
import ./flow/syrups { Syrup }
import ./inks { Ink }
import ./tools { Dab, Tool }

pub table Design | title: Str               | syrup: Syrup | pattern: Pattern {
  corals         | "Three Corals"           | :honey       | :smooth
  hoarfrost      | "Hoarfrost"              | :treacle     | :frost
  peony          | "Peony with Thumbprints" | :nectar      | :smooth
  whirlpool      | "Whirlpool"              | :honey       | :whirl
  thicket        | "Moon in a Thicket"      | :treacle     | :smooth
  tides          | "Two Tides"              | :honey       | :waves
  rose_window    | "Rose Window"            | :nectar      | :web
  tapestry       | "Tapestry"               | :treacle     | :weave
}

pub fn Design.next(self) -> Design { Design.all[(Int(self) + 1) % Design.all.size] }

// How to set the design up on a plate of this size.
pub fn Design.dabs(self, size: Vec2) -> List<Dab> {
  (middle, reach) = (size / 2, min(size.x, size.y) / 2)
  match self {
    :corals => drops(size, [(0.36, 0.54, :indigo), (0.74, 0.27, :madder), (0.79, 0.79, :jade)])
    :hoarfrost => [drop(middle, :indigo)]
    :peony => circle(middle, reach * 0.55, 5).flat_map(thumbprint) + [drop(middle, :violet)]
    :whirlpool => in_turn(circle(middle, reach * 0.12, 4), [:indigo, :jade, :madder, :violet])
    :thicket => thicket(size)
    :tides => drops(size, [(0.12, 0.35, :indigo), (0.88, 0.65, :jade)])
    :rose_window =>
      in_turn(circle(middle, reach * 0.7, 6), [:indigo, :violet]) + [drop(middle, :madder)]
    :tapestry => drops(size, [(0.5, 0.5, :madder), (0.14, 0.2, :violet), (0.86, 0.8, :violet)])
  }
}

// Only the top edge is left open, so the syrup sets wherever the fingers cut it off from there.
fn thicket(size: Vec2) -> List<Dab> {
  (bottom_left, top_right) = (vec2(0, size.y), vec2(size.x, 0))
  wax = stroke(:seal, Vec2.zero(), bottom_left)
    + stroke(:seal, bottom_left, size)
    + stroke(:seal, top_right, size)
    + stroke(:unseal, Vec2.zero(), top_right)
  moon = circle(size * vec2(0.68, 0.3), 12, 12).flat_map(thumbprint)
  wax + moon + drops(size, [(0.16, 1, :jade), (0.5, 1, :indigo), (0.84, 1, :jade)])
}

fn drop(at: Vec2, ink: Ink) -> Dab { Dab { tool: :inject, at, ink } }

// These places run from 0.0 to 1.0 across the plate.
fn drops(size: Vec2, places: [(F32, F32, Ink)]) -> List<Dab> {
  places.map(((x, y, ink)) => drop(size * vec2(x, y), ink))
}

fn in_turn(places: [Vec2], colors: [Ink]) -> List<Dab> {
  List.filled_by(places.size, k => drop(places[k], colors[k % colors.size]))
}

fn thumbprint(at: Vec2) -> List<Dab> { List.filled(8, Dab { tool: :press, at }) }

fn stroke(tool: Tool, from: Vec2, to: Vec2) -> List<Dab> {
  start = Dab { tool, at: from }
  start.trail_to(to) + [start]
}

fn circle(center: Vec2, radius: F32, count: Size) -> List<Vec2> {
  List.filled_by(count, k => center + direction((F32(k) / F32(count) - 0.25) * tau) * radius)
}
