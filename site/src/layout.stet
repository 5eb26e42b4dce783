// Where a plate's cells are. Places are measured in cells, from the plate's top left corner.
import shading { Vec2, vec2 }
import ./rules/plate { Length }

pub data Layout { width: Length, height: Length }

pub fn Layout.cell_count(self) -> Size { @width * @height }

pub fn Layout.size(self) -> Vec2 { vec2(F32(@width), F32(@height)) }

pub fn Layout.center_of(self, cell: Size) -> Vec2 {
  vec2(F32(cell % @width), F32(cell / @width)) + 0.5
}

// The cell at a place, or the nearest one inside the rim.
pub fn Layout.cell_near(self, at: Vec2) -> Size {
  at.y.to_int_clamped(1, @height - 2) * @width + at.x.to_int_clamped(1, @width - 2)
}

// The nearest place on the plate's outline.
pub fn Layout.edge_near(self, at: Vec2) -> Vec2 {
  size = @size()
  (x, y) = (at.x.clamp(0, size.x), at.y.clamp(0, size.y))
  side = vec2(if x < size.x / 2 { 0 } else { size.x }, y)
  end = vec2(x, if y < size.y / 2 { 0 } else { size.y })
  if (side - at).length() < (end - at).length() { side } else { end }
}

// Calls `visit` with each cell whose center is in a circle, and its distance from the middle.
pub inline fn Layout.each_within(self, radius: F32, at: Vec2, visit: fn(Size, F32)) {
  (first, last) = (at - radius, at + radius)
  for row in first.y.to_int_clamped(0, @height)..(last.y + 1).to_int_clamped(0, @height) {
    for column in first.x.to_int_clamped(0, @width)..(last.x + 1).to_int_clamped(0, @width) {
      distance = (vec2(F32(column), F32(row)) + 0.5 - at).length()
      if distance < radius { visit(row * @width + column, distance) }
    }
  }
}
