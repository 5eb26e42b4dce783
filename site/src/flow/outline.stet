// The shape of the water's edge, which is read from a blurred picture of the water.
import shading { Vec2, vec2 }
import ../layout { Layout }

const blur_radius: F32 = 3.2

// What the blur's weights add up to, and the share of them that lies along one row of cells.
const total_weight: F32 = 16.2
const row_share: F32 = 0.237

pub type Outline { layout: Layout, blurred: List<F32> }

pub fn Outline.new(layout: Layout) -> Outline {
  Outline { layout, blurred: List.filled(layout.cell_count(), 0) }
}

// Notes that water has filled this much more of a cell.
pub fn Outline.add(edit self, cell: Size, share: F32) {
  layout = @layout
  layout.each_within(blur_radius, layout.center_of(cell), (other, distance) => {
    @blurred[other] += (1 - (distance / blur_radius).powi(2)) * (share / total_weight)
  })
}

// How thick the layer of cells along the edge is here. That's 1.0 where the edge follows a row or a
// column, and about 0.7 where it runs diagonally.
pub fn Outline.thickness(self, cell: Size) -> F32 {
  across = @blurred[cell + 1] - @blurred[cell - 1]
  down = @blurred[cell + @layout.width] - @blurred[cell - @layout.width]
  inward = vec2(across, down).normalize() else return 1
  inward.max_abs_component()
}

// Positive at the tip of a finger, and negative at the end of a bay. A straight edge through the
// middle of a cell would leave just half of its surroundings wet.
pub fn Outline.bulge(self, cell: Size, filled: F32) -> F32 {
  0.5 + (filled - 0.5) * @thickness(cell) * row_share - @blurred[cell]
}
