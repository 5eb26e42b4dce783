// The width of the gap between the plates, where 1.0 is usual.
import shading { noise, random, vec2 }
import ../layout { Layout }

pub type Glass { resting_gaps: List<F32> }

// No glass is quite flat, and its flaws start the bumps that grow into fingers.
pub fn Glass.new(layout: Layout, seed: u32) -> Glass {
  offset = random(seed) * 500
  resting_gaps = List.filled_by(layout.cell_count(), cell => {
    // Rotating by a short vector also scales, and the turn keeps the flaws off the grid's lines.
    flaw = noise(layout.center_of(cell).rotate(vec2(0.27, 0.2)) + offset)
    0.86 + flaw * 0.28
  })

  Glass { resting_gaps }
}

// How easily liquid flows through a cell. Between plates, that goes as the cube of the gap.
pub inline fn Glass.ease(self, cell: Size) -> F32 {
  gap = @resting_gaps[cell]
  gap * gap * gap
}
