// The width of the gap between the plates, where 1.0 is usual. It sets how easily liquid flows
// through a cell, and not how many units the cell holds.
import shading { Vec2, noise, random, smoothstep, vec2 }
import ../layout { Layout }

const thumb_radius: F32 = 28

// The share of the gap that the deepest dent closes.
const deepest_squeeze: F32 = 0.85

// What's left of a dent after each stroke of the pump. Half of it goes in about 25 seconds.
const dent_kept: F32 = 0.9991

// Each of the `dents` runs from 0.0 to 1.0.
pub type Glass { layout: Layout, resting_gaps: List<F32>, pub readonly dents: List<F32> }

// No glass is quite flat, and its flaws start the bumps that grow into fingers.
pub fn Glass.new(layout: Layout, seed: u32) -> Glass {
  offset = random(seed) * 500
  resting_gaps = List.filled_by(layout.cell_count(), cell => {
    // Rotating by a short vector also scales, and the turn keeps the flaws off the grid's lines.
    flaw = noise(layout.center_of(cell).rotate(vec2(0.27, 0.2)) + offset)
    0.86 + flaw * 0.28
  })

  Glass { layout, resting_gaps, dents: List.filled(layout.cell_count(), 0) }
}

// Each press takes the glass part of the way to the shape of a thumb.
pub fn Glass.press(edit self, at: Vec2) {
  layout = @layout
  layout.each_within(thumb_radius, at, (cell, distance) => {
    @dents[cell] += max(smoothstep(thumb_radius, 0, distance) - @dents[cell], 0) * 0.35
  })
}

pub fn Glass.spring_back(edit self) {
  for edit dent in @dents { dent *= dent_kept }
}

// How easily liquid flows through a cell. Between plates, that goes as the cube of the gap.
pub inline fn Glass.ease(self, cell: Size) -> F32 {
  gap = @resting_gaps[cell] * (1 - @dents[cell] * deepest_squeeze)
  gap * gap * gap
}
