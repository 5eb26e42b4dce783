// The width of the gap between the plates, where 1.0 is usual. It sets how easily liquid flows
// through a cell, and not how many units the cell holds.
import shading { Vec2, noise, random, saturate, smoothstep, vec2 }
import ../layout { Layout }
import ./patterns { Pattern }

const thumb_radius: F32 = 34

// The share of the gap that the deepest dent closes.
const deepest_squeeze: F32 = 0.92

// What's left of a dent after each stroke of the pump. Half of it goes in about 40 seconds.
const dent_kept: F32 = 0.9994

const groove_radius: F32 = 1.4

// What the deepest groove adds to the gap.
const deepest_groove: F32 = 0.9

// Each of the `dents` runs from 0.0 to 1.0, and the depths of the `pattern`, the hand's `scratches`
// and the `grooves` that they make together from 0 to 255.
pub type Glass {
  layout: Layout,
  resting_gaps: Frozen<List<F32>>,
  pub readonly dents: List<F32>,
  pub readonly pattern: List<u8>,
  pub readonly scratches: List<u8>,
  pub readonly grooves: List<u8>,
}
  where grooves.size == layout.cell_count()
    and pattern.size == grooves.size
    and scratches.size == grooves.size
  // Where a scratch crosses the pattern, the deeper one counts.
  claim every cell, depth in @grooves { depth == max(@pattern[cell], @scratches[cell]) }

// Whether each scratch that was there `earlier` is still at least as deep.
pub spec fn Glass.keeps_scratches(self, earlier: Glass) -> Bool {
  @scratches.size == earlier.scratches.size
    and every cell, depth in earlier.scratches { @scratches[cell] >= depth }
}

// No glass is quite flat, and its flaws start the bumps that grow into fingers.
pub fn Glass.new(layout: Layout, seed: u32) -> Glass {
  offset = random(seed) * 500
  resting_gaps = List.filled_by(layout.cell_count(), cell => {
    // Rotating by a short vector also scales, and the turn keeps the flaws off the grid's lines.
    flaw = noise(layout.center_of(cell).rotate(vec2(0.27, 0.2)) + offset)
    0.86 + flaw * 0.28
  })

  count = layout.cell_count()
  (dents, uncut) = (List.filled(count, F32(0)), List.filled(count, u8(0)))
  Glass {
    layout,
    resting_gaps: Frozen.of(resting_gaps),
    dents,
    pattern: uncut,
    scratches: uncut,
    grooves: uncut,
  }
}

// Replaces the pattern. Its grooves are half as deep as those that are scratched by hand.
pub fn Glass.set_pattern(edit self, pattern: Pattern) {
  layout = @layout
  for cell in 0..@pattern.size {
    distance = pattern.distance_from(layout.center_of(cell) - layout.size() / 2) else groove_radius
    @pattern[cell] = groove_depth(distance) / 2
    @grooves[cell] = max(@pattern[cell], @scratches[cell])
  }
}

// Returns whether it cut any deeper.
pub fn Glass.scratch(edit self, at: Vec2) -> Bool {
  claim @keeps_scratches(old self)
  claim result or identical(self, old self)

  layout = @layout
  var is_deeper = false
  layout.each_within(groove_radius, at, (cell, distance) => {
    if groove_depth(distance) > @scratches[cell] {
      @scratches[cell] = groove_depth(distance)
      @grooves[cell] = max(@pattern[cell], @scratches[cell])
      is_deeper = true
    }
  })

  is_deeper
}

pub fn Glass.polish(edit self) {
  claim identical(self, Glass { ..old self, scratches: @scratches, grooves: @grooves })

  @scratches.fill(0)
  @grooves = @pattern
}

fn groove_depth(distance: F32) -> u8 {
  u8(((1 - distance / groove_radius) * 255).to_int_clamped(0, 255))
}

// Each press takes the glass part of the way to the shape of a thumb. Returns whether it moved.
pub fn Glass.press(edit self, at: Vec2) -> Bool {
  claim result or identical(self, old self)

  layout = @layout
  var is_deeper = false
  layout.each_within(thumb_radius, at, (cell, distance) => {
    dent = @dents[cell] + max(smoothstep(thumb_radius, 0, distance) - @dents[cell], 0) * 0.35
    if dent > @dents[cell] { (@dents[cell], is_deeper) = (dent, true) }
  })

  is_deeper
}

pub fn Glass.spring_back(edit self) { @shrink_dents(dent_kept) }

// Lets the dents go within a second or two.
pub fn Glass.relax(edit self) { @shrink_dents(0.93) }

// A dent too slight to see is dropped, since arithmetic on ever tinier floats is slow.
fn Glass.shrink_dents(edit self, kept: F32) {
  for edit dent in @dents {
    dent = if dent < 0.001 { 0 } else { dent * kept }
  }
}

pub fn Glass.is_scratched(self) -> Bool { @scratches.any(depth => depth > 0) }

// Whether a hand has left a scratch or a dent.
pub fn Glass.is_marked(self) -> Bool { @is_scratched() or @dents.any(dent => dent > 0) }

// How easily liquid flows through a cell. Between plates, that goes as the cube of the gap.
pub inline fn Glass.ease(self, cell: Size) -> F32 {
  groove = F32(@grooves[cell]) * (deepest_groove / 255)
  gap = (@resting_gaps[cell] + groove) * (1 - @dents[cell] * deepest_squeeze)
  gap * gap * gap
}
