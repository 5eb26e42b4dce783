// How the syrup that's cut off looks. It sets over a second or so, in a shade that depends on when
// it was cut off, so each island has its own. It melts again if it's given a way out.
import shading { random }
import ./layout { Layout }
import ./rules/plate { Plate }

pub const top_level = 31
pub type Level = u8 where it <= top_level

pub type Islands { pub readonly firmness: List<Level>, pub readonly shades: List<Level> }

pub fn Islands.new(layout: Layout) -> Islands {
  count = layout.cell_count()
  Islands { firmness: List.filled(count, 0), shades: List.filled(count, 0) }
}

pub fn Islands.step(edit self, plate: Plate) {
  shade = u8((random(plate.injected) * (top_level + 1)).to_int_clamped(0, top_level))
  for cell, edit firmness in @firmness {
    if plate.is_island(cell) {
      if firmness == 0 { @shades[cell] = shade }
      if firmness < top_level { firmness += 1 }
    } else if firmness > 0 {
      firmness -= 1
    }
  }
}

// What more and more steps would come to, if the plate stayed as it is. Only the first of them can
// give a cell its shade.
pub fn Islands.when_set(take self, plate: Plate) -> Islands {
  @step(plate)
  firmness =
    List.filled_by(@firmness.size, cell => Level(if plate.is_island(cell) { top_level } else { 0 }))
  Islands { firmness, shades: take @shades }
}
