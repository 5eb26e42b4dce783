// What the print is shaded by: which ink reached each cell, and when.
import ./inks { Ink }
import ./layout { Layout }
import ./rules/plate { Plate, full }
import ./rules/ways_out { are_beside }

// A cell fills over several strokes, so its time in `reached` is the average over its water.
pub type Arrivals { pub readonly inks: List<Ink>, pub readonly reached: List<F32> }

pub fn Arrivals.new(layout: Layout) -> Arrivals {
  count = layout.cell_count()
  Arrivals { inks: List.filled(count, :indigo), reached: List.filled(count, 0) }
}

// Whether each cell that was wet on `plate` has the ink that it had `earlier`, and each that was
// full has its time.
pub spec fn Arrivals.keeps(self, earlier: Arrivals, plate: Plate) -> Bool {
  every cell, units in plate.water {
    (units == 0 or @inks.get(cell) == earlier.inks.get(cell))
      and (units < full or identical(@reached.get(cell), earlier.reached.get(cell)))
  }
}

// Whether a full cell beside this one has this ink.
pub spec fn Arrivals.can_feed(self, plate: Plate, cell: Int, ink: Ink) -> Bool {
  any side in 0..@inks.size {
    are_beside(cell, side, plate.width) and plate.is_full(side) and @inks[side] == ink
  }
}

// Notes that these `units` of an ink have just entered a cell.
pub fn Arrivals.note(edit self, plate: Plate, cell: Size, units: u16, ink: Ink, now: F32) {
  if units == plate.water[cell] { @inks[cell] = ink }
  @reached[cell] += (now - @reached[cell]) * F32(units) / F32(plate.water[cell])
}

pub fn Arrivals.ink_beside(self, plate: Plate, cell: Size) -> Ink {
  claim @can_feed(plate, cell, result)

  sides = [cell - 1, cell + 1, cell - plate.width, cell + plate.width]
  source = sides.first_where(side => plate.water[side] == full)
  @inks[source else panic("the pump only fills cells that touch the water")]
}
