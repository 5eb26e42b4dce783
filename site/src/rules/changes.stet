// The ways that a plate may change, for the claims of the code that works on one.
import ./plate { Plate, syrup_behind }

pub spec fn moves_no_liquid(before: Plate, after: Plate) -> Bool {
  after.syrup == before.syrup and after.water == before.water and after.drained == before.drained
}

// What a drop or a stroke of the pump may do. That each unit in pushes one out is true of every
// Plate.
pub spec fn is_lawful_flow(before: Plate, after: Plate) -> Bool {
  after.is_outlet == before.is_outlet
    and after.has_no_new_way_out(before)
    and every cell in 0..after.syrup.size {
      stays_if_cut_off = before.has_way_out(cell) or after.syrup[cell] == before.syrup[cell]
      keeps_its_water = after.water[cell] >= before.water[cell]
      pushed_here = syrup_behind(cell, before.exits, before.syrup)
        - syrup_behind(cell, before.exits, after.syrup)
      stays_if_cut_off
        and keeps_its_water
        and after.drained[cell] == before.drained[cell] + pushed_here
    }
}

// Fingers grow from the water that's there, and none appears anywhere else.
pub spec fn only_advances_front(before: Plate, after: Plate) -> Bool {
  every cell, units in after.water { units == before.water[cell] or before.is_at_front(cell) }
}

pub spec fn is_newly_wet(cell: Int, before: Plate, after: Plate) -> Bool {
  before.water[cell] == 0 and after.water[cell] > 0
}
