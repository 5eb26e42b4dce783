// Lemmas for the plate's claims.
part of plate

// Taking syrup from a cell lessens what's behind its own outlet, and no other's.
proof fn drains_one_outlet(cell: Int, exit: Size, exits: [Size?], before: [u16], after: [u16]) {
  require 0 <= cell < exits.size and before.size == exits.size and after.size == exits.size
  require exits[cell] == exit
  require every other in 0..exits.size { other == cell or after[other] == before[other] }

  claim every outlet in 0..exits.size {
    syrup_behind(outlet, exits, before) - syrup_behind(outlet, exits, after)
      == if outlet == exit { Int(before[cell]) - after[cell] } else { 0 }
  }

  prove every outlet in 0..exits.size {
    syrup_behind(outlet, exits, before) - bound_for(outlet, cell, exits, before)
      == syrup_behind(outlet, exits, after) - bound_for(outlet, cell, exits, after)
  } by {
    sum_differs_at(
      range_list(0, exits.size),
      cell,
      other => bound_for(outlet, other, exits, before),
      other => bound_for(outlet, other, exits, after),
    )
  }
}

// A channel through the syrup that's left was a channel before too.
proof fn less_syrup_joins_less(before: [u16], after: [u16], width: Int) {
  require after.size == before.size and every cell in 0..after.size { after[cell] <= before[cell] }

  claim every outlet in 0..after.size {
    every cell in 0..after.size {
      if are_joined(outlet, cell, after, width) { are_joined(outlet, cell, before, width) }
    }
  }
}

// The syrup that's left and the water that has come in just fill the space inside the rim.
pub proof fn is_filled(plate: Plate) {
  claim plate.syrup.sum() + plate.injected == (plate.width - 2) * (plate.height - 2) * full

  rows_are_filled(plate, plate.height)
}

spec fn liquid_before(cell: Int, plate: Plate) -> Int {
  require 0 <= cell <= plate.syrup.size

  plate.syrup[..cell].sum() + plate.water[..cell].sum()
}

proof fn rows_are_filled(plate: Plate, count: Int) {
  require 0 <= count <= plate.height

  claim liquid_before(count * plate.width, plate)
    == min(max(count - 1, 0), plate.height - 2) * (plate.width - 2) * full

  if count > 0 {
    rows_are_filled(plate, count - 1)
    row_is_filled(plate, count - 1, plate.width)
  }
}

proof fn row_is_filled(plate: Plate, row: Int, count: Int) {
  require 0 <= row < plate.height and 0 <= count <= plate.width

  claim liquid_before(row * plate.width + count, plate) - liquid_before(row * plate.width, plate)
    == if 0 < row < plate.height - 1 { min(max(count - 1, 0), plate.width - 2) * full } else { 0 }

  if count > 0 {
    row_is_filled(plate, row, count - 1)
    rim_is_the_outer_ring(count - 1, row, plate.width, plate.height)
  }
}

pub proof fn rim_is_the_outer_ring(column: Int, row: Int, width: Length, height: Length) {
  require 0 <= column < width and 0 <= row < height

  claim is_on_rim(row * width + column, width, height)
    != (0 < column < width - 1 and 0 < row < height - 1)
}
