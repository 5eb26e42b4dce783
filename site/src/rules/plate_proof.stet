// Lemmas for the plate's claims.
part of plate

// Taking syrup from a cell lessens what's behind its own outlet, and no other's.
proof fn drains_one_outlet(cell: Int, exit: Size, exits: [Size?], before: [u16], after: [u16]) {
  require 0 <= cell < exits.size and before.size == exits.size and after.size == exits.size
  require exits[cell] == exit
  require every other in 0..exits.size { other == cell or after[other] == before[other] }

  claim every outlet in 0..exits.size {
    syrup_behind(outlet, exits, before) - syrup_behind(outlet, exits, after)
      == if outlet == exit { Int(before[cell]) - after[cell] } else { 0 }
  }

  prove every outlet in 0..exits.size {
    syrup_behind(outlet, exits, before) - bound_for(outlet, cell, exits, before)
      == syrup_behind(outlet, exits, after) - bound_for(outlet, cell, exits, after)
  } by {
    sum_differs_at(
      range_list(0, exits.size),
      cell,
      other => bound_for(outlet, other, exits, before),
      other => bound_for(outlet, other, exits, after),
    )
  }
}
