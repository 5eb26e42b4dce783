// Which syrup has a way out, and by which outlet.
//
// Cells are numbered in rows from the top left. The last cell of a row counts as beside the first
// of the next, which is harmless on a plate, since both are on its rim and never hold syrup.
part ways_out_proof

pub type Width = Int where 1 <= it <= 4096

pub spec fn are_beside(a: Int, b: Int, width: Int) -> Bool {
  b == a - 1 or b == a + 1 or b == a - width or b == a + width
}

// A channel is a chain of cells, each beside the one before. All but the first have syrup in them.
pub spec fn is_channel(cells: [Int], syrup: [u16], width: Int) -> Bool {
  cells.size > 0 and every k in 1..cells.size {
    0 <= cells[k] < syrup.size and syrup[cells[k]] > 0 and are_beside(cells[k - 1], cells[k], width)
  }
}

pub spec data Channel { cells: List<Int> }

pub spec fn are_joined(outlet: Int, cell: Int, syrup: [u16], width: Int) -> Bool {
  any channel: Channel {
    is_channel(channel.cells, syrup, width)
      and channel.cells[0] == outlet
      and channel.cells[channel.cells.size - 1] == cell
  }
}

// A cell's exit is an outlet that it's joined to, and it has none only if it's joined to no outlet.
pub spec fn are_exits(exits: [Size?], syrup: [u16], is_outlet: [Bool], width: Int) -> Bool {
  exits.size == syrup.size and every cell in 0..exits.size {
    match exits[cell] {
      some(outlet) =>
        outlet < is_outlet.size and is_outlet[outlet] and are_joined(outlet, cell, syrup, width)
      none => every outlet in 0..is_outlet.size {
        not (is_outlet[outlet] and are_joined(outlet, cell, syrup, width))
      }
    }
  }
}

// For each cell, the nearest outlet that a channel joins it to, or none if it's cut off.
pub fn find_exits(syrup: [u16], is_outlet: [Bool], width: Width) -> List<Size?> {
  require is_outlet.size == syrup.size

  claim are_exits(result, syrup, is_outlet, width)
  claim terminates
  claim never panics

  var exits = List<Size?>.filled(syrup.size, none), queue = List<Size>()
  for cell in 0..syrup.size {
    if is_outlet[cell] {
      proof joins_itself(cell, syrup, width)
      exits[cell] = cell
      queue.push(cell)
    }
  }

  var done = 0
  while done < queue.size {
    decreases queued_or_unreached(queue, exits) - done
    invariant are_sound(exits, syrup, is_outlet, width) and are_reached(queue, exits)

    invariant every cell in 0..exits.size {
      exits[cell] is none or has_spread(cell, exits, syrup, width) or queue[done..].has(cell)
    }

    cell = queue[done]
    spec before = exits
    spread(cell, edit exits, edit queue, syrup, width)
    proof stays_sound(cell, before, exits, syrup, is_outlet, width)
    done += 1
  }

  proof are_complete(exits, syrup, is_outlet, width)
  exits
}

// Gives a cell's exit to the syrup beside it that has none yet, and queues that syrup.
inline fn spread(
  cell: Size,
  edit exits: List<Size?>,
  edit queue: List<Size>,
  syrup: [u16],
  width: Width,
) {
  exit = exits[cell]
  reach(cell - 1, exit, edit exits, edit queue, syrup)
  reach(cell + 1, exit, edit exits, edit queue, syrup)
  reach(cell - width, exit, edit exits, edit queue, syrup)
  reach(cell + width, exit, edit exits, edit queue, syrup)
}

inline fn reach(
  cell: Int,
  exit: Size?,
  edit exits: List<Size?>,
  edit queue: List<Size>,
  syrup: [u16],
) {
  claim queued_or_unreached(queue, exits) == queued_or_unreached(old queue, old exits)
    or exit is none

  if 0 <= cell < syrup.size and syrup[cell] > 0 and exits[cell] is none {
    exits[cell] = exit
    queue.push(cell)
  }
}
