// Why the search finds every cell that has a way out, and no others.
part of ways_out

// Each exit that has been found so far is a real one.
spec fn are_sound(exits: [Size?], syrup: [u16], is_outlet: [Bool], width: Int) -> Bool {
  exits.size == syrup.size and every cell in 0..exits.size {
    if exits[cell] is some(outlet) {
      outlet < is_outlet.size and is_outlet[outlet] and are_joined(outlet, cell, syrup, width)
    }
  }
}

spec fn are_reached(cells: [Size], exits: [Size?]) -> Bool {
  every cell in cells { cell < exits.size and exits[cell] is not none }
}

// A cell is only queued as it's first reached, so this stays the same, and the search ends.
spec fn queued_or_unreached(queue: [Size], exits: [Size?]) -> Int {
  queue.size + exits.count(exit => exit is none)
}

spec fn is_unreached_syrup(cell: Int, exits: [Size?], syrup: [u16]) -> Bool {
  0 <= cell < syrup.size and cell < exits.size and syrup[cell] > 0 and exits[cell] is none
}

spec fn has_spread(cell: Int, exits: [Size?], syrup: [u16], width: Int) -> Bool {
  not is_unreached_syrup(cell - 1, exits, syrup)
    and not is_unreached_syrup(cell + 1, exits, syrup)
    and not is_unreached_syrup(cell - width, exits, syrup)
    and not is_unreached_syrup(cell + width, exits, syrup)
}

proof fn joins_ends(channel: Channel, syrup: [u16], width: Int) {
  require is_channel(channel.cells, syrup, width)
  claim are_joined(channel.cells[0], channel.cells[channel.cells.size - 1], syrup, width)
}

proof fn joins_itself(cell: Int, syrup: [u16], width: Int) {
  claim are_joined(cell, cell, syrup, width)

  joins_ends(Channel { cells: [cell] }, syrup, width)
}

proof fn joins_next(outlet: Int, cell: Int, next: Int, syrup: [u16], width: Int) {
  require are_joined(outlet, cell, syrup, width)
  require 0 <= next < syrup.size and syrup[next] > 0 and are_beside(cell, next, width)
  claim are_joined(outlet, next, syrup, width)

  prove every channel: Channel {
    if is_channel(channel.cells, syrup, width) and channel.cells[channel.cells.size - 1] == cell {
      are_joined(channel.cells[0], next, syrup, width)
    }
  } by {
    joins_ends(Channel { cells: channel.cells + [next] }, syrup, width)
  }
}

proof fn stays_sound(
  cell: Int,
  before: [Size?],
  after: [Size?],
  syrup: [u16],
  is_outlet: [Bool],
  width: Int,
) {
  require are_sound(before, syrup, is_outlet, width) and after.size == before.size
  require 0 <= cell < before.size
  require every next in 0..after.size {
    after[next] == before[next]
      or (after[next] == before[cell] and syrup[next] > 0 and are_beside(cell, next, width))
  }

  claim are_sound(after, syrup, is_outlet, width)

  if before[cell] is some(outlet) {
    prove every next in 0..after.size {
      if after[next] != before[next] { are_joined(outlet, next, syrup, width) }
    } by {
      joins_next(outlet, cell, next, syrup, width)
    }
  }
}

// Once the search has nowhere left to spread, it has followed every channel to its end.
proof fn follows_channel(cells: [Int], k: Int, exits: [Size?], syrup: [u16], width: Int) {
  require exits.size == syrup.size and is_channel(cells, syrup, width) and 0 <= k < cells.size
  require every cell in 0..exits.size {
    exits[cell] is none or has_spread(cell, exits, syrup, width)
  }

  require 0 <= cells[0] < exits.size and exits[cells[0]] is not none
  claim exits[cells[k]] is not none

  if k > 0 { follows_channel(cells, k - 1, exits, syrup, width) }
}

proof fn are_complete(exits: [Size?], syrup: [u16], is_outlet: [Bool], width: Int) {
  require are_sound(exits, syrup, is_outlet, width) and is_outlet.size == exits.size
  require every cell in 0..exits.size {
    if is_outlet[cell] { exits[cell] is not none }
  }

  require every cell in 0..exits.size {
    exits[cell] is none or has_spread(cell, exits, syrup, width)
  }

  claim are_exits(exits, syrup, is_outlet, width)

  prove every channel: Channel {
    if is_channel(channel.cells, syrup, width)
        and 0 <= channel.cells[0] < exits.size
        and is_outlet[channel.cells[0]] {
      exits[channel.cells[channel.cells.size - 1]] is not none
    }
  } by {
    follows_channel(channel.cells, channel.cells.size - 1, exits, syrup, width)
  }
}
