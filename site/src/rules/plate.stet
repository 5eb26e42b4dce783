// The liquid between the two plates, counted in whole units. Other modules can only change a Plate
// through these methods, so its rules hold wherever they choose to push the water.
import ./ways_out { are_exits, are_joined, find_exits }

part plate_proof

// How many units fill a cell.
pub const full = 1000

pub type Length = Int where 3 <= it <= 4096

// A request to move up to this many units of water into a cell.
pub data Push { cell: Size, units: u16 }

// The outermost ring of cells is the rim, which holds no liquid. Each of its cells is an outlet,
// unless it has been sealed. `drained` counts the units that have left by each cell.
pub type Plate {
  pub readonly width: Length,
  pub readonly height: Length,
  pub readonly syrup: List<u16>,
  pub readonly water: List<u16>,
  pub readonly is_outlet: List<Bool>,
  pub readonly exits: List<Size?>,
  pub readonly drained: List<Int>,
  pub readonly injected: Int = 0,
}
  where syrup.size == width * height
    and water.size == syrup.size
    and is_outlet.size == syrup.size
    and exits.size == syrup.size
    and drained.size == syrup.size
  // Every cell inside the rim is always exactly full.
  claim every cell in 0..@syrup.size {
    @syrup[cell] + @water[cell] == room_in(cell, @width, @height)
  }
  claim every cell in 0..@syrup.size {
    if @is_outlet[cell] { is_on_rim(cell, @width, @height) }
  }
  // Each unit that was injected is still there, and has pushed exactly one unit out.
  claim @water.sum() == @injected and @drained.sum() == @injected
  // The map of the ways out is never stale, and doesn't depend on how the plate came to be this
  // way.
  claim are_exits(@exits, @syrup, @is_outlet, @width)
  claim @exits == find_exits(@syrup, @is_outlet, @width)

pub fn is_on_rim(cell: Int, width: Length, height: Length) -> Bool {
  (column, row) = (cell % width, cell / width)
  column == 0 or column == width - 1 or row == 0 or row == height - 1
}

fn room_in(cell: Int, width: Length, height: Length) -> u16 {
  if is_on_rim(cell, width, height) { 0 } else { full }
}

// Whether a chain of cells with syrup in them leads from an open outlet to this cell.
pub spec fn Plate.has_way_out(self, cell: Int) -> Bool {
  any outlet in 0..@is_outlet.size {
    @is_outlet[outlet] and are_joined(outlet, cell, @syrup, @width)
  }
}

pub spec fn Plate.is_loose(self, cell: Int) -> Bool {
  0 <= cell < @syrup.size and @syrup[cell] > 0 and @has_way_out(cell)
}

// The front is the loose syrup that's beside a cell full of water.
pub spec fn Plate.is_at_front(self, cell: Int) -> Bool {
  @is_loose(cell)
    and (@is_full(cell - 1)
      or @is_full(cell + 1)
      or @is_full(cell - @width)
      or @is_full(cell + @width))
}

pub spec fn Plate.is_full(self, cell: Int) -> Bool {
  0 <= cell < @water.size and @water[cell] == full
}

pub spec fn Plate.cut_off_units(self) -> Int {
  range_list(0, @syrup.size).sum(cell => if @has_way_out(cell) { 0 } else { Int(@syrup[cell]) })
}

// Whether nothing has a way out.
pub spec fn Plate.is_stuck(self) -> Bool {
  every cell in 0..@syrup.size { not @is_loose(cell) }
}

// Whether each cell that was cut off before still is.
pub spec fn Plate.has_no_new_way_out(self, before: Plate) -> Bool {
  every cell in 0..@syrup.size { before.has_way_out(cell) or not @has_way_out(cell) }
}

// A plate that's full of syrup, and open all round.
pub fn Plate.new(width: Length, height: Length) -> Plate {
  claim result.width == width and result.height == height and result.injected == 0
  claim every cell, is_open in result.is_outlet { is_open == is_on_rim(cell, width, height) }

  size = width * height
  syrup = List.filled_by(size, cell => room_in(cell, width, height))
  is_outlet = List.filled_by(size, cell => is_on_rim(cell, width, height))
  exits = find_exits(syrup, is_outlet, width)
  Plate {
    width,
    height,
    syrup,
    water: List.filled(size, 0),
    is_outlet,
    exits,
    drained: List.filled(size, 0),
  }
}

// Whether the cell has syrup that can still be pushed out.
pub inline fn Plate.can_drain(self, cell: Size) -> Bool {
  require cell < @syrup.size

  claim result == (@syrup[cell] > 0 and @has_way_out(cell))

  @syrup[cell] > 0 and @exits[cell] is not none
}

// Whether the cell has syrup that's cut off from every outlet.
pub inline fn Plate.is_island(self, cell: Size) -> Bool {
  require cell < @syrup.size

  claim result == (@syrup[cell] > 0 and not @has_way_out(cell))

  @syrup[cell] > 0 and @exits[cell] is none
}

pub fn Plate.has_wax(self) -> Bool {
  for cell, is_open in @is_outlet {
    if not is_open and is_on_rim(cell, @width, @height) { return true }
  }

  false
}

pub spec fn Plate.has_room_for(self, pushes: [Push]) -> Bool {
  any push in pushes { push.units > 0 and @is_loose(push.cell) }
}

pub spec fn units_for(cell: Int, pushes: [Push]) -> Int {
  pushes.sum(push => if push.cell == cell { Int(push.units) } else { 0 })
}

// How much syrup lies in the cells that have this outlet as their exit.
pub spec fn syrup_behind(outlet: Int, exits: [Size?], syrup: [u16]) -> Int {
  range_list(0, syrup.size).sum(cell => bound_for(outlet, cell, exits, syrup))
}

spec fn bound_for(outlet: Int, cell: Int, exits: [Size?], syrup: [u16]) -> Int {
  if 0 <= cell < min(exits.size, syrup.size) and exits[cell] is some(exit) and exit == outlet {
    syrup[cell]
  } else {
    0
  }
}

// One stroke of the pump. Its pushes all happen at once, by the ways out that were open as it
// began.
pub fn Plate.inject(edit self, pushes: [Push]) {
  require every push in pushes { push.cell < @syrup.size }

  // Syrup that has a way out gives way to all that's pushed at it. The rest stays where it is.
  claim every cell in 0..@syrup.size {
    before = (old @syrup)[cell]
    @syrup[cell]
      == if (old self).has_way_out(cell) {
        max(before - units_for(cell, pushes), 0)
      } else {
        before
      }
  }

  // Syrup only leaves by an outlet that's open, and none comes back.
  claim every cell in 0..@drained.size {
    before = (old @drained)[cell]
    if @is_outlet[cell] { @drained[cell] >= before } else { @drained[cell] == before }
  }

  // Each outlet counts just what was pushed out of the cells that drain to it.
  claim every outlet in 0..@drained.size {
    @drained[outlet] - (old @drained)[outlet]
      == syrup_behind(outlet, old @exits, old @syrup) - syrup_behind(outlet, old @exits, @syrup)
  }

  // No syrup jumps over the water to an outlet that it isn't joined to.
  claim every outlet in 0..@drained.size {
    @drained[outlet] == (old @drained)[outlet] or any cell in 0..@syrup.size {
      @syrup[cell] < (old @syrup)[cell] and are_joined(outlet, cell, old @syrup, @width)
    }
  }

  // Injection stops when nothing has a way out.
  claim if every cell in 0..@syrup.size { not (old self).can_drain(cell) } {
    @injected == old @injected
  }

  // A stroke is only refused if all of its pushes are, and then it changes nothing.
  claim (@injected > old @injected) == (old self).has_room_for(pushes)
  claim if @injected == old @injected { identical(self, old self) }

  claim @is_outlet == old @is_outlet and @width == old @width and @height == old @height

  // Water never frees an island.
  claim @has_no_new_way_out(old self)

  for done, push in pushes {
    invariant every cell in 0..@syrup.size {
      asked = if @exits[cell] is none { 0 } else { units_for(cell, pushes[..done]) }
      @syrup[cell] == max((old @syrup)[cell] - asked, 0)
    }

    // Each outlet has gained what the syrup behind it has lost so far.
    invariant every cell in 0..@drained.size {
      @drained[cell] - (old @drained)[cell]
        == syrup_behind(cell, @exits, old @syrup) - syrup_behind(cell, @exits, @syrup)
    }

    outlet = @exits[push.cell] else continue
    units = min(push.units, @syrup[push.cell])
    spec before = @syrup
    @injected += units
    @water[push.cell] += units
    @syrup[push.cell] -= units
    @drained[outlet] += units
    proof drains_one_outlet(push.cell, outlet, @exits, before, @syrup)
  }

  @exits = find_exits(@syrup, @is_outlet, @width)

  // There's no new way out, since no cell has gained syrup.
  proof less_syrup_joins_less(old @syrup, @syrup, @width)
}

// Opens or seals those of these cells that are on the rim. No liquid moves.
pub fn Plate.set_outlets(edit self, cells: [Size], is_open: Bool) {
  require every cell in cells { cell < @syrup.size }

  claim every cell in 0..@is_outlet.size {
    is_chosen = cells.has(cell) and is_on_rim(cell, @width, @height)
    @is_outlet[cell] == if is_chosen { is_open } else { (old @is_outlet)[cell] }
  }

  claim @syrup == old @syrup and @water == old @water and @drained == old @drained
  claim is_open or @has_no_new_way_out(old self)

  for cell in cells {
    if is_on_rim(cell, @width, @height) { @is_outlet[cell] = is_open }
  }

  @exits = find_exits(@syrup, @is_outlet, @width)
}

// A plate in an eighth of the room. Only the outlets that have been used are in `drained`.
pub type PackedPlate {
  pub readonly width: Length,
  pub readonly height: Length,
  pub readonly water: List<u16>,
  is_outlet: List<Bool>,
  drained: Map<Int, Int>,
  injected: Int,
} where water.size == width * height and is_outlet.size == water.size
  claim every cell in 0..@water.size {
    @water[cell] <= room_in(cell, @width, @height)
      and (not @is_outlet[cell] or is_on_rim(cell, @width, @height))
  }
  claim @water.sum() == @injected
  claim range_list(0, @water.size).sum(cell => @drained.get(cell) else 0) == @injected

pub spec fn PackedPlate.holds(self, plate: Plate) -> Bool {
  (@width, @height, @injected) == (plate.width, plate.height, plate.injected)
    and @water == plate.water
    and @is_outlet == plate.is_outlet
    and every cell, units in plate.drained { units == (@drained.get(cell) else 0) }
}

pub fn Plate.pack(self) -> PackedPlate {
  claim result.holds(self)

  var drained = Map<Int, Int>()
  for cell, units in @drained {
    invariant every other in 0..@drained.size {
      (drained.get(other) else 0) == if other < cell { @drained[other] } else { 0 }
    }

    if units != 0 { drained[cell] = units }
  }

  prove range_list(0, @water.size).map(cell => drained.get(cell) else 0) == @drained
  PackedPlate {
    width: @width,
    height: @height,
    water: @water,
    is_outlet: @is_outlet,
    drained,
    injected: @injected,
  }
}

pub fn PackedPlate.unpack(self) -> Plate {
  claim @holds(result)

  syrup = List.filled_by(@water.size, cell => room_in(cell, @width, @height) - @water[cell])
  exits = find_exits(syrup, @is_outlet, @width)
  Plate {
    width: @width,
    height: @height,
    syrup,
    water: @water,
    is_outlet: @is_outlet,
    exits,
    drained: List.filled_by(@water.size, cell => @drained.get(cell) else 0),
    injected: @injected,
  }
}
