// One print in the making: the plate, and everything that moves the water across it.
import shading { Vec2, saturate }
import ./arrivals { Arrivals }
import ./beads
import ./flow/patterns { Pattern }
import ./flow/forces { Force }
import ./flow/glass { Glass }
import ./flow/outline { Outline }
import ./flow/pump { PackedPump, Pump }
import ./flow/syrups { Syrup }
import ./inks { Ink }
import ./islands { Islands, top_level }
import ./layout { Layout }
import ./rules/changes { is_lawful_flow, is_newly_wet, moves_no_liquid, only_advances_front }
import ./rules/plate { PackedPlate, Plate, Push, full }
import ./snapshot { Contents, Snapshot }
import ./tally { Tally }
import ./tools { Dab, Outcome }

pub const steps_per_second = 30
const drop_radius: F32 = 4.5
const wax_radius: F32 = 20

pub type Print {
  layout: Layout,
  syrup: Syrup,
  plate: Plate,
  glass: Glass,
  outline: Outline,
  pump: Pump,
  arrivals: Arrivals,
  islands: Islands,
  pub readonly force: Force = :steady,
  pub readonly strokes: Int = 0,
}
  claim @plate.width == @layout.width and @plate.height == @layout.height
  claim @arrivals.inks.size == @plate.water.size and @arrivals.reached.size == @plate.water.size

pub fn Print.new(layout: Layout, syrup: Syrup, seed: u32) -> Print {
  claim result.layout == layout and result.plate.injected == 0 and result.force == :steady
  claim every depth in result.glass.scratches { depth == 0 }

  Print {
    layout,
    syrup,
    plate: Plate(layout.width, layout.height),
    glass: Glass(layout, seed),
    outline: Outline(layout),
    pump: Pump(layout),
    arrivals: Arrivals(layout),
    islands: Islands(layout),
  }
}

// A print that's been put aside. It takes 25 bytes of its own for each cell, where a Print takes
// over 70. The glass's resting gaps take 4 more, and those are shared with the print.
pub type Still {
  layout: Layout,
  syrup: Syrup,
  plate: PackedPlate,
  glass: Glass,
  outline: Outline,
  pump: PackedPump,
  arrivals: Arrivals,
  islands: Islands,
  force: Force,
  strokes: Int,
}
  claim @plate.width == @layout.width and @plate.height == @layout.height
  claim @arrivals.inks.size == @plate.water.size and @arrivals.reached.size == @plate.water.size

pub fn Print.pack(self) -> Still {
  Still {
    layout: @layout,
    syrup: @syrup,
    plate: @plate.pack(),
    glass: @glass,
    outline: @outline,
    pump: @pump.pack(),
    arrivals: @arrivals,
    islands: @islands,
    force: @force,
    strokes: @strokes,
  }
}

pub fn Still.unpack(self) -> Print {
  Print {
    layout: @layout,
    syrup: @syrup,
    plate: @plate.unpack(),
    glass: @glass,
    outline: @outline,
    pump: @pump.unpack(@layout),
    arrivals: @arrivals,
    islands: @islands,
    force: @force,
    strokes: @strokes,
  }
}

// A still gives back the very print that it was made from, but for the pump's working.
pub proof fn unpacks_as_it_was(print: Print) {
  claim if print.pack().unpack() returns again {
    identical(again, Print { ..print, pump: again.pump })
  }
}

pub fn Print.set_pattern(edit self, pattern: Pattern) {
  claim identical(@plate, old @plate) and identical(@arrivals, old @arrivals)
  claim @strokes == old @strokes and @force == old @force
  claim @glass.scratches == old @glass.scratches and identical(@glass.dents, old @glass.dents)

  @glass.set_pattern(pattern)
}

// It applies to every bloom from the next stroke on.
pub fn Print.set_force(edit self, force: Force) {
  claim identical(self, Print { ..old self, force })

  @force = force
}

pub fn Print.is_scratched(self) -> Bool { @glass.is_scratched() }

// Whether it has no water yet, but has a scratch, a dent or wax.
pub fn Print.is_set_up(self) -> Bool { @is_dry() and (@glass.is_marked() or @plate.has_wax()) }

// Removes all the hand scratches.
pub fn Print.polish(edit self) {
  claim every depth in @glass.scratches { depth == 0 }
  claim @glass.grooves == old @glass.pattern and @glass.pattern == old @glass.pattern

  // Nothing else changes, so with no scratches, nothing does.
  claim identical(self, Print { ..old self, glass: @glass })
  claim identical(@glass.dents, old @glass.dents)
  claim if every depth in old @glass.scratches { depth == 0 } { identical(self, old self) }

  @glass.polish()
}

pub fn Print.apply(edit self, dab: Dab) -> Outcome {
  // Only a drop moves liquid, and only unsealing can free an island.
  claim match dab.tool {
    :inject => is_lawful_flow(old @plate, @plate)
    :press | :etch => identical(@plate, old @plate)
    :seal => moves_no_liquid(old @plate, @plate) and @plate.has_no_new_way_out(old @plate)
    :unseal => moves_no_liquid(old @plate, @plate) and (old @plate).has_no_new_way_out(@plate)
  }

  // Only a drop that finds no room is refused. A dab leaves no trace unless it says so.
  claim result.is_accepted() == (dab.tool != :inject or @plate.injected > old @plate.injected)
  claim result == :changed or identical(self, old self)

  // A drop colors the cells that it's the first to reach, and nothing else changes the shading.
  claim @arrivals.keeps(old @arrivals, old @plate)
  claim every cell, ink in @arrivals.inks {
    if is_newly_wet(cell, old @plate, @plate) { ink == dab.ink }
  }

  claim dab.tool == :inject or identical(@arrivals, old @arrivals)
  claim @strokes == old @strokes and @force == old @force

  // No tool removes a scratch, or changes the pattern.
  claim @glass.keeps_scratches(old @glass) and @glass.pattern == old @glass.pattern

  is_changed = match dab.tool {
    :inject => @inject(dab.at, dab.ink)
    :press => @glass.press(dab.at)
    :etch => @glass.scratch(dab.at)
    :seal => @set_edge(dab.at, false)
    :unseal => @set_edge(dab.at, true)
  }

  if is_changed { return :changed }
  if dab.tool != :inject { return :unchanged }

  // This goes by what's drawn, where a speck that's less than half of its cell doesn't show.
  is_all_water = @drop_at(dab.at).all(push => @plate.syrup[push.cell] <= full / 2)
  if is_all_water { :only_water } else { :no_way_out }
}

// Injects a drop, which the pump feeds from then on. Returns false if no syrup could make room.
fn Print.inject(edit self, at: Vec2, ink: Ink) -> Bool {
  before = @plate.injected
  @push_water(@drop_at(at), ink)
  @plate.injected > before
}

fn Print.drop_at(self, at: Vec2) -> List<Push> {
  var pushes = List<Push>()
  @layout.each_within(drop_radius, @layout.center_of(@layout.cell_near(at)), (cell, distance) => {
    pushes.push(Push {
      cell,
      units: u16(((drop_radius - distance) * full).to_int_clamped(0, full)),
    })
  })

  pushes
}

// Returns false if that part of the rim was this way already.
fn Print.set_edge(edit self, at: Vec2, is_open: Bool) -> Bool {
  var cells = List<Size>()
  @layout.each_within(wax_radius, @layout.edge_near(at), (cell, _) => cells.push(cell))
  before = copy @plate.is_outlet
  @plate.set_outlets(cells, is_open)
  @plate.is_outlet != before
}

pub fn Print.step(edit self, is_pumping: Bool = true) {
  claim is_lawful_flow(old @plate, @plate) and only_advances_front(old @plate, @plate)
  claim @arrivals.keeps(old @arrivals, old @plate)

  // A finger carries the ink of the water that pushed it.
  claim every cell, ink in @arrivals.inks {
    if is_newly_wet(cell, old @plate, @plate) { (old @arrivals).can_feed(old @plate, cell, ink) }
  }

  // The clock ticks just when water moves, and none does in a print that's paused or finished.
  claim @strokes == old @strokes + Int(@plate.injected > old @plate.injected)
  claim if not is_pumping or (old @plate).is_stuck() {
    identical(@plate, old @plate) and identical(@arrivals, old @arrivals)
  }

  // What's been set up on the glass stays for as long as the print is paused, or has no water.
  claim if not is_pumping or @plate.injected == 0 { identical(@glass, old @glass) }
  claim @glass.scratches == old @glass.scratches and @glass.pattern == old @glass.pattern
  claim @force == old @force

  if is_pumping { @pump_once() }
  @islands.step(@plate)

  // Thumbprints would spoil a finished print.
  if is_pumping and @is_finished() { @glass.relax() }
}

fn Print.is_dry(self) -> Bool { @plate.injected == 0 }

// A tally goes through every cell, which a dry plate is spared.
fn Print.is_finished(self) -> Bool { not @is_dry() and @tally().is_finished() }

// The print's clock stands still unless water moves, so dents can be made ahead of time.
fn Print.pump_once(edit self) {
  claim is_lawful_flow(old @plate, @plate) and only_advances_front(old @plate, @plate)
  claim @arrivals.keeps(old @arrivals, old @plate)
  claim every cell, ink in @arrivals.inks {
    if is_newly_wet(cell, old @plate, @plate) { (old @arrivals).can_feed(old @plate, cell, ink) }
  }

  claim @strokes == old @strokes + Int(@plate.injected > old @plate.injected)
  claim if (old @plate).is_stuck() {
    identical(@plate, old @plate) and identical(@arrivals, old @arrivals)
  }

  pushes = @pump.plan_stroke(@plate, @glass, @outline, @syrup, @force)
  if pushes.is_empty() { return }
  prove @plate.is_at_front(pushes[0].cell)  // So at least this push finds room.
  @strokes += 1
  @push_water(pushes, none)
  @glass.spring_back()
}

// The plate may refuse some of a push, so this goes by how much water really arrived.
fn Print.push_water(edit self, pushes: [Push], drop: Ink?) {
  claim is_lawful_flow(old @plate, @plate)
  claim every cell, units in @plate.water {
    units == (old @plate).water[cell] or any push in pushes { push.cell == cell }
  }

  claim (@plate.injected > old @plate.injected) == (old @plate).has_room_for(pushes)
  claim if @plate.injected == old @plate.injected { identical(self, old self) }
  claim @arrivals.keeps(old @arrivals, old @plate)
  claim every cell, ink in @arrivals.inks {
    if is_newly_wet(cell, old @plate, @plate) {
      if drop is none { (old @arrivals).can_feed(old @plate, cell, ink) } else { drop == ink }
    }
  }

  before = pushes.map(push => @plate.water[push.cell])
  carried = pushes.map(push => drop else @arrivals.ink_beside(@plate, push.cell))
  @plate.inject(pushes)
  for k, push in pushes {
    // Only a cell that was dry gets an ink, and only one that had room gets a new time.
    invariant @arrivals.keeps(old @arrivals, old @plate)
    invariant every done in pushes[..k] {
      ink = @arrivals.inks[done.cell]
      if is_newly_wet(done.cell, old @plate, @plate) {
        if drop is none {
          (old @arrivals).can_feed(old @plate, done.cell, ink)
        } else {
          drop == ink
        }
      }
    }

    units = @plate.water[push.cell] - before[k]
    if units == 0 { continue }
    @outline.add(push.cell, F32(units) / full)
    @arrivals.note(@plate, push.cell, units, carried[k], @seconds())
  }
}

fn Print.seconds(self) -> F32 { F32(@strokes) / steps_per_second }

pub spec fn Print.has_plate_of(self, other: Print) -> Bool { identical(@plate, other.plate) }

pub fn Print.tally(self) -> Tally {
  claim result.injected == @plate.injected and result.drained == result.injected
  claim result.stranded == @plate.cut_off_units() and result.is_stopped() == @plate.is_stuck()

  Tally.of(@plate)
}

// A hash of each cell's water, ink, time and groove.
pub fn Print.fingerprint(self) -> u64 {
  var hash: u64 = 0
  for cell, water in @plate.water {
    shading = (u64(@arrivals.reached[cell].bits()) << 2) | u64.wrap(Int(@arrivals.inks[cell]))
    word = (shading << 24) | (u64(@glass.grooves[cell]) << 16) | u64(water)
    hash = (hash ^ (hash >> 29) ^ word) *% 0x9e3779b97f4a7c15
  }

  hash
}

pub fn Print.snapshot(self) -> Snapshot {
  // The shaders are given each cell's real water, ink and time, and the real outlets.
  claim result.layout == @layout and result.cells.size == @plate.water.size
  claim identical(result.reached, @arrivals.reached)
  claim every cell, bits in result.cells {
    shown = Contents.unpack(bits)
    shown.water == @plate.water[cell]
      and shown.ink == @arrivals.inks[cell]
      and shown.is_outlet == @plate.is_outlet[cell]
  }

  @snapshot_with(@islands)
}

// The print as it will look once its islands have had time to set.
pub fn Print.snapshot_when_set(self) -> Snapshot {
  // Every island is fully set, nothing else is set at all, and the water is as it is now.
  claim result.cells.size == @plate.water.size and identical(result.reached, @arrivals.reached)
  claim every cell, bits in result.cells {
    shown = Contents.unpack(bits)
    shown.firmness == (if @plate.is_island(cell) { top_level } else { 0 })
      and shown.water == @plate.water[cell]
      and shown.ink == @arrivals.inks[cell]
  }

  @snapshot_with(@islands.when_set(@plate))
}

fn Print.snapshot_with(self, islands: Islands) -> Snapshot {
  Snapshot {
    layout: @layout,
    syrup: @syrup,
    seconds: @seconds(),
    cells: List.filled_by(@layout.cell_count(), cell => @contents_of(cell, islands).pack()),
    reached: @arrivals.reached,
    pressures: @pump.pressures(@plate),
    dents: @glass.dents,
    beads: beads.gather(@plate),
  }
}

inline fn Print.contents_of(self, cell: Size, islands: Islands) -> Contents {
  Contents {
    water: @plate.water[cell],
    ink: @arrivals.inks[cell],
    firmness: islands.firmness[cell],
    shade: islands.shades[cell],
    groove: @glass.grooves[cell],
    is_outlet: @plate.is_outlet[cell],
  }
}
