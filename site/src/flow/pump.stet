// Decides where the water goes next. The water is so thin that it's all at the pump's pressure, and
// it advances most where the pressure drops fastest into the syrup. This module only proposes
// pushes, and the Plate holds them to its rules.
import ../layout { Layout }
import ../rules/plate { Plate, Push, full }
import ./forces { Force }
import ./glass { Glass }
import ./outline { Outline }
import ./pressure { Layer, Solver }
import ./syrups { Syrup }

const starting_pressure: F32 = 12
const outlet_ease: F32 = 0.03

// A drive of 1.0 moves the water's edge this many cells in a stroke.
const stride: F32 = 0.16

// A drive beyond this would make the edge outrun the pressure that's been worked out for it. Even
// at the hardest force, this much moves it by less than a cell in a stroke.
const most_drive: F32 = 2.5

pub type Pump { solver: Solver, pressure: F32 = starting_pressure }

// A cell of syrup that the water touches. The water enters it with this `ease` and `pressure`.
data Inlet { cell: Size, ease: F32, pressure: F32, thickness: F32 }

pub fn Pump.new(layout: Layout) -> Pump { Pump { solver: Solver(layout.width, layout.height) } }

// All that one stroke leaves for the next. The pipes are laid afresh each time.
pub type PackedPump { syrup_pressures: List<F32>, pressure: F32 }

pub fn Pump.pack(self) -> PackedPump {
  PackedPump { syrup_pressures: @solver.fine.pressure, pressure: @pressure }
}

pub fn PackedPump.unpack(self, layout: Layout) -> Pump {
  Pump { solver: Solver.resume(layout.width, layout.height, @syrup_pressures), pressure: @pressure }
}

// Each cell's pressure, as a share of the pump's. Water and islands are at the full pressure.
pub fn Pump.pressures(self, plate: Plate) -> List<F32> {
  List.filled_by(plate.syrup.size, cell => {
    if plate.exits[cell] is none { F32(1) } else { @solver.fine.pressure[cell] / @pressure }
  })
}

pub fn Pump.plan_stroke(
  edit self,
  plate: Plate,
  glass: Glass,
  outline: Outline,
  syrup: Syrup,
  force: Force,
) -> List<Push> {
  claim every push in result { push.units > 0 and plate.is_at_front(push.cell) }

  inlets = @find_inlets(plate, glass, outline, syrup)
  if inlets.is_empty() {
    @pressure = starting_pressure
    return []
  }

  lay_pipes(edit @solver.fine, plate, glass, syrup)
  for inlet in inlets {
    @solver.fine.loss[inlet.cell] += inlet.ease
    @solver.fine.supply[inlet.cell] = inlet.ease * inlet.pressure
  }

  @solver.settle()
  drives = inlets.map(inlet => inlet.drive(@solver.fine.pressure[inlet.cell]))
  @regulate(drives)

  var pushes = List<Push>()
  for k, inlet in inlets {
    units = inlet.units_moved(drives[k] * force.strength, syrup)
    if units > 0 { pushes.push(Push { cell: inlet.cell, units }) }
  }

  pushes
}

fn Pump.find_inlets(
  self,
  plate: Plate,
  glass: Glass,
  outline: Outline,
  syrup: Syrup,
) -> List<Inlet> {
  claim every inlet in result { plate.is_at_front(inlet.cell) }

  var inlets = List<Inlet>()
  for cell in 0..plate.syrup.size {
    if not plate.can_drain(cell) { continue }
    wet_sides = count_sides(cell, plate.width, side => plate.water[side] == full)
    if wet_sides == 0 { continue }

    // The fuller the cell, the less syrup there is between the water and its far side.
    filled = F32(plate.water[cell]) / full
    inlets.push(Inlet {
      cell,
      ease: glass.ease(cell) * F32(wet_sides) / max(1 - filled, 0.15),
      pressure: @pressure - syrup.tension * outline.bulge(cell, filled),
      thickness: outline.thickness(cell),
    })
  }

  inlets
}

inline fn count_sides(cell: Size, width: Size, test: fn(Int) -> Bool) -> Int {
  Int(test(cell - 1)) + Int(test(cell + 1)) + Int(test(cell - width)) + Int(test(cell + width))
}

// Joins up the syrup that can move. Water and islands carry no flow.
fn lay_pipes(edit pipes: Layer, plate: Plate, glass: Glass, syrup: Syrup) {
  pipes.remove_pipes()
  for cell in 0..plate.syrup.size {
    if not plate.can_drain(cell) { continue }
    (ease, right, below) = (glass.ease(cell), cell + 1, cell + plate.width)
    if plate.can_drain(right) { pipes.east[cell] = (ease + glass.ease(right)) / 2 }
    if plate.can_drain(below) { pipes.south[cell] = (ease + glass.ease(below)) / 2 }
    outlets = count_sides(cell, plate.width, side => plate.is_outlet[side])
    pipes.loss[cell] = syrup.give + outlet_ease * F32(outlets)
  }
}

// How hard the drop in pressure drives the edge forward here.
fn Inlet.drive(self, syrup_pressure: F32) -> F32 {
  ((@pressure - syrup_pressure) * @ease * @thickness).clamp(0, most_drive)
}

// The edge only moves by what's left of its drive after the syrup's grip.
fn Inlet.units_moved(self, drive: F32, syrup: Syrup) -> u16 {
  slant = 4 * @thickness.powi(2) * (1 - @thickness.powi(2))
  share = (drive - syrup.grip) * stride / @thickness * (1 + syrup.slant_bonus * slant)
  u16((share * full).to_int_clamped(0, full))
}

// Eases the pressure toward whatever gives the leading fingers a drive of 1.0, before the force
// scales it. They then keep the same pace and width, however many there are and however little room
// is left.
fn Pump.regulate(edit self, drives: [F32]) {
  leading = drives.sum(drive => drive.powi(3)) / max(drives.sum(drive => drive.powi(2)), 1e-6)
  @pressure *= 1 + 0.04 * (1 - leading)
}
