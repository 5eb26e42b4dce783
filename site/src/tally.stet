// The figures that the page shows, all in units.
import ./rules/plate { Plate, full, is_filled }

pub data Tally { injected: Int = 0, drained: Int = 0, loose: Int = 0, stranded: Int = 0 }

pub fn Tally.of(plate: Plate) -> Tally {
  claim result.injected == plate.injected and result.drained == result.injected

  // The page says that the pump has stopped just when nothing has a way out.
  claim result.is_stopped() == every cell in 0..plate.syrup.size { not plate.can_drain(cell) }

  // "In islands" is all the syrup that's cut off, and none that has a way out.
  claim result.stranded == plate.cut_off_units()
  claim result.loose + result.stranded == plate.syrup.sum()

  // Every unit that the plate began with is accounted for.
  claim result.loose + result.stranded + result.drained
    == (plate.width - 2) * (plate.height - 2) * full

  proof is_filled(plate)
  var loose = 0, stranded = 0
  for cell, units in plate.syrup {
    if plate.can_drain(cell) { loose += units } else { stranded += units }
  }

  Tally { injected: plate.injected, drained: plate.drained.sum(), loose, stranded }
}

pub fn Tally.is_stopped(self) -> Bool { @loose == 0 }

// A dry plate that's sealed has stopped too, but it's no print.
pub fn Tally.is_finished(self) -> Bool { @is_stopped() and @injected > 0 }
