// The figures that the page shows, all in units.
import ./rules/plate { Plate }

pub data Tally { injected: Int = 0, drained: Int = 0, loose: Int = 0, stranded: Int = 0 }

pub fn Tally.of(plate: Plate) -> Tally {
  claim result.injected == plate.injected and result.drained == result.injected

  // The page says that the pump has stopped just when nothing has a way out.
  claim result.is_stopped() == every cell in 0..plate.syrup.size { not plate.can_drain(cell) }

  var loose = 0, stranded = 0
  for cell, units in plate.syrup {
    if plate.can_drain(cell) { loose += units } else { stranded += units }
  }

  Tally { injected: plate.injected, drained: plate.drained.sum(), loose, stranded }
}

pub fn Tally.is_stopped(self) -> Bool { @loose == 0 }
