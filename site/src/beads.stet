// The syrup that has been pushed out gathers in beads along the edge.
import shading { Vec2, random }
import ./layout { Layout }
import ./rules/plate { Plate, full }

const outlets_per_bead = 9

// `volume` is how many cells the bead's syrup would fill.
pub data Bead { at: Vec2, volume: F32 }

pub fn gather(plate: Plate) -> List<Bead> {
  (width, height) = (plate.width, plate.height)
  along_side(plate, 0, 1, width)
    + along_side(plate, (height - 1) * width, 1, width)
    + along_side(plate, 0, width, height)
    + along_side(plate, width - 1, width, height)
}

// Each bead sits where most of its syrup came out.
fn along_side(plate: Plate, corner: Int, stride: Int, length: Int) -> List<Bead> {
  layout = Layout { width: plate.width, height: plate.height }
  var beads = List<Bead>()
  for first in 0..length by outlets_per_bead {
    var volume: F32 = 0, moment = Vec2.zero()
    for k in first..min(first + outlets_per_bead, length) {
      outlet = corner + k * stride
      amount = F32(plate.drained[outlet]) / full
      volume += amount
      moment += layout.center_of(outlet) * amount
    }

    if volume > 0 { beads.push(Bead { at: moment / volume, volume }) }
  }

  beads
}
