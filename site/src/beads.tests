import shading { vec2 }
import ./rules/plate { Push }

test "each side's beads hold just the syrup that left there" {
  var glass = Plate(20, 10)
  for (cell, units) in [(25, 1000), (172, 500), (81, 250), (118, 125)] {
    glass.inject([Push { cell, units: u16(units) }])
  }

  expect gather(glass) == [
    Bead { at: vec2(5.5, 0.5), volume: 1 },
    Bead { at: vec2(12.5, 9.5), volume: 0.5 },
    Bead { at: vec2(0.5, 4.5), volume: 0.25 },
    Bead { at: vec2(19.5, 5.5), volume: 0.125 },
  ]
}
