import ./rules/plate { Push }

test "a tally tells loose syrup from stranded" {
  var glass = Plate(5, 5)
  glass.inject([7, 11, 13, 17].map(cell => Push { cell, units: 1000 }))
  glass.inject([Push { cell: 6, units: 250 }])
  expect Tally.of(glass) == Tally { injected: 4250, drained: 4250, loose: 3750, stranded: 1000 }
}
