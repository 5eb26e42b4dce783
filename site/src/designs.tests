import ./layout { Layout }
import ./print { Print }

test "every design gets water flowing, on a plate of any shape" {
  set_time_limit(2m)
  (width, height) = each((40, 40), (40, 200), (200, 40))
  layout = Layout { width, height }
  for design in Design.all {
    var print = Print(layout, design.syrup, 1)
    print.set_pattern(design.pattern)
    for dab in design.dabs(layout.size()) { _ = print.apply(dab) }
    dropped = print.tally().injected
    for _ in 0..60 { print.step() }
    expect print.tally().injected > dropped > 0
  }
}

// How each design ends on a small plate, so that any change to how Steady grows is noticed.
table strokes_and_fingerprint(design: Design) -> (Int, u64) {
  :corals      => (276, 15971143635930907402)
  :hoarfrost   => (380, 8086069432534196683)
  :peony       => (450, 11423137702176218643)
  :whirlpool   => (388, 4691315176326218525)
  :thicket     => (517, 1407559479226198841)
  :tides       => (300, 355116783822968297)
  :rose_window => (245, 16088417349202086908)
  :tapestry    => (275, 5485075781986875782)
}

test "left alone, each design ends with the same water, ink and time in every cell as it always has" {
  set_time_limit(2m)
  (design, layout) = (Design.all[each(0..Design.all.size)], Layout { width: 100, height: 60 })
  var print = Print(layout, design.syrup, 1)
  print.set_pattern(design.pattern)
  for dab in design.dabs(layout.size()) { _ = print.apply(dab) }
  for _ in 0..600 { print.step() }
  expect (print.strokes, print.fingerprint()) == strokes_and_fingerprint(design)
}

expect Design.corals.next() == :hoarfrost and Design.tapestry.next() == :corals
