import ./layout { Layout }
import ./print { Print }

test "every design gets water flowing, on a plate of any shape" {
  set_time_limit(120s)
  (width, height) = each((40, 40), (40, 200), (200, 40))
  layout = Layout { width, height }
  for design in Design.all {
    var sheet = Print(layout, design.syrup, 1)
    sheet.etch(design.etching)
    for dab in design.dabs(layout.size()) { _ = sheet.apply(dab) }
    dropped = sheet.tally().injected
    for _ in 0..60 { sheet.step() }
    expect sheet.tally().injected > dropped > 0
  }
}

expect Design.corals.next() == :hoarfrost and Design.tapestry.next() == :corals
