import shading { Vec2, vec2 }
import ../print { Print }
import ../snapshot { Contents }
import ../tools { Dab }

// ## Straight fronts

const strip = Layout { width: 100, height: 82 }

data Stroke { pushes: List<Push>, pressures: List<F32> }

// The stroke that the pump settles on, while the water is held in this shape.
fn settled_stroke(syrup: Syrup, is_water: fn(Vec2) -> Bool, is_waxed: fn(Vec2) -> Bool) -> Stroke {
  cells = List.filled_by(strip.cell_count(), cell => Size(cell))
  var plate = Plate(strip.width, strip.height), edge = Outline(strip), pump = Pump(strip)
  wet = cells.filter(cell => is_water(strip.center_of(cell)))
  plate.inject(wet.map(cell => Push { cell, units: full }))
  plate.set_outlets(cells.filter(cell => is_waxed(strip.center_of(cell))), false)
  for cell in wet { edge.add(cell, 1) }

  gaps = Glass(strip, 1)
  for _ in 0..120 { _ = pump.plan_stroke(plate, gaps, edge, syrup, :steady) }
  Stroke {
    pushes: pump.plan_stroke(plate, gaps, edge, syrup, :steady),
    pressures: pump.pressures(plate),
  }
}

// How many cells the water moves, on average, where it enters this column.
fn Stroke.advance(self, column: Int) -> F32 {
  here = @pushes.filter(push => push.cell % strip.width == column)
  F32(here.sum(push => Int(push.units))) / full / F32(here.size)
}

// The average drop in pressure from one column to another.
fn Stroke.drop(self, from: Int, to: Int) -> F32 {
  starts = List.filled_by(strip.height - 2, row => (row + 1) * strip.width)
  starts.sum(start => @pressures[start + from] - @pressures[start + to]) / F32(starts.size)
}

test "the two sides of a wall of water advance as their pressures drop" {
  set_time_limit(2m)
  (syrup, left) = (each(Syrup.nectar, :honey, :treacle), each(14, 76))
  right = left + 9

  // The syrup on the wall's shorter side has just one outlet, so its pressure stays high.
  open_end: F32 = if left < 50 { 99.5 } else { 0.5 }
  stroke = settled_stroke(
    syrup,
    at => F32(left + 1) < at.x < F32(right),
    at => at.x != open_end and at.y != 41.5,
  )
  drops = stroke.drop(left, left - 2) / stroke.drop(right, right + 2)
  expect if left < 50 { drops < 0.6 } else { drops > 1 / 0.6 }

  // Each side loses the same part of its advance to the syrup's grip.
  lost = syrup.grip * stride
  advances = (stroke.advance(left) + lost) / (stroke.advance(right) + lost)

  // The glass's flaws, and the pressure that fades over those two cells, make this inexact.
  expect 0.9 < advances / drops < 1.1
}

test "a bump races ahead of the straight front beside it" {
  set_time_limit(2m)
  stroke = settled_stroke(
    each(Syrup.nectar, :honey, :treacle),
    at => at.x < 20 or (at - vec2(20, 41)).length() < 10,
    _ => false,
  )
  expect stroke.advance(30) > stroke.advance(20) * 1.4
}

// ## A plain model

const square = Layout { width: 90, height: 80 }

fn sides_of(cell: Int) -> [Int; 4] {
  [cell - 1, cell + 1, cell - square.width, cell + square.width]
}

// Each cell's share of the pump's pressure, between flawless plates, by averaging over and over.
fn model_pressures(cells: [Contents], syrup: Syrup) -> List<F32> {
  is_inside =
    List.filled_by(cells.size, cell => not plate.is_on_rim(cell, square.width, square.height))
  var pressures = List.filled(cells.size, F32(1))
  for _ in 0..2500 {
    for cell, contents in cells {
      if contents.water == full or not is_inside[cell] { continue }
      var sum: F32 = 0, weight = syrup.give
      for side in sides_of(cell) {
        if is_inside[side] { (sum, weight) = (sum + pressures[side], weight + 1) }
        if cells[side].is_outlet { weight += outlet_ease }
      }

      pressures[cell] = sum / weight
    }
  }

  pressures
}

data Spot { drop: F32, advance: Int }

test "a bloom advances most where the pressure drops fastest" {
  set_time_limit(2m)
  syrup = each(Syrup.nectar, :honey, :treacle)
  var print = Print(square, syrup, 1)
  expect print.apply(Dab { tool: :seal, at: vec2(0, 40) }).is_accepted()
  expect print.apply(Dab { tool: :inject, at: vec2(36, 40) }).is_accepted()
  for _ in 0..160 { print.step() }

  before = print.snapshot().cells.map(Contents.unpack)
  print.step()
  (shown, pressures) = (print.snapshot(), model_pressures(before, syrup))

  var front = List<Spot>(), worst_error: F32 = 0
  for cell, contents in before {
    if contents.water == full or plate.is_on_rim(cell, square.width, square.height) { continue }
    worst_error = max(worst_error, (shown.pressures[cell] - pressures[cell]).abs())
    wet_sides = sides_of(cell).count(side => before[side].water == full)
    advance = Int(Contents.unpack(shown.cells[cell]).water) - contents.water
    if wet_sides > 0 {
      front.push(Spot { drop: (1 - pressures[cell]) * F32(wet_sides), advance })
    }
  }

  // The model knows nothing of flaws, surface tension or cells that are partly full.
  expect worst_error < 0.1

  front.sort_with((a, b) => a.drop < b.drop)
  quarters = front.chunks(front.size.ceil_div(4)).map(part => part.sum(spot => spot.advance))
  expect quarters[0] <= quarters[1] < quarters[2] < quarters[3]

  // Nectar comes closest, at about three times, since its surface tension helps the bays along.
  expect quarters[3] > 2 * quarters[0]
}
