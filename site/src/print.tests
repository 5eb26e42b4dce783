import math { tau }
import shading { direction, vec2 }
import ./tools { Tool }

const small = Layout { width: 90, height: 90 }
const middle = vec2(45, 45)

fn run_for(edit print: Print, steps: Int) {
  for _ in 0..steps { print.step() }
}

fn is_wet(print: Print, at: Vec2) -> Bool { print.plate.water[print.layout.cell_near(at)] > 500 }

// How many separate fingers cross a circle around the middle.
fn count_fingers(print: Print, radius: F32) -> Int {
  ring = List.filled_by(121, k => is_wet(print, middle + direction(F32(k) / 120 * tau) * radius))
  List.filled_by(120, k => ring[k + 1] and not ring[k]).count(is_start => is_start)
}

test "a round drop splits into fingers" {
  set_time_limit(2m)
  var print = Print(small, :honey, 1)
  expect print.inject(middle, :indigo)
  run_for(edit print, 250)
  expect is_wet(print, middle) and count_fingers(print, 25) >= 6
}

test "the thicker the syrup, the more fingers it grows" {
  set_time_limit(2m)
  counts = [Syrup.nectar, :honey, :treacle].map(syrup => {
    var print = Print(small, syrup, 1)
    expect print.inject(middle, :indigo)
    run_for(edit print, 250)
    count_fingers(print, 25)
  })

  expect counts[0] < counts[1] < counts[2]
}

test "nothing moves until there's a drop" {
  var print = Print(small, :honey, 1)
  run_for(edit print, 5)
  expect print.plate.injected == 0
}

test "a drop lands where it's put, or at the nearest syrup if that's off the plate" {
  (at, column, row) = each(
    (vec2(20.9, 70.1), 20, 70),
    (vec2(0, 0), 1, 1),
    (vec2(-500, 30), 1, 30),
    (vec2(89.5, 1e9), 88, 88),
  )
  var print = Print(small, :honey, 1)
  expect print.apply(Dab { tool: :inject, at, ink: :violet }).is_accepted()
  cell = row * small.width + column
  expect print.plate.water[cell] == full and print.arrivals.inks[cell] == :violet
  expect water_within(print, 5, small.center_of(cell)) == print.plate.injected
}

test "the water runs until all the syrup that's left is cut off, and then stops" {
  set_time_limit(2m)
  var print = Print(Layout { width: 40, height: 30 }, each(Syrup.nectar, :honey, :treacle), 2)
  expect print.inject(vec2(12, 12), :indigo)
  expect print.apply(Dab { tool: :press, at: vec2(30, 20) }).is_accepted()
  run_for(edit print, 500)
  expect print.glass.dents.all(dent => dent == 0)
  cells = List.filled_by(40 * 30, cell => Size(cell))
  expect cells.all(cell => not print.plate.can_drain(cell))
  expect cells.any(cell => print.plate.is_island(cell))
  expect cells.all(cell => not print.inject(print.layout.center_of(cell), :jade))
}

test "each drop keeps its own ink, and farther cells are reached later" {
  var print = Print(small, :honey, 1)
  expect print.inject(vec2(20, 45), :madder) and print.inject(vec2(70, 45), :jade)
  run_for(edit print, 90)

  shown = print.snapshot()
  for cell, bits in shown.cells {
    (contents, at) = (Contents.unpack(bits), small.center_of(cell))
    if contents.water == 0 { continue }
    expect contents.ink == if at.x < 45 { Ink.madder } else { Ink.jade }
    distance = min((at - vec2(20, 45)).length(), (at - vec2(70, 45)).length())
    if distance < 2 { expect shown.reached[cell] == 0 }
    if distance > 12 { expect 1 < shown.reached[cell] <= 3 }
  }
}

fn water_within(print: Print, radius: F32, at: Vec2) -> Int {
  var units = 0
  print.layout.each_within(radius, at, (cell, _) => { units += print.plate.water[cell] })
  units
}

test "fingers turn away from where the glass is pressed" {
  set_time_limit(2m)
  side = each(vec2(22, 0), vec2(0, -22))
  var print = Print(small, :honey, 1)
  for _ in 0..10 {
    expect print.apply(Dab { tool: :press, at: middle + side }).is_accepted()
  }

  expect print.plate.injected == 0 and print.inject(middle, :indigo)
  run_for(edit print, 225)
  expect water_within(print, 12, middle + side) * 10 < water_within(print, 12, middle - side)
}

test "a dent springs back slowly, and only while water moves" {
  var print = Print(small, :honey, 1)
  expect print.apply(Dab { tool: :press, at: middle }).is_accepted()
  (cell, depth) = (small.cell_near(middle), print.glass.dents[small.cell_near(middle)])
  run_for(edit print, 5)
  expect print.glass.dents[cell] == depth and print.inject(vec2(10, 10), :jade)
  run_for(edit print, 30)
  expect depth * 0.9 < print.glass.dents[cell] < depth * 0.99
}

test "a finger races along a scratched groove, whichever way it points" {
  set_time_limit(2m)
  heading = direction(F32(each(0.5, 2.0, 4.4)))
  var print = Print(small, :honey, 1)
  for dab in Dab { tool: :etch, at: middle }.trail_to(middle + heading * 42) {
    expect print.apply(dab).is_accepted()
  }

  expect print.inject(middle, :indigo)
  run_for(edit print, 138)
  expect is_wet(print, middle + heading * 32)
    and water_within(print, 10, middle - heading * 32) == 0
}

test "frost gives the water six favorite directions" {
  var print = Print(small, :honey, 1)
  print.set_pattern(:frost)
  expect print.inject(middle, :indigo)
  run_for(edit print, 138)
  for k in 0..12 {
    expect is_wet(print, middle + direction((F32(k) + 0.5) * tau / 12) * 19) == (k % 2 == 0)
  }
}

test "each pattern cuts grooves of its own, and leaves most of the glass smooth" {
  var print = Print(small, :honey, 1), seen = Set<List<u8>>()
  for pattern in reverse Pattern.all {
    print.set_pattern(pattern)
    seen.add(print.glass.grooves)
    percent = print.glass.grooves.count(depth => depth > 60) * 100 / small.cell_count()
    expect if pattern == :smooth { print.glass.grooves.max() == 0 } else { 5 < percent < 40 }
  }

  expect seen.size == 6
}

test "dents that are made ahead of time outlast a moment with every edge sealed" {
  var print = Print(small, :honey, 1)
  expect print.apply(Dab { tool: :press, at: middle }).is_accepted()
  dents = copy print.glass.dents
  for cell in 0..small.cell_count() by 67 { _ = print.set_edge(small.center_of(cell), false) }
  expect print.tally().is_stopped()

  is_pumping = each(false, true)
  for _ in 0..60 { print.step(is_pumping: is_pumping) }
  expect print.glass.dents == dents
}

type Place = Int where 0 <= it < 30

// A tool is used, and then the pump runs for some steps.
data Move { tool: Tool, x: Place, y: Place, steps: Place }
type Moves = List<Move> where it.size <= 12

test "a drop on loose syrup always fills the cell that it lands on" (moves: Moves) {
  set_time_limit(2m)
  var print = Print(Layout { width: 30, height: 30 }, :honey, 1)
  for move in moves {
    cell = move.y * 30 + move.x
    was_loose = print.plate.can_drain(cell)
    is_accepted =
      print.apply(Dab { tool: move.tool, at: vec2(F32(move.x), F32(move.y)) }).is_accepted()
    if move.tool == :inject and was_loose { expect is_accepted and print.plate.water[cell] == full }
    run_for(edit print, move.steps)
  }
}

test "a dab says that it changed the plate just when it did" (moves: Moves) {
  set_time_limit(2m)
  var print = Print(Layout { width: 30, height: 30 }, :honey, 1)
  for move in moves {
    // A thumb that's held stops sinking in the end.
    for _ in 0..if move.tool == :press { 60 } else { 2 } {
      before = print.snapshot()
      outcome = print.apply(Dab { tool: move.tool, at: vec2(F32(move.x), F32(move.y)) })
      expect (outcome == :changed) == (print.snapshot() != before)
    }

    run_for(edit print, move.steps)
  }
}

test "a print that's packed and unpacked goes on exactly as one that wasn't" (moves: Moves) {
  set_time_limit(2m)
  layout = Layout { width: 30, height: 30 }
  var kept = Print(layout, :honey, 1), packed = Print(layout, :honey, 1)
  for move in [Move { tool: :inject, x: 8, y: 8, steps: 9 }] + moves {
    dab = Dab { tool: move.tool, at: vec2(F32(move.x), F32(move.y)) }
    expect packed.apply(dab) == kept.apply(dab)
    for _ in 0..move.steps {
      packed = packed.pack().unpack()
      expect packed.snapshot() == kept.snapshot() and packed.tally() == kept.tally()
      packed.step()
      kept.step()
    }
  }
}

test "a refused drop tells water from syrup that's cut off" {
  var print = Print(small, :honey, 1)
  for at in [middle, vec2(0, 0)] { expect print.inject(at, :indigo) }
  run_for(edit print, 30)
  for cell in 0..small.cell_count() by 67 { _ = print.set_edge(small.center_of(cell), false) }

  // The last of these is half on the bloom.
  outcomes = [middle, vec2(0, 0), vec2(80, 80), middle + vec2(8, 0)].map(at => print.apply(Dab {
    tool: :inject,
    at,
  }))

  expect outcomes == [:only_water, :only_water, :no_way_out, :no_way_out]
}

// ## Scratches and patterns

fn scratch_line(edit print: Print, to: Vec2) {
  for dab in Dab { tool: :etch, at: middle }.trail_to(to) { expect print.apply(dab).is_accepted() }
}

test "a scratch outlasts the patterns that are tried over it, and a finger still races along it" {
  set_time_limit(2m)
  heading = direction(0.5)
  var print = Print(small, :honey, 1)
  scratch_line(edit print, middle + heading * 42)
  scratched = copy print.glass.grooves
  for pattern in [Pattern.frost, :web, :smooth] {
    print.set_pattern(pattern)
    for cell, depth in scratched { expect print.glass.grooves[cell] >= depth }
  }

  expect print.glass.grooves == scratched and print.inject(middle, :indigo)
  run_for(edit print, 138)
  expect is_wet(print, middle + heading * 32)
    and water_within(print, 10, middle - heading * 32) == 0
}

test "a scratch and a pattern cut the same grooves in either order, and polishing leaves the pattern" {
  var first = Print(small, :honey, 1), second = Print(small, :honey, 1)
  scratch_line(edit first, vec2(80, 55))
  first.set_pattern(:weave)
  second.set_pattern(:weave)
  weave = copy second.glass.grooves
  scratch_line(edit second, vec2(80, 55))
  expect first.glass.grooves == second.glass.grooves and first.glass.grooves != weave

  first.polish()
  second.polish()
  expect first.glass.grooves == weave and second.glass.grooves == weave
}

// ## Set-ups

type Preparation = dab(Tool, Place, Place) | pattern(Pattern) | polish | unseal_all | pump
type Preparations = List<Preparation> where it.size <= 10

// What a person can see of the glass and the rim.
fn handwork(print: Print) -> (List<F32>, List<(u8, Bool)>) {
  shown = print.snapshot()
  (shown.dents, shown.cells.map(Contents.unpack).map(cell => (cell.groove, cell.is_outlet)))
}

test "a plate is a set-up just while it's dry, and differs from a fresh one by more than its pattern" (
  steps: Preparations,
) {
  set_time_limit(2m)
  layout = Layout { width: 30, height: 30 }
  var print = Print(layout, :honey, 1), pattern = Pattern.smooth
  fresh = handwork(print)
  for step in steps {
    match step {
      :dab(tool, x, y) => _ = print.apply(Dab { tool, at: vec2(F32(x), F32(y)) })
      :pattern(choice) => pattern = choice
      :polish => print.polish()
      :unseal_all => for at in [vec2(15, 0), vec2(15, 30), vec2(0, 15), vec2(30, 15)] {
        _ = print.set_edge(at, true)
      }
      :pump => run_for(edit print, 5)
    }

    print.set_pattern(:smooth)
    is_changed = handwork(print) != fresh
    print.set_pattern(pattern)
    expect print.is_set_up() == (is_changed and print.tally().injected == 0)
  }
}
