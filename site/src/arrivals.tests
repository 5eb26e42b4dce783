import shading { vec2 }
import ./flow/patterns { Pattern }
import ./flow/forces { Force }
import ./flow/syrups { Syrup }
import ./print { Print }
import ./rules/plate { Push }
import ./snapshot { Contents }
import ./tools { Dab, Tool }

test "a cell keeps the first ink to reach it, and the average time of its water" {
  var plate = Plate(3, 3), arrivals = Arrivals(Layout { width: 3, height: 3 })
  plate.inject([Push { cell: 4, units: 250 }])
  arrivals.note(plate, 4, 250, :jade, 2)
  expect arrivals.inks[4] == :jade and arrivals.reached[4] == 2

  plate.inject([Push { cell: 4, units: 750 }])
  arrivals.note(plate, 4, 750, :madder, 10)
  expect arrivals.inks[4] == :jade and arrivals.reached[4] == 8
}

// ## A plain model

// On so small a plate, drops often overlap and blooms soon meet.
const columns = 26
const rows = 20

type Column = Int where 0 <= it <= columns
type Row = Int where 0 <= it <= rows

type Move =
  | drop(Ink, Column, Row)
  | dab(Tool, Column, Row)
  | pattern(Pattern)
  | force(Force)
  | pump
  | pause

type Moves = List<Move> where it.size <= 12

// Watches only what the page is given. Each cell's `arrivals` are the steps at which water was seen
// to enter it, and how much.
type Onlooker { cells: List<Contents>, arrivals: List<List<(Int, Int)>>, steps: Int = 0 }

fn Onlooker.new(print: Print) -> Onlooker {
  Onlooker {
    cells: print.snapshot().cells.map(Contents.unpack),
    arrivals: List.filled(columns * rows, []),
  }
}

// Any new water came from this `drop`, or else from a step of the pump.
fn Onlooker.check(edit self, print: Print, drop: Ink?) {
  shown = print.snapshot()
  before = replace(edit @cells, shown.cells.map(Contents.unpack))
  has_grown = @cells.sum(now => Int(now.water)) > before.sum(then => Int(then.water))
  if has_grown and drop is none { @steps += 1 }
  expect shown.seconds == F32(@steps) / 30

  for cell, now in @cells {
    if now.water == 0 { continue }
    if before[cell].water > 0 {
      expect now.ink == before[cell].ink
    } else if drop is some(ink) {
      expect now.ink == ink
    } else {
      sides = [cell - 1, cell + 1, cell - columns, cell + columns].map(side => before[side])
      expect sides.any(side => side.water == full and side.ink == now.ink)
    }

    added = Int(now.water) - before[cell].water
    if added != 0 { @arrivals[cell].push((@steps, added)) }
    average = F32(@arrivals[cell].sum(((step, units)) => step * units)) / F32(now.water) / 30
    expect (shown.reached[cell] - average).abs() < 0.0001
  }
}

fn watch_session(syrup: Syrup, seed: u32, moves: [Move]) {
  var print = Print(Layout { width: columns, height: rows }, syrup, seed)
  var onlooker = Onlooker(print)
  for move in moves {
    match move {
      :drop(ink, x, y) => {
        _ = print.apply(Dab { tool: :inject, at: vec2(F32(x), F32(y)), ink })
        onlooker.check(print, ink)
      }
      :dab(tool, x, y) => {
        _ = print.apply(Dab { tool, at: vec2(F32(x), F32(y)), ink: :violet })
        onlooker.check(print, :violet)
      }
      :pattern(pattern) => print.set_pattern(pattern)
      :force(force) => print.set_force(force)
      :pump | :pause => for _ in 0..15 {
        print.step(is_pumping: move is :pump)
        onlooker.check(print, none)
      }
    }
  }
}

test "a print shows which ink reached each cell, and when" (syrup: Syrup, seed: u32, moves: Moves) {
  set_time_limit(2m)
  watch_session(syrup, seed, moves)
}

test "where two blooms meet, a cell gets the ink of the one that pushed into it" {
  watch_session(:honey, 1, [
    :drop(:madder, 7, 7), :drop(:jade, 11, 3), :pump, :pump, :pump, :pump, :pump, :pump,
  ])
}
