// These plates are 7 cells wide and 6 high, so they have 5 by 4 cells of syrup.
const columns = 7
const rows = 6

fn cell_at(column: Int, row: Int) -> Size { row * columns + column }

fn flood(edit plate: Plate, cells: [Size]) {
  plate.inject(cells.map(cell => Push { cell, units: full }))
}

fn every_cell() -> List<Size> { List.filled_by(columns * rows, cell => Size(cell)) }

test "water pushes the same amount of syrup out at the nearest edge" {
  var plate = Plate(columns, rows)
  plate.inject([Push { cell: cell_at(3, 1), units: 300 }])
  expect plate.syrup[cell_at(3, 1)] == 700 and plate.drained[cell_at(3, 0)] == 300

  plate.inject([Push { cell: cell_at(3, 1), units: 900 }])
  expect plate.injected == 1000 and plate.drained[cell_at(3, 0)] == 1000
}

test "a surrounded pool becomes an island, and takes no water" {
  var plate = Plate(columns, rows)
  flood(edit plate, [cell_at(3, 1), cell_at(2, 2), cell_at(4, 2)])
  expect plate.can_drain(cell_at(3, 2))

  flood(edit plate, [cell_at(3, 3)])
  flood(edit plate, [cell_at(3, 2)])
  expect plate.is_island(cell_at(3, 2)) and plate.injected == 4000
}

test "a sealed plate takes no water until an outlet is opened" {
  var plate = Plate(columns, rows)
  plate.set_outlets(every_cell(), false)
  flood(edit plate, every_cell())
  expect plate.injected == 0

  plate.set_outlets([cell_at(0, 2)], true)
  flood(edit plate, every_cell())
  expect plate.injected == 20_000 and plate.drained[cell_at(0, 2)] == 20_000
}

test "syrup can't leave by wrapping around to the other side" {
  var plate = Plate(columns, rows)
  plate.set_outlets(every_cell().filter(cell => cell % columns != 0), false)
  flood(edit plate, every_cell().filter(cell => cell % columns == 3))
  expect plate.can_drain(cell_at(1, 2)) and plate.is_island(cell_at(5, 2))
}

test "syrup goes the long way out, if water lies between it and a nearer outlet" {
  var plate = Plate(columns, rows)
  plate.set_outlets(every_cell(), false)
  plate.set_outlets([cell_at(0, 2)], true)
  flood(edit plate, every_cell().filter(cell => cell % columns == 1))
  plate.set_outlets([cell_at(6, 4)], true)

  plate.inject([Push { cell: cell_at(2, 2), units: 300 }])
  expect plate.drained[cell_at(0, 2)] == 4000 and plate.drained[cell_at(6, 4)] == 300
}

// ## A plain model

type Column = Int where 0 <= it < columns
type Row = Int where 0 <= it < rows
type Step = push(Column, Row, u16) | flood_column(Column) | set_row(Row, Bool)

data ModelCell { syrup: Int, is_open: Bool }

// Wanders from a cell through the syrup, looking for an outlet.
fn can_escape(
  model: Map<(Int, Int), ModelCell>,
  x: Int,
  y: Int,
  edit seen: Set<(Int, Int)>,
) -> Bool {
  here = model.get((x, y)) else return false
  if here.is_open { return true }
  if here.syrup == 0 or seen.has((x, y)) { return false }
  seen.add((x, y))
  for (right, down) in [(1, 0), (-1, 0), (0, 1), (0, -1)] {
    if can_escape(model, x + right, y + down, edit seen) { return true }
  }

  false
}

fn push_in_model(edit model: Map<(Int, Int), ModelCell>, places: [(Int, Int)], units: Int) {
  before = copy model
  for (x, y) in places {
    var seen = Set<(Int, Int)>()
    if can_escape(before, x, y, edit seen) and edit model.get((x, y)) is some(cell) {
      cell.syrup = max(cell.syrup - units, 0)
    }
  }
}

fn is_inside(x: Int, y: Int) -> Bool { 1 <= x <= 5 and 1 <= y <= 4 }

test "a plate agrees with a plain model" (steps: List<Step>) {
  var plate = Plate(columns, rows), model = Map<(Int, Int), ModelCell>()
  for y in 0..rows {
    for x in 0..columns {
      model[(x, y)] = ModelCell { syrup: 1000 * Int(is_inside(x, y)), is_open: not is_inside(x, y) }
    }
  }

  for step in steps {
    match step {
      :push(x, y, units) => {
        plate.inject([Push { cell: cell_at(x, y), units }])
        push_in_model(edit model, [(x, y)], units)
      }
      :flood_column(x) => {
        flood(edit plate, List.filled_by(rows, y => cell_at(x, y)))
        push_in_model(edit model, List.filled_by(rows, y => (Int(x), Int(y))), 1000)
      }
      :set_row(y, is_open) => {
        plate.set_outlets(List.filled_by(columns, x => cell_at(x, y)), is_open)
        for x in 0..columns {
          if not is_inside(x, y) { model[(x, y)] = ModelCell { syrup: 0, is_open } }
        }
      }
    }

    expect plate.syrup.map(units => Int(units)) == model.values().map(cell => cell.syrup)
  }
}
