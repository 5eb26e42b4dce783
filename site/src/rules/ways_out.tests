// In these maps, `o` is an outlet, `s` is syrup and `.` is anything else. The answer has `S` for
// the syrup that's cut off.
fn mark_islands(rows: [Str]) -> Text {
  cells = rows.join("")
  syrup = cells.bytes.map(letter => if letter == 's' { u16(1) } else { u16(0) })
  exits = find_exits(syrup, cells.bytes.map(letter => letter == 'o'), rows[0].size)

  var marked = ""
  for cell, letter in cells.bytes {
    if cell > 0 and cell % rows[0].size == 0 { marked.add(" ") }
    marked.push_char(if letter == 's' and exits[cell] is none { 'S' } else { Char(letter) })
  }

  marked
}

test "a channel may wind in every direction" {
  rows = ["ossss.", "....s.", ".s..s.", ".ssss."]
  expect mark_islands(rows) == rows.join(" ")
}

test "syrup doesn't pass between two corners" {
  expect mark_islands(["os..", "..s."]) == "os.. ..S."
}

test "with no outlet, everything is cut off" {
  expect mark_islands([".ss.", ".ss."]) == ".SS. .SS."
}

test "syrup leaves by the nearest outlet" {
  exits = find_exits([0, 1, 1, 1, 1, 0], [true, false, false, false, false, true], 6)
  expect exits == [0, 0, 0, 5, 5, 5]
}

// ## A plain model

const columns = 6
const far = 99

// How many steps through the syrup each cell is from these starts.
fn model_distances(starts: [Bool], syrup: [u16]) -> List<Int> {
  var steps = starts.map(is_start => if is_start { 0 } else { far })
  for _ in syrup {
    for cell, units in syrup {
      if units == 0 { continue }
      for side in [cell - 1, cell + 1, cell - columns, cell + columns] {
        steps[cell] = min(steps[cell], (steps.get(side) else far) + 1)
      }
    }
  }

  steps
}

type Cell = Int where 0 <= it < columns * columns

test "no outlet is nearer through the syrup than the one that's found" (
  outlets: List<Cell>,
  water: List<Cell>,
) {
  is_outlet = List.filled_by(columns * columns, cell => outlets.has(cell))
  syrup = List.filled_by(is_outlet.size, cell => u16(not is_outlet[cell] and not water.has(cell)))
  nearest = model_distances(is_outlet, syrup)
  for cell, exit in find_exits(syrup, is_outlet, columns) {
    is_exit = List.filled_by(syrup.size, other => exit == other)
    expect model_distances(is_exit, syrup)[cell] == nearest[cell]
  }
}
