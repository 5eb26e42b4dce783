// In these maps, `o` is an outlet, `s` is syrup and `.` is anything else. The answer has `S` for
// the syrup that's cut off.
fn mark_islands(rows: [Str]) -> Text {
  cells = rows.join("")
  syrup = cells.bytes.map(letter => if letter == 's' { u16(1) } else { u16(0) })
  exits = find_exits(syrup, cells.bytes.map(letter => letter == 'o'), rows[0].size)

  var marked = ""
  for cell, letter in cells.bytes {
    if cell > 0 and cell % rows[0].size == 0 { marked.add(" ") }
    marked.push_char(if letter == 's' and exits[cell] is none { 'S' } else { Char(letter) })
  }

  marked
}

test "a channel may wind in every direction" {
  rows = ["ossss.", "....s.", ".s..s.", ".ssss."]
  expect mark_islands(rows) == rows.join(" ")
}

test "syrup doesn't pass between two corners" {
  expect mark_islands(["os..", "..s."]) == "os.. ..S."
}

test "with no outlet, everything is cut off" {
  expect mark_islands([".ss.", ".ss."]) == ".SS. .SS."
}

test "syrup leaves by the nearest outlet" {
  exits = find_exits([0, 1, 1, 1, 1, 0], [true, false, false, false, false, true], 6)
  expect exits == [0, 0, 0, 5, 5, 5]
}
