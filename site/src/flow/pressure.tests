// A channel of 40 by 8 cells. One unit is fed into each cell at its left end, and lost at its
// right. The pipes in its right half have this ease, and the rest have 1.
fn settled_channel(ease: F32) -> [F32; 3] {
  var solver = Solver(42, 10)
  for row in 1..=8 {
    solver.fine.supply[row * 42 + 1] = 1
    solver.fine.loss[row * 42 + 40] = 0.1
    for column in 1..=40 {
      if column < 40 {
        solver.fine.east[row * 42 + column] = if column < 20 { 1 } else { ease }
      }

      if row < 8 { solver.fine.south[row * 42 + column] = 1 }
    }
  }

  for _ in 0..60 { solver.settle() }
  pressure = solver.fine.pressure
  [pressure[4 * 42 + 1].round(), pressure[4 * 42 + 20].round(), pressure[4 * 42 + 40].round()]
}

test "the pressure falls evenly along an even channel" { expect settled_channel(1) == [49, 30, 10] }

test "it falls twice as fast where flow is half as easy" {
  expect settled_channel(0.5) == [69, 50, 10]
}

test "a grid with no pipes has no pressure" {
  var solver = Solver(3, 3)
  solver.settle()
  expect solver.fine.pressure.all(pressure => pressure == 0)
}
