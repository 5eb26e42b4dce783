test "the nearest edge is found from inside the plate and from outside it" {
  layout = Layout { width: 100, height: 60 }
  expect layout.edge_near(vec2(10, 25)) == vec2(0, 25)
    and layout.edge_near(vec2(70, 50)) == vec2(70, 60)
  expect layout.edge_near(vec2(130, 2)) == vec2(100, 2)
    and layout.edge_near(vec2(40, -9)) == vec2(40, 0)
}

test "a circle is cut off at the plate's edge, and doesn't wrap around" {
  var cells = List<Int>()
  Layout { width: 10, height: 6 }.each_within(1.2, vec2(0.5, 2.5), (cell, _) => cells.push(cell))
  expect cells == [10, 20, 21, 30]
}
