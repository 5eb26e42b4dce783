type Units = u16 where it <= full

test "a cell's contents survive packing" (water: Units, ink: Ink, firmness: Level, shade: Level) {
  contents = Contents { water, ink, firmness, shade }
  expect Contents.unpack(contents.pack()) == contents
}
