type Units = u16 where it <= full

test "a cell's contents survive packing" (water: Units, ink: Ink) {
  expect Contents.unpack(Contents { water, ink }.pack()) == Contents { water, ink }
}
