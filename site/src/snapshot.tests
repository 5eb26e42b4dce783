test "a cell's contents survive packing" (sample: Contents) {
  contents = Contents { ..sample, water: min(sample.water, full) }
  expect Contents.unpack(contents.pack()) == contents
}
