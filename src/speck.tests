type Entry = Int where -one / 2 <= it < one / 2

test "a speck gives back what was packed" (
  position: [Int; 3],
  entries: [Entry; 7],
  torn: Bool,
  layer: LayerIndex,
) {
  [xx, yy, xy, xz, yz, a, b] = entries
  strain = Strain.of_numbers([xx, yy, xy, xz, yz, a + b, a + one / 2, Int(torn)])
  speck = pack(position, strain, layer)
  expect strain_of(speck) == strain and layer_of(speck) == layer
  for axis in 0..3 { expect inside(speck, axis) == position[axis].floor_mod(one) }
}
