import ./material { Shear }
import ./strains { strain_with }

type Entry = Int where -one / 2 <= it < one / 2

test "a speck gives back what was packed" (
  position: [Int; 3],
  entries: [Entry; 7],
  torn: Bool,
  layer: LayerIndex,
) {
  [xx, yy, xy, xz, yz, a, b] = entries
  strain = strain_with(Shear { xx, yy, xy, xz, yz }, a + b, a + one / 2, torn)
  speck = pack(position, strain, layer)
  expect strain_of(speck) == strain and layer_of(speck) == layer
  for axis in 0..3 { expect inside(speck, axis) == position[axis].floor_mod(one) }
}
