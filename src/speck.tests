type Entry = Int where -one / 2 <= it < one / 2

test "a speck gives back what was packed" (position: [Int; 3], entries: [Entry; 5], rest: Strain) {
  [xx, yy, xy, xz, yz] = entries
  strain = Strain { ..rest, shear: Shear { xx, yy, xy, xz, yz } }
  expect has_room_for(strain.shear)

  speck = pack(position, strain)
  expect strain_of(speck) == strain
  for axis in 0..3 { expect inside(speck, axis) == position[axis].floor_mod(one) }
}

expect not has_room_for(Shear { yz: one / 2 }) and not has_room_for(Shear { xx: -one / 2 - 1 })
