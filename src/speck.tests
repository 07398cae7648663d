type Entry = Int where -one / 2 <= it < one / 2

test "a speck gives back what was packed" (position: [Int; 3], entries: [Entry; 7], torn: Bool) {
  [xx, yy, xy, xz, yz, a, b] = entries
  shear = Shear { xx, yy, xy, xz, yz }
  strain = Strain { shear, swelling: a + b, drawn_out: a + one / 2, is_torn: torn }
  expect has_room_for(strain)

  speck = pack(position, strain)
  expect strain_of(speck) == strain
  for axis in 0..3 { expect inside(speck, axis) == position[axis].floor_mod(one) }
}

expect not has_room_for(Strain { shear: Shear { yz: one / 2 } })
expect not has_room_for(Strain { swelling: -one - 1 })
expect not has_room_for(Strain { swelling: one }) and not has_room_for(Strain { drawn_out: one })
expect not has_room_for(Strain { shear: Shear { xx: -one / 2 - 1 } })
