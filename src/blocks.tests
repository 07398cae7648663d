import ./particle { grid_reach }

// A particle in the last cell reaches two nodes further.
type NodeNumber = Int where -grid_reach <= it < grid_reach + 2

test "a key names the block that holds the node" (x: NodeNumber, y: NodeNumber, z: NodeNumber) {
  key = key_of(x, y, z)
  expect key >= 0
  expect origin(key) == [x.round_down(side), y.round_down(side), z.round_down(side)]
  expect steps_to(place_of(x, y, z)) == [x.floor_mod(side), y.floor_mod(side), z.floor_mod(side)]
  expect key + key_offset(1, 0, 1) == key_of(x + side, y, z + side)
}
