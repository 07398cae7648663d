import ./particle { grid_reach }

// A particle in the last cell reaches two nodes further.
type NodeNumber = Int where -grid_reach <= it < grid_reach + 2

test "a key names the block that holds the node" (x: NodeNumber, y: NodeNumber, z: NodeNumber) {
  key = key_of(x, y, z)
  expect key >= 0
  expect origin(key) == [x.round_down(side), y.round_down(side), z.round_down(side)]
  expect steps_to(place_of(x, y, z)) == [x.floor_mod(side), y.floor_mod(side), z.floor_mod(side)]
  expect key + key_offset(1, 0, 1) == key_of(x + side, y, z + side)
}

test "a directory numbers keys as a list would, while it grows" (keys: List<u8>) {
  var directory = Directory.new(), model = List<Key>()
  for key in keys.map(key => Int(key)) + List.filled_by(100, i => key_of(side * i, 0, -i)) {
    expect directory.find(key) == model.find(key)
    model.push_unique(key)
    expect directory.find_or_add(key) == model.find(key)
  }

  expect directory.size == model.size
  directory.clear()
  expect directory.size == 0 and model.all(key => directory.find(key) is none)
}
