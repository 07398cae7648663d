// The grid is cut into cubic blocks, and only those with jelly in them exist. This module names the
// blocks.

pub const side_bits = 2
pub const side = 1 << side_bits
pub const block_nodes = side * side * side

// Where a cell, or the node with the same numbers, comes in its block.
pub type Place = Int where 0 <= it < block_nodes

pub inline fn place_of(x: Int, y: Int, z: Int) -> Place {
  ((y & (side - 1)) * side + (x & (side - 1))) * side + (z & (side - 1))
}

// Returns how far a place is from its block's first, along x, y and z.
pub inline fn steps_to(place: Place) -> [Int; 3] {
  [place / side % side, place / (side * side), place % side]
}

// A block's three coordinates in one number. The y is on top, so keys sort from the plate upward.
pub type Key = Int

const key_bits = 20
const key_bias = 1 << (key_bits - 1)

// Returns the key of the block that holds a cell, or the node with the same numbers.
pub inline fn key_of(x: Int, y: Int, z: Int) -> Key {
  key_offset((x >> side_bits) + key_bias, (y >> side_bits) + key_bias, (z >> side_bits) + key_bias)
}

// Returns what to add to a key, to move by that many blocks.
pub inline fn key_offset(x: Int, y: Int, z: Int) -> Int {
  (y * (1 << key_bits) + x) * (1 << key_bits) + z
}

// Returns the numbers of a block's first node.
pub fn origin(key: Key) -> [Int; 3] {
  claim never panics

  field = (1 << key_bits) - 1
  [
    (((key >> key_bits) & field) - key_bias) * side,
    ((key >> (2 * key_bits)) - key_bias) * side,
    ((key & field) - key_bias) * side,
  ]
}

pub inline fn cell_at(key: Key, place: Place) -> [Int; 3] {
  (first, steps) = (origin(key), steps_to(place))
  [first[0] + steps[0], first[1] + steps[1], first[2] + steps[2]]
}
