// The grid is cut into cubic blocks, and only those with jelly in them exist. This module names the
// blocks, and finds them by name.

pub const side_bits = 2
pub const side = 1 << side_bits
pub const block_nodes = side * side * side

// Where a cell, or the node with the same numbers, comes in its block.
pub type Place = Int where 0 <= it < block_nodes

pub inline fn place_of(x: Int, y: Int, z: Int) -> Place {
  ((y & (side - 1)) * side + (x & (side - 1))) * side + (z & (side - 1))
}

// Returns how far a place is from its block's first, along x, y and z.
pub inline fn steps_to(place: Place) -> [Int; 3] {
  [place / side % side, place / (side * side), place % side]
}

// A block's three coordinates in one number. The y is on top, so keys sort from the plate upward.
pub type Key = Int

const key_bits = 20
const key_bias = 1 << (key_bits - 1)

// Returns the key of the block that holds a cell, or the node with the same numbers.
pub inline fn key_of(x: Int, y: Int, z: Int) -> Key {
  key_offset((x >> side_bits) + key_bias, (y >> side_bits) + key_bias, (z >> side_bits) + key_bias)
}

// Returns what to add to a key, to move by that many blocks.
pub inline fn key_offset(x: Int, y: Int, z: Int) -> Int {
  (y * (1 << key_bits) + x) * (1 << key_bits) + z
}

// Returns the numbers of a block's first node.
pub fn origin(key: Key) -> [Int; 3] {
  field = (1 << key_bits) - 1
  [
    (((key >> key_bits) & field) - key_bias) * side,
    ((key >> (2 * key_bits)) - key_bias) * side,
    ((key & field) - key_bias) * side,
  ]
}

pub inline fn cell_at(key: Key, place: Place) -> [Int; 3] {
  (first, steps) = (origin(key), steps_to(place))
  [first[0] + steps[0], first[1] + steps[1], first[2] + steps[2]]
}

// Numbers the keys from 0, in the order that they're first seen. It's a flat hash table that's
// never more than a quarter full.
pub type Directory { entries: List<Entry>, pub readonly size: Size }

data Entry { key: Key, number: Size }

const vacant = Entry { key: -1, number: 0 }

pub fn Directory.new() -> Directory { Directory { entries: List.filled(64, vacant), size: 0 } }

pub fn Directory.clear(edit self) {
  @entries.fill(vacant)
  @size = 0
}

pub fn Directory.find(self, key: Key) -> Size? {
  entry = @entries[slot(@entries, key)]
  if entry.key == key { entry.number } else { none }
}

// A new key gets the number that `size` had before the call.
pub inline fn Directory.find_or_add(edit self, key: Key) -> Size {
  entry = @entries[slot(@entries, key)]
  if entry.key == key { entry.number } else { @add(key) }
}

fn Directory.add(edit self, key: Key) -> Size {
  require key >= 0

  if 4 * @size >= @entries.size {
    for entry in replace(edit @entries, List.filled(2 * @entries.size, vacant)) {
      if entry.key != vacant.key { @entries[slot(@entries, entry.key)] = entry }
    }
  }

  @entries[slot(@entries, key)] = Entry { key, number: @size }
  @size += 1
  @size - 1
}

// Returns where the key is, or else the vacant entry where it belongs.
inline fn slot(entries: [Entry], key: Key) -> Int {
  mask = entries.size - 1
  var at = Int((u64.wrap(key) *% 0x9e37_79b9_7f4a_7c15) >> 40) & mask
  while entries[at].key != key and entries[at].key != vacant.key { at = (at + 1) & mask }
  at
}
