// One share's private blocks of the grid. A block is kept for just as long as one of the share's
// particles reaches it, and has the same number all that time.
import ./blocks { Key, Place, block_nodes, key_of, key_offset, place_of, side, steps_to }
import ./sums { Column, Sums, mass_at }
import ./vectors { Vector, lanes }

// A node's velocity. The first number has x in its low 32 bits and y above, and the second is z.
pub type Velocity = [Int; 2]

pub inline fn packed_velocity(x: Int, y: Int, z: Int) -> Velocity {
  proved require x.abs() < 1 << 31, y.abs() < 1 << 31, z.abs() < 1 << 31
  claim speed_along(result, 0) == x and speed_along(result, 1) == y and speed_along(result, 2) == z

  [(x & 0xffff_ffff) | (y <<% 32), z]
}

pub inline fn speed_along(velocity: Velocity, axis: Int) -> i32 {
  [xy, z] = velocity
  i32.wrap(if axis == 0 { xy } else if axis == 1 { xy >> 32 } else { z })
}

// The sums of eight nodes of a block that are level with each other, with a node in each lane.
pub type Strip = [Vector; 4]
pub const block_strips = block_nodes / lanes

// A cell or a node of one patch: its block's number times `block_nodes`, plus its place.
pub type Address = u32

// The key of a block number that's not in use.
pub const unused: Key = -1

pub type Patch {
  pub readonly keys: List<Key> = [],  // for each block
  pub sums: List<Sums> = [],          // for each node
  blocks: List<Block> = [],
  numbers: Map<Key, Size> = Map(),
  spare: List<Size> = [],
}
  // It has no block twice.
  claim every block, key in @keys { key == unused or @numbers.get(key) == block }

pub spec fn are_distinct(keys: [Key]) -> Bool {
  every a in 0..keys.size, b in 0..keys.size { a == b or keys[a] == unused or keys[a] != keys[b] }
}

// One of a node's sums, which is 0 if the patch doesn't have that block.
pub spec fn Patch.sum_at(self, key: Key, place: Int, c: Column) -> Int {
  opaque
  block = @keys.find(key) else return 0
  sum = @sums.get(block * block_nodes + place) else return 0
  sum[c]
}

// A particle reaches two nodes past its own cell, and so up to eight blocks, which are the corners
// of its own. Bits 0, 1 and 2 of a corner say whether it's the next block along x, y and z.
data Block {
  corners: [Address; 8] = [0; 8],  // their first nodes, for those that an occupied cell reaches
  users: Size = 0,                 // how many occupied cells reach this block
}

pub fn Patch.new() -> Patch { Patch {} }

pub inline fn Patch.strip(self, block: Int, strip: Int) -> Strip {
  claim every c in 0..4, lane in 0..lanes {
    @sums.get(block * block_nodes + strip * lanes + lane) is some(sum) and result[c][lane] == sum[c]
  }

  nodes = @sums.chunk(block * block_strips + strip, lanes)
  vectors.from_records(lane => nodes[lane])
}

// It only writes where it has to, so that other threads can keep the rest in their caches.
pub simd fn Patch.clear_sums(edit self) {
  for strip in 0..@sums.size / lanes {
    edit nodes = @sums.chunk(strip, lanes)
    mass = vectors.from_records(lane => nodes[lane])[mass_at]
    if vectors.any(lane => mass[lane] != 0) {
      for n in 0..4 * lanes { nodes[n / 4][n % 4] = 0 }
    }
  }
}

// Finds a cell, and adds its block if that's new. The cell then has to be occupied.
pub fn Patch.locate(edit self, cell: [Int; 3]) -> Address {
  [x, y, z] = cell
  Address(@find_or_add(key_of(x, y, z)) * block_nodes + place_of(x, y, z))
}

pub inline fn Patch.coordinates(self, cell: Address) -> [Int; 3] {
  blocks.cell_at(@keys[Int(cell) / block_nodes], Int(cell) % block_nodes)
}

// Keeps the blocks that a cell reaches, now that it has a particle.
pub fn Patch.occupy(edit self, cell: Address) {
  home = Int(cell) / block_nodes
  each_corner(Int(cell) % block_nodes, corner => {
    offset = key_offset(corner & 1, (corner >> 1) & 1, corner >> 2)
    number = if corner == 0 { home } else { @find_or_add(@keys[home] + offset) }
    @blocks[home].corners[corner] = Address(number * block_nodes)
    @blocks[number].users += 1
  })
}

// Lets go of them, now that it has none. Any block that's dropped has to have sums of 0.
pub fn Patch.vacate(edit self, cell: Address) {
  corners = @blocks[Int(cell) / block_nodes].corners
  each_corner(Int(cell) % block_nodes, corner => {
    number = Int(corners[corner]) / block_nodes
    @blocks[number].users -= 1
    if @blocks[number].users == 0 {
      _ = @numbers.swap_remove(replace(edit @keys[number], unused))
      @spare.push(number)
    }
  })
}

fn Patch.find_or_add(edit self, key: Key) -> Size {
  if @numbers.get(key) is some(number) { return number }
  number = @spare.pop() else @keys.size
  @keys.grow_to(number + 1, unused)
  @blocks.grow_to(number + 1, Block {})
  @sums.grow_to((number + 1) * block_nodes, [0; 4])
  @keys[number] = key
  @numbers[key] = number
  number
}

inline fn each_corner(place: Place, visit: fn(Int)) {
  furthest = Int(stencils[place][stencil_nodes - 1]) % 8
  for corner in 0..8 {
    if corner & furthest == corner { visit(corner) }
  }
}

// A particle's nodes are its stencil. The one that's i, j and k along x, y and z is at 9i + 3j + k.
pub const stencil_nodes = 27
pub type StencilNode = Int where 0 <= it < stencil_nodes

// A stencil's array is padded to this, so that it fills a whole number of the processor's vectors.
pub const stencil_width = 32
pub type Stencil = [Address; stencil_width]

// Returns the nodes that an occupied cell reaches.
pub inline fn Patch.stencil(self, cell: Address) -> Stencil {
  corners = @blocks[Int(cell) / block_nodes].corners
  parts = stencils[Int(cell) % block_nodes]
  var nodes = [Address(0); stencil_width]
  for n in 0..stencil_width { nodes[n] = corners[Int(parts[n] % 8)] | (parts[n] / 8) }
  nodes
}

// For a cell in each place, each node's own place times 8, plus the corner that it's in.
const stencils = all_stencils()

fn all_stencils() -> [[u32; stencil_width]; block_nodes] {
  var all = [[u32(0); stencil_width]; block_nodes]
  for place in 0..block_nodes {
    steps = steps_to(place)
    for n in 0..stencil_nodes {
      (x, y, z) = (steps[0] + n / 9, steps[1] + n / 3 % 3, steps[2] + n % 3)
      all[place][n] = u32(8 * place_of(x, y, z) + x / side + 2 * (y / side) + 4 * (z / side))
    }
  }

  all
}
