// The whole grid, which is the sum of every thread's tiles.
import ./blocks { Directory, Key, key_offset, lanes, mass_lane, side }
import ./fault { Fault }
import ./fixed { Fraction, one }
import ./plate
import ./spline { particle_mass }
import ./tiles { Tile, Tiles, tile_index, tile_side, tile_size }

const block_nodes = side * side * side
const block_size = block_nodes * lanes

// No particle hands a node a velocity of 6 or more: its own is at most 1, and each of three slopes
// of at most 1 adds to it over a cell and a half. So up to this mass, momentum hasn't wrapped. It's
// 64 times what a node holds at rest.
const heaviest_node = 512 * particle_mass

claim heaviest_node * 6 * one <= Int.max_value()

// A corner of one thread's tile.
data Source { thread: Size, tile: Size, corner: Size }

type Block {
  key: Key = 0,
  sources: List<Source> = [],
  sums: [Int; block_size] = [0; block_size],  // each node's momentum and mass
  mass: Int = 0,
  velocities: [i32; block_size] = [0; block_size],
}

pub type Grid { directory: Directory, blocks: List<Block> }

pub fn Grid.new() -> Grid { Grid { directory: Directory.new(), blocks: [] } }

pub fn Grid.block_count(self) -> Size { @blocks.size }

pub fn Grid.mass(self) -> Int { @blocks.sum(block => block.mass) }

// Replaces the grid with the sum of these, and works out how its nodes move. Each block is the work
// of one thread, so there are no locks.
pub fn Grid.merge(edit self, threads: [Tiles], gravity: Fraction) {
  @list_sources(threads)
  @blocks.parallel_each((_, edit block) => {
    block.add_up(threads)
    block.find_velocities(gravity)
  })
}

// The velocities of a tile's nodes, laid out as its sums are.
pub type TileVelocities = [i32; tile_size]

// Copies out the velocities for one of the tiles that were merged. It leaves alone the corners that
// the tile's particles don't reach.
pub simd fn Grid.read_velocities(self, tile: Tile, edit out: TileVelocities) {
  for corner in 0..8 {
    if not tile.reaches(corner) { continue }
    at = @directory.find(corner_key(tile, corner)) else panic("the tile wasn't merged")
    block = @blocks[at]
    each_shared_node(corner, (in_tile, in_block) => {
      for lane in 0..lanes { out[in_tile + lane] = block.velocities[in_block + lane] }
    })
  }
}

// Keeps a block for each one that a particle touches, and notes which tiles overlap it.
fn Grid.list_sources(edit self, threads: [Tiles]) {
  @directory.clear()
  for edit block in @blocks { block.sources.clear() }
  for thread, scattered in threads {
    for number, tile in scattered.tiles {
      for corner in 0..8 {
        if not tile.reaches(corner) { continue }
        key = corner_key(tile, corner)
        at = @directory.find_or_add(key)
        if at == @blocks.size { @blocks.push(Block {}) }
        @blocks[at].key = key
        @blocks[at].sources.push(Source { thread, tile: number, corner })
      }
    }
  }

  @blocks.truncate(@directory.size)
}

simd fn Block.add_up(edit self, threads: [Tiles]) {
  @sums.fill(0)
  for source in @sources {
    tile = threads[source.thread].tiles[source.tile]
    each_shared_node(source.corner, (in_tile, in_block) => {
      for lane in 0..lanes { @sums[in_block + lane] +%= tile.sums[in_tile + lane] }
    })
  }

  @mass = 0
  for node in 0..block_nodes {
    mass = @sums[node * lanes + mass_lane]
    if mass > heaviest_node { fail Fault.crowded }
    @mass += mass
  }
}

fn Block.find_velocities(edit self, gravity: Fraction) {
  bottom = blocks.origin(@key)[1]
  @velocities.fill(0)
  for node in 0..block_nodes {
    at = node * lanes
    mass = @sums[at + mass_lane]
    if mass == 0 { continue }

    (x, y, z) = (@sums[at] / mass, @sums[at + 1] / mass - gravity, @sums[at + 2] / mass)
    is_in_plate = bottom + node / side % side <= plate.top_node
    velocity = if is_in_plate { plate.contact(x, y, z) } else { [x, y, z] }
    for axis in 0..3 { @velocities[at + axis] = i32(velocity[axis]) }
  }
}

inline fn corner_key(tile: Tile, corner: Int) -> Key {
  tile.key + key_offset(corner & 1, (corner >> 1) & 1, (corner >> 2) & 1)
}

// Visits the nodes that a tile shares with the block at one of its corners, with where each one's
// row starts in both.
inline fn each_shared_node(corner: Int, visit: fn(Int, Int)) {
  (x, y, z) = (side * (corner & 1), side * ((corner >> 1) & 1), side * ((corner >> 2) & 1))
  for i in 0..min(side, tile_side - x) {
    for j in 0..min(side, tile_side - y) {
      for k in 0..min(side, tile_side - z) {
        visit(tile_index(x + i, y + j, z + k), ((i * side + j) * side + k) * lanes)
      }
    }
  }
}
