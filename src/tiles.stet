// One thread's private part of the grid, and the scatter that fills it.
//
// A particle reaches two nodes past its own cell. So a thread keeps each block as a tile, which has
// a margin of two nodes on its far sides, and all 27 of a particle's nodes are in one tile. The
// margins overlap the next blocks, and are added to them when the grid is merged.
import ./blocks { Directory, Key, lanes, mass_lane, side }
import ./fixed { round_shift }
import ./particle { Particle }
import ./spline { Offset, Weight, cell_of, offset_of, weight_bits, weights }

pub const tile_side = side + 2
pub const tile_size = tile_side * tile_side * tile_side * lanes

pub data Tile {
  key: Key,
  // A tile overlaps eight blocks, its corners. Bits 0, 1 and 2 of a corner's number say whether
  // it's the next block along x, y and z. Bit c of this is set if a particle's last node is in c.
  last_corners: u8 = 0,
  sums: [Int; tile_size] = [0; tile_size],  // each node's momentum and mass
}

pub type Tiles {
  directory: Directory,
  pub readonly tiles: List<Tile>,
  pub readonly tile_of: List<u32>,  // for each particle that was scattered
}

pub fn Tiles.new() -> Tiles { Tiles { directory: Directory.new(), tiles: [], tile_of: [] } }

// Returns where a node's row starts in a tile.
pub inline fn tile_index(x: Int, y: Int, z: Int) -> Int {
  ((x * tile_side + y) * tile_side + z) * lanes
}

// Says whether any particle has a node in that corner. To get there, it also crosses the corners
// whose bits are a subset of its last one's.
pub fn Tile.reaches(self, corner: Int) -> Bool {
  8.any_below(last => last & corner == corner and (@last_corners >> last) & 1 == 1)
}

// A particle's 27 nodes, within its tile.
pub data Stencil { first: Int, last_corner: Int, offsets: [Offset; 3], weights: [[Weight; 3]; 3] }
  where 0 <= first <= tile_index(side - 1, side - 1, side - 1), 0 <= last_corner < 8

pub inline fn Stencil.of(particle: Particle) -> Stencil {
  [x, y, z] = particle.position
  (i, j, k) = (cell_of(x) & (side - 1), cell_of(y) & (side - 1), cell_of(z) & (side - 1))
  offsets: [Offset; 3] = [offset_of(x), offset_of(y), offset_of(z)]
  Stencil {
    first: tile_index(i, j, k),
    last_corner: (i + 2) / side + 2 * ((j + 2) / side) + 4 * ((k + 2) / side),
    offsets,
    weights: [weights(offsets[0]), weights(offsets[1]), weights(offsets[2])],
  }
}

// Returns a node's share of the particle, in every lane. One vector multiplication makes it from
// rows that its neighbors use too, which is cheaper than spreading 27 numbers across the lanes.
pub inline fn Stencil.share(self, i: Int, j: Int, k: Int) -> [Int; lanes] {
  var share = [0; lanes]
  column = [Int(@weights[0][i]) * @weights[1][j]; lanes]
  depth = [Int(@weights[2][k]); lanes]
  for lane in 0..lanes {
    share[lane] = Int(i32.wrap(column[lane])) * Int(i32.wrap(depth[lane]))
  }

  share
}

// Replaces the tiles with the mass and momentum of these particles.
pub simd fn Tiles.scatter(edit self, particles: [Particle]) {
  @directory.clear()
  @tiles.clear()
  @tile_of.clear()
  for particle in particles {
    key = particle.block()
    number = @directory.find_or_add(key)
    if number == @tiles.size { @tiles.push(Tile { key }) }
    @tile_of.push(u32(number))
    @tiles[number].add(particle)
  }
}

// Each node gets its share of the mass, moving at the particle's velocity there. The sums wrap, to
// keep the loop in vectors. Momentum can only wrap at a node that has a great deal of mass, which
// can't wrap itself, and the merge refuses such a node.
inline fn Tile.add(edit self, particle: Particle) {
  stencil = Stencil.of(particle)
  @last_corners |= u8(1) << stencil.last_corner

  // These rows hold velocities of less than 6, so they fit in 32 bits. A 1 in the last lane makes
  // the same multiplication yield the mass.
  var slopes = [[0; lanes]; 3], plane = [0; lanes]
  plane[mass_lane] = 1
  for lane in 0..3 {
    var to_center = 0, to_first = 0
    for axis in 0..3 {
      slopes[axis][lane] = particle.affine[axis][lane]
      to_center += stencil.offsets[axis] * particle.affine[axis][lane]
      to_first += particle.affine[axis][lane]
    }

    plane[lane] = particle.velocity[lane] - round_shift(to_center, weight_bits) - to_first
  }

  for i in 0..3 {
    var line = copy plane
    for j in 0..3 {
      var node = copy line
      for k in 0..3 {
        share = stencil.share(i, j, k)
        at = stencil.first + tile_index(i, j, k)
        for lane in 0..lanes {
          @sums[at + lane] +%= Int(i32.wrap(share[lane])) * Int(i32.wrap(node[lane]))
        }

        for lane in 0..lanes { node[lane] +%= slopes[2][lane] }
      }

      for lane in 0..lanes { line[lane] +%= slopes[1][lane] }
    }

    for lane in 0..lanes { plane[lane] +%= slopes[0][lane] }
  }
}
