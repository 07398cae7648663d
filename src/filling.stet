// Puts a particle at each of the lattice's points that has jelly, and places it on the grid.
import ./blocks { side_bits }
import ./fixed { one }
import ./lattice { Lattice, Point, bottom_row_y }
import ./material { LayerIndex }
import ./particle { Coordinate, Particle }
import ./plate
import ./section { Depths }
import ./setup { Setup }
import ./spline { cell_of }

// There are two particles to a cell along each axis.
pub const spacing = one / 2

// Points are measured in these.
const half_cube = spacing / 2

// Fills the mould, and turns it out above the middle of the plate.
pub fn each_particle(setup: Setup, visit: fn(Particle)) {
  base = base_of(setup)
  each_point(setup, (point, layer) => {
    position = [placed(point.x, 0), placed(point.y, base), placed(point.z, 0)]
    visit(Particle { position, velocity: [setup.nudge, 0, 0], layer })
  })
}

// Returns the point of the particle that starts at this position.
pub fn point_at(setup: Setup, start: [Int; 3]) -> Point {
  [x, y, z] = start
  Point { x: x / half_cube, y: (y - base_of(setup)) / half_cube, z: z / half_cube }
}

// Where the jelly's underside is as it's turned out.
fn base_of(setup: Setup) -> Int { plate.top + setup.drop }

fn placed(half_cubes: Int, origin: Int) -> Coordinate { origin + half_cubes * half_cube }

// Visits each particle's point and layer. It goes block by block, in the order of their keys, so
// that they needn't all be held and sorted.
pub fn each_point(setup: Setup, visit: fn(Point, LayerIndex)) {
  Lattice { across, rows, .. } = setup.lattice
  upward = points_by_block(bottom_row_y, rows, base_of(setup))
  sideways = points_by_block(1 - across, across, 0)
  for ys in upward {
    for xs in sideways {
      depths = depths_among(setup.lattice, xs, ys)
      for zs in sideways {
        if zs.any(z => depths.has(z)) { each_point_among(setup.lattice, xs, ys, zs, visit) }
      }
    }
  }
}

// Lists `count` of the lattice's points along one axis, in a group for each block that they cross.
fn points_by_block(first: Int, count: Int, origin: Int) -> List<List<Int>> {
  points = List.filled_by(count, n => first + 2 * n)
  points.chunks_by(point => cell_of(placed(point, origin)) >> side_bits).map(group => copy group)
}

// Returns a range that has all of the jelly along those lines.
fn depths_among(lattice: Lattice, xs: [Int], ys: [Int]) -> Depths {
  var all = Depths { near: lattice.across, far: -1 }
  for y in ys {
    for x in xs {
      line = lattice.depths(x, y)
      all = Depths { near: min(all.near, line.near), far: max(all.far, line.far) }
    }
  }

  all
}

fn each_point_among(
  lattice: Lattice,
  xs: [Int],
  ys: [Int],
  zs: [Int],
  visit: fn(Point, LayerIndex),
) {
  for y in ys {
    for x in xs {
      for z in zs {
        point = Point { x, y, z }
        layer = lattice.layer_at(point) else continue
        visit(point, layer)
      }
    }
  }
}
