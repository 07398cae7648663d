// Finds where in the mould a particle came from, so that the report can place a tear.
import ./filling
import ./lattice { Point }
import ./material { LayerIndex }
import ./setup { Setup }
import ./share { Rank }
import ./units { nearest }

// Where a particle's center was in the mould, in millimeters from its bottom and from its upright
// center line.
pub data Spot { up: Int, out: Int, layer: LayerIndex }

// A particle doesn't carry its spot, so this goes through the mould again to find it.
pub fn Spot.of(setup: Setup, rank: Rank) -> Spot {
  var spot: Spot? = none, count = 0
  filling.each_point(setup, (point, layer) => {
    if count == Int(rank) { spot = Spot.at(setup, point, layer) }
    count += 1
  })

  spot else panic("every particle came from the mould")
}

// The rows share the mould's stated height evenly, and the columns its stated width. A point is in
// half cubes, so those are 2 * rows and 2 * across of its units.
fn Spot.at(setup: Setup, point: Point, layer: LayerIndex) -> Spot {
  require setup.lattice.rows > 0, setup.lattice.across > 0, point.y > 0

  // Each length is the true one to the nearest millimeter, halves up.
  claim (2 * result.up - 1) * setup.lattice.rows
    <= point.y * setup.recipe.height
    < (2 * result.up + 1) * setup.lattice.rows
  claim is_rounded_root(
    result.out,
    (point.x * point.x + point.z * point.z) * setup.recipe.width * setup.recipe.width,
    2 * setup.lattice.across,
  )

  Point { x, y, z } = point
  Setup { recipe, lattice, .. } = setup

  // The root loses less than 1, which can't take it past a half, since those are whole here.
  distance = ((x * x + z * z) * recipe.width * recipe.width).isqrt()
  Spot {
    up: nearest(y * recipe.height, 2 * lattice.rows),
    out: nearest(distance, 2 * lattice.across),
    layer,
  }
}

// The exact root of `square`, over `divisor`, is at least n - 1/2 and is under n + 1/2.
spec fn is_rounded_root(n: Int, square: Int, divisor: Int) -> Bool {
  (low, high) = (max(2 * n - 1, 0) * divisor, (2 * n + 1) * divisor)
  n >= 0 and low * low <= 4 * square < high * high
}
