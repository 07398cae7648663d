// Makes a recipe ready to run: it picks the lattice and the step, or else refuses.
import ./detail
import ./filling
import ./fixed { Fraction }
import ./lattice { Lattice, Point, Solid, bottom_row_y, row_at }
import ./material { LayerIndex }
import ./recipe { Recipe, Refusal }
import ./section
import ./share { Rank }
import ./simulation { Physics }
import ./units { Units, fall_time, longest_safe_step, nearest }
import ./volume { Volume }

const fewest_across = 4

pub data Setup {
  recipe: Recipe,
  lattice: Lattice,
  units: Units,
  safe_step: Duration,
  // These three are in the grid's units.
  physics: Physics,
  drop: Int,
  nudge: Fraction,
}

pub fn Setup.new(recipe: Recipe) -> Setup {
  // No dessert is run until its layers have been checked against the lattice.
  claim if succeeds and recipe.shape is :dessert(_) { detail.check returned _ }

  gap = particle_gap(recipe)
  across = nearest(1000 * recipe.width, gap)
  rows = nearest(1000 * recipe.height, gap)
  if min(across, rows) < fewest_across { fail Refusal.too_coarse }

  cell = 2 * gap
  safe_step = longest_safe_step(recipe, cell)
  units = Units { cell, step: recipe.step else safe_step }
  (physics, nudge) = (units.physics(recipe), units.speed(recipe.nudge))

  solid: Solid = match recipe.shape {
    :mould(mould) => :mould(mould)
    :dessert(own) => {
      sections = section.cut(own, across, rows)
      detail.check(own.layers, recipe.firmnesses(), sections, across, gap)
      :dessert(sections)
    }
  }

  lattice = Lattice { across, rows, solid }
  Setup { recipe, lattice, units, safe_step, physics, drop: units.length(recipe.drop), nudge }
}

// Returns how many micrometers apart the particles have to be, for about the number that's wanted.
fn particle_gap(recipe: Recipe) -> Int {
  whole = recipe.volume()
  (1 << 24).partition_point(gap => Volume.of_cubes(recipe.particles, gap).twelfths < whole.twelfths)
}

// Jelly in this many rows at the bottom, or in the lowest quarter, can touch the plate just by
// bulging.
const rows_near_plate = 4

// Says whether the particle that starts at this position has no part of the foot under it, and is
// high enough that it shouldn't ever rest on the plate.
pub fn Setup.overhangs(self, start: [Int; 3]) -> Bool {
  point = filling.point_at(self, start)
  (top_y, under) = (2 * @lattice.rows, Point { ..point, y: bottom_row_y })
  row_at(point.y) >= rows_near_plate and 4 * point.y > top_y and @lattice.layer_at(under) is none
}

// Where a particle's center was in the mould, in millimeters from its bottom and from its upright
// center line.
pub data Spot { up: Int, out: Int, layer: LayerIndex }

// A particle doesn't carry its spot, so this goes through the mould again to find it.
pub fn Setup.spot_of(self, rank: Rank) -> Spot {
  var spot: Spot? = none, count = 0
  filling.each_point(self, (point, layer) => {
    if count == Int(rank) { spot = @spot_at(point.x, point.y, point.z, layer) }
    count += 1
  })

  spot else panic("every particle came from the mould")
}

// The rows share the mould's stated height evenly, and the columns its stated width.
fn Setup.spot_at(self, x: Int, y: Int, z: Int, layer: LayerIndex) -> Spot {
  require @lattice.rows > 0, @lattice.across > 0, y > 0

  // Each length is the true one to the nearest millimeter, halves up.
  claim (2 * result.up - 1) * @lattice.rows
    <= y * @recipe.height
    < (2 * result.up + 1) * @lattice.rows
  claim is_rounded_root(
    result.out,
    (x * x + z * z) * @recipe.width * @recipe.width,
    2 * @lattice.across,
  )

  // The root loses less than 1, which can't take it past a half, since those are whole here.
  distance = ((x * x + z * z) * @recipe.width * @recipe.width).isqrt()
  Spot {
    up: nearest(y * @recipe.height, 2 * @lattice.rows),
    out: nearest(distance, 2 * @lattice.across),
    layer,
  }
}

// The exact root of `square`, over `divisor`, is at least n - 1/2 and is under n + 1/2.
spec fn is_rounded_root(n: Int, square: Int, divisor: Int) -> Bool {
  (low, high) = (max(2 * n - 1, 0) * divisor, (2 * n + 1) * divisor)
  n >= 0 and low * low <= 4 * square < high * high
}

// Returns how many steps it takes to land and then to settle or fall over.
pub fn Setup.steps_to_settle(self) -> Int {
  (fall_time(@recipe.drop) + fall_time(@recipe.height) * 10).micros().ceil_div(@units.step.micros())
}
