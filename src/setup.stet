// Turns a cook's measurements into particles.
import ./blocks { side_bits }
import ./detail
import ./fixed { Fraction, one }
import ./material { LayerIndex }
import ./particle { Coordinate, Particle }
import ./plate
import ./recipe { Recipe, Refusal }
import ./section { Depths, Section }
import ./share { Rank }
import ./simulation { Physics }
import ./spline { cell_of }
import ./units { Units, fall_time, longest_safe_step, nearest }
import ./volume { Volume }

const fewest_across = 4

// There are two particles to a cell along each axis.
pub const spacing = one / 2

pub data Setup {
  recipe: Recipe,
  across: Int,              // particles across the mould's width
  rows: Int,                // and up its height
  sections: List<Section>,  // a dessert has one for each row
  units: Units,
  safe_step: Duration,
  physics: Physics,
  nudge: Fraction,
}

pub fn Setup.new(recipe: Recipe) -> Setup {
  // No dessert is run until its layers have been checked against the lattice.
  claim if succeeds and recipe.shape is :dessert(_) { detail.check returned _ }

  gap = particle_gap(recipe)
  across = nearest(1000 * recipe.width, gap)
  rows = nearest(1000 * recipe.height, gap)
  if min(across, rows) < fewest_across { fail Refusal.too_coarse }

  cell = 2 * gap
  safe_step = longest_safe_step(recipe, cell)
  units = Units { cell, step: recipe.step else safe_step }
  (physics, nudge) = (units.physics(recipe), units.speed(recipe.nudge))

  var sections = List<Section>()
  if recipe.shape is :dessert(own) {
    sections = section.cut(own, across, rows)
    detail.check(own.layers, recipe.firmnesses(), sections, across, gap)
  }

  Setup { recipe, across, rows, sections, units, safe_step, physics, nudge }
}

// Returns how many micrometers apart the particles have to be, for about the number that's wanted.
fn particle_gap(recipe: Recipe) -> Int {
  whole = recipe.volume()
  (1 << 24).partition_point(gap => Volume.of_cubes(recipe.particles, gap).twelfths < whole.twelfths)
}

// Fills the mould, and turns it out above the middle of the plate.
pub fn Setup.each_particle(self, visit: fn(Particle)) {
  base = @base()
  @each_point((x, y, z, layer) => {
    position = [placed(x, 0), placed(y, base), placed(z, 0)]
    visit(Particle { position, velocity: [@nudge, 0, 0], layer })
  })
}

// Where the jelly's underside is as it's turned out.
fn Setup.base(self) -> Int { plate.top + @units.length(@recipe.drop) }

// Jelly in this many rows at the bottom, or in the lowest quarter, can touch the plate just by
// bulging.
const rows_near_plate = 4

// Says whether the particle that starts at this position has no part of the foot under it, and is
// high enough that it shouldn't ever rest on the plate.
pub fn Setup.overhangs(self, start: [Int; 3]) -> Bool {
  (x, y, z) = (point_of(start[0], 0), point_of(start[1], @base()), point_of(start[2], 0))
  y / 2 >= rows_near_plate and 2 * y > @rows and @layer_at(x, 1, z) is none
}

// Where a particle's center was in the mould, in millimeters from its bottom and from its upright
// center line.
pub data Spot { up: Int, out: Int, layer: LayerIndex }

// A particle doesn't carry its spot, so this goes through the mould again to find it.
pub fn Setup.spot_of(self, rank: Rank) -> Spot {
  var spot: Spot? = none, count = 0
  @each_point((x, y, z, layer) => {
    if count == Int(rank) { spot = @spot_at(x, y, z, layer) }
    count += 1
  })

  spot else panic("every particle came from the mould")
}

// The rows share the mould's stated height evenly, and the columns its stated width.
fn Setup.spot_at(self, x: Int, y: Int, z: Int, layer: LayerIndex) -> Spot {
  require @rows > 0, @across > 0, y > 0

  // Each length is the true one to the nearest millimeter, halves up.
  claim (2 * result.up - 1) * @rows <= y * @recipe.height < (2 * result.up + 1) * @rows
  claim is_rounded_root(result.out, (x * x + z * z) * @recipe.width * @recipe.width, 2 * @across)

  // The root loses less than 1, which can't take it past a half, since those are whole here.
  distance = ((x * x + z * z) * @recipe.width * @recipe.width).isqrt()
  Spot { up: nearest(y * @recipe.height, 2 * @rows), out: nearest(distance, 2 * @across), layer }
}

// The exact root of `square`, over `divisor`, is at least n - 1/2 and is under n + 1/2.
spec fn is_rounded_root(n: Int, square: Int, divisor: Int) -> Bool {
  (low, high) = (max(2 * n - 1, 0) * divisor, (2 * n + 1) * divisor)
  n >= 0 and low * low <= 4 * square < high * high
}

// Visits each particle's x, y and z in the mould, and its layer. It goes block by block, in the
// order of their keys, so that they needn't all be held and sorted.
fn Setup.each_point(self, visit: fn(Int, Int, Int, LayerIndex)) {
  upward = points_by_block(1, @rows, @base())
  sideways = points_by_block(1 - @across, @across, 0)
  for ys in upward {
    for xs in sideways {
      depths = @depths_among(xs, ys)
      for zs in sideways {
        if zs.any(z => depths.has(z)) { @each_point_among(xs, ys, zs, visit) }
      }
    }
  }
}

// Returns a range that has all of the jelly along those lines.
fn Setup.depths_among(self, xs: [Int], ys: [Int]) -> Depths {
  if @recipe.shape is :mould(_) { return Depths { near: 0, far: @across } }
  var all = Depths { near: @across, far: -1 }
  for y in ys {
    for x in xs {
      line = @sections[y / 2].depths(x)
      all = Depths { near: min(all.near, line.near), far: max(all.far, line.far) }
    }
  }

  all
}

// Lists `count` of the mould's points along one axis, in a group for each block that they cross.
fn points_by_block(first: Int, count: Int, origin: Int) -> List<List<Int>> {
  points = List.filled_by(count, n => first + 2 * n)
  points.chunks_by(point => cell_of(placed(point, origin)) >> side_bits).map(group => copy group)
}

fn Setup.each_point_among(
  self,
  xs: [Int],
  ys: [Int],
  zs: [Int],
  visit: fn(Int, Int, Int, LayerIndex),
) {
  for y in ys {
    for x in xs {
      for z in zs {
        layer = @layer_at(x, y, z) else continue
        visit(x, y, z, layer)
      }
    }
  }
}

// Returns none if there's no jelly at that point.
inline fn Setup.layer_at(self, x: Int, y: Int, z: Int) -> LayerIndex? {
  match @recipe.shape {
    :mould(mould) => if mould.has_point(@across, @rows, x, y, z) { 0 } else { none }
    :dessert(_) => if @sections[y / 2].has_point(x, z) { @sections[y / 2].layer } else { none }
  }
}

fn placed(point: Int, origin: Int) -> Coordinate { origin + point * spacing / 2 }

fn point_of(coordinate: Int, origin: Int) -> Int { (coordinate - origin) / (spacing / 2) }

// Returns how many steps it takes to land and then to settle or fall over.
pub fn Setup.steps_to_settle(self) -> Int {
  (fall_time(@recipe.drop) + fall_time(@recipe.height) * 10).micros().ceil_div(@units.step.micros())
}
