// Turns a cook's measurements into particles and into the grid's units, with integers only.
import ./blocks { side_bits }
import ./fixed { Fraction, one }
import ./material { Material, Stiffness, most_layers }
import ./mould { Mould }
import ./particle { Coordinate, Particle }
import ./plate
import ./simulation { Physics }
import ./spline { cell_of }

// These ranges are far wider than any dessert, and keep the conversions below within 128 bits.
pub type Length = Int where 1 <= it <= 10_000        // in millimeters
pub type Drop = Int where 0 <= it <= 10_000          // in millimeters
pub type Nudge = Int where 0 <= it <= 10_000         // in millimeters a second
pub type Firmness = Int where 1 <= it <= 10_000_000  // Young's modulus, in pascals
pub type ParticleCount = Int where 1 <= it <= 10_000_000
pub type StepTime = Duration where 1us <= it <= 1s, "must be from 1us to 1s"

pub data Recipe {
  mould: Mould,
  width: Length,
  height: Length,
  firmness: Firmness,
  drop: Drop,
  nudge: Nudge,
  particles: ParticleCount,
  step: StepTime? = none,  // the longest safe one, if it's none
}

pub table Refusal | explanation: Str {
  too_coarse      | "there aren't enough particles for 4 across the mould and 4 up it"
  step_too_short  | "the step is so short that gravity would be lost in rounding. Fewer particles or a softer jelly allow a longer one."
  step_too_long   | "overflow: the step is so long that its forces don't fit their numbers"
}

const density = 1050  // kilograms in a cubic meter
const gravity = 9810  // millimeters a second, each second
const fewest_across = 4

// With less than this, rounding would change gravity by over 1.5%.
const weakest_gravity = 32

// A ripple that crosses a cell in one step runs away. A safe step lets it cross this many
// hundredths of one, even if it's carried along at three times the speed of the jelly's fall.
const safe_crossing = 75

// There are two particles to a cell along each axis.
pub const spacing = one / 2

pub data Setup {
  recipe: Recipe,
  across: Int,  // particles across the mould's width
  rows: Int,    // and up its height
  cell: Int,    // in micrometers
  step: Duration,
  safe_step: Duration,
  physics: Physics,
  nudge: Fraction,
}

pub fn Setup.new(recipe: Recipe) -> Setup {
  gap = particle_gap(recipe)
  across = nearest(1000 * recipe.width, gap)
  rows = nearest(1000 * recipe.height, gap)
  if min(across, rows) < fewest_across { fail Refusal.too_coarse }
  cell = 2 * gap

  // Real jelly hardly compresses, but that would take tiny steps. This one is just hard enough to
  // squeeze that its own weight and landing can't do much of it. Speeds are in millimeters a
  // second.
  fastest = (2 * gravity * (recipe.height + recipe.drop) + recipe.nudge.pow(2)).isqrt()
  bulk = 2 * recipe.firmness + 6 * density * fastest.pow(2) / 1_000_000 + 1
  shear = nearest(3 * bulk * recipe.firmness, 9 * bulk - recipe.firmness)
  ripple = ((bulk + 4 * shear / 3) * 1_000_000 / density).isqrt()

  safe_step = 1us * (10 * safe_crossing * cell / (ripple + 3 * fastest))
  step = recipe.step else safe_step
  micros = i128(step.micros())

  fall = nearest(micros * micros * gravity * one, i128(cell) * 1_000_000_000)
  if fall < weakest_gravity { fail Refusal.step_too_short }
  nudge = nearest(micros * recipe.nudge * one, i128(cell) * 1000)

  // Strain past yielding flows away in about a tenth of the time that jelly takes to fall its
  // height.
  creep_time = fall_time(recipe.height) / 10
  material = Material {
    shear: stiffness(shear, step, cell),
    bulk: stiffness(bulk, step, cell),
    creep: nearest(micros * one, (step + creep_time).micros()),
  }

  physics = Physics {
    materials: [material; most_layers],
    gravity: Fraction.of(fall) else fail Refusal.step_too_long,
  }

  Setup {
    recipe,
    across,
    rows,
    cell,
    step,
    safe_step,
    physics,
    nudge: Fraction.of(nudge) else fail Refusal.step_too_long,
  }
}

// Returns how many micrometers apart the particles have to be, for about the number that's wanted.
fn particle_gap(recipe: Recipe) -> Int {
  samples = 32
  box = i128(recipe.width) * recipe.width * recipe.height * 1_000_000_000
  volume = box * recipe.mould.count_points(samples, samples) / samples.pow(3)
  (1 << 24).partition_point(gap => i128(gap) * gap * gap * recipe.particles < volume)
}

fn stiffness(pascals: Int, step: Duration, cell: Int) -> Stiffness {
  scaled = i128(4) * pascals * step.micros() * step.micros() * one
  divisor = i128(density) * cell * cell
  if scaled > divisor * material.stiffest { fail Refusal.step_too_long }
  nearest(scaled, divisor)
}

fn fall_time(millimeters: Int) -> Duration {
  1us * (2 * millimeters * 1_000_000_000 / gravity * 1000).isqrt()
}

fn nearest(dividend: i128, divisor: i128) -> Int { Int((dividend + divisor / 2) / divisor) }

// Fills the mould, and turns it out above the middle of the plate. It visits the particles block by
// block, in the order of their keys, so that they needn't all be held and sorted.
pub fn Setup.each_particle(self, visit: fn(Particle)) {
  base = plate.top + nearest(i128(@recipe.drop) * 1000 * one, @cell)
  (upward, sideways) = (points_by_block(1, @rows, base), points_by_block(1 - @across, @across, 0))
  for ys in upward {
    for xs in sideways {
      for zs in sideways { @each_particle_among(xs, ys, zs, base, visit) }
    }
  }
}

// Lists `count` of the mould's points along one axis, in a group for each block that they cross.
fn points_by_block(first: Int, count: Int, origin: Int) -> List<List<Int>> {
  points = List.filled_by(count, n => first + 2 * n)
  points.chunks_by(point => cell_of(placed(point, origin)) >> side_bits).map(group => copy group)
}

fn Setup.each_particle_among(
  self,
  xs: [Int],
  ys: [Int],
  zs: [Int],
  base: Int,
  visit: fn(Particle),
) {
  for y in ys {
    for x in xs {
      for z in zs {
        if not @recipe.mould.has_point(@across, @rows, x, y, z) { continue }
        position = [placed(x, 0), placed(y, base), placed(z, 0)]
        visit(Particle { position, velocity: [@nudge, 0, 0] })
      }
    }
  }
}

fn placed(point: Int, origin: Int) -> Coordinate { origin + point * spacing / 2 }

// Returns how many steps it takes to land and then to settle or fall over.
pub fn Setup.steps_to_settle(self) -> Int {
  (fall_time(@recipe.drop) + fall_time(@recipe.height) * 10).micros().ceil_div(@step.micros())
}
