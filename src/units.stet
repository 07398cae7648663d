// Turns millimeters, seconds and pascals into the grid's units, with integers only.
import ./fixed { Fraction, one }
import ./material { Material, Materials, Stiffness, most_layers }
import ./ranges { Firmness }
import ./recipe { Recipe, Refusal }
import ./simulation { Physics }

const density = 1050  // kilograms in a cubic meter
const gravity = 9810  // millimeters a second, each second

// With less than this, rounding would change gravity by over 1.5%.
const weakest_gravity = 32

// A ripple that crosses a cell in one step runs away. A safe step lets it cross this many
// hundredths of one, even if it's carried along at three times the speed of the jelly's fall.
const safe_crossing = 75

// The grid measures length in cells, and time in steps.
pub data Units {
  cell: Int,  // in micrometers
  step: Duration,
}

pub fn Units.length(self, millimeters: Int) -> Int {
  nearest(i128(millimeters) * 1000 * one, @cell)
}

pub fn Units.speed(self, millimeters_a_second: Int) -> Fraction {
  speed = nearest(i128(@step.micros()) * millimeters_a_second * one, i128(@cell) * 1000)
  Fraction.of(speed) else fail Refusal.step_too_long
}

pub fn Units.physics(self, recipe: Recipe) -> Physics {
  micros = i128(@step.micros())
  fall = nearest(micros * micros * gravity * one, i128(@cell) * 1_000_000_000)
  if fall < weakest_gravity { fail Refusal.step_too_short }
  Physics {
    materials: @materials(recipe),
    gravity: Fraction.of(fall) else fail Refusal.step_too_long,
  }
}

fn Units.materials(self, recipe: Recipe) -> Materials {
  // Strain past yielding flows away in about a tenth of the time that jelly takes to fall its
  // height.
  creep_time = fall_time(recipe.height) / 10
  creep = nearest(i128(@step.micros()) * one, (@step + creep_time).micros())
  var materials: Materials = [Material { shear: 0, bulk: 0, creep: 0 }; most_layers]
  for layer, firmness in recipe.firmnesses() {
    Moduli { shear, bulk } = Moduli.of(firmness, landing_speed(recipe))
    materials[layer] = Material { shear: @stiffness(shear), bulk: @stiffness(bulk), creep }
  }

  materials
}

fn Units.stiffness(self, pascals: Int) -> Stiffness {
  scaled = i128(4) * pascals * @step.micros() * @step.micros() * one
  divisor = i128(density) * @cell * @cell
  if scaled > divisor * material.stiffest { fail Refusal.step_too_long }
  nearest(scaled, divisor)
}

// The firmest layer sets it, since a ripple is quickest there. `cell` is in micrometers.
pub fn longest_safe_step(recipe: Recipe, cell: Int) -> Duration {
  // Speeds are in millimeters a second.
  fastest = landing_speed(recipe)
  firmest = Moduli.of(recipe.firmnesses().max() else panic("a jelly has layers"), fastest)
  ripple = ((firmest.bulk + 4 * firmest.shear / 3) * 1_000_000 / density).isqrt()
  1us * (10 * safe_crossing * cell / (ripple + 3 * fastest))
}

// How fast the jelly's top would be going if it fell all the way, in millimeters a second.
fn landing_speed(recipe: Recipe) -> Int {
  (2 * gravity * (recipe.height + recipe.drop) + recipe.nudge.pow(2)).isqrt()
}

// In pascals.
data Moduli { shear: Int, bulk: Int }

// Real jelly hardly compresses, but that would take tiny steps. This one is just hard enough to
// squeeze that its own weight and landing can't do much of it.
fn Moduli.of(firmness: Firmness, fastest: Int) -> Moduli {
  bulk = 2 * firmness + 6 * density * fastest.pow(2) / 1_000_000 + 1
  Moduli { shear: nearest(3 * bulk * firmness, 9 * bulk - firmness), bulk }
}

pub fn fall_time(millimeters: Int) -> Duration {
  1us * (2 * millimeters * 1_000_000_000 / gravity * 1000).isqrt()
}

pub fn nearest(dividend: i128, divisor: i128) -> Int { Int((dividend + divisor / 2) / divisor) }
