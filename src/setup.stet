// Makes a recipe ready to run: it picks the lattice and the step, or else refuses.
import ./detail
import ./fixed { Fraction }
import ./lattice { Lattice, Solid }
import ./recipe { Recipe, Refusal }
import ./section
import ./simulation { Physics }
import ./units { Units, fall_time, longest_safe_step, nearest }
import ./volume { Volume }

const fewest_across = 4

pub data Setup {
  recipe: Recipe,
  lattice: Lattice,
  units: Units,
  safe_step: Duration,
  // These three are in the grid's units.
  physics: Physics,
  drop: Int,
  nudge: Fraction,
}

pub fn Setup.new(recipe: Recipe) -> Setup {
  // No dessert is run until its layers have been checked against the lattice.
  claim if succeeds and recipe.shape is :dessert(_) { detail.check returned _ }

  gap = particle_gap(recipe)
  across = nearest(1000 * recipe.width, gap)
  rows = nearest(1000 * recipe.height, gap)
  if min(across, rows) < fewest_across { fail Refusal.too_coarse }

  cell = 2 * gap
  safe_step = longest_safe_step(recipe, cell)
  units = Units { cell, step: recipe.step else safe_step }
  (physics, nudge) = (units.physics(recipe), units.speed(recipe.nudge))

  solid: Solid = match recipe.shape {
    :mould(mould) => :mould(mould)
    :dessert(own) => {
      sections = section.cut(own, across, rows)
      detail.check(own.layers, recipe.firmnesses(), sections, across, gap)
      :dessert(sections)
    }
  }

  lattice = Lattice { across, rows, solid }
  Setup { recipe, lattice, units, safe_step, physics, drop: units.length(recipe.drop), nudge }
}

// Returns how many micrometers apart the particles have to be, for about the number that's wanted.
fn particle_gap(recipe: Recipe) -> Int {
  whole = recipe.volume()
  (1 << 24).partition_point(gap => Volume.of_cubes(recipe.particles, gap).twelfths < whole.twelfths)
}

// Returns how many steps it takes to land and then to settle or fall over.
pub fn Setup.steps_to_settle(self) -> Int {
  (fall_time(@recipe.drop) + fall_time(@recipe.height) * 10).micros().ceil_div(@units.step.micros())
}
