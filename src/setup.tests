const cube = Recipe {
  mould: :cube,
  width: 100,
  height: 100,
  firmness: 5000,
  drop: 20,
  nudge: 100,
  particles: 1000,
}

fn is_near(units: Int, expected: F64) -> Bool {
  (F64(units) / F64(one) / expected - 1.0).abs() < 0.002
}

test "the grid's numbers are the real ones, in cells and steps" {
  setup = Setup.new(Recipe { ..cube, step: 1ms })
  expect setup.across == 10 and setup.rows == 10 and setup.cell == 20_000
  expect is_near(setup.physics.gravity, 9.81 * 0.001 * 0.001 / 0.02)
  expect is_near(setup.nudge, 0.1 * 0.001 / 0.02)

  // Young's modulus is 9KG / (3K + G).
  Material { bulk, shear, .. } = setup.physics.materials[0]
  young = 9 * bulk * shear / (3 * bulk + shear)
  expect is_near(young, 4.0 * 5000.0 / 1050.0 * (0.001 / 0.02).powi(2))
}

test "the jelly starts at the height of the drop" {
  setup = Setup.new(cube)

  // The drop of 20 mm is one cell, and the jelly is five cells tall.
  heights = setup.particles().map(particle => particle.position[1] - plate.top)
  expect heights.size == 1000
  expect heights.min() == one + spacing / 2 and heights.max() == 6 * one - spacing / 2
}

test "each mould gets about as many particles as were asked for" {
  mould = each(Mould.all)
  recipe = Recipe { ..cube, mould, width: mould.width, height: mould.height, particles: 20_000 }
  setup = Setup.new(recipe)
  expect (mould.count_points(setup.across, setup.rows) - 20_000).abs() < 1500
}

test "a setup that the numbers can't hold is refused" {
  expect Setup.new(Recipe { ..cube, particles: 30 }) fails Refusal.too_coarse
  expect Setup.new(Recipe { ..cube, width: 10_000, height: 1 }) fails Refusal.too_coarse
  expect Setup.new(Recipe { ..cube, step: 10us }) fails Refusal.step_too_short
  expect Setup.new(Recipe { ..cube, step: 1s }) fails Refusal.step_too_long
}

test "the ends of every range are set up or refused, and never overflow" {
  set_time_limit(120s)
  recipe = Recipe {
    mould: :cube,
    width: each(1, 10_000),
    height: each(1, 10_000),
    firmness: each(1, 10_000_000),
    drop: each(0, 10_000),
    nudge: each(0, 10_000),
    particles: each(64, 10_000_000),
    step: each(none, 1us, 1s),
  }

  setup = Setup.new(recipe) catch _ { return }
  expect setup.steps_to_settle() > 0
}

fn Setup.particles(self) -> List<Particle> {
  var particles = List<Particle>()
  @each_particle(particle => particles.push(particle))
  particles
}

test "every point of the mould is visited, by block and then by y, x and z" (drop: u8) {
  setup = Setup.new(Recipe { ..cube, mould: each(:ring, :tiers), drop, particles: 700 })
  places = setup.particles().map(particle => {
    [x, y, z] = particle.position
    (particle.block(), y, x, z)
  })

  expect places.is_sorted() and Set.of(places).size == places.size
  expect places.size == setup.recipe.mould.count_points(setup.across, setup.rows)
}
