import ./dessert
import ./recipes { cube, recipe_of, setup_of }
import ./setup { Setup }

fn is_near(units: Int, expected: F64) -> Bool {
  (F64(units) / F64(one) / expected - 1.0).abs() < 0.002
}

test "the grid's numbers are the real ones, in cells and steps" {
  setup = Setup.new(Recipe { ..cube, step: 1ms })
  expect setup.lattice.across == 10 and setup.lattice.rows == 10 and setup.units.cell == 20_000
  expect is_near(setup.physics.gravity, 9.81 * 0.001 * 0.001 / 0.02)
  expect is_near(setup.nudge, 0.1 * 0.001 / 0.02)

  // Young's modulus is 9KG / (3K + G).
  Material { bulk, shear, .. } = setup.physics.materials[0]
  young = 9 * bulk * shear / (3 * bulk + shear)
  expect is_near(young, 4.0 * 5000.0 / 1050.0 * (0.001 / 0.02).powi(2))
}

test "each layer is the jelly of a mould of the whole height, at the firmest layer's step" {
  layered =
    setup_of("square 70 100 100 firmness 900\nsquare 10 100 100 firmness 40000\nsquare 20 100 100")
  expect layered.safe_step == Setup.new(Recipe { ..cube, firmness: 40_000 }).safe_step
  for layer, firmness in [900, 40_000, 5000] {
    alone = Setup.new(Recipe { ..cube, firmness, step: layered.units.step })
    expect layered.physics.materials[layer] == alone.physics.materials[0]
  }
}

test "a firmness that no layer takes doesn't shorten the step" {
  recipe = recipe_of(dessert.parse("", "square 100 100 100 firmness 5000"), 1000)
  expect Setup.new(Recipe { ..recipe, firmness: 10_000_000 }).physics == Setup.new(cube).physics
}
