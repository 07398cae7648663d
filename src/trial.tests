import ./recipe { Recipe }

test "as many steps are sampled as were asked for, or else all of them" (count: u8, more: u8) {
  steps = Int(more) + 1
  shown = List.filled_by(steps + 1, step => step).filter(step => is_sampled(step, steps, count))
  expect shown.size == min(Int(count), steps + 1)
  if count >= 1 { expect shown.last() == steps }
  if count >= 2 { expect shown.first() == 0 }
}

const cube = Recipe {
  shape: :mould(:cube),
  width: 100,
  height: 100,
  firmness: 20_000,
  drop: 5,
  nudge: 100,
  particles: 216,
}

fn outcome(recipe: Recipe) -> Outcome {
  setup = Setup.new(recipe)
  run(setup, setup.steps_to_settle(), 2, (_, _) => {})
}

test "a firm jelly sways both ways, and springs back" {
  set_time_limit(120s)
  firm = outcome(cube)
  expect firm.ruling.verdict == :stands and firm.ruling.pose.height > 950

  // It's still swinging to both sides of upright in the last quarter of the run.
  sways = firm.readings.last_items(14).map(reading => reading.sway)
  expect sways.any(sway => sway > 10) and sways.any(sway => sway < -10)
}

test "softer jellies sag, and then collapse" {
  set_time_limit(120s)
  expect outcome(Recipe { ..cube, firmness: 3500 }).ruling.verdict == :sags
  expect outcome(Recipe { ..cube, firmness: 500 }).ruling.verdict == :collapses
}

test "a thin column topples" {
  set_time_limit(120s)
  expect outcome(Recipe {
    ..cube,
    width: 50,
    height: 200,
    firmness: 5000,
    particles: 256,
  }).ruling.verdict == :topples
}

test "a run that's cut short doesn't say that the jelly stands" {
  expect run(Setup.new(cube), 100, 1, (_, _) => {}).ruling.verdict == :undecided
}

test "a cube that's flung so that it tumbles isn't said to stand" {
  set_time_limit(120s)
  flung = outcome(Recipe { ..cube, firmness: 30_000, nudge: 3000, particles: 500 })
  expect flung.readings.any(reading => reading.rise < 0) and flung.ruling.verdict == :topples
}

test "a cube that's still bouncing when the run ends isn't said to stand" {
  set_time_limit(120s)
  setup = Setup.new(Recipe {
    ..cube,
    width: 30,
    height: 30,
    firmness: 200_000,
    drop: 1600,
    particles: 100,
  })

  expect run(setup, 2 * setup.steps_to_settle(), 1, (_, _) => {}).ruling.verdict == :topples
  expect run(setup, setup.steps_to_settle(), 1, (_, _) => {}).ruling.verdict == :undecided
}

test "a somersault isn't forgotten because the run goes on long after it" {
  set_time_limit(120s)
  setup = Setup.new(Recipe { ..cube, firmness: 30_000, nudge: 5500, particles: 64 })
  expect run(setup, each(1, 40) * setup.steps_to_settle(), 1, (_, _) => {}).ruling.verdict
    == :topples
}

test "a firm dome that's still rolling isn't said to have slumped" {
  set_time_limit(120s)
  rolling = Recipe {
    ..cube,
    shape: :mould(:dome),
    width: 30,
    height: 30,
    firmness: 50_000,
    nudge: 4200,
    particles: 64,
  }

  expect outcome(rolling).ruling.verdict == :topples
}
