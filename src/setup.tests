import random
import ./dessert
import ./detail { TooFine }
import ./mould { Mould }
import ./particle { Particle }
import ./ranges { ParticleCount }
import ./recipes { cube, particles_of, recipe_of, setup_of }

test "each mould gets about as many particles as were asked for" {
  mould = each(Mould.all)
  recipe = Recipe {
    ..cube,
    shape: :mould(mould),
    width: mould.width,
    height: mould.height,
    particles: 20_000,
  }

  setup = Setup.new(recipe)
  expect (mould.count_points(setup.lattice.across, setup.lattice.rows) - 20_000).abs() < 1500
}

test "a setup that the numbers can't hold is refused" {
  expect Setup.new(Recipe { ..cube, particles: 30 }) fails Refusal.too_coarse
  expect Setup.new(Recipe { ..cube, width: 10_000, height: 1 }) fails Refusal.too_coarse
  expect Setup.new(Recipe { ..cube, step: 10us }) fails Refusal.step_too_short
  expect Setup.new(Recipe { ..cube, step: 1s }) fails Refusal.step_too_long
}

test "the ends of every range are set up or refused, and never overflow" {
  set_time_limit(120s)
  recipe = Recipe {
    shape: :mould(:cube),
    width: each(1, 10_000),
    height: each(1, 10_000),
    firmness: each(1, 10_000_000),
    drop: each(0, 10_000),
    nudge: each(0, 10_000),
    particles: each(64, 10_000_000),
    step: each(none, 1us, 1s),
  }

  setup = Setup.new(recipe) catch _ { return }
  expect setup.steps_to_settle() > 0
}

data PlainRow { line: Int, firmness: Int }

// Tries every gap of under 7 rows, and returns the lowest line that has a soft row in one.
fn lowest_held_line(rows: [PlainRow]) -> Int? {
  var lines = List<Int>()
  for first in 0..rows.size {
    for end in first + 1..min(first + 7, rows.size) {
      for row in rows[first..end] {
        is_held_below = first == 0 or rows[first - 1].firmness > 5 * row.firmness
        if is_held_below and rows[end].firmness > 5 * row.firmness { lines.push(row.line) }
      }
    }
  }

  lines.min()
}

test "a stack of layers is run exactly if each soft row has room to give way" (seed: u64) {
  var rng = random.new(seed)
  for _ in 0..20 {
    // A row is 10 mm, and has 16 particles. A layer with no firmness has the recipe's 5000.
    var file = "", rows = List<PlainRow>(), line = 0
    while rows.size < 4 or (line < 8 and rng.below(4) > 0) {
      (count, firmness) = (1 + rng.below(7), [999, 1000, 5000, 25_000, 25_001][rng.below(5)])
      file.add("square {10 * count} 40 40")
      file.add(if firmness == 5000 { "\n" } else { " firmness {firmness}\n" })
      line += 1
      rows.grow_by(count, PlainRow { line, firmness })
    }

    expect too_fine_line(file, 16 * rows.size) == lowest_held_line(rows)
  }
}

fn too_fine_line(file: Str, particles: ParticleCount) -> Int? {
  _ = setup_of(file, particles) catch TooFine(fine) { return fine.line }
  none
}

fn refusal_of(recipe: Recipe) -> Refusal? {
  _ = Setup.new(recipe) catch Refusal(refusal) { return refusal }
  none
}

type Side = Int where 1 <= it <= 400

test "one straight square layer is set up as the cube of its size" (width: Side, height: Side) {
  recipe = recipe_of(dessert.parse("", "square {height} {width} {width}"), 300)
  cube_recipe = Recipe { ..cube, width, height, particles: 300 }
  expect refusal_of(recipe) == refusal_of(cube_recipe)
  moulded = Setup.new(cube_recipe) catch Refusal(_) { return }
  own = Setup.new(recipe)
  expect particles_of(own) == particles_of(moulded) and own.physics == moulded.physics
  expect own.steps_to_settle() == moulded.steps_to_settle()
}

type Small = Int where 4 <= it <= 20

test "splitting a layer moves no particle, unless it's refused" (
  low: Small,
  high: Small,
  bottom: Small,
) {
  (outline, hole) = each(("round", ""), ("round", "hole 3"), ("square", "hole 3"))
  (middle, top) = (bottom + low, bottom + low + high)
  halves = "{outline} {low} {bottom} {middle} {hole}\n{outline} {high} {middle} {top} {hole}"
  whole = setup_of("{outline} {low + high} {bottom} {top} {hole}", 300) catch e {
    match e {
      TooFine(_) => { expect setup_of(halves, 300) fails TooFine { .. } }
      else => { expect setup_of(halves, 300) fails Refusal.too_coarse }
    }

    return
  }

  // A part can be too fine where the whole isn't.
  split = setup_of(halves, 300) catch TooFine(_) { return }
  expect particles_of(split).map(particle => Particle { ..particle, layer: 0 })
    == particles_of(whole)
  expect split.physics.materials[..2].all(jelly => jelly == whole.physics.materials[0])
  expect split.units.step == whole.units.step and split.physics.gravity == whole.physics.gravity
}
