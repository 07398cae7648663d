import random
import ./dessert
import ./detail { TooFine }
import ./filling { spacing }
import ./mould { Mould }
import ./particle { Particle }
import ./plain_dessert
import ./ranges { ParticleCount }
import ./recipes { cube, particles_of, recipe_of, setup_of }

test "each mould gets about as many particles as were asked for" {
  mould = each(Mould.all)
  recipe = Recipe {
    ..cube,
    shape: :mould(mould),
    width: mould.width,
    height: mould.height,
    particles: 20_000,
  }

  setup = Setup.new(recipe)
  expect (mould.count_points(setup.lattice.across, setup.lattice.rows) - 20_000).abs() < 1500
}

test "a setup that the numbers can't hold is refused" {
  expect Setup.new(Recipe { ..cube, particles: 30 }) fails Refusal.too_coarse
  expect Setup.new(Recipe { ..cube, width: 10_000, height: 1 }) fails Refusal.too_coarse
  expect Setup.new(Recipe { ..cube, step: 10us }) fails Refusal.step_too_short
  expect Setup.new(Recipe { ..cube, step: 1s }) fails Refusal.step_too_long
}

test "the ends of every range are set up or refused, and never overflow" {
  set_time_limit(120s)
  recipe = Recipe {
    shape: :mould(:cube),
    width: each(1, 10_000),
    height: each(1, 10_000),
    firmness: each(1, 10_000_000),
    drop: each(0, 10_000),
    nudge: each(0, 10_000),
    particles: each(64, 10_000_000),
    step: each(none, 1us, 1s),
  }

  setup = Setup.new(recipe) catch _ { return }
  expect setup.steps_to_settle() > 0
}

data PlainRow { line: Int, firmness: Int }

// Tries every gap of under 7 rows, and returns the lowest line that has a soft row in one.
fn lowest_held_line(rows: [PlainRow]) -> Int? {
  var lines = List<Int>()
  for first in 0..rows.size {
    for end in first + 1..min(first + 7, rows.size) {
      for row in rows[first..end] {
        is_held_below = first == 0 or rows[first - 1].firmness > 5 * row.firmness
        if is_held_below and rows[end].firmness > 5 * row.firmness { lines.push(row.line) }
      }
    }
  }

  lines.min()
}

test "a stack of layers is run exactly if each soft row has room to give way" (seed: u64) {
  var rng = random.new(seed)
  for _ in 0..20 {
    // A row is 10 mm, and has 16 particles. A layer with no firmness has the recipe's 5000.
    var file = "", rows = List<PlainRow>(), line = 0
    while rows.size < 4 or (line < 8 and rng.below(4) > 0) {
      (count, firmness) = (1 + rng.below(7), [999, 1000, 5000, 25_000, 25_001][rng.below(5)])
      file.add("square {10 * count} 40 40")
      file.add(if firmness == 5000 { "\n" } else { " firmness {firmness}\n" })
      line += 1
      rows.grow_by(count, PlainRow { line, firmness })
    }

    expect too_fine_line(file, 16 * rows.size) == lowest_held_line(rows)
  }
}

fn too_fine_line(file: Str, particles: ParticleCount) -> Int? {
  _ = setup_of(file, particles) catch TooFine(fine) { return fine.line }
  none
}

fn refusal_of(recipe: Recipe) -> Refusal? {
  _ = Setup.new(recipe) catch Refusal(refusal) { return refusal }
  none
}

type Side = Int where 1 <= it <= 400

test "one straight square layer is set up as the cube of its size" (width: Side, height: Side) {
  recipe = recipe_of(dessert.parse("", "square {height} {width} {width}"), 300)
  cube_recipe = Recipe { ..cube, width, height, particles: 300 }
  expect refusal_of(recipe) == refusal_of(cube_recipe)
  moulded = Setup.new(cube_recipe) catch Refusal(_) { return }
  own = Setup.new(recipe)
  expect particles_of(own) == particles_of(moulded) and own.physics == moulded.physics
  expect own.steps_to_settle() == moulded.steps_to_settle()
}

type Small = Int where 4 <= it <= 20

test "splitting a layer moves no particle, unless it's refused" (
  low: Small,
  high: Small,
  bottom: Small,
) {
  (outline, hole) = each(("round", ""), ("round", "hole 3"), ("square", "hole 3"))
  (middle, top) = (bottom + low, bottom + low + high)
  halves = "{outline} {low} {bottom} {middle} {hole}\n{outline} {high} {middle} {top} {hole}"
  whole = setup_of("{outline} {low + high} {bottom} {top} {hole}", 300) catch e {
    match e {
      TooFine(_) => { expect setup_of(halves, 300) fails TooFine { .. } }
      else => { expect setup_of(halves, 300) fails Refusal.too_coarse }
    }

    return
  }

  // A part can be too fine where the whole isn't.
  split = setup_of(halves, 300) catch TooFine(_) { return }
  expect particles_of(split).map(particle => Particle { ..particle, layer: 0 })
    == particles_of(whole)
  expect split.physics.materials[..2].all(jelly => jelly == whole.physics.materials[0])
  expect split.units.step == whole.units.step and split.physics.gravity == whole.physics.gravity
}

test "a spot is in the mould's stated size, and each length is rounded once, halves up" {
  // A row or a column is 100/7 mm. A square's corner is further out than its side.
  sevens = Setup.new(Recipe { ..cube, particles: 343 })
  expect sevens.spot_at(4, 3, 0, 0) == Spot { up: 21, out: 29, layer: 0 }
  expect sevens.spot_at(-6, 13, 6, 0) == Spot { up: 93, out: 61, layer: 0 }
  expect sevens.spot_at(0, 1, 0, 0) == Spot { up: 7, out: 0, layer: 0 }

  // These are 12.5 and 37.5 mm up, and 17.7 and 39.5 mm out. Rounding 12.5 and 37.5 mm sideways
  // before they're combined would give 53.7 mm for the corner's 53.0.
  fours = Setup.new(Recipe { ..cube, particles: 64 })
  expect fours.spot_at(1, 1, -1, 0) == Spot { up: 13, out: 18, layer: 0 }
  expect fours.spot_at(-3, 3, 1, 0) == Spot { up: 38, out: 40, layer: 0 }
  expect fours.spot_at(3, 3, 3, 0).out == 53
}

test "the thinnest hoop's far corner doesn't overflow" {
  var hoop = Setup.new(cube)
  hoop.recipe = Recipe { ..cube, width: 10_000 }
  hoop.lattice.across = 90_000
  expect hoop.spot_at(89_999, 1, -89_999, 0).out == 7071
}

test "a particle's spot is where it started, whatever the drop" (seed: u64, drop: u8, pick: u16) {
  own = plain_dessert.any_dessert(seed)
  setup = Setup.new(Recipe { ..recipe_of(own, 300), drop }) catch _ { return }
  particles = particles_of(setup)
  rank = Int(pick) % particles.size
  [x, y, z] = particles[rank].position

  // In rows and columns, from the bottom of the lowest row and from the middle.
  lowest = particles.map(particle => particle.position[1]).min() else panic("it has particles")
  up = F64(y - lowest) / F64(spacing) + 0.5
  out = (F64(x).powi(2) + F64(z).powi(2)).sqrt() / F64(spacing)

  spot = setup.spot_of(Rank(rank))
  expect F64(spot.up) == (up * F64(own.height()) / F64(setup.lattice.rows)).round()
  expect F64(spot.out) == (out * F64(own.width()) / F64(setup.lattice.across)).round()
  expect spot.layer == particles[rank].layer
}

// Goes by the particles themselves, and not by the mould's shape.
fn expect_plain_overhangs(setup: Setup) -> Int {
  starts = particles_of(setup).map(particle => {
    [x, y, z] = particle.position
    [Int(x), Int(y), Int(z)]
  })

  bottom = starts.map(start => start[1]).min() else panic("it has particles")
  foot = Set.of(starts.filter(start => start[1] == bottom).map(start => (start[0], start[2])))
  for start in starts {
    row = 1 + (start[1] - bottom) / spacing
    is_high = row > 4 and (F64(row) - 0.5) / F64(setup.lattice.rows) > 0.25
    expect setup.overhangs(start) == (is_high and not foot.has((start[0], start[2])))
  }

  starts.count(start => setup.overhangs(start))
}

test "a dessert's overhangs are the plain version's, whatever the drop" (seed: u64, drop: u8) {
  recipe = Recipe { ..recipe_of(plain_dessert.any_dessert(seed), 600), drop }
  _ = expect_plain_overhangs(Setup.new(recipe) catch _ { return })
}

test "of the moulds, only the mushroom overhangs" {
  mould = each(Mould.all)
  overhangs = expect_plain_overhangs(Setup.new(Recipe { ..cube, shape: :mould(mould) }))
  expect (overhangs > 0) == (mould == :mushroom)
}

test "an overhang is above the fourth row, and over a quarter of the way up" {
  // Each row is 10 mm. The foot is one row of 4, and each other row has 12 more around those. Of 18
  // rows, the fifth's center is exactly a quarter of the way up.
  (rows, high_rows) = each((4, 0), (5, 1), (17, 13), (18, 13), (19, 14), (22, 16))
  setup = setup_of("square 10 20 20\nsquare {10 * (rows - 1)} 40 40", 16 * rows - 12)
  expect expect_plain_overhangs(setup) == 12 * high_rows
}
