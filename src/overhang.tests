import ./filling { spacing }
import ./mould { Mould }
import ./plain_dessert
import ./recipe { Recipe }
import ./recipes { cube, particles_of, recipe_of, setup_of }

// Goes by the particles themselves, and not by the mould's shape.
fn expect_plain_overhangs(setup: Setup) -> Int {
  starts = particles_of(setup).map(particle => {
    [x, y, z] = particle.position
    [Int(x), Int(y), Int(z)]
  })

  bottom = starts.map(start => start[1]).min() else panic("it has particles")
  foot = Set.of(starts.filter(start => start[1] == bottom).map(start => (start[0], start[2])))
  for start in starts {
    row = 1 + (start[1] - bottom) / spacing
    is_high = row > 4 and (F64(row) - 0.5) / F64(setup.lattice.rows) > 0.25
    expect overhangs(setup, start) == (is_high and not foot.has((start[0], start[2])))
  }

  starts.count(start => overhangs(setup, start))
}

test "a dessert's overhangs are the plain version's, whatever the drop" (seed: u64, drop: u8) {
  recipe = Recipe { ..recipe_of(plain_dessert.any_dessert(seed), 600), drop }
  _ = expect_plain_overhangs(Setup.new(recipe) catch _ { return })
}

test "of the moulds, only the mushroom overhangs" {
  mould = each(Mould.all)
  count = expect_plain_overhangs(Setup.new(Recipe { ..cube, shape: :mould(mould) }))
  expect (count > 0) == (mould == :mushroom)
}

test "an overhang is above the fourth row, and over a quarter of the way up" {
  // Each row is 10 mm. The foot is one row of 4, and each other row has 12 more around those. Of 18
  // rows, the fifth's center is exactly a quarter of the way up.
  (rows, high_rows) = each((4, 0), (5, 1), (17, 13), (18, 13), (19, 14), (22, 16))
  setup = setup_of("square 10 20 20\nsquare {10 * (rows - 1)} 40 40", 16 * rows - 12)
  expect expect_plain_overhangs(setup) == 12 * high_rows
}
