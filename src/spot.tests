import ./filling { spacing }
import ./plain_dessert
import ./recipe { Recipe }
import ./recipes { cube, particles_of, recipe_of }

test "a spot is in the mould's stated size, and each length is rounded once, halves up" {
  // A row or a column is 100/7 mm. A square's corner is further out than its side.
  sevens = Setup.new(Recipe { ..cube, particles: 343 })
  expect Spot.at(sevens, Point { x: 4, y: 3, z: 0 }, 0) == Spot { up: 21, out: 29, layer: 0 }
  expect Spot.at(sevens, Point { x: -6, y: 13, z: 6 }, 0) == Spot { up: 93, out: 61, layer: 0 }
  expect Spot.at(sevens, Point { x: 0, y: 1, z: 0 }, 0) == Spot { up: 7, out: 0, layer: 0 }

  // These are 12.5 and 37.5 mm up, and 17.7 and 39.5 mm out. Rounding 12.5 and 37.5 mm sideways
  // before they're combined would give 53.7 mm for the corner's 53.0.
  fours = Setup.new(Recipe { ..cube, particles: 64 })
  expect Spot.at(fours, Point { x: 1, y: 1, z: -1 }, 0) == Spot { up: 13, out: 18, layer: 0 }
  expect Spot.at(fours, Point { x: -3, y: 3, z: 1 }, 0) == Spot { up: 38, out: 40, layer: 0 }
  expect Spot.at(fours, Point { x: 3, y: 3, z: 3 }, 0).out == 53
}

test "the thinnest hoop's far corner doesn't overflow" {
  var hoop = Setup.new(cube)
  hoop.recipe = Recipe { ..cube, width: 10_000 }
  hoop.lattice.across = 90_000
  expect Spot.at(hoop, Point { x: 89_999, y: 1, z: -89_999 }, 0).out == 7071
}

test "a particle's spot is where it started, whatever the drop" (seed: u64, drop: u8, pick: u16) {
  own = plain_dessert.any_dessert(seed)
  setup = Setup.new(Recipe { ..recipe_of(own, 300), drop }) catch _ { return }
  particles = particles_of(setup)
  rank = Int(pick) % particles.size
  [x, y, z] = particles[rank].position

  // In rows and columns, from the bottom of the lowest row and from the middle.
  lowest = particles.map(particle => particle.position[1]).min() else panic("it has particles")
  up = F64(y - lowest) / F64(spacing) + 0.5
  out = (F64(x).powi(2) + F64(z).powi(2)).sqrt() / F64(spacing)

  spot = Spot.of(setup, Rank(rank))
  expect F64(spot.up) == (up * F64(own.height()) / F64(setup.lattice.rows)).round()
  expect F64(spot.out) == (out * F64(own.width()) / F64(setup.lattice.across)).round()
  expect spot.layer == particles[rank].layer
}
