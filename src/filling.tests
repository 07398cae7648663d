import ./mould { Mould }
import ./plain_dessert
import ./recipe { Recipe }
import ./recipes { cube, particles_of, recipe_of }

test "the jelly starts at the height of the drop" {
  setup = Setup.new(cube)

  // The drop of 20 mm is one cell, and the jelly is five cells tall.
  heights = particles_of(setup).map(particle => particle.position[1] - plate.top)
  expect heights.size == 1000
  expect heights.min() == one + spacing / 2 and heights.max() == 6 * one - spacing / 2
}

test "every point of the mould is visited, by block and then by y, x and z" (drop: u8) {
  mould: Mould = each(:ring, :tiers)
  setup = Setup.new(Recipe { ..cube, shape: :mould(mould), drop, particles: 700 })
  places = particles_of(setup).map(particle => {
    [x, y, z] = particle.position
    (particle.block(), y, x, z)
  })

  expect places.is_sorted() and Set.of(places).size == places.size
  expect places.size == mould.count_points(setup.lattice.across, setup.lattice.rows)
}

test "a dessert is filled with exactly the plain version's points, each in its layer" (seed: u64) {
  own = plain_dessert.any_dessert(seed)
  setup = Setup.new(Recipe { ..recipe_of(own, 300), drop: 0 }) catch _ { return }
  Lattice { across, rows, .. } = setup.lattice
  var expected = List<Particle>()
  for y in 1..2 * rows by 2 {
    for x in 1 - across..across by 2 {
      for z in 1 - across..across by 2 {
        layer = plain_dessert.layer_at(own, across, rows, x, y, z) else continue
        position: [Coordinate; 3] = [x * one / 4, plate.top + y * one / 4, z * one / 4]
        expected.push(Particle { position, velocity: [setup.nudge, 0, 0], layer })
      }
    }
  }

  expect particles_of(setup) == expected.sorted_by(particle => particle.block())

  // Since it wasn't refused, every layer is there, and no jelly starts out hanging in the air.
  expect Set.of(expected.map(particle => particle.layer)).size == own.layers.size
  levels = Set.of(expected.map(particle => particle.position[1]))
  expect expected.last()?.position[1] == plate.top + (2 * levels.size - 1) * one / 4
}
