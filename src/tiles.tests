import ./fixed { one }
import ./plain { PlainGrid }

fn nodes_with_mass(scattered: Tiles) -> PlainGrid {
  var grid = PlainGrid()
  for tile in scattered.tiles {
    [x, y, z] = blocks.origin(tile.key)
    for n in 0..tile_size / lanes {
      (i, j, k) = (n / (tile_side * tile_side), n / tile_side % tile_side, n % tile_side)
      if tile.sums[n * lanes + mass_lane] == 0 { continue }
      edit sums = grid.get_or_insert((x + i, y + j, z + k), [0; 4])
      for lane in 0..lanes { sums[lane] += tile.sums[n * lanes + lane] }
    }
  }

  grid
}

test "the tiles hold what a plain loop scatters, and nothing from before" (seed: u64) {
  particles = plain.cloud(seed, 30, 5, one)
  var tiles = Tiles.new(), expected = plain.scatter(particles)
  tiles.scatter(plain.cloud(seed +% 1, 10, 9, one))
  tiles.scatter(particles)
  expected.retain((_, sums) => sums[mass_lane] > 0)
  expect nodes_with_mass(tiles) == expected
}

test "a tile reaches only the blocks that its particles touch" {
  var tiles = Tiles.new()
  tiles.scatter([Particle { position: [3 * one, one, 2 * one] }])
  expect [0, 1, 2, 3, 4, 5, 6, 7].filter(corner => tiles.tiles[0].reaches(corner)) == [0, 1, 4, 5]
}
