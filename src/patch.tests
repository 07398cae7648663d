import ./dealer { deal }
import ./fixed { one }
import ./plain { PlainGrid }

fn nodes_with_mass(patch: Patch) -> PlainGrid {
  var grid = PlainGrid()
  for at, sums in patch.sums {
    if sums[mass_at] == 0 { continue }
    [x, y, z] = blocks.origin(patch.keys[at / 64])
    grid[(x + at / 4 % 4, y + at / 16 % 4, z + at % 4)] = sums
  }

  grid
}

test "a patch holds what a plain loop scatters" (seed: u64) {
  particles = plain.cloud(seed, 30, 5, one)
  var expected = plain.scatter(particles)
  expected.retain((_, sums) => sums[mass_at] > 0)
  expect nodes_with_mass(deal(particles, 1)[0].patch) == expected
}

fn origins(patch: Patch) -> List<[Int; 3]> {
  patch.keys.filter(key => key != unused).map(key => blocks.origin(key))
}

test "a patch keeps only the blocks that its cells reach, and uses their numbers again" {
  var patch = Patch.new()
  (first, second) = (patch.locate([3, 1, 2]), patch.locate([4, 0, 0]))
  expect patch.coordinates(first) == [3, 1, 2]
  patch.occupy(first)
  patch.occupy(second)
  expect origins(patch) == [[0, 0, 0], [4, 0, 0], [0, 0, 4], [4, 0, 4]]

  patch.vacate(first)
  expect origins(patch) == [[4, 0, 0]]

  patch.occupy(patch.locate([-4, 2, 0]))
  expect origins(patch).size == 3 and patch.keys.size == 4
}

test "clearing leaves no sums" (seed: u64) {
  var patch = copy deal(plain.cloud(seed, 10, 5, one), 1)[0].patch
  patch.clear_sums()
  expect patch.sums.all(sums => sums == [0; 4])
}
