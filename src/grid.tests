import ./particle { Particle, grid_reach }
import ./plain { PlainGrid }

type ThreadCount = Int where 1 <= it <= 9
type Spread = Int where 1 <= it <= 12

// Deals the particles to the threads like cards, so that every thread has some in every place.
fn scattered(particles: [Particle], thread_count: Int) -> List<Tiles> {
  List.filled_by(thread_count, thread => {
    var hand = List<Particle>(), tiles = Tiles.new()
    for at in thread..particles.size by thread_count { hand.push(particles[at]) }
    tiles.scatter(hand)
    tiles
  })
}

fn merged(particles: [Particle], thread_count: Int) -> Grid {
  var grid = Grid.new()
  grid.merge(scattered(particles, thread_count), 0)
  grid
}

fn expect_plain(grid: Grid, particles: [Particle]) {
  var actual = PlainGrid(), expected = plain.scatter(particles)
  for block in grid.blocks {
    [x, y, z] = blocks.origin(block.key)
    for n in 0..block_nodes {
      [a, b, c, mass] = block.sums[4 * n..4 * n + 4] else panic("a row has four lanes")
      if [a, b, c, mass] != [0; 4] {
        actual[(x + n / 16, y + n / 4 % 4, z + n % 4)] = [a, b, c, mass]
      }
    }
  }

  touched = Set.of(expected.map((node, _) => (node.0 >> 2, node.1 >> 2, node.2 >> 2)))
  expect grid.block_count() == touched.size

  expected.retain((_, sums) => sums != [0; 4])
  expect actual == expected
  expect grid.mass() == particles.size * (1 << 27)
}

test "the merged grid is the plain loop's, with its exact mass and no other blocks" (
  seed: u64,
  thread_count: ThreadCount,
  spread: Spread,
) {
  // A grid that's been used before has to forget it.
  var grid = merged(plain.cloud(seed +% 1, 10, 20, one), 2)
  particles = plain.cloud(seed, 40, spread, one)
  grid.merge(scattered(particles, thread_count), 0)
  expect_plain(grid, particles)
}

test "particles at the far corners of the grid need only the blocks around them" {
  (low, high) = (-grid_reach * one, grid_reach * one - 1)
  particles = [Particle { position: [low; 3] }, Particle { position: [high; 3] }]
  expect_plain(merged(particles, 2), particles)
  expect merged(particles, 2).block_count() == 1 + 8
}

test "the fastest particles in a heap add up exactly, until the node is refused" {
  // Each of these gives 1/8 of its mass to eight nodes, at velocities from -1/2 to 5/2.
  particle = Particle { position: [0; 3], velocity: [one; 3], affine: [[one; 3]; 3] }
  thread_count = each(1, 3)
  grid = merged(List.filled(8 * 512, particle), thread_count)
  expect grid.blocks[0].sums[(16 + 4 + 1) * lanes] == (1 << 36) * (5 * one / 2)
  expect merged(List.filled(8 * 512 + 1, particle), thread_count) fails Fault.crowded
  expect merged(List.filled(20_000, particle), thread_count) fails Fault.crowded
}
