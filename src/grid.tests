import sim
import ./dealer { deal }
import ./particle { Particle, grid_reach }
import ./patch { Address }
import ./plain { PlainGrid }

type ShareCount = Int where 1 <= it <= 9
type Spread = Int where 1 <= it <= 12

fn merged(particles: [Particle], share_count: Int) -> Grid {
  var grid = Grid.new()
  grid.merge(deal(particles, share_count), 0)
  grid
}

// Returns the nodes with anything in them, and expects a block's holders to agree on its sums.
fn Grid.nodes(self, shares: [Share]) -> PlainGrid {
  var nodes = PlainGrid()
  for share_index, share in shares {
    for block, key in share.patch.keys {
      [x, y, z] = blocks.origin(key)
      for strip in 0..block_strips {
        var sums = share.patch.strip(block, strip)
        is_first = add_others(Holder { share_index, block }, strip, shares, @rings, edit sums)
        for lane in 0..lanes {
          (place, sum) =
            (strip * lanes + lane, [sums[0][lane], sums[1][lane], sums[2][lane], sums[3][lane]])
          node = (x + place / 4 % 4, y + place / 16, z + place % 4)
          if not is_first { expect sum == (nodes.get(node) else [0; 4]) }
          if sum != [0; 4] { nodes[node] = sum }
        }
      }
    }
  }

  nodes
}

fn expect_plain(edit grid: Grid, particles: [Particle], share_count: Int) {
  shares = deal(particles, share_count)
  grid.merge(shares, 0)
  expect_merged(grid, shares, particles)
}

fn expect_merged(grid: Grid, shares: [Share], particles: [Particle]) {
  var expected = plain.scatter(particles)
  touched = Set.of(expected.map((node, _) => (node.0 >> 2, node.1 >> 2, node.2 >> 2)))
  expect grid.block_count() == touched.size

  expected.retain((_, sums) => sums != [0; 4])
  expect grid.nodes(shares) == expected
  expect grid.mass() == particles.size * (1 << 27)
}

test "the merged grid is the plain loop's, with its exact mass and no other blocks" (
  seed: u64,
  share_count: ShareCount,
  spread: Spread,
) {
  // A grid that's been used before has to forget it.
  var grid = merged(plain.cloud(seed +% 1, 10, 20, one), 2)
  expect_plain(edit grid, plain.cloud(seed, 40, spread, one), share_count)
}

test "particles at the far corners of the grid need only the blocks around them" {
  (low, high) = (-grid_reach * one, grid_reach * one - 1)
  particles = [Particle { position: [low; 3] }, Particle { position: [high; 3] }]
  var grid = Grid.new()
  expect_plain(edit grid, particles, 2)
  expect grid.block_count() == 1 + 8
}

test "the fastest particles in a heap add up exactly, until the node is refused" {
  // Each of these gives 1/8 of its mass to eight nodes, at velocities from -1/2 to 5/2.
  particle = Particle { position: [0; 3], velocity: [one; 3], affine: [[one; 3]; 3] }
  share_count = each(1, 3)
  heap = List.filled(8 * 512, particle)
  nodes = merged(heap, share_count).nodes(deal(heap, share_count))
  expect nodes.get((1, 1, 1))?.first() == (1 << 36) * (5 * one / 2)
  expect merged(List.filled(8 * 512 + 1, particle), share_count) fails Fault.crowded
  expect merged(List.filled(20_000, particle), share_count) fails Fault.crowded
}

// Gives about half of each share's cells to the next, which may have no jelly anywhere near them.
fn pass_cells_on(edit shares: [Share]) {
  for share_index in 1..shares.size {
    var cells = List<Address>()
    shares[share_index - 1].each_cell((cell, _, _) => if Sim.below(2) == 0 { cells.push(cell) })
    for cell in cells {
      shares.edit_two(share_index - 1, share_index, (from, to) => from.hand_over(cell, edit to))
    }
  }
}

test "the grid stays the plain loop's as particles move, and as cells change hands" (
  seed: u64,
  share_count: ShareCount,
  spread: Spread,
  hands_over: [Bool; 4],
) {
  jellies = plain.jellies()
  gravity = one / 1000

  // The drift takes many of them to another cell in each step.
  var particles = plain.cloud(seed, 12, spread, one / 32).map(particle => {
    var drifting = copy particle
    drifting.velocity[0] += one / 2
    drifting.position[1] += 16 * one
    drifting
  })

  var shares = deal(particles, share_count), grid = Grid.new()
  for is_handing_over in hands_over {
    if is_handing_over { pass_cells_on(edit shares) }

    // A node that's wrongly skipped keeps this.
    for edit part in grid.parts { part.velocities.fill([Int.max_value() / 3; 2]) }
    grid.merge(shares, gravity)
    expect_merged(grid, shares, particles)

    particles = plain.step(particles, jellies, gravity)
    for share_index, edit share in shares {
      share.each_home((rank, home) => {
        expect share.foresee(home, grid.velocities(share_index), jellies) == particles[Int(rank)]
      })

      share.step(grid.velocities(share_index), jellies)
      expect share.first_fault is none and not share.has_newcomers
    }
  }
}
