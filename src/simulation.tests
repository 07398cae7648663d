import ./fault { Fault }
import ./fixed { one }
import ./material { Material, Shear, most_layers }
import ./particle { Coordinate, grid_reach }
import ./plain
import ./plate
import ./strains { strain_with }

type ThreadCount = Int where 1 <= it <= 40

const physics = Physics { materials: plain.jellies(), gravity: one / 1000 }

fn started(particles: [Particle], laws: Physics, threads: Int) -> Simulation {
  in_order = particles.sorted_by(particle => particle.block())
  Simulation.new(laws, threads, add => {
    for particle in in_order { add(particle) }
  })
}

// Returns the particles after some steps, or the step that failed and why.
fn outcome(particles: [Particle], threads: Int, steps: Int) -> (List<Particle>, (Int, Fault)?) {
  var simulation = started(particles, physics, threads)
  for step in 0..steps - 1 {
    simulation.step() catch fault { return ([], (step, fault)) }
  }

  (shown_step(edit simulation) catch fault { return ([], (steps - 1, fault)) }, none)
}

fn shown_step(edit simulation: Simulation) -> List<Particle> {
  var shown = List<Particle>()
  simulation.step_showing(particle => shown.push(particle))
  shown
}

// Returns where the particles are, in order.
fn Simulation.positions(self) -> List<[Int; 3]> {
  var positions = List.filled(@particle_count, [0; 3])
  for share in @shares {
    share.each_particle((rank, position, _) => { positions[rank] = position })
  }

  positions
}

// Shares the jelly out again at once. A redraw mostly leaves each cut along the axis that it had.
// Forgetting the cuts makes them turn, so that whole cells are handed over too.
fn Simulation.redraw_from_scratch(edit self) {
  @territories = Territories.new(@shares.size)
  @redraw()
}

fn next_fault(edit simulation: Simulation) -> Fault? {
  simulation.step() catch fault { return fault }
  none
}

test "each step is bit for bit the plain one, on any number of threads" (
  seed: u64,
  threads: ThreadCount,
) {
  expect_plain_steps(plain.cloud(seed, 24, 2, one / 8), threads)
}

test "so is each step of cells with any number of particles, and any strain" (seed: u64) {
  // Forty particles share one cell, and the rest have about three to a cell.
  heap = plain.cloud(seed +% 1, 40, 1, one / 8).map(particle => {
    [x, y, z] = particle.position
    Particle { ..particle, position: [x.abs() / 2, y.abs() / 2, z.abs() / 2] }
  })

  strained = (heap + plain.cloud(seed, 24, 1, one / 8)).map(particle => {
    [[xx, yy, xy], [xz, yz, swelling], [drawn_out, torn, _]] = particle.affine
    (shear, is_torn) = (Shear { xx, yy, xy, xz, yz }, torn > one / 16)
    strain = strain_with(shear, 2 * swelling, 4 * drawn_out.abs(), is_torn)
    Particle { ..particle, strain }
  })

  expect_plain_steps(strained, each(1, 3))
}

fn expect_plain_steps(particles: [Particle], threads: Int) {
  var expected = particles.sorted_by(particle => particle.block())
  var simulation = started(expected, physics, threads)
  for _ in 0..3 {
    expected = plain.step(expected, physics.materials, physics.gravity) catch fault {
      expect next_fault(edit simulation) == fault
      return
    }

    expect shown_step(edit simulation) == expected
    expect simulation.positions() == expected.map(particle => {
      [x, y, z] = particle.position
      [Int(x), Int(y), Int(z)]
    })
  }
}

test "sharing the jelly out again changes nothing, and leaves each cell with one share" (
  seed: u64,
  threads: ThreadCount,
) {
  particles = plain.cloud(seed, 40, 2, one / 4)
  var alone = started(particles, physics, 1), shared_out = started(particles, physics, threads)
  for _ in 0..4 {
    fault = next_fault(edit alone)
    expect next_fault(edit shared_out) == fault
    if fault is not none { return }
    expect shared_out.grid.block_count() == alone.grid.block_count()

    shared_out.redraw_from_scratch()
    expect shared_out.positions() == alone.positions()
    expect shared_out.shares.sum(share => share.size()) == particles.size
    for share_index, share in shared_out.shares {
      share.each_cell((_, at, _) => { expect shared_out.territories.owner(at) == share_index })
    }
  }
}

test "wild particles end the same way on any number of threads" (seed: u64, threads: ThreadCount) {
  particles = plain.cloud(seed, 30, 3, each(one / 2, one))
  expect outcome(particles, threads, 6) == outcome(particles, 1, 6)
}

test "the vector code stops for the fault that taking the particles in order does" (
  seed: u64,
  threads: ThreadCount,
) {
  particles = plain.cloud(seed, 30, 3, each(one / 6, one / 2, one))
  var in_lockstep = started(particles, physics, threads), in_order = started(particles, physics, 1)
  for _ in 0..6 {
    found = next_fault(edit in_lockstep)
    in_order.merge()
    in_order.foresee(_ => {}) catch fault {
      expect found == fault
      return
    }

    expect found is none
    in_order.move_particles()
  }
}

test "jelly in the air falls as one, and isn't strained" {
  cloud = plain.cloud(1, 30, 2, 0).map(particle => {
    [x, y, z] = particle.position
    Particle { position: [x, y + 10 * one, z], velocity: [one / 4, 0, 0] }
  })

  for particle in outcome(cloud, 2, 10).0 {
    expect particle.velocity == [one / 4, -10 * physics.gravity, 0]
    expect particle.affine == [[0; 3]; 3] and particle.strain == cloud[0].strain
  }
}

test "jelly lands on the plate, and doesn't fall through" {
  dropped = Particle { position: [0, 5 * one, 0], velocity: [0, -one / 8, 0] }
  var simulation = started([dropped], physics, 1), lowest = 5 * one
  for _ in 0..300 {
    simulation.step()
    lowest = min(lowest, simulation.positions()[0][1])
  }

  expect (lowest - plate.top).abs() < one / 2
}

test "a number that doesn't fit stops the run at that step" {
  falling = Particle { position: [0, 100 * one, 0], velocity: [0, 5 * physics.gravity - one, 0] }
  expect outcome([falling], 1, 10).1 == (5, :too_fast)

  leaving = Particle { position: [(grid_reach - 3) * one, 9 * one, 0], velocity: [one, 0, 0] }
  expect outcome([leaving], 1, 10).1 == (2, :off_the_grid)

  // The plate stops the nodes beneath this one, while those above it rush down.
  slamming = Particle {
    position: [0, one, 0],
    velocity: [0, -one, 0],
    affine: [[0; 3], [0, -one, 0], [0; 3]],
  }

  expect outcome([slamming], 1, 10).1 == (0, :too_sudden)

  squeezed = Particle { position: [0, 9 * one, 0], affine: [[-one / 5, 0, 0], [0; 3], [0; 3]] }
  stiff = Physics {
    materials: [Material { ..physics.materials[0], bulk: 8 * one }; most_layers],
    gravity: 0,
  }

  expect started([squeezed], stiff, 1).step() fails Fault.overstressed
}

test "of two faults in one step, the lower particle's is reported" {
  (falling_at, leaving_at) = each((50, 100), (100, 50))
  falling = Particle { position: [0, falling_at * one, 0], velocity: [0, -one, 0] }
  leaving = Particle {
    position: [(grid_reach - 1) * one, leaving_at * one, 0],
    velocity: [one, 0, 0],
  }

  first: Fault = if falling_at < leaving_at { :too_fast } else { :off_the_grid }
  expect started([falling, leaving], physics, each(1, 2)).step() fails first
}

test "each particle keeps its layer as it changes cells and threads" (
  seed: u64,
  threads: ThreadCount,
) {
  particles = plain.cloud(seed, 30, 2, one / 8).sorted_by(particle => particle.block())
  var simulation = started(particles, physics, threads)
  for _ in 0..4 {
    simulation.step()
    simulation.redraw_from_scratch()
  }

  layers = shown_step(edit simulation).map(particle => particle.layer)
  expect layers == particles.map(particle => particle.layer)
}

// Pulls the halves of a weightless bar apart, and returns the widest gap along it after a while.
fn gap_after_pull(speed: Fraction) -> Int {
  bar = List.filled_by(16 * 9, n => {
    (x, y, z) = (n / 9 - 8, n / 3 % 3, n % 3)
    position: [Coordinate; 3] = [x * one / 2 + one / 4, 9 * one + y * one / 2, z * one / 2]
    Particle { position, velocity: [if x < 0 { -speed } else { speed }, 0, 0] }
  })

  var simulation = started(bar, Physics { ..physics, gravity: 0 }, 2)
  for _ in 0..200 { simulation.step() }
  xs = simulation.positions().map(position => position[0]).sorted()
  List.filled_by(xs.size - 1, i => xs[i + 1] - xs[i]).max() else panic("the bar has particles")
}

test "a bar holds together under a gentle pull, and parts under a hard one" {
  expect gap_after_pull(one / 100) < 6 * one / 10
  expect gap_after_pull(one / 8) > 10 * one
}

// Takes the plain version's steps too, and looks at every one of its particles after each.
fn expect_plain_first_tear(particles: [Particle], threads: Int, steps: Int) -> Tear? {
  var expected = particles.sorted_by(particle => particle.block()), first: Tear? = none
  var simulation = started(expected, physics, threads)
  for step in 1..=steps {
    expected = plain.step(expected, physics.materials, physics.gravity) catch _ { break }
    if first is none and expected.find_where(particle => particle.strain.is_torn) is some(rank) {
      first = Tear { step, rank: Rank(rank) }
    }

    simulation.step()
    expect simulation.first_tear == first
    simulation.redraw_from_scratch()
  }

  first
}

// A cloud in the air that flies apart, and grows by about `rate` along each axis in a step.
fn bursting(seed: u64, count: Int, rate: Int) -> List<Particle> {
  plain.cloud(seed, count, 1, 0).map(particle => {
    [x, y, z] = particle.position
    Particle {
      position: [x, y + 9 * one, z],
      velocity: [x * rate / one, y * rate / one, z * rate / one],
      affine: [[rate, 0, 0], [0, rate, 0], [0, 0, rate]],
      layer: particle.layer,
    }
  })
}

test "the first tear is the plain version's, as particles change cells and threads" (
  seed: u64,
  threads: ThreadCount,
) {
  expect expect_plain_first_tear(bursting(seed, 16, one / 16), threads, 5) is not none
}

test "a lone tear is found wherever it comes in a crowded cell" {
  // Twenty rounds make two batches. Only a particle that's already swollen is pulled far enough.
  swollen = each(0..20)
  heap = List.filled_by(20, n => Particle {
    position: [one / 2, 9 * one + one / 2, one / 2],
    affine: [[one / 64, 0, 0], [0; 3], [0; 3]],
    strain: strain_with(swelling: if n == swollen { one / 4 } else { 0 }),
  })

  expect expect_plain_first_tear(heap, 1, 2) == Tear { step: 1, rank: Rank(swollen) }
}

test "jelly that springs back has no first tear" {
  expect expect_plain_first_tear(bursting(1, 16, one / 200), each(1, 3), 5) is none
}
