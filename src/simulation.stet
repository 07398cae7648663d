// The material point method's loop, and how its work is shared among threads.
import ./fingerprint { Checksum }
import ./fixed { Fraction }
import ./grid { Grid }
import ./material { Materials }
import ./particle { Particle }
import ./patch { Address }
import ./share { Home, Rank, Share }
import ./spline { particle_mass }
import ./territories { Census, Tally, Territories }

pub data Physics { materials: Materials, gravity: Fraction }

// A particle, and the step in which it tore, counted from 1.
pub data Tear { step: Size, rank: Rank }

// A thread gathers and scatters again in one go, so a particle's velocity is never stored.
pub type Simulation {
  pub readonly shares: List<Share>,
  pub readonly particle_count: Size,
  pub readonly most_blocks: Size = 0,  // the largest that the grid has been
  pub readonly first_tear: Tear? = none,
  physics: Physics,
  grid: Grid,
  territories: Territories,
  steps: Size = 0,
}
  // A later tear never takes the place of the first, however long the run goes on.
  claim every method {
    if old @first_tear is some(first) { @first_tear == first }
  }

// `fill` is called twice, and has to visit the same particles each time, block by block.
pub fn Simulation.new(physics: Physics, threads: Int, fill: fn(fn(Particle))) -> Simulation {
  require threads >= 1

  var census = Census.new()
  fill(particle => census.add(particle.cell()))
  particle_count = census.particles
  count = share_count(threads, particle_count)
  var territories = Territories.new(count)
  territories.draw(census.into_tallies())

  var shares = List.filled_by(count, _ => Share.new(particle_count / count)), rank: Rank = 0
  fill(particle => {
    shares[territories.owner(particle.cell())].add(rank, particle)
    rank += 1
  })

  Simulation { shares, particle_count, physics, grid: Grid.new(), territories }
}

// With two shares each, a thread that's held up can leave its second to another. That isn't worth
// the extra borders if they'd be small.
fn share_count(threads: Int, particles: Int) -> Int {
  if threads > 1 and particles / threads >= 3000 { 2 * threads } else { threads }
}

test share_count {
  1, 20_000  => 1
  4, 20_000  => 8
  16, 20_000 => 16
}

// A failure is the same on any number of threads, since it's that of the particle that ranks first.
// It leaves the step only partly done.
pub fn Simulation.step(edit self) {
  claim if succeeds {
    Grid.merge returned _ and Simulation.move_particles returned _
  }

  @merge()
  @move_particles()
}

// Takes a step, and shows the whole of each particle after it, in order. That's far slower.
pub fn Simulation.step_showing(edit self, visit: fn(Particle)) {
  claim if succeeds {
    Grid.merge returned _ and Simulation.move_particles returned _
  }

  @merge()
  var shown = Checksum.new(), kept = Checksum.new()
  @foresee(particle => {
    [x, y, z] = particle.position
    shown.add(shown.particles, [x, y, z], particle.strain, particle.layer)
    visit(particle)
  })

  @move_particles()
  for share in @shares {
    share.each_strain((rank, position, strain, layer) => kept.add(rank, position, strain, layer))
  }

  // The two steps are proved to agree, but not the lists that say which cell each particle is in.
  if shown != kept {
    panic("the particles that were shown aren't those that the step left")
  }
}

fn Simulation.foresee(self, visit: fn(Particle)) {
  // Finding an eighth of them at a time keeps this from being the peak of the run's memory.
  var homes = List.filled(@particle_count / 8 + 1, (0, Home {}))
  for first in 0..@particle_count by homes.size {
    end = min(first + homes.size, @particle_count)
    for share_index, share in @shares {
      share.each_home((rank, home) => {
        if first <= Int(rank) < end { homes[Int(rank) - first] = (share_index, home) }
      })
    }

    for (share_index, home) in homes[..end - first] {
      visit(@shares[share_index].foresee(home, @grid.velocities(share_index), @physics.materials))
    }
  }
}

// Jelly that has moved for this long is worth sharing out again, which takes about one step.
const steps_between_redraws = 128

// Gives each cell to one share, and each share a compact and equal part of the jelly as it now is.
fn Simulation.redraw(edit self) {
  var tallies = List<Tally>()
  for share in @shares {
    share.each_cell((_, at, particles) => tallies.push(Tally.of(at, particles)))
  }

  @territories.draw(tallies)
  var strays = List.filled(@shares.size, List<(Address, Int)>())
  for share_index, share in @shares {
    share.each_cell((cell, at, _) => {
      owner = @territories.owner(at)
      if owner != share_index { strays[share_index].push((cell, owner)) }
    })
  }

  // They take turns, so that a share's newcomers can have the room that its own strays leave.
  while strays.any(own => not own.is_empty()) {
    for share_index in 0..strays.size {
      (cell, owner) = strays[share_index].pop() else continue
      @shares.edit_two(share_index, owner, (from, to) => from.hand_over(cell, edit to))
    }
  }
}

fn Simulation.merge(edit self) {
  @steps += 1
  if @steps % steps_between_redraws == 0 and @shares.size > 1 { @redraw() }
  @grid.merge(@shares, @physics.gravity)
  @most_blocks = max(@most_blocks, @grid.block_count())
  if @grid.mass() != @particle_count * particle_mass {
    panic("the grid's mass isn't that of the particles")
  }
}

fn Simulation.move_particles(edit self) {
  // It fails exactly if some share has found a fault.
  claim succeeds == every share in @shares { share.first_fault is none }

  // The first tear is put down to the very step in which a share reports one.
  claim if succeeds and old @first_tear is none {
    @first_tear?.step == if @shares.any(share => share.has_torn) { @steps } else { none }
  }

  @shares.parallel_each((share_index, edit share) => {
    share.step(@grid.velocities(share_index), @physics.materials)
  })

  faults = @shares.filter_map(share => share.first_fault)
  if faults.min_by(((rank, _)) => rank) is some((_, fault)) { fail fault }

  if @first_tear is none and @shares.any(share => share.has_torn) {
    @first_tear = Tear { step: @steps, rank: first_torn(@shares) }
  }
}

// Going by rank picks the same particle on any number of threads.
fn first_torn(shares: [Share]) -> Rank {
  var first: Int? = none
  for share in shares {
    share.each_particle((rank, _, is_torn) => {
      if is_torn { first = min(first else rank, rank) }
    })
  }

  Rank(first else panic("the vector code found a tear that isn't there"))
}
