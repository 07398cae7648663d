// The material point method's loop, and how its work is shared among threads.
import ./fixed { Fraction }
import ./grid { Grid }
import ./material { Material }
import ./particle { Particle }
import ./share { Home, Rank, Share }
import ./spline { particle_mass }
import ./territories { Tally, Territories }

pub data Physics { material: Material, gravity: Fraction }

// A thread gathers and scatters again in one go, so a particle's velocity is never stored.
pub type Simulation {
  pub readonly shares: List<Share>,
  pub readonly particle_count: Size,
  pub readonly most_blocks: Size = 0,  // the largest that the grid has been
  physics: Physics,
  grid: Grid,
}

pub fn Simulation.new(
  take particles: List<Particle>,
  physics: Physics,
  threads: Int,
) -> Simulation {
  require threads >= 1

  particles.sort_by_int(particle => particle.block())

  var territories = Territories.new(threads)
  territories.draw(particles.map(particle => Tally.of(particle.cell(), 1)))

  var shares = List.filled_by(threads, _ => Share.new(particles.size / threads))
  for rank, particle in particles {
    shares[territories.owner(particle.cell())].add(Rank(rank), particle)
  }

  Simulation { shares, particle_count: particles.size, physics, grid: Grid.new() }
}

// A failure is the same on any number of threads, since it's that of the particle that ranks first.
// It leaves the step only partly done.
pub fn Simulation.step(edit self) {
  @merge()
  @move_particles()
}

// Takes a step, and shows the whole of each particle after it, in order. That's far slower.
pub fn Simulation.step_showing(edit self, visit: fn(Particle)) {
  @merge()
  var homes = List.filled(@particle_count, (0, Home {}))
  for thread, share in @shares {
    share.each_home((rank, home) => { homes[Int(rank)] = (thread, home) })
  }

  for (thread, home) in homes {
    visit(@shares[thread].foresee(home, @grid.velocities(thread), @physics.material))
  }

  @move_particles()
}

fn Simulation.merge(edit self) {
  @grid.merge(@shares, @physics.gravity)
  @most_blocks = max(@most_blocks, @grid.block_count())
  if @grid.mass() != @particle_count * particle_mass {
    panic("the grid's mass isn't that of the particles")
  }
}

fn Simulation.move_particles(edit self) {
  @shares.parallel_each((thread, edit share) => {
    share.step(@grid.velocities(thread), @physics.material)
  })

  faults = @shares.filter_map(share => share.first_fault)
  if faults.min_by(((rank, _)) => rank) is some((_, fault)) { fail fault }
}
