// The material point method's loop, and how its work is shared among threads.
import parallel
import ./fixed { Fraction }
import ./grid { Grid }
import ./material { Material }
import ./particle { Particle }
import ./share { Share }
import ./spline { particle_mass }

pub data Physics { material: Material, gravity: Fraction }

// A thread gathers and scatters again in one go, so a particle's velocity is never stored.
pub type Simulation {
  pub readonly shares: List<Share>,  // each has some particles in a row
  pub readonly particle_count: Size,
  pub readonly most_blocks: Size = 0,  // the largest that the grid has been
  physics: Physics,
  grid: Grid,
}

pub fn Simulation.new(
  take particles: List<Particle>,
  physics: Physics,
  threads: Int,
) -> Simulation {
  require threads >= 1

  // Neighbors in a solid stay neighbors, so one sort keeps each thread to a few blocks of its own.
  particles.sort_by_int(particle => particle.block())

  run_length = max(particles.size.ceil_div(threads), 1)
  shares = parallel.map(particles.chunks(run_length).list(), run => Share.of(run))
  Simulation { shares, particle_count: particles.size, physics, grid: Grid.new() }
}

// A failure is the same on any number of threads, since they have the particles in order and the
// earliest failure is the one that's reported. It leaves the step only partly done.
pub fn Simulation.step(edit self) {
  @merge()
  @move_particles()
}

// Takes a step, and shows the whole of each particle after it, in order. That's far slower.
pub fn Simulation.step_showing(edit self, visit: fn(Particle)) {
  @merge()
  for thread, share in @shares {
    share.foresee(@grid.velocities(thread), @physics.material, visit)
  }

  @move_particles()
}

fn Simulation.merge(edit self) {
  @grid.merge(@shares, @physics.gravity)
  @most_blocks = max(@most_blocks, @grid.block_count())
  if @grid.mass() != @particle_count * particle_mass {
    panic("the grid's mass isn't that of the particles")
  }
}

fn Simulation.move_particles(edit self) {
  @shares.parallel_each((thread, edit share) => {
    share.step(@grid.velocities(thread), @physics.material)
  })
}
