// The material point method's loop, and how its work is shared among threads.
import fnv
import parallel
import ./fixed { Fraction }
import ./grid { Grid }
import ./material { Material }
import ./particle { Particle }
import ./patch { Patch }
import ./share { Share }
import ./spline { particle_mass }

pub data Physics { material: Material, gravity: Fraction }

// Between steps, each thread's patch holds what its particles scatter. So a thread gathers and
// scatters again in one go, while its particles are still in its cache.
pub type Simulation {
  pub readonly particles: List<Particle>,
  pub readonly most_blocks: Size = 0,  // the largest that the grid has been
  physics: Physics,
  run_length: Size,  // each thread has this many particles in a row, or the last one fewer
  shares: List<Share>,
  patches: List<Patch>,
  grid: Grid,
}

pub fn Simulation.new(
  take particles: List<Particle>,
  physics: Physics,
  threads: Int,
) -> Simulation {
  require threads >= 1

  // Neighbors in a solid stay neighbors, so one sort keeps each thread to a few blocks of its own.
  particles.sort_by_int(particle => particle.block())

  run_length = max(particles.size.ceil_div(threads), 1)
  runs = particles.chunks(run_length).list()
  var patches = List.filled(runs.size, Patch.new())
  shares = List.filled_by(runs.size, thread => Share.new(runs[thread], edit patches[thread]))
  Simulation { particles, physics, run_length, shares, patches, grid: Grid.new() }
}

// A failure is the same on any number of threads, since they have the particles in order and the
// earliest failure is the one that's reported. It leaves the step only partly done.
pub fn Simulation.step(edit self) {
  @grid.merge(@patches, @physics.gravity)
  @most_blocks = max(@most_blocks, @grid.block_count())
  if @grid.mass() != @particles.size * particle_mass {
    panic("the grid's mass isn't that of the particles")
  }

  edit particles = @particles[..]
  edit shares = @shares[..]
  edit patches = @patches[..]
  parallel.each_index(shares.size, thread => {
    edit run = particles.chunk_up_to(thread, @run_length)
    shares[thread].step(edit run, edit patches[thread], @grid.velocities(thread), @physics.material)
  })
}

// A hash of every bit of every particle, for comparing two runs.
pub fn Simulation.fingerprint(self) -> u64 {
  var hash = fnv.hash_64(""), bytes = List<u8>()
  for particle in @particles {
    bytes.clear()
    for coordinate in particle.position { bytes.put_le_i64(coordinate) }
    for speed in particle.velocity { bytes.put_le_i64(speed) }
    for row in particle.affine {
      for slope in row { bytes.put_le_i64(slope) }
    }

    for number in particle.strain.numbers() { bytes.put_le_i64(number) }
    hash = fnv.hash_64(bytes, earlier: hash)
  }

  hash
}
