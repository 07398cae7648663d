// The material point method's loop, and how its work is shared among threads.
import fnv
import parallel
import ./fixed { Fraction }
import ./gather
import ./grid { Grid, TileVelocities }
import ./material { Material }
import ./particle { Particle }
import ./spline { particle_mass }
import ./tiles { Tiles, tile_size }

pub data Physics { material: Material, gravity: Fraction }

// Between steps, each thread's tiles hold what its particles scatter. So a thread gathers and
// scatters again in one go, while its particles are still in its cache.
pub type Simulation {
  pub readonly particles: List<Particle>,
  pub readonly most_blocks: Size = 0,  // the largest that the grid has been
  physics: Physics,
  run_length: Size,  // each thread has this many particles in a row, or the last one fewer
  tiles: List<Tiles>,
  velocities: List<List<TileVelocities>>,  // for each thread and each of its tiles
  grid: Grid,
}

pub fn Simulation.new(
  take particles: List<Particle>,
  physics: Physics,
  threads: Int,
) -> Simulation {
  require threads >= 1

  // Neighbors in a solid stay neighbors, so one sort keeps each thread to a few tiles of its own.
  particles.sort_by_int(particle => particle.block())

  run_length = max(particles.size.ceil_div(threads), 1)
  tiles = parallel.map(particles.chunks(run_length).list(), run => {
    var own = Tiles.new()
    own.scatter(run)
    own
  })

  velocities = List.filled(tiles.size, List<TileVelocities>())
  Simulation { particles, physics, run_length, tiles, velocities, grid: Grid.new() }
}

// A failure is the same on any number of threads, since they have the particles in order and the
// earliest failure is the one that's reported. It leaves the step only partly done.
pub fn Simulation.step(edit self) {
  @grid.merge(@tiles, @physics.gravity)
  @most_blocks = max(@most_blocks, @grid.block_count())
  if @grid.mass() != @particles.size * particle_mass {
    panic("the grid's mass isn't that of the particles")
  }

  edit particles = @particles[..]
  edit tiles = @tiles[..]
  edit velocities = @velocities[..]
  parallel.each_index(tiles.size, thread => {
    edit run = particles.chunk_up_to(thread, @run_length)
    move_run(edit run, edit tiles[thread], edit velocities[thread], @grid, @physics.material)
  })
}

// One thread's work in a step.
fn move_run(
  edit run: [Particle],
  edit own: Tiles,
  edit velocities: List<TileVelocities>,
  grid: Grid,
  material: Material,
) {
  velocities.grow_to(own.tiles.size, [0; tile_size])
  for number, tile in own.tiles { grid.read_velocities(tile, edit velocities[number]) }
  gather.advance(edit run, own.tile_of, velocities, material)
  own.scatter(run)
}

// A hash of every bit of every particle, for comparing two runs.
pub fn Simulation.fingerprint(self) -> u64 {
  var hash = fnv.hash_64(""), bytes = List<u8>()
  for particle in @particles {
    bytes.clear()
    for coordinate in particle.position { bytes.put_le_i64(coordinate) }
    for speed in particle.velocity { bytes.put_le_i64(speed) }
    for row in particle.affine {
      for slope in row { bytes.put_le_i64(slope) }
    }

    for number in particle.strain.numbers() { bytes.put_le_i64(number) }
    hash = fnv.hash_64(bytes, earlier: hash)
  }

  hash
}
