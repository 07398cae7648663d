// One thread's share of the particles, and its work in a step.
import ./gather
import ./grid { Velocity }
import ./material { Material }
import ./particle { Particle }
import ./patch { Address, Patch }
import ./scatter

pub type Share {
  cells: List<Address> = [],  // for each particle
  counts: List<u32> = [],     // how many particles each cell has
}

// Scatters the particles into an empty patch.
pub simd fn Share.new(particles: [Particle], edit patch: Patch) -> Share {
  var share = Share {}
  for particle in particles {
    cell = share.enter(particle.cell(), edit patch)
    share.cells.push(cell)
    scatter.add_particle(edit patch.sums, patch.stencil(cell), particle)
  }

  share
}

// Takes the particles through a step, and replaces the patch's sums with what they then scatter.
pub simd fn Share.step(
  edit self,
  edit particles: [Particle],
  edit patch: Patch,
  velocities: [Velocity],
  material: Material,
) {
  patch.sums.fill([0; 4])
  for at, edit particle in particles {
    (was_in, left) = (particle.cell(), @cells[at])
    gather.advance(edit particle, patch.stencil(left), velocities, material)
    if particle.cell() != was_in {
      @cells[at] = @enter(particle.cell(), edit patch)
      @counts[Int(left)] -= 1
      if @counts[Int(left)] == 0 { patch.vacate(left) }
    }

    scatter.add_particle(edit patch.sums, patch.stencil(@cells[at]), particle)
  }
}

fn Share.enter(edit self, coordinates: [Int; 3], edit patch: Patch) -> Address {
  cell = patch.locate(coordinates)
  @counts.grow_to(patch.sums.size, 0)
  if @counts[Int(cell)] == 0 { patch.occupy(cell) }
  @counts[Int(cell)] += 1
  cell
}
