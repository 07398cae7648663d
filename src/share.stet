// One thread's share of the particles, and its work in a step.
import ./fixed { one }
import ./gather
import ./material { Material }
import ./particle { Particle }
import ./patch { Address, Patch, Velocity }
import ./roster { Number, Roster }
import ./scatter
import ./speck { Speck }

// Between steps, the patch holds what the particles scatter.
pub type Share { pub readonly patch: Patch, roster: Roster, specks: List<Speck> }

pub fn Share.of(particles: [Particle]) -> Share {
  var share = Share { patch: Patch.new(), roster: Roster.new(particles.size), specks: [[0; 4]] }
  share.specks.reserve(particles.size)
  for particle in particles { share.add(particle) }
  share
}

pub fn Share.size(self) -> Size { @specks.size - 1 }

fn Share.add(edit self, particle: Particle) {
  @specks.push(packed(particle))
  @enter(Number(@size()), particle)
}

fn packed(particle: Particle) -> Speck {
  if not speck.has_room_for(particle.strain.shear) { panic("a shear is past its largest") }
  speck.pack([particle.position[0], particle.position[1], particle.position[2]], particle.strain)
}

// Lists a particle in its cell, and scatters it.
simd fn Share.enter(edit self, number: Number, particle: Particle) {
  cell = @patch.locate(particle.cell())
  @roster.add(number, cell)
  if @roster.counts[Int(cell)] == 1 { @patch.occupy(cell) }
  scatter.add_particle(edit @patch.sums, @patch.stencil(cell), particle)
}

fn Share.leave(edit self, number: Number, cell: Address) {
  @roster.remove(number, cell)
  if @roster.counts[Int(cell)] == 0 { @patch.vacate(cell) }
}

// Visits each particle in no set order, with its index, its position and whether it's torn.
pub inline fn Share.each_particle(self, visit: fn(Int, [Int; 3], Bool)) {
  for cell, count in @roster.counts {
    if count == 0 { continue }
    start = @patch.coordinates(Address(cell))
    @roster.each_in(Address(cell), number => {
      kept = @specks[Int(number)]
      visit(Int(number) - 1, position_of(kept, start), speck.is_torn(kept))
    })
  }
}

inline fn position_of(kept: Speck, cell: [Int; 3]) -> [Int; 3] {
  [
    cell[0] * one + speck.inside(kept, 0),
    cell[1] * one + speck.inside(kept, 1),
    cell[2] * one + speck.inside(kept, 2),
  ]
}

// Visits the particles in order, as they'll be after the step. It fails as the step will.
pub fn Share.foresee(self, velocities: [Velocity], material: Material, visit: fn(Particle)) {
  for at, cell in @homes() { visit(@advanced(Number(at + 1), cell, velocities, material)) }
}

// Returns each particle's cell.
fn Share.homes(self) -> List<Address> {
  var homes = List.filled(@size(), Address(0))
  for cell in 0..@roster.firsts.size {
    @roster.each_in(Address(cell), number => { homes[Int(number) - 1] = Address(cell) })
  }

  homes
}

simd fn Share.advanced(
  self,
  number: Number,
  cell: Address,
  velocities: [Velocity],
  material: Material,
) -> Particle {
  kept = @specks[Int(number)]
  [x, y, z] = position_of(kept, @patch.coordinates(cell))
  var particle = Particle { position: [x, y, z], strain: speck.strain_of(kept) }
  gather.advance(edit particle, @patch.stencil(cell), velocities, material)
  particle
}

// Takes the particles through a step, and replaces the patch's sums with what they then scatter.
pub simd fn Share.step(edit self, velocities: [Velocity], material: Material) {
  @patch.sums.fill([0; 4])
  for at, cell in @homes() {
    number = Number(at + 1)
    particle = @advanced(number, cell, velocities, material)
    @specks[Int(number)] = packed(particle)
    if particle.cell() == @patch.coordinates(cell) {
      scatter.add_particle(edit @patch.sums, @patch.stencil(cell), particle)
    } else {
      @leave(number, cell)
      @enter(number, particle)
    }
  }
}
