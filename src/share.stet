// One thread's share of the particles, and its work in a step.
import masks
import ./batch { Batch }
import ./fault { Fault }
import ./fixed { one }
import ./gather
import ./lockstep { Round }
import ./material { Material }
import ./particle { Coordinate, Particle }
import ./patch { Address, Patch, Velocity }
import ./roster { Number, Roster, nobody }
import ./rows { lanes }
import ./scatter
import ./speck { Speck }
import ./teams { Team }

// Between steps, the patch holds what the particles scatter.
pub type Share {
  pub readonly patch: Patch,
  roster: Roster,
  specks: List<Speck>,
  teams: List<Team> = [],
  first_fault: (Number, Fault)? = none,
}

pub fn Share.of(particles: [Particle]) -> Share {
  var share = Share { patch: Patch.new(), roster: Roster.new(particles.size), specks: [[0; 4]] }
  share.specks.reserve(particles.size)
  for particle in particles { share.add(particle) }
  share
}

pub fn Share.size(self) -> Size { @specks.size - 1 }

fn Share.add(edit self, particle: Particle) {
  @specks.push(packed(particle))
  @enter(Number(@size()), particle)
}

fn packed(particle: Particle) -> Speck {
  if not speck.has_room_for(particle.strain) { panic("a strain is past its largest") }
  speck.pack([particle.position[0], particle.position[1], particle.position[2]], particle.strain)
}

// Lists a particle in its cell, and scatters it.
simd fn Share.enter(edit self, number: Number, particle: Particle) {
  cell = @patch.locate(particle.cell())
  @roster.add(number, cell)
  if @roster.counts[Int(cell)] == 1 { @patch.occupy(cell) }
  scatter.add_particle(edit @patch.sums, @patch.stencil(cell), particle)
}

fn Share.leave(edit self, number: Number, cell: Address) {
  @roster.remove(number, cell)
  if @roster.counts[Int(cell)] == 0 { @patch.vacate(cell) }
}

// Visits each particle in no set order, with its index, its position and whether it's torn.
pub inline fn Share.each_particle(self, visit: fn(Int, [Int; 3], Bool)) {
  for cell, count in @roster.counts {
    if count == 0 { continue }
    start = @patch.coordinates(Address(cell))
    @roster.each_in(Address(cell), number => {
      kept = @specks[Int(number)]
      visit(Int(number) - 1, position_of(kept, start), speck.is_torn(kept))
    })
  }
}

inline fn position_of(kept: Speck, cell: [Int; 3]) -> [Int; 3] {
  [
    cell[0] * one + speck.inside(kept, 0),
    cell[1] * one + speck.inside(kept, 1),
    cell[2] * one + speck.inside(kept, 2),
  ]
}

// Visits the particles in order, as they'll be after the step. It fails as the step will.
pub fn Share.foresee(self, velocities: [Velocity], material: Material, visit: fn(Particle)) {
  for at, cell in @homes() { visit(@advanced(Number(at + 1), cell, velocities, material)) }
}

// Returns each particle's cell.
fn Share.homes(self) -> List<Address> {
  var homes = List.filled(@size(), Address(0))
  for cell in 0..@roster.firsts.size {
    @roster.each_in(Address(cell), number => { homes[Int(number) - 1] = Address(cell) })
  }

  homes
}

simd fn Share.advanced(
  self,
  number: Number,
  cell: Address,
  velocities: [Velocity],
  material: Material,
) -> Particle {
  kept = @specks[Int(number)]
  [x, y, z] = position_of(kept, @patch.coordinates(cell))
  var particle = Particle { position: [x, y, z], strain: speck.strain_of(kept) }
  gather.advance(edit particle, @patch.stencil(cell), velocities, material)
  particle
}

// Takes the particles through a step, and replaces the patch's sums with what they then scatter.
// It fails for the first particle with a number that doesn't fit.
pub fn Share.step(edit self, velocities: [Velocity], material: Material) {
  @patch.clear_sums()
  teams.pick(@roster, edit @teams)

  var batch = Batch.new()
  for at in 0..@teams.size {
    cells = copy @teams[at].cells
    var fronts = copy @teams[at].firsts
    batch.locate(cells, @patch)
    batch.fetch(velocities)
    loop {
      has_more = batch.call_up(edit fronts, @roster.next)
      batch.load(@specks)
      if batch.advance(material) {
        batch.store(edit @specks)
        batch.scatter(edit @patch.sums)
        batch.each_round(round => @move_leavers(round, cells))
      } else {
        batch.each_round(round => @find_faults(round.numbers, cells, velocities, material))
        if @first_fault is none { panic("the vector code found a fault that isn't there") }
      }

      if not has_more { break }
    }
  }

  if @first_fault.take() is some((_, fault)) { fail fault }
}

inline fn Share.move_leavers(edit self, round: Round, cells: [Address; lanes]) {
  var leaving = u64(round.leaving)
  while leaving != 0 {
    lane = masks.first_set_bit(leaving)
    leaving = masks.clear_first_set_bit(leaving)
    @move_house(round.numbers[lane], cells[lane], round, lane)
  }
}

fn Share.move_house(edit self, number: Number, cell: Address, round: Round, lane: Int) {
  start = @patch.coordinates(cell)
  var particle = Particle { position: [0; 3] }
  for c in 0..3 {
    particle.position[c] = Coordinate.of(start[c] * one + round.positions[c][lane])
      else return @note(number, :off_the_grid)
    particle.velocity[c] = round.velocity[c][lane]
    for axis in 0..3 { particle.affine[axis][c] = round.slopes[c][axis][lane] }
  }

  @leave(number, cell)
  @enter(number, particle)
}

fn Share.find_faults(
  edit self,
  numbers: [Number; lanes],
  cells: [Address; lanes],
  velocities: [Velocity],
  material: Material,
) {
  for lane, number in numbers {
    if number == nobody { continue }
    _ = @advanced(number, cells[lane], velocities, material) catch fault { @note(number, fault) }
  }
}

fn Share.note(edit self, number: Number, fault: Fault) {
  if @first_fault is some((earlier, _)) and earlier < number { return }
  @first_fault = (number, fault)
}
