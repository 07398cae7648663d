// A share of the particles, and its work in a step. A thread works on one share at a time, and
// often has two.
import masks
import ./batch { Batch }
import ./fault { Fault }
import ./fixed { one }
import ./gather { speeds_at }
import ./lockstep { Round }
import ./material { LayerIndex, Materials, Strain }
import ./particle { Coordinate, Particle }
import ./patch { Address, Patch, Velocity }
import ./roster { Number, Roster, nobody }
import ./scatter
import ./speck { Speck }
import ./teams { Team }
import ./vectors { lanes }

// Where a particle comes among all of the jelly's, whichever share holds it.
pub type Rank = u32

// Between steps, the patch holds what the particles scatter.
pub type Share {
  pub readonly patch: Patch,
  // Of the particles with a number that didn't fit, this is the one that ranks first.
  pub readonly first_fault: (Rank, Fault)? = none,
  pub readonly has_newcomers: Bool = false,  // handed to it since its last step
  pub readonly has_torn: Bool = false,       // whether any of its steps has left a particle torn
  roster: Roster,
  specks: List<Speck> = [[0; 4]],  // these two are by number
  ranks: List<Rank> = [0],
  spare: List<Number> = [],  // of particles that it has handed over
  // The cells that they left, whose blocks are kept until their sums are merged.
  emptied: List<Address> = [],
  teams: List<Team> = [],
}
  // The merge may only skip nodes if every particle has scattered into this patch. So a share that
  // lists a particle in a cell has newcomers, unless that was by `enter`, which scatters it.
  claim every method except [enter, add, step, move_leavers, move_house] {
    @has_newcomers or has_no_arrivals(old @roster.counts, @roster.counts)
  }

  // And only a step, which scatters them all again, ends that.
  claim every method except [step] {
    if old @has_newcomers { @has_newcomers }
  }

spec fn has_no_arrivals(before: [u32], after: [u32]) -> Bool {
  after.size == before.size and every cell in 0..after.size { after[cell] <= before[cell] }
}

// It has room for about that many particles.
pub fn Share.new(expected: Size) -> Share {
  room = expected + expected / 2
  var share = Share { patch: Patch.new(), roster: Roster.new(room) }
  share.specks.reserve(room)
  share.ranks.reserve(room)
  share
}

pub fn Share.size(self) -> Size { @specks.size - 1 - @spare.size }

pub fn Share.add(edit self, rank: Rank, particle: Particle) {
  claim never uses Roster.add except [Share.enter]

  @enter(@store(rank, packed(particle)), particle)
}

fn Share.store(edit self, rank: Rank, kept: Speck) -> Number {
  if @spare.pop() is some(number) {
    (@specks[Int(number)], @ranks[Int(number)]) = (kept, rank)
    return number
  }

  @specks.push(kept)
  @ranks.push(rank)
  Number(@specks.size - 1)
}

fn packed(particle: Particle) -> Speck {
  speck.pack(
    [particle.position[0], particle.position[1], particle.position[2]],
    particle.strain,
    particle.layer,
  )
}

// Lists a particle in its cell, and scatters it. Its mass is then in this patch, so it's no
// newcomer.
simd fn Share.enter(edit self, number: Number, particle: Particle) {
  claim scatter.add_particle called

  cell = @patch.locate(particle.cell())
  enroll(edit @roster, edit @patch, number, cell)
  scatter.add_particle(edit @patch.sums, @patch.stencil(cell), scatter.Source.of(particle))
}

// Lists a particle whose mass is still in another share's patch.
fn Share.welcome(edit self, number: Number, cell: Address) {
  @has_newcomers = true
  enroll(edit @roster, edit @patch, number, cell)
}

// This isn't a method, since by itself it would break the share's claim on newcomers.
fn enroll(edit roster: Roster, edit patch: Patch, number: Number, cell: Address) {
  roster.add(number, cell)
  if roster.counts[Int(cell)] == 1 { patch.occupy(cell) }
}

fn Share.leave(edit self, number: Number, cell: Address) {
  @roster.remove(number, cell)
  if @roster.counts[Int(cell)] == 0 { @patch.vacate(cell) }
}

// Gives an occupied cell's particles to another share. What they've scattered stays in this patch,
// since the grid is the same whichever patch it comes from.
pub fn Share.hand_over(edit self, cell: Address, edit other: Share) {
  claim other.has_newcomers or has_no_arrivals(old other.roster.counts, other.roster.counts)

  new_cell = other.patch.locate(@patch.coordinates(cell))
  while @roster.firsts[Int(cell)] != nobody {
    number = @roster.firsts[Int(cell)]
    other.welcome(other.store(@ranks[Int(number)], @specks[Int(number)]), new_cell)
    @roster.remove(number, cell)
    @spare.push(number)
  }

  @emptied.push(cell)
}

// Visits each occupied cell, with where it is and how many particles it has.
pub inline fn Share.each_cell(self, visit: fn(Address, [Int; 3], Int)) {
  for cell, count in @roster.counts {
    if count > 0 {
      visit(Address(cell), @patch.coordinates(Address(cell)), count)
    }
  }
}

// Visits each particle in no set order, with its rank, its position and whether it's torn.
pub inline fn Share.each_particle(self, visit: fn(Int, [Int; 3], Bool)) {
  @each_speck((rank, position, kept) => visit(rank, position, speck.is_torn(kept)))
}

// The same, with its whole strain and its layer.
pub inline fn Share.each_strain(self, visit: fn(Int, [Int; 3], Strain, LayerIndex)) {
  @each_speck((rank, position, kept) => {
    visit(rank, position, speck.strain_of(kept), speck.layer_of(kept))
  })
}

inline fn Share.each_speck(self, visit: fn(Int, [Int; 3], Speck)) {
  @each_cell((cell, start, _) => {
    @roster.each_in(cell, number => {
      kept = @specks[Int(number)]
      visit(@ranks[Int(number)], position_of(kept, start), kept)
    })
  })
}

inline fn position_of(kept: Speck, cell: [Int; 3]) -> [Int; 3] {
  [
    cell[0] * one + speck.inside(kept, 0),
    cell[1] * one + speck.inside(kept, 1),
    cell[2] * one + speck.inside(kept, 2),
  ]
}

// Where a share keeps a particle.
pub data Home { number: Number = nobody, cell: Address = 0 }

pub inline fn Share.each_home(self, visit: fn(Rank, Home)) {
  for cell in 0..@roster.firsts.size {
    @roster.each_in(Address(cell), number => {
      visit(@ranks[Int(number)], Home { number, cell: Address(cell) })
    })
  }
}

// Returns a particle as it'll be after the step, or fails with its fault.
pub simd fn Share.foresee(
  self,
  home: Home,
  velocities: [Velocity],
  materials: Materials,
) -> Particle {
  Home { number, cell } = home
  kept = @specks[Int(number)]
  [x, y, z] = position_of(kept, @patch.coordinates(cell))
  particle = Particle {
    position: [x, y, z],
    strain: speck.strain_of(kept),
    layer: speck.layer_of(kept),
  }

  stencil = @patch.stencil(cell)
  nearby = [
    speeds_at(stencil, velocities, 0),
    speeds_at(stencil, velocities, 1),
    speeds_at(stencil, velocities, 2),
  ]
  gather.advanced(particle, nearby, materials)
}

// Takes the particles through a step, and replaces the patch's sums with what they then scatter.
// If there's a `first_fault` afterward, the step is only partly done.
pub fn Share.step(edit self, velocities: [Velocity], materials: Materials) {
  claim never uses Roster.add except [Share.enter]

  @patch.clear_sums()
  while @emptied.pop() is some(cell) { @patch.vacate(cell) }
  @has_newcomers = false
  teams.pick(@roster, edit @teams)

  var batch = Batch.new()
  for at in 0..@teams.size {
    cells = copy @teams[at].cells
    var fronts = copy @teams[at].firsts
    batch.locate(cells, @patch)
    loop {
      rest = batch.call_up(fronts, @roster.next, @specks)
      batch.fetch(velocities)
      batch.load(@specks)
      if batch.advance(materials) {
        batch.store(edit @specks)
        @has_torn = @has_torn or batch.has_tear()
        batch.scatter(edit @patch.sums)
        batch.each_round(round => @move_leavers(round, cells))
      } else {
        batch.each_round(round => @find_faults(round.numbers, cells, velocities, materials))
        if @first_fault is none { panic("the vector code found a fault that isn't there") }
      }

      fronts = rest else break
    }
  }
}

inline fn Share.move_leavers(edit self, round: Round, cells: [Address; lanes]) {
  var leaving = u64(round.leaving)
  while leaving != 0 {
    lane = masks.first_set_bit(leaving)
    leaving = masks.clear_first_set_bit(leaving)
    @move_house(round.numbers[lane], cells[lane], round, lane)
  }
}

fn Share.move_house(edit self, number: Number, cell: Address, round: Round, lane: Int) {
  start = @patch.coordinates(cell)
  var particle = Particle { position: [0; 3] }
  for c in 0..3 {
    particle.position[c] = Coordinate.of(start[c] * one + round.positions[c][lane])
      else return @note(number, :off_the_grid)
    particle.velocity[c] = round.velocity[c][lane]
    for axis in 0..3 { particle.affine[axis][c] = round.slopes[c][axis][lane] }
  }

  @leave(number, cell)
  @enter(number, particle)
}

fn Share.find_faults(
  edit self,
  numbers: [Number; lanes],
  cells: [Address; lanes],
  velocities: [Velocity],
  materials: Materials,
) {
  for lane, number in numbers {
    if number == nobody { continue }
    _ = @foresee(Home { number, cell: cells[lane] }, velocities, materials) catch fault {
      @note(number, fault)
    }
  }
}

fn Share.note(edit self, number: Number, fault: Fault) {
  rank = @ranks[Int(number)]
  if @first_fault is some((earlier, _)) and earlier < rank { return }
  @first_fault = (rank, fault)
}
