// A team's rounds, which go through each stage of a step together.
//
// A particle's nodes are the same as those of the rest of its cell. So their velocities are fetched
// once for the team, and what the rounds scatter is added up in registers before it's delivered.
//
// The vector stages are called from ordinary functions, which can't inline them. Unrolled into one
// piece, they'd be short of registers and too long for the processor's cache of instructions.
import ./lockstep { Around, Round }
import ./material { Material }
import ./patch { Address, Patch, Stencil, Sums, Velocity, stencil_nodes }
import ./roster { Number, nobody }
import ./rows { Row, lanes, row }
import ./speck { Speck }

// A cell has eight particles at rest. A team with more than this goes in several batches.
const most_rounds = 16

// Each lane's stencil in turn. It's flat, so that vectors can check all of it at once.
type Nodes = [Address; 32 * lanes]

pub type Batch {
  nodes: Nodes = [0; 32 * lanes],
  around: Around = [[[0; lanes]; 3]; stencil_nodes],
  rounds: [Round; most_rounds + 1] = [Round {}; most_rounds + 1],  // the last only has numbers
  size: Int where 0 <= it <= most_rounds = 0,
}

pub fn Batch.new() -> Batch { Batch {} }

pub inline fn Batch.each_round(self, visit: fn(Round)) {
  for round in @rounds[..@size] { visit(round) }
}

// Finds the nodes of a team's cells.
pub simd fn Batch.locate(edit self, cells: [Address; lanes], patch: Patch) {
  for lane in 0..lanes {
    stencil = patch.stencil(cells[lane])
    for n in 0..32 { @nodes[32 * lane + n] = stencil[n] }
  }
}

// Takes particles from each lane's list, starting with `fronts`, and returns where the next batch
// starts if any are left. It asks the cache for their specks, which arrive while `fetch` runs.
pub fn Batch.call_up(
  edit self,
  fronts: [Number; lanes],
  next: [Number],
  specks: [Speck],
) -> [Number; lanes]? {
  @rounds[0].numbers = fronts
  @size = 0
  loop {
    var anybody = nobody
    for lane in 0..lanes {
      number = Int(@rounds[@size].numbers[lane])
      specks.prefetch(number)
      @rounds[@size + 1].numbers[lane] = next[number]
      anybody |= next[number]
    }

    @size += 1
    if anybody == nobody { return none }
    if @size == most_rounds { return @rounds[most_rounds].numbers }
  }
}

// One check of the highest node stands in for a check at each use, here and in `scatter`.
pub fn Batch.fetch(edit self, velocities: [Velocity]) {
  if Int(highest(@nodes)) >= velocities.size { panic("a node has no velocity") }
  fetch(edit @around, @nodes, velocities)
}

simd fn highest(nodes: Nodes) -> Address {
  claim nodes.all(node => node <= result)

  var top: Address = 0
  for n in 0..nodes.size { top = max(top, nodes[n]) }

  top
}

// It takes a slice, so that its loop stays a loop.
simd fn fetch(edit around: [[Row; 3]], nodes: Nodes, velocities: [Velocity]) {
  require around.size <= stencil_nodes, nodes.all(node => Int(node) < velocities.size)

  for node in 0..around.size {
    [xy, z] = rows.from_pairs(lane => velocities[Int(nodes[32 * lane + node])])
    around[node] = [xy, row(lane => xy[lane] >> 32), z]
  }
}

pub simd fn Batch.load(edit self, specks: [Speck]) {
  for edit round in @rounds[..@size] {
    round.specks = rows.from_records(lane => specks[Int(round.numbers[lane])])
  }
}

// It returns false if a particle has a fault. Each stage has its own loop, so that the processor
// can start on the next round while it waits for the last one's results.
pub fn Batch.advance(edit self, material: Material) -> Bool {
  // Unless it reports a fault, every particle has taken exactly the one-particle step.
  claim if result {
    every at in 0..@size {
      @rounds[at].has_stepped((old @rounds)[at].specks, @around, material)
    }
  }

  edit rounds = @rounds[..@size]
  if not (gather_all(edit rounds, @around) and stretch_all(edit rounds, @around)) { return false }
  relax_all(edit rounds, @around, material)
  advance_all(edit rounds, @around, material)
}

spec fn has_gathered(round: Round, start: Round, around: Around) -> Bool {
  round.numbers == start.numbers and round.specks == start.specks and round.has_gathered(around)
}

inline fn gather_all(edit rounds: [Round], around: Around) -> Bool {
  claim if result {
    every n in 0..rounds.size { has_gathered(rounds[n], (old rounds)[n], around) }
  }

  for at in 0..rounds.size {
    invariant every n in 0..at { has_gathered(rounds[n], (old rounds)[n], around) }

    if not rounds[at].gather(around) { return false }
  }

  true
}

inline fn stretch_all(edit rounds: [Round], _around: Around) -> Bool {
  proved require every round in rounds { round.has_gathered(_around) }
  claim if result {
    every n in 0..rounds.size {
      has_gathered(rounds[n], (old rounds)[n], _around) and rounds[n].has_stretched()
    }
  }

  for at in 0..rounds.size {
    invariant every n in 0..at {
      has_gathered(rounds[n], (old rounds)[n], _around) and rounds[n].has_stretched()
    }

    spec before = rounds[at]
    if not rounds[at].stretch() { return false }
    proof lockstep.stays_gathered(before, rounds[at], _around)
  }

  true
}

inline fn relax_all(edit rounds: [Round], _around: Around, material: Material) {
  proved require every round in rounds { round.has_gathered(_around) and round.has_stretched() }
  claim every n in 0..rounds.size {
    has_gathered(rounds[n], (old rounds)[n], _around) and rounds[n].has_relaxed(material)
  }

  for at in 0..rounds.size {
    invariant every n in 0..at {
      has_gathered(rounds[n], (old rounds)[n], _around) and rounds[n].has_relaxed(material)
    }

    spec before = rounds[at]
    rounds[at].relax(material)
    proof lockstep.stays_gathered(before, rounds[at], _around)
  }
}

inline fn advance_all(edit rounds: [Round], _around: Around, material: Material) -> Bool {
  proved require every round in rounds {
    round.has_gathered(_around) and round.has_relaxed(material)
  }

  claim if result {
    every n in 0..rounds.size {
      rounds[n].has_stepped((old rounds)[n].specks, _around, material)
    }
  }

  for at in 0..rounds.size {
    invariant every n in 0..at {
      rounds[n].has_stepped((old rounds)[n].specks, _around, material)
    }

    spec before = rounds[at]
    if not rounds[at].advance(material) { return false }
    proof lockstep.stages_make_a_step(before, rounds[at], _around, material)
  }

  true
}

pub simd fn Batch.store(self, edit specks: [Speck]) {
  @each_round(round => {
    rows.to_records(round.specks, (lane, kept) => { specks[Int(round.numbers[lane])] = kept })
  })
}

// Adds in the particles that are still in their cells.
pub fn Batch.scatter(self, edit sums: [Sums]) {
  if Int(highest(@nodes)) >= sums.size { panic("a node has no sums") }
  for i in 0..3 { scatter_plane(@rounds[..@size], i, @nodes, edit sums) }
}

simd fn scatter_plane(rounds: [Round], i: Int, nodes: Nodes, edit sums: [Sums]) {
  require 0 <= i < 3, nodes.all(node => Int(node) < sums.size)

  for j in 0..3 {
    var totals: [[Row; 4]; 3] = [[[0; lanes]; 4]; 3]
    for round in rounds { round.scatter(i, j, edit totals) }
    for k in 0..3 {
      rows.to_records(totals[k], (lane, more) => {
        edit sum = sums[Int(nodes[32 * lane + 9 * i + 3 * j + k])]
        for c in 0..4 { sum[c] +%= more[c] }
      })
    }
  }
}
