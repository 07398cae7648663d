// A team's rounds, which go through each stage of a step together.
//
// A particle's nodes are the same as those of the rest of its cell. So their velocities are fetched
// once for the team, and what the rounds scatter is added up in registers before it's delivered.
//
// The vector stages are called from ordinary functions, which can't inline them. Unrolled into one
// piece, they'd be short of registers and too long for the processor's cache of instructions.
part proofs/batch

import ./lockstep { Around, Axis, Round }
import ./material { Materials }
import ./patch { Address, Patch, StencilNode, Velocity, stencil_nodes, stencil_width }
import ./roster { Number, nobody }
import ./speck { Speck }
import ./sums { Column, Sums, add, plus, wrapped }
import ./vectors { Lane, Vector, lanes, vector }

// A cell has eight particles at rest. A team with more than this goes in several batches.
const most_rounds = 16

// Each lane's stencil in turn. It's flat, so that vectors can check all of it at once.
type Nodes = [Address; stencil_width * lanes]

pub type Batch {
  nodes: Nodes = [0; stencil_width * lanes],
  around: Around = [[[0; lanes]; 3]; stencil_nodes],
  rounds: [Round; most_rounds + 1] = [Round {}; most_rounds + 1],  // the last only has numbers
  size: Int where 0 <= it <= most_rounds = 0,
}

pub fn Batch.new() -> Batch { Batch {} }

pub inline fn Batch.each_round(self, visit: fn(Round)) {
  for round in @rounds[..@size] { visit(round) }
}

// Finds the nodes of a team's cells.
pub simd fn Batch.locate(edit self, cells: [Address; lanes], patch: Patch) {
  for lane in 0..lanes {
    stencil = patch.stencil(cells[lane])
    for n in 0..stencil_width { @nodes[stencil_width * lane + n] = stencil[n] }
  }
}

// Takes particles from each lane's list, starting with `fronts`, and returns where the next batch
// starts if any are left. It asks the cache for their specks, which arrive while `fetch` runs.
pub fn Batch.call_up(
  edit self,
  fronts: [Number; lanes],
  next: [Number],
  specks: [Speck],
) -> [Number; lanes]? {
  @rounds[0].numbers = fronts
  @size = 0
  loop {
    var anybody = nobody
    for lane in 0..lanes {
      number = Int(@rounds[@size].numbers[lane])
      specks.prefetch(number)
      @rounds[@size + 1].numbers[lane] = next[number]
      anybody |= next[number]
    }

    @size += 1
    if anybody == nobody { return none }
    if @size == most_rounds { return @rounds[most_rounds].numbers }
  }
}

// One check of the highest node stands in for a check at each use, here and in `scatter`.
pub fn Batch.fetch(edit self, velocities: [Velocity]) {
  // Each lane gets the speeds that `gather.speeds_at` reads for its stencil.
  claim every node in 0..stencil_nodes { is_fetched(@around[node], @nodes, node, velocities) }

  if Int(highest(@nodes)) >= velocities.size { panic("a node has no velocity") }
  fetch(edit @around, @nodes, velocities)
}

simd fn highest(nodes: Nodes) -> Address {
  claim nodes.all(node => node <= result)

  var top: Address = 0
  for n in 0..nodes.size { top = max(top, nodes[n]) }

  top
}

// It takes a slice, so that its loop stays a loop.
simd fn fetch(edit around: [[Vector; 3]], nodes: Nodes, velocities: [Velocity]) {
  require around.size <= stencil_nodes, nodes.all(node => Int(node) < velocities.size)
  claim every node in 0..around.size { is_fetched(around[node], nodes, node, velocities) }

  for node in 0..around.size {
    [xy, z] = vectors.from_pairs(lane => velocities[Int(nodes[stencil_width * lane + node])])
    around[node] = [xy, vector(lane => xy[lane] >> 32), z]
  }
}

spec fn is_fetched(
  speeds: [Vector; 3],
  nodes: Nodes,
  node: StencilNode,
  velocities: [Velocity],
) -> Bool {
  opaque
  every c in 0..3, lane in 0..lanes {
    velocities.get(Int(nodes[stencil_width * lane + node])) is some(velocity)
      and i32.wrap(speeds[c][lane]) == patch.speed_along(velocity, c)
  }
}

pub simd fn Batch.load(edit self, specks: [Speck]) {
  // Each lane gets its own particle's speck.
  claim every at in 0..@size { is_loaded(@rounds[at], specks) }

  for at in 0..@size {
    edit round = @rounds[at]
    round.specks = vectors.from_records(lane => specks[Int(round.numbers[lane])])
  }
}

spec fn is_loaded(round: Round, specks: [Speck]) -> Bool {
  opaque
  every n in 0..4, lane in 0..lanes {
    specks.get(Int(round.numbers[lane])) is some(kept) and round.specks[n][lane] == kept[n]
  }
}

// It returns false if a particle has a fault. Each stage has its own loop, so that the processor
// can start on the next round while it waits for the last one's results.
pub fn Batch.advance(edit self, materials: Materials) -> Bool {
  // Unless it reports a fault, every particle has taken exactly the one-particle step.
  claim if result {
    every at in 0..@size {
      @rounds[at].has_stepped((old @rounds)[at].specks, @around, materials)
    }
  }

  claim if result { @is_ready() }

  edit rounds = @rounds[..@size]
  if not (gather_all(edit rounds, @around) and stretch_all(edit rounds, proof_only(@around))) {
    return false
  }

  relax_all(edit rounds, proof_only(@around), materials)
  advance_all(edit rounds, proof_only(@around), materials)
}

spec fn has_gathered(round: Round, start: Round, around: Around) -> Bool {
  round.numbers == start.numbers and round.specks == start.specks and round.has_gathered(around)
}

inline fn gather_all(edit rounds: [Round], around: Around) -> Bool {
  claim if result {
    every n in 0..rounds.size { has_gathered(rounds[n], (old rounds)[n], around) }
  }

  for at in 0..rounds.size {
    if not rounds[at].gather(around) { return false }
  }

  true
}

inline fn stretch_all(edit rounds: [Round], around: ProofOnly<Around>) -> Bool {
  proved require every round in rounds { round.has_gathered(around) }
  claim if result {
    every n in 0..rounds.size {
      has_gathered(rounds[n], (old rounds)[n], around) and rounds[n].has_stretched()
    }
  }

  for at in 0..rounds.size {
    if not rounds[at].stretch() { return false }
  }

  true
}

inline fn relax_all(edit rounds: [Round], around: ProofOnly<Around>, materials: Materials) {
  proved require every round in rounds { round.has_gathered(around) and round.has_stretched() }
  claim every n in 0..rounds.size {
    has_gathered(rounds[n], (old rounds)[n], around) and rounds[n].has_relaxed(materials)
  }

  for at in 0..rounds.size { rounds[at].relax(materials) }
}

inline fn advance_all(
  edit rounds: [Round],
  around: ProofOnly<Around>,
  materials: Materials,
) -> Bool {
  proved require every round in rounds {
    round.has_gathered(around) and round.has_relaxed(materials)
  }

  claim if result {
    every n in 0..rounds.size {
      rounds[n].has_stepped((old rounds)[n].specks, around, materials) and rounds[n].is_ready()
    }
  }

  for at in 0..rounds.size {
    spec before = rounds[at]
    if not rounds[at].advance(materials) { return false }
    proof lockstep.stages_make_a_step(before, rounds[at], around, materials)
  }

  true
}

pub simd fn Batch.store(self, edit specks: [Speck]) {
  @each_round(round => {
    vectors.to_records(round.specks, (lane, kept) => { specks[Int(round.numbers[lane])] = kept })
  })
}

pub simd fn Batch.has_tear(self) -> Bool {
  claim result == any at in 0..@size { @rounds[at].has_tear() }

  for at in 0..@size {
    if @rounds[at].has_tear() { return true }
  }

  false
}

pub spec fn Batch.is_ready(self) -> Bool {
  every at in 0..@size { @rounds[at].is_ready() }
}

// Adds in the particles that are still in their cells.
pub fn Batch.scatter(self, edit sums: [Sums]) {
  proved require @is_ready()

  // Each node gets exactly their gifts, and no other node changes.
  claim has_received(sums, old sums, @rounds[..@size], @nodes, stencil_nodes)

  if Int(highest(@nodes)) >= sums.size { panic("a node has no sums") }
  for i in 0..3 {
    scatter_plane(@rounds[..@size], i, @nodes, edit sums, proof_only(old sums))
  }
}

// The sums have had the gifts for the first `count` nodes of each lane's stencil.
spec fn has_received(
  sums: [Sums],
  start: [Sums],
  rounds: [Round],
  nodes: Nodes,
  count: Int,
) -> Bool {
  require 0 <= count <= stencil_nodes

  sums.size == start.size and every address in 0..sums.size, c in 0..4 {
    sums[address][c] == wrapped(start[address][c] + gift_to(rounds, nodes, count, address, c))
  }
}

spec fn gift_to(rounds: [Round], nodes: Nodes, count: Int, address: Int, c: Column) -> Int {
  require 0 <= count <= stencil_nodes

  if count == 0 { return 0 }
  gift_to(rounds, nodes, count - 1, address, c) + team_gift(rounds, nodes, count - 1, address, c)
}

spec fn team_gift(
  rounds: [Round],
  nodes: Nodes,
  node: StencilNode,
  address: Int,
  c: Column,
) -> Int {
  opaque
  lanes_sum(lane => if Int(nodes[stencil_width * lane + node]) == address {
    cell_gift(rounds, lane, node, c)
  } else {
    0
  })
}

spec fn lanes_sum(part: fn(Lane) -> Int) -> Int {
  part(0) + part(1) + part(2) + part(3) + part(4) + part(5) + part(6) + part(7)
}

spec fn cell_gift(rounds: [Round], lane: Lane, node: StencilNode, c: Column) -> Int {
  last = rounds.last() else return 0
  cell_gift(rounds[..rounds.size - 1], lane, node, c) + last.gift(lane, node, c)
}

simd fn scatter_plane(
  rounds: [Round],
  i: Axis,
  nodes: Nodes,
  edit sums: [Sums],
  start: ProofOnly<List<Sums>>,
) {
  require nodes.all(node => Int(node) < sums.size)
  proved require every round in rounds { round.is_ready() }
  proved require has_received(sums, start, rounds, nodes, 9 * i)
  claim has_received(sums, start, rounds, nodes, 9 * i + 9)

  for j in 0..3 {
    totals = line_totals(rounds, i, j)
    for k in 0..3 {
      node = 9 * i + 3 * j + k
      deliver(totals[k], nodes, node, edit sums)
      prove every address in 0..sums.size, c in 0..4 {
        sums[address][c]
          == wrapped(start[address][c] + gift_to(rounds, nodes, node + 1, address, c))
      } by {
        delivery_is_the_gift(
          rounds,
          totals[k],
          nodes,
          node,
          address,
          c,
          start[address][c] + gift_to(rounds, nodes, node, address, c),
        )
      }
    }
  }
}

inline fn line_totals(rounds: [Round], i: Axis, j: Axis) -> [[Vector; 4]; 3] {
  proved require every round in rounds { round.is_ready() }
  claim every k in 0..3, c in 0..4, lane in 0..lanes {
    result[k][c][lane] == wrapped(cell_gift(rounds, lane, 9 * i + 3 * j + k, c))
  }

  var totals: [[Vector; 4]; 3] = [[[0; lanes]; 4]; 3]
  for at, round in rounds {
    invariant every k in 0..3, c in 0..4, lane in 0..lanes {
      totals[k][c][lane] == wrapped(cell_gift(rounds[..at], lane, 9 * i + 3 * j + k, c))
    }

    round.scatter(i, j, edit totals)
  }

  totals
}

// Adds each lane's totals to one node of its stencil.
inline fn deliver(totals: [Vector; 4], nodes: Nodes, node: StencilNode, edit sums: [Sums]) {
  claim every address in 0..sums.size, c in 0..4 {
    sums[address][c]
      == wrapped((old sums)[address][c] + delivered(totals, nodes, node, address, c, 4))
  }

  pairs = vectors.to_pairs(totals)
  for n in 0..4 {
    invariant every address in 0..sums.size, c in 0..4 {
      sums[address][c]
        == wrapped((old sums)[address][c] + delivered(totals, nodes, node, address, c, n))
    }

    (low, high) = vectors.halves(pairs[n])
    add(edit sums[Int(nodes[stencil_width * n + node])], low)
    prove every address in 0..sums.size, c in 0..4 {
      sums[address][c] == wrapped(
        (old sums)[address][c]
          + delivered(totals, nodes, node, address, c, n)
          + from_lane(totals, nodes, node, address, c, n)
      )
    }

    add(edit sums[Int(nodes[stencil_width * (n + 4) + node])], high)
  }
}
