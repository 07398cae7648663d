// The way to the grid: each particle hands its nodes their parts of its mass and momentum. This
// takes one particle at a time, for one that's new to its cell. The rest go through batch.stet.
import ./fixed { Fraction, one, round_shift }
import ./material { Gradient }
import ./particle { Particle }
import ./patch { Stencil, StencilNode, stencil_nodes }
import ./spline { NodeWeight, Offset, Weight, node_weight, offset_of, weight_bits, weights }
import ./sums { Column, Sums, fastest, mass_at, wrapped }
import ./vectors { product }

// A particle's velocity at one of its nodes.
pub type Speed = Int where -fastest <= it <= fastest

// All that a particle scatters by.
pub data Source { offsets: [Offset; 3], velocity: [Fraction; 3], affine: Gradient }

pub inline fn Source.of(particle: Particle) -> Source {
  [x, y, z] = particle.position
  Source {
    offsets: [offset_of(x), offset_of(y), offset_of(z)],
    velocity: particle.velocity,
    affine: particle.affine,
  }
}

// What a plain loop adds to one of a node's sums: its part of the mass, moving at the particle's
// velocity there.
pub spec fn Source.gift(self, node: StencilNode, c: Column) -> Int {
  opaque
  node_weight(@offsets, node) * @speed_at(node, c)
}

// A speed of 1 makes the same multiplication yield the mass.
pub spec fn Source.speed_at(self, node: StencilNode, c: Column) -> Int {
  opaque

  claim -fastest <= result <= fastest

  if c == mass_at { return 1 }
  @middle_speed(c)
    + along(node / 9, @affine[0][c])
    + along(node / 3 % 3, @affine[1][c])
    + along(node % 3, @affine[2][c])
}

// Returns one part of its velocity, at the middle node.
pub inline fn Source.middle_speed(self, c: Int) -> Int {
  require 0 <= c < 3
  claim -3 * one <= result <= 3 * one
  claim never panics

  to_center = product(@offsets[0], @affine[0][c])
    + product(@offsets[1], @affine[1][c])
    + product(@offsets[2], @affine[2][c])
  @velocity[c] - round_shift(to_center, weight_bits)
}

// Returns what a slope adds, from the middle of three nodes to the first, the middle or the last.
pub inline fn along(place: Int, slope: Fraction) -> Fraction {
  if place == 0 { -slope } else if place == 1 { 0 } else { slope }
}

// This is what `sums.are_exact_unless_crowded` asks of each gift.
pub proof fn gifts_are_bounded(source: Source, node: StencilNode, c: Column) {
  claim sums.is_gift(source.gift(node, mass_at), source.gift(node, c))

  unfold source.speed_at(node, mass_at)
}

// No mass is lost or made up on the way to the nodes.
pub proof fn gifts_add_up_to_the_particle(source: Source) {
  claim sum_of_three(i => sum_of_three(j => sum_of_three(k => source.mass_given(i, j, k))))
    == spline.particle_mass
}

spec fn Source.mass_given(self, i: Third, j: Third, k: Third) -> Int {
  claim result == Int(weights(@offsets[0])[i]) * weights(@offsets[1])[j] * weights(@offsets[2])[k]

  node = 9 * i + 3 * j + k
  prove node / 9 == i and node / 3 % 3 == j and node % 3 == k
  @gift(node, mass_at)
}

type Third = Int where 0 <= it < 3

spec fn sum_of_three(term: fn(Third) -> Int) -> Int { term(0) + term(1) + term(2) }

// What a particle gives to the node at an address, by the first `count` nodes of its stencil.
pub spec fn Source.gift_to(self, stencil: Stencil, count: Int, address: Int, c: Column) -> Int {
  require 0 <= count <= stencil_nodes

  if count == 0 { return 0 }
  @gift_to(stencil, count - 1, address, c)
    + if Int(stencil[count - 1]) == address { @gift(count - 1, c) } else { 0 }
}

pub inline fn add_particle(edit nodes: [Sums], stencil: Stencil, source: Source) {
  // Each node gets exactly its gift, and no other node changes.
  claim has_received(nodes, old nodes, source, stencil, stencil_nodes)

  [x, y, z] = source.affine
  slopes: [[Fraction; 4]; 3] = [[x[0], x[1], x[2], 0], [y[0], y[1], y[2], 0], [z[0], z[1], z[2], 0]]
  middle: [Speed; 4] = [source.middle_speed(0), source.middle_speed(1), source.middle_speed(2), 1]
  all_weights = [weights(source.offsets[0]), weights(source.offsets[1]), weights(source.offsets[2])]
  for i in 0..3 {
    for j in 0..3 {
      for k in 0..3 {
        invariant has_received(nodes, old nodes, source, stencil, 9 * i + 3 * j + k)

        sums.add(
          edit nodes[Int(stencil[9 * i + 3 * j + k])],
          gifts(proof_only(source), all_weights, middle, slopes, i, j, k),
        )
      }
    }
  }
}

spec fn has_received(
  nodes: [Sums],
  start: [Sums],
  source: Source,
  stencil: Stencil,
  count: Int,
) -> Bool {
  require 0 <= count <= stencil_nodes

  nodes.size == start.size and every address in 0..nodes.size, c in 0..4 {
    nodes[address][c] == wrapped(start[address][c] + source.gift_to(stencil, count, address, c))
  }
}

// These are its numbers, four abreast like a node's sums.
spec fn Source.is_laid_out(
  self,
  all_weights: [[Weight; 3]; 3],
  middle: [Speed; 4],
  slopes: [[Fraction; 4]; 3],
) -> Bool {
  opaque
  middle[mass_at] == 1
    and (every axis in 0..3 {
      all_weights[axis] == weights(@offsets[axis])
        and slopes[axis][mass_at] == 0
        and middle[axis] == @middle_speed(axis)
    })
    and every axis in 0..3, c in 0..3 { slopes[axis][c] == @affine[axis][c] }
}

inline fn gifts(
  source: ProofOnly<Source>,
  all_weights: [[Weight; 3]; 3],
  middle: [Speed; 4],
  slopes: [[Fraction; 4]; 3],
  i: Int,
  j: Int,
  k: Int,
) -> Sums {
  require 0 <= i < 3, 0 <= j < 3, 0 <= k < 3
  proved require source.is_laid_out(all_weights, middle, slopes)
  spec node = 9 * i + 3 * j + k
  claim every c in 0..4 { result[c] == source.gift(node, c) }

  weight: NodeWeight = Int(all_weights[0][i]) * all_weights[1][j] * all_weights[2][k]
  prove weight == node_weight(source.offsets, node)
  var given = [0; 4]
  for c in 0..4 {
    speed = middle[c] + along(i, slopes[0][c]) + along(j, slopes[1][c]) + along(k, slopes[2][c])
    prove speed == source.speed_at(node, c)
    given[c] = product(weight, speed)
  }

  given
}
