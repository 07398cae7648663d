// The way to the grid: each particle hands its nodes their shares of its mass and momentum. This
// takes one particle at a time, for one that's new to its cell. The rest go through batch.stet.
import ./fixed { Fraction, one, round_shift }
import ./material { Gradient }
import ./particle { Particle }
import ./patch { Stencil, StencilNode, stencil_nodes }
import ./rows { product }
import ./spline { Offset, Share, offset_of, share_of, weight_bits }
import ./sums { Column, Sums, fastest, mass_at, wrapped }

// All that a particle scatters by.
pub data Source { offsets: [Offset; 3], velocity: [Fraction; 3], affine: Gradient }

pub inline fn Source.of(particle: Particle) -> Source {
  [x, y, z] = particle.position
  Source {
    offsets: [offset_of(x), offset_of(y), offset_of(z)],
    velocity: particle.velocity,
    affine: particle.affine,
  }
}

// What a plain loop adds to one of a node's sums: its share of the mass, moving at the particle's
// velocity there.
pub spec fn Source.gift(self, node: StencilNode, c: Column) -> Int {
  opaque
  share_of(@offsets, node) * @speed_at(node, c)
}

// A speed of 1 makes the same multiplication yield the mass.
pub spec fn Source.speed_at(self, node: StencilNode, c: Column) -> Int {
  opaque

  claim -fastest <= result <= fastest

  if c == mass_at { return 1 }
  @middle_speed(c)
    + along(node / 9, @affine[0][c])
    + along(node / 3 % 3, @affine[1][c])
    + along(node % 3, @affine[2][c])
}

// Returns one part of its velocity, at the middle node.
pub inline fn Source.middle_speed(self, c: Int) -> Int {
  require 0 <= c < 3
  claim -3 * one <= result <= 3 * one
  claim never panics

  to_center = product(@offsets[0], @affine[0][c])
    + product(@offsets[1], @affine[1][c])
    + product(@offsets[2], @affine[2][c])
  @velocity[c] - round_shift(to_center, weight_bits)
}

// Returns what a slope adds, from the middle of three nodes to the first, the middle or the last.
pub inline fn along(place: Int, slope: Fraction) -> Fraction {
  if place == 0 { -slope } else if place == 1 { 0 } else { slope }
}

// This is what `sums.are_exact_unless_crowded` asks of each gift.
pub proof fn gifts_are_bounded(source: Source, node: StencilNode, c: Column) {
  claim sums.is_gift(source.gift(node, mass_at), source.gift(node, c))

  unfold source.gift(node, c)
  unfold source.gift(node, mass_at)
  unfold source.speed_at(node, mass_at)
  mul_monotonic(source.speed_at(node, c), fastest, share_of(source.offsets, node))
  mul_monotonic(-fastest, source.speed_at(node, c), share_of(source.offsets, node))
}

// What a particle gives to the node at an address, by the first `count` nodes of its stencil.
pub spec fn Source.gift_to(self, stencil: Stencil, count: Int, address: Int, c: Column) -> Int {
  require 0 <= count <= stencil_nodes

  if count == 0 { return 0 }
  @gift_to(stencil, count - 1, address, c)
    + if Int(stencil[count - 1]) == address { @gift(count - 1, c) } else { 0 }
}

pub inline fn add_particle(edit nodes: [Sums], stencil: Stencil, source: Source) {
  // Each node gets exactly its gift, and no other node changes.
  claim every address in 0..nodes.size, c in 0..4 {
    nodes[address][c]
      == wrapped((old nodes)[address][c] + source.gift_to(stencil, stencil_nodes, address, c))
  }

  for node in 0..stencil_nodes {
    invariant every address in 0..nodes.size, c in 0..4 {
      nodes[address][c]
        == wrapped((old nodes)[address][c] + source.gift_to(stencil, node, address, c))
    }

    sums.add(edit nodes[Int(stencil[node])], source.gifts(node))
  }
}

inline fn Source.gifts(self, node: StencilNode) -> Sums {
  claim every c in 0..4 { result[c] == @gift(node, c) }

  share = share_of(@offsets, node)
  prove @gift(node, mass_at) == share
  [@momentum(node, 0), @momentum(node, 1), @momentum(node, 2), share]
}

inline fn Source.momentum(self, node: StencilNode, c: Int) -> Int {
  require 0 <= c < 3
  claim result == @gift(node, c)

  speed = @middle_speed(c)
    + along(node / 9, @affine[0][c])
    + along(node / 3 % 3, @affine[1][c])
    + along(node % 3, @affine[2][c])
  prove speed == @speed_at(node, c)
  product(share_of(@offsets, node), speed)
}
