// How a particle is spread over the grid nodes around it, by a quadratic B-spline.
//
// Along each axis, node n is at n - 1/2. So a particle in cell c, which runs from c to c + 1,
// reaches the nodes c, c + 1 and c + 2, and the middle one is at the center of its cell.
import ./fixed { fraction_bits }
import ./vectors { product }

pub const weight_bits = 9
pub const whole_weight = 1 << weight_bits
const half = whole_weight / 2

// A node's weight is the product of three weights, one for each axis. That product is never
// rounded, so a particle's 27 node weights add up to exactly this.
pub const mass_bits = 3 * weight_bits
pub const particle_mass = 1 << mass_bits

pub type Weight = Int where 0 <= it <= whole_weight

// How far a particle is past the center of its cell, on the scale of a Weight.
pub type Offset = Int where -half <= it < half

pub inline fn cell_of(position: Int) -> Int { position >> fraction_bits }

pub inline fn offset_of(position: Int) -> Offset {
  ((position >> (fraction_bits - weight_bits)) & (whole_weight - 1)) - half
}

// The outer weights are rounded down and the middle one takes the rest. The two squares differ by
// a multiple of their divisor, so both lose the same amount and the balance is exact too.
pub inline fn weights(offset: Offset) -> [Weight; 3] {
  // No mass is lost or made up.
  claim result[0] + result[1] + result[2] == whole_weight

  // The weights balance at the particle, so its own stress can't push it along.
  claim result[2] - result[0] == offset

  before = product(half - offset, half - offset) >> (weight_bits + 1)
  after = before + offset
  [before, whole_weight - before - after, after]
}

// How much of a particle's mass one of its nodes gets.
pub type NodeWeight = Int where 0 <= it <= particle_mass

// Returns the weight of the node that's i, j and k along x, y and z, where `node` is 9i + 3j + k.
pub inline fn node_weight(offsets: [Offset; 3], node: Int) -> NodeWeight {
  require 0 <= node < 27

  Int(weights(offsets[0])[node / 9]) * weights(offsets[1])[node / 3 % 3]
    * weights(offsets[2])[node % 3]
}

pub proof fn weights_add_up_to_the_particle(x: Offset, y: Offset, z: Offset) {
  claim sum_of_three(i => sum_of_three(j => sum_of_three(k => {
    Int(weights(x)[i]) * weights(y)[j] * weights(z)[k]
  }))) == particle_mass
}

spec fn sum_of_three(term: fn(Int) -> Int) -> Int { term(0) + term(1) + term(2) }
