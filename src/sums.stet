// What's added up at a node. The sums wrap, which keeps the loops in vectors, so this module says
// what a wrapped sum is, and proves that one which has lost anything is always refused.
import ./fixed { one }
import ./spline { particle_mass }

// A node's momentum along x, y and z, and then its mass.
pub type Sums = [Int; 4]
pub type Column = Int where 0 <= it < 4
pub const mass_at = 3

// No particle hands a node more speed than this: its own is at most 1, and each of three slopes of
// at most 1 adds to it over a cell and a half.
pub const fastest = 6 * one

// A heavier node stops the run. It's 64 times what a node holds at rest.
pub const heaviest_node = 512 * particle_mass

// What's left of an exact sum in 64 bits.
pub spec fn wrapped(exact: Int) -> Int {
  opaque

  claim Int.min_value() <= result <= Int.max_value()
  claim if Int.min_value() <= exact <= Int.max_value() { result == exact }

  (exact + (1 << 63)).floor_mod(1 << 64) - (1 << 63)
}

pub spec fn plus(a: Int, b: Int) -> Int {
  opaque
  wrapped(a + b)
}

// It makes no difference how a sum is split among rounds and shares, or which parts of it wrap.
pub proof fn wrapping_can_wait(a: Int, b: Int) {
  about plus(wrapped(a), b)
  claim plus(wrapped(a), b) == wrapped(a + b)
}

pub proof fn wrapping_both_can_wait(a: Int, b: Int) {
  about plus(wrapped(a), wrapped(b))
  claim plus(wrapped(a), wrapped(b)) == wrapped(a + b)
}

pub inline fn added(a: Int, b: Int) -> Int {
  claim result == plus(a, b)

  a +% b
}

pub inline fn add(edit sum: Sums, more: Sums) {
  claim every c in 0..4 { sum[c] == plus((old sum)[c], more[c]) }

  for c in 0..4 { sum[c] = added(sum[c], more[c]) }
}

// One particle could give a node this mass, and this momentum along an axis.
pub spec fn is_gift(mass: Int, momentum: Int) -> Bool {
  0 <= mass <= particle_mass and -fastest * mass <= momentum <= fastest * mass
}

pub spec data Gift { mass: Int, momentum: Int }

// A node's mass never wraps. If it's light enough to be accepted, its momentum hasn't either. There
// can't be more particles than this, since each has a rank of 32 bits.
pub proof fn are_exact_unless_crowded(gifts: [Gift]) {
  require gifts.size <= 1 << 32, every gift in gifts { is_gift(gift.mass, gift.momentum) }

  spec mass = gifts.sum(gift => gift.mass)
  spec momentum = gifts.sum(gift => gift.momentum)
  claim wrapped(mass) == mass
  claim if wrapped(mass) <= heaviest_node {
    wrapped(momentum) == momentum and momentum.abs() <= fastest * mass
  }
}
