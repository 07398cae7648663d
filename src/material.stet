// What jelly is: how a particle's strain follows the flow around it, and how hard it pushes back.
//
// Strains are logarithmic, and are split into a change of shape and a change of volume. Up to
// `yield_strain` the jelly is a spring. Past that it creeps, and keeps some of its new shape. If
// it's pulled as far as `tear_strain` it tears for good. A tear still bears a load while it's
// pressed shut, but nothing stops it from opening.
//
// Vector code runs these rules on eight particles at once, so they choose values and skip no work.
part proofs/material

import ./fault { Fault }
import ./fixed { Fraction, one, ratio, rescale, round_shift, times }
import ./vectors { product, square_root }

// These two are sizes of a Shear. A pull that lengthens a bar by 1% makes one of about 1.2%.
const yield_strain = one / 4
const tear_strain = 7 * one / 10

// Jelly also tears if it's pulled in all directions, so that it swells by this much.
const tear_swelling = one / 4

// A tear remembers a gap up to this size, and doesn't push until the gap has closed.
const widest_gap = one / 2

// A tear's faces grip each other until it has opened by `yield_strain` over this.
const grip_loss = 4

// Past this, jelly that doesn't tear flows at once.
const largest_shear = 6 * one / 10

// Row a says how the velocity changes along axis a.
pub type Gradient = [[Fraction; 3]; 3]

// The stiffnesses are in grid units, and include the spline's factor of 4.
pub type Stiffness = Int where 0 <= it <= stiffest
pub const stiffest = 64 * one

// The part of any strain past yielding that flows in a step.
pub type Creep = Int where 0 <= it <= one

pub data Material { shear: Stiffness, bulk: Stiffness, creep: Creep }

// A jelly is set in layers, which are indexed from the plate upward. A built-in mould has only one.
pub const most_layers = 32
pub type LayerIndex = Int where 0 <= it < most_layers

// What each layer is made of.
pub type Materials = [Material; most_layers]

// A change of shape: a symmetric matrix whose diagonal adds up to 0, so that zz isn't stored.
pub data Shear { xx: Int = 0, yy: Int = 0, xy: Int = 0, xz: Int = 0, yz: Int = 0 }

// A particle's strain between steps.
pub type Strain {
  pub readonly shear: Shear = Shear {},
  pub readonly swelling: Int = 0,
  pub readonly drawn_out: Int = 0,  // how far it has crept while under tension
  pub readonly is_torn: Bool = false,
}
  // No flow can take a strain past what a speck has room for.
  claim @shear.is_within(one / 2) and -one <= @swelling < one and 0 <= @drawn_out < one

// A strain partway through a step. It has followed the flow, and has yet to creep or tear.
pub type Stretched {
  pub readonly shear: Shear,
  pub readonly swelling: Int,
  pub readonly drawn_out: Int,
  pub readonly is_torn: Bool,
}
  claim @shear.is_within(8 * one) and -4 * one <= @swelling < one and 0 <= @drawn_out < one

pub spec fn Shear.is_within(self, limit: Int) -> Bool {
  -limit <= @xx < limit
    and -limit <= @yy < limit
    and -limit <= @xy < limit
    and -limit <= @xz < limit
    and -limit <= @yz < limit
}

pub fn Strain.at_rest() -> Strain { Strain {} }

// Follows one step of the flow.
pub inline fn Strain.deform(edit self, flow: Gradient, material: Material) {
  claim every after: Strain {
    if is_deformed(old self, flow, material, after) { succeeds and self == after }
  }

  // A tear never heals.
  claim if old @is_torn { @is_torn }

  // Jelly that's pressed together doesn't tear.
  claim if @swelling <= 0 { @is_torn == old @is_torn }

  if is_unstable(flow) { fail Fault.unstable }
  stretched = @carried(flow)
  if stretched.is_crushed() { fail Fault.crushed }
  self = stretched.relaxed(material)
}

pub spec fn can_follow(strain: Strain, flow: Gradient) -> Bool {
  not is_unstable(flow) and strain.swelling + growth_of(flow) >= -one
}

pub spec fn is_deformed(before: Strain, flow: Gradient, material: Material, after: Strain) -> Bool {
  opaque
  can_follow(before, flow) and after == before.carried(flow).relaxed(material)
}

// A step that's too long makes a ripple that grows as it swings back and forth. This catches it
// before it can swing far enough to tear the jelly, and so pass for a real tear.
pub inline fn is_unstable(flow: Gradient) -> Bool {
  growth = growth_of(flow)
  (growth < -tear_swelling) | (growth > tear_swelling)
}

pub inline fn Stretched.is_crushed(self) -> Bool { @swelling < -one }

inline fn growth_of(flow: Gradient) -> Int { flow[0][0] + flow[1][1] + flow[2][2] }

// Returns the strain that a spring would have after a step.
pub inline fn Strain.carried(self, flow: Gradient) -> Stretched {
  claim never panics
  claim result.is_torn == @is_torn
  claim result.is_crushed() == (@swelling + growth_of(flow) < -one)

  growth = growth_of(flow)
  Stretched {
    shear: @shear.carried(flow, growth),
    swelling: min(@swelling + growth, widest_gap),
    drawn_out: @drawn_out,
    is_torn: @is_torn,
  }
}

pub inline fn Stretched.is_giving_way(self) -> Bool {
  claim result or @shear.is_within(one / 2)

  @is_torn | (@swelling > tear_swelling) | (@shear.size_squared() > yield_strain * yield_strain)
}

// Returns what's left of a strain once it has crept or torn, if it does either.
pub inline fn Stretched.relaxed(self, material: Material) -> Strain {
  proved require not @is_crushed()
  claim never panics

  // These are `deform`'s claims, for the vector code, which calls its parts.
  claim if @is_torn { result.is_torn }
  claim if result.swelling <= 0 { result.is_torn == @is_torn }

  // A small strain is kept whole, so that the jelly springs back.
  claim if not @is_giving_way() { result.numbers() == @numbers() }

  // These two don't go by `is_giving_way` or the limits, so a slip in those can't empty them. A
  // stretch of 6% is small, and jelly that's pulled to twice its length along an axis parts.
  claim if not @is_torn and @swelling <= one / 16 and @shear.is_within(one / 16) {
    result.numbers() == @numbers()
  }

  claim if @swelling > 0 and max(max(@shear.xx, @shear.yy), @shear.zz()) >= 2 * one / 3 {
    result.is_torn
  }

  proof size_is_in_range(@shear)
  proof long_pulls_are_large(@shear)
  size = square_root(@shear.size_squared())
  is_pulled = @swelling > 0
  is_too_long = size + @drawn_out > tear_strain
  is_torn = @is_torn | (@swelling > tear_swelling) | (is_pulled & is_too_long & @is_giving_way())

  crept = times(max(size - yield_strain, 0), material.creep)
  drawn_out = if is_pulled & (not is_torn) & (not is_too_long) {
    @drawn_out + crept
  } else {
    @drawn_out
  }

  grip = max(yield_strain - grip_loss * @swelling, 0)
  kept = min(size - crept, if is_torn & is_pulled { grip } else { largest_shear })
  prove 0 <= crept <= max(size - yield_strain, 0)
  factor = ratio(kept, max(size, 1))
  proof scaling_fits(@shear, size, kept, factor)
  prove if not @is_giving_way() { size <= yield_strain }
  shear = @shear.scaled(factor)
  Strain { shear, swelling: @swelling, drawn_out, is_torn }
}

// Returns the stress, as the velocity gradient that it takes away in one step. Tension is positive.
pub inline fn Strain.stress(self, material: Material) -> [[Int; 3]; 3] {
  claim never panics

  tension = product(material.bulk, if @is_torn { min(@swelling, 0) } else { @swelling })
  along_x = 2 * product(material.shear, @shear.xx)
  along_y = 2 * product(material.shear, @shear.yy)
  xy = twice_rescaled(product(material.shear, @shear.xy))
  xz = twice_rescaled(product(material.shear, @shear.xz))
  yz = twice_rescaled(product(material.shear, @shear.yz))
  [
    [rescale(tension + along_x), xy, xz],
    [xy, rescale(tension + along_y), yz],
    [xz, yz, rescale(tension - along_x - along_y)],
  ]
}

// Every number in the strain.
pub inline fn Strain.numbers(self) -> [Int; 8] {
  [@shear.xx, @shear.yy, @shear.xy, @shear.xz, @shear.yz, @swelling, @drawn_out, Int(@is_torn)]
}

pub inline fn Stretched.numbers(self) -> [Int; 8] {
  [@shear.xx, @shear.yy, @shear.xy, @shear.xz, @shear.yz, @swelling, @drawn_out, Int(@is_torn)]
}

// These two are only for getting back a strain that was stored. Since they could make one up,
// package.stet lists who may call them.
pub inline fn Strain.of_numbers(numbers: [Int; 8]) -> Strain {
  proved require are_strain_numbers(numbers, one / 2)

  [xx, yy, xy, xz, yz, swelling, drawn_out, torn] = numbers
  Strain { shear: Shear { xx, yy, xy, xz, yz }, swelling, drawn_out, is_torn: torn != 0 }
}

pub inline fn Stretched.of_numbers(numbers: [Int; 8]) -> Stretched {
  proved require are_strain_numbers(numbers, 8 * one)

  [xx, yy, xy, xz, yz, swelling, drawn_out, torn] = numbers
  Stretched { shear: Shear { xx, yy, xy, xz, yz }, swelling, drawn_out, is_torn: torn != 0 }
}

pub spec fn are_strain_numbers(numbers: [Int; 8], shear_limit: Int) -> Bool {
  [xx, yy, xy, xz, yz, swelling, drawn_out, _] = numbers
  Shear { xx, yy, xy, xz, yz }.is_within(shear_limit)
    and -one <= swelling < one
    and 0 <= drawn_out < one
}

inline fn Shear.zz(self) -> Int { -@xx - @yy }

// The sum of the squares of all nine entries, which doesn't change as the jelly turns.
inline fn Shear.size_squared(self) -> Int {
  diagonal = product(@xx, @xx + @yy) + product(@yy, @yy)
  2 * (diagonal + product(@xy, @xy) + product(@xz, @xz) + product(@yz, @yz))
}

// Adds the flow's stretching, and turns the strain along with its spin (the Jaumann rate).
inline fn Shear.carried(self, flow: Gradient, growth: Int) -> Shear {
  proved require @is_within(one / 2), -3 * one <= growth <= 3 * one
  claim result.is_within(8 * one)

  // Each of these is twice an entry of the spin.
  spin_xy = flow[1][0] - flow[0][1]
  spin_xz = flow[2][0] - flow[0][2]
  spin_yz = flow[2][1] - flow[1][2]

  turn_xx = product(spin_xy, @xy) + product(spin_xz, @xz)
  turn_yy = product(spin_yz, @yz) - product(spin_xy, @xy)
  turn_xy = product(spin_xy, @yy - @xx) + product(spin_xz, @yz) + product(spin_yz, @xz)
  turn_xz = product(spin_xz, @zz() - @xx) + product(spin_xy, @yz) - product(spin_yz, @xy)
  turn_yz = product(spin_yz, @zz() - @yy) - product(spin_xy, @xz) - product(spin_xz, @xy)
  prove turn_xx.abs() <= 2 * one * one
  prove turn_yy.abs() <= 2 * one * one

  Shear {
    xx: @xx + flow[0][0] - third(growth) + rescale(turn_xx),
    yy: @yy + flow[1][1] - third(growth) + rescale(turn_yy),
    xy: @xy + half_rescaled((flow[0][1] + flow[1][0]) * one + turn_xy),
    xz: @xz + half_rescaled((flow[0][2] + flow[2][0]) * one + turn_xz),
    yz: @yz + half_rescaled((flow[1][2] + flow[2][1]) * one + turn_yz),
  }
}

// Vectors can't divide.
inline fn third(n: Int) -> Int {
  require -3 * one <= n <= 3 * one
  claim result == n / 3

  (product(n, (1 << 32) / 3 + 1) >> 32) - (n >> 63)
}

inline fn half_rescaled(n: Int) -> Int { round_shift(n, fixed.fraction_bits + 1) }

inline fn twice_rescaled(n: Int) -> Int { round_shift(n, fixed.fraction_bits - 1) }

inline fn Shear.scaled(self, factor: Int) -> Shear {
  Shear {
    xx: times(@xx, factor),
    yy: times(@yy, factor),
    xy: times(@xy, factor),
    xz: times(@xz, factor),
    yz: times(@yz, factor),
  }
}
