// What jelly is: how a particle's strain follows the flow around it, and how hard it pushes back.
//
// Strains are logarithmic, and are split into a change of shape and a change of volume. Up to
// `yield_strain` the jelly is a spring. Past that it creeps, and keeps some of its new shape. If
// it's pulled as far as `tear_strain` it tears for good. A tear still bears a load while it's
// pressed shut, but nothing stops it from opening.
import ./fault { Fault }
import ./fixed { Fraction, one, rescale, round_shift, times }

// These two are sizes of a Shear. A pull that lengthens a bar by 1% makes one of about 1.2%.
const yield_strain = one / 4
const tear_strain = 7 * one / 10

// Jelly also tears if it's pulled in all directions, so that it swells by this much.
const tear_swelling = one / 4

// A tear remembers a gap up to this size, and doesn't push until the gap has closed.
const widest_gap = one / 2

// A tear's faces grip each other until it has opened by `yield_strain` over this.
const grip_loss = 4

// Past this, jelly that doesn't tear flows at once.
const largest_shear = 6 * one / 10

// Row a says how the velocity changes along axis a.
pub type Gradient = [[Fraction; 3]; 3]

// The stiffnesses are in grid units, and include the spline's factor of 4.
pub type Stiffness = Int where 0 <= it <= stiffest
pub const stiffest = 64 * one

pub data Material {
  shear: Stiffness,
  bulk: Stiffness,
  creep: Int where 0 <= it <= one,  // the part of any strain past yielding that flows in a step
}

// A change of shape: a symmetric matrix whose diagonal adds up to 0, so that zz isn't stored.
data Shear { xx: i32 = 0, yy: i32 = 0, xy: i32 = 0, xz: i32 = 0, yz: i32 = 0 }

pub type Strain {
  shear: Shear = Shear {},
  swelling: Fraction = 0,
  drawn_out: Fraction = 0,  // how far it has crept while under tension
  pub readonly is_torn: Bool = false,
}

pub fn Strain.at_rest() -> Strain { Strain {} }

// Follows one step of the flow.
pub inline fn Strain.deform(edit self, flow: Gradient, material: Material) {
  // A tear never heals.
  claim if old @is_torn { @is_torn }

  // Jelly that's pressed together doesn't tear.
  claim if @swelling <= 0 { @is_torn == old @is_torn }

  growth = Int(flow[0][0]) + flow[1][1] + flow[2][2]

  // A step that's too long makes a ripple that grows as it swings back and forth. This stops it
  // before it can swing far enough to tear the jelly, and so pass for a real tear.
  if growth.abs() > tear_swelling { fail Fault.unstable }

  swelling = @swelling + growth
  if swelling < -one { fail Fault.crushed }

  @shear = @shear.carried(flow, growth)
  @swelling = i32(min(swelling, widest_gap))
  if @is_torn or swelling > tear_swelling or @shear.size_squared() > yield_strain * yield_strain {
    @give_way(material)
  }
}

fn Strain.give_way(edit self, material: Material) {
  size = @shear.size_squared().isqrt()
  is_pulled = @swelling > 0
  if @swelling > tear_swelling or (is_pulled and size + @drawn_out > tear_strain) {
    @is_torn = true
  }

  crept = times(max(size - yield_strain, 0), material.creep)
  if is_pulled and not @is_torn { @drawn_out += i32(crept) }

  strongest = if @is_torn and is_pulled {
    max(yield_strain - grip_loss * @swelling, 0)
  } else {
    largest_shear
  }

  kept = min(size - crept, strongest)
  if kept < size { @shear = @shear.scaled(kept * one / size) }
}

// Returns the stress, as the velocity gradient that it takes away in one step. Tension is positive.
pub inline fn Strain.stress(self, material: Material) -> [[Int; 3]; 3] {
  tension = material.bulk * if @is_torn { min(@swelling, 0) } else { @swelling }
  spring = 2 * material.shear
  xx = rescale(tension + spring * @shear.xx)
  yy = rescale(tension + spring * @shear.yy)
  zz = rescale(tension + spring * @shear.zz())
  xy = times(spring, @shear.xy)
  xz = times(spring, @shear.xz)
  yz = times(spring, @shear.yz)
  [[xx, xy, xz], [xy, yy, yz], [xz, yz, zz]]
}

// Every number in the strain, for a fingerprint.
pub fn Strain.numbers(self) -> [i32; 8] {
  [@shear.xx, @shear.yy, @shear.xy, @shear.xz, @shear.yz, @swelling, @drawn_out, i32(@is_torn)]
}

inline fn Shear.zz(self) -> Int { -Int(@xx) - @yy }

// The sum of the squares of all nine entries, which doesn't change as the jelly turns.
inline fn Shear.size_squared(self) -> Int {
  (xx, yy, xy, xz, yz) = (Int(@xx), Int(@yy), Int(@xy), Int(@xz), Int(@yz))
  2 * (xx * xx + yy * yy + xx * yy + xy * xy + xz * xz + yz * yz)
}

// Adds the flow's stretching, and turns the strain along with its spin (the Jaumann rate).
inline fn Shear.carried(self, flow: Gradient, growth: Int) -> Shear {
  // Each of these is twice an entry of the spin.
  spin_xy = Int(flow[1][0]) - flow[0][1]
  spin_xz = Int(flow[2][0]) - flow[0][2]
  spin_yz = Int(flow[2][1]) - flow[1][2]

  turn_xx = spin_xy * @xy + spin_xz * @xz
  turn_yy = spin_yz * @yz - spin_xy * @xy
  turn_xy = spin_xy * (Int(@yy) - @xx) + spin_xz * @yz + spin_yz * @xz
  turn_xz = spin_xz * (@zz() - @xx) + spin_xy * @yz - spin_yz * @xy
  turn_yz = spin_yz * (@zz() - @yy) - spin_xy * @xz - spin_xz * @xy

  Shear {
    xx: i32(Int(@xx) + flow[0][0] - growth / 3 + rescale(turn_xx)),
    yy: i32(Int(@yy) + flow[1][1] - growth / 3 + rescale(turn_yy)),
    xy: i32(@xy + half_rescaled((Int(flow[0][1]) + flow[1][0]) * one + turn_xy)),
    xz: i32(@xz + half_rescaled((Int(flow[0][2]) + flow[2][0]) * one + turn_xz)),
    yz: i32(@yz + half_rescaled((Int(flow[1][2]) + flow[2][1]) * one + turn_yz)),
  }
}

inline fn half_rescaled(product: Int) -> Int { round_shift(product, fixed.fraction_bits + 1) }

fn Shear.scaled(self, factor: Int) -> Shear {
  Shear {
    xx: i32(times(@xx, factor)),
    yy: i32(times(@yy, factor)),
    xy: i32(times(@xy, factor)),
    xz: i32(times(@xz, factor)),
    yz: i32(times(@yz, factor)),
  }
}
