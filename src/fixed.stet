// Fixed-point numbers.
//
// The simulation measures length in grid cells and time in steps, and holds each quantity as an
// integer count of 2^-24ths. Integer sums don't depend on their order, which is what lets any
// number of threads arrive at the same bits.
import ./vectors { just_under_one, product }

pub const fraction_bits = 24
pub const one = 1 << fraction_bits

// A number from -1 to 1. Velocities and strains have to fit in one, so that the sums and products
// that they go into can't overflow.
pub type Fraction = Int where -one <= it <= one

// Divides by 2^bits, to the nearest integer. Rounding down would push the jelly a little to one
// side in every step.
pub inline fn round_shift(n: Int, bits: Int) -> Int {
  require 1 <= bits <= 32
  claim 2 * (n - result * (1 << bits)).abs() <= 1 << bits

  (n + (1 << (bits - 1))) >> bits
}

// Brings a product of two fixed-point numbers, or a sum of such products, back to the usual scale.
pub inline fn rescale(n: Int) -> Int { round_shift(n, fraction_bits) }

pub inline fn times(a: Int, b: Int) -> Int { rescale(product(a, b)) }

// Like `vectors.divide`, this has a float guess the answer or one less, and settles which with
// integers.
pub inline fn ratio(part: Int, whole: Int) -> Int {
  proved require 0 <= part <= whole, 1 <= whole <= 1 << 30
  claim result == part * one / whole

  scale = F64(one) * just_under_one / F64(i32(whole))
  guess = (F64(i32(part)) * scale).to_int_clamped(0, one - 1)
  prove guess * whole <= part * one
  prove part * one < (guess + 2) * whole
  if product(guess + 1, whole) <= part * one { guess + 1 } else { guess }
}

expect times(one / 2, one / 2) == one / 4
expect times(one / 4, 3) == 1 and times(one / 4, -3) == -1
expect times(one / 4, 1) == 0 and times(one / 4, -1) == 0
