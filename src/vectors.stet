// Vector code. A vector is eight numbers that the processor handles as one, and a lane is one of
// them.
//
// A `simd fn` only uses the whole width of AVX-512 if it has a local that's one Vector, as `vector`
// does, or calls `simd512.enable`. So look at `stet asm` after editing one.

pub const lanes = 8

pub type Lane = Int where 0 <= it < lanes
pub type Vector = [Int; lanes]

pub inline fn vector(in_lane: fn(Int) -> Int) -> Vector {
  var out = [0; lanes]
  for lane in 0..lanes { out[lane] = in_lane(lane) }
  out
}

// Returns a bit for each lane, which is set if the test holds there.
pub inline fn mask(holds: fn(Int) -> Bool) -> u8 {
  var bits: u8 = 0
  for lane in 0..lanes {
    bits |= if holds(lane) { u8(1) << lane } else { 0 }
  }

  bits
}

pub inline fn any(holds: fn(Int) -> Bool) -> Bool { mask(holds) != 0 }

// Vectors multiply numbers of 32 bits in one instruction, and wider ones in several.
pub inline fn product(a: Int, b: Int) -> Int { Int(i32(a)) * Int(i32(b)) }

// Divides as `/` does, which vectors can't. A float only guesses the quotient, as the true one or
// one less, and the remainder settles which.
pub inline fn divide(dividend: Int, divisor: Int) -> Int {
  proved require 1 <= divisor <= 1 << 60,
    dividend > Int.min_value(),
    dividend.abs() < divisor * (1 << 30)
  claim result == dividend / divisor

  size = max(dividend, 0 -% dividend)
  guess = (F64(size) * (just_under_one / F64(divisor))).to_int_clamped(0, 1 << 30)
  prove guess * divisor <= size
  prove size < (guess + 2) * divisor
  quotient = if size -% guess *% divisor >= divisor { guess + 1 } else { guess }
  if dividend < 0 { -quotient } else { quotient }
}

// Rounds down as `isqrt` does, in the same way as `divide`.
pub inline fn square_root(n: Int) -> Int {
  proved require 0 <= n < 1 << 60
  claim 0 <= result < 1 << 30 and result * result <= n < (result + 1) * (result + 1)

  guess = (F64(n).sqrt() * just_under_one).to_int_clamped(0, 1 << 30)
  prove guess * guess <= n
  prove n < (guess + 2) * (guess + 2)
  if product(guess + 1, guess + 1) <= n { guess + 1 } else { guess }
}

// This takes off far more than a float's roundings can add, and far less than one part in 2^30.
pub const just_under_one = 1.0 - 1.0 / F64(1 << 40)

// Takes a record of four numbers for each lane, and returns a vector for each of the four.
pub inline fn from_records(record: fn(Int) -> [Int; 4]) -> [Vector; 4] {
  claim every c in 0..4, lane in 0..lanes { result[c][lane] == record(lane)[c] }

  var pairs = [[0; lanes]; 4]
  for n in 0..4 {
    (low, high) = (record(n), record(n + 4))
    pairs[n] = vector(lane => if lane < 4 { low[lane % 4] } else { high[lane % 4] })
  }

  transposed_halves(pairs)
}

// The other way around.
pub inline fn to_records(vectors: [Vector; 4], visit: fn(Int, [Int; 4])) {
  pairs = to_pairs(vectors)
  for n in 0..4 {
    (low, high) = halves(pairs[n])
    visit(n, low)
    visit(n + 4, high)
  }
}

// Vector n of the result has the records of lanes n and n + 4.
pub inline fn to_pairs(vectors: [Vector; 4]) -> [Vector; 4] {
  claim every n in 0..4, c in 0..4 {
    result[n][c] == vectors[c][n] and result[n][c + 4] == vectors[c][n + 4]
  }

  transposed_halves(vectors)
}

pub inline fn halves(pair: Vector) -> ([Int; 4], [Int; 4]) {
  claim every c in 0..4 { result.0[c] == pair[c] and result.1[c] == pair[c + 4] }

  var low = [0; 4], high = [0; 4]
  for c in 0..4 { low[c] = pair[c] }
  for c in 0..4 { high[c] = pair[c + 4] }
  (low, high)
}

// Takes a pair of numbers for each lane, and returns a vector for each of the two.
pub inline fn from_pairs(pair: fn(Int) -> [Int; 2]) -> [Vector; 2] {
  claim every c in 0..2, lane in 0..lanes { result[c][lane] == pair(lane)[c] }

  var mixed = [[0; lanes]; 2]
  for n in 0..2 {
    four = [pair(n), pair(n + 2), pair(n + 4), pair(n + 6)]
    mixed[n] = vector(lane => four[lane / 2][lane % 2])
  }

  [shuffled(mixed[0], mixed[1], evens), shuffled(mixed[0], mixed[1], odds)]
}

const evens: Vector = [0, 8, 2, 10, 4, 12, 6, 14]
const odds: Vector = [1, 9, 3, 11, 5, 13, 7, 15]

// Four vectors are two squares of 4 by 4, side by side. This flips each about its diagonal.
inline fn transposed_halves(vectors: [Vector; 4]) -> [Vector; 4] {
  (fronts, backs) = ([0, 1, 8, 9, 4, 5, 12, 13], [2, 3, 10, 11, 6, 7, 14, 15])
  (a, b) = (shuffled(vectors[0], vectors[1], evens), shuffled(vectors[0], vectors[1], odds))
  (c, d) = (shuffled(vectors[2], vectors[3], evens), shuffled(vectors[2], vectors[3], odds))
  [shuffled(a, c, fronts), shuffled(b, d, fronts), shuffled(a, c, backs), shuffled(b, d, backs)]
}

// Picks lanes from two vectors, with those of the second numbered from 8.
inline fn shuffled(a: Vector, b: Vector, picks: Vector) -> Vector {
  vector(lane => if picks[lane] < lanes { a[picks[lane] % lanes] } else { b[picks[lane] % lanes] })
}
