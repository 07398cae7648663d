// Eight particles' way through a step, with each in its own lane and its own cell.
part proofs/lockstep

import cpu/simd512
import ./gather { Motion, Speeds, is_motion, weigh }
import ./particle { Particle }
import ./fixed { Fraction, fraction_bits, one, round_shift }
import ./material { Gradient, Material, Strain, Stretched, are_strain_numbers, is_unstable }
import ./patch { mass_at, stencil_nodes }
import ./roster { Number, nobody }
import ./rows { Row, lanes, product, row }
import ./speck { Speck }
import ./spline { Offset, Share, Weight, mass_bits, offset_of, share_of, weight_bits }

// Each node's velocity along x, y and z, in the low 32 bits of each lane.
pub type Around = [[Row; 3]; stencil_nodes]

type Column = Int where 0 <= it <= 1 << (2 * weight_bits)

type Offsets = [[Offset; lanes]; 3]

// Along each axis, the weights of the three nodes.
type Weights = [[[Weight; lanes]; 3]; 3]

inline fn offsets_of(positions: [Row; 3]) -> Offsets {
  claim every axis in 0..3, lane in 0..lanes {
    result[axis][lane] == offset_of(positions[axis][lane])
  }

  var offsets: Offsets = [[0; lanes]; 3]
  for axis in 0..3 {
    for lane in 0..lanes { offsets[axis][lane] = offset_of(positions[axis][lane]) }
  }

  offsets
}

// A lane that isn't in use gets shares of 0, so it neither gathers nor scatters anything.
inline fn find_weights(edit weights: Weights, offsets: Offsets, is_in_use: fn(Int) -> Bool) {
  claim every axis in 0..3, n in 0..3, lane in 0..lanes {
    weights[axis][n][lane]
      == if axis > 0 or is_in_use(lane) { spline.weights(offsets[axis][lane])[n] } else { 0 }
  }

  for axis in 0..3 {
    for lane in 0..lanes {
      three = spline.weights(offsets[axis][lane])
      is_kept = axis > 0 or is_in_use(lane)
      for n in 0..3 {
        weights[axis][n][lane] = if is_kept { three[n] } else { 0 }
      }
    }
  }
}

// Returns the shares of the three nodes that are i and j along x and y.
inline fn line_shares(weights: Weights, i: Int, j: Int) -> [[Share; lanes]; 3] {
  require 0 <= i < 3, 0 <= j < 3
  claim every k in 0..3, lane in 0..lanes {
    result[k][lane] == Int(weights[0][i][lane]) * weights[1][j][lane] * weights[2][k][lane]
  }

  var column: [Column; lanes] = [0; lanes], shares: [[Share; lanes]; 3] = [[0; lanes]; 3]
  for lane in 0..lanes {
    column[lane] = product(weights[0][i][lane], weights[1][j][lane])
  }

  for k in 0..3 {
    for lane in 0..lanes { shares[k][lane] = product(column[lane], weights[2][k][lane]) }
  }

  shares
}

// A particle's velocity at one of its nodes. Each of three slopes adds to it over up to 1.5 cells.
type Speed = Int where -6 * one <= it <= 6 * one

type Fractions = [[Fraction; lanes]; 3]

const no_fractions: Fractions = [[0; lanes]; 3]

// The numbers of eight strains, in the order of `Strain.numbers`.
type Strains = [[Stretch; lanes]; 8]

// One step's flow can't take any of a strain's numbers past this.
type Stretch = Int where -8 * one <= it <= 8 * one

// Eight particles, on their way through a step.
pub data Round {
  numbers: [Number; lanes] = [nobody; lanes],
  specks: [Row; 4] = [[0; lanes]; 4],
  positions: [Row; 3] = [[0; lanes]; 3],  // from the start of the cells that they began in
  velocity: Fractions = no_fractions,
  slopes: [Fractions; 3] = [no_fractions; 3],  // of each part of the velocity, along each axis
  strains: Strains = [[0; lanes]; 8],
  weights: Weights = [[[0; lanes]; 3]; 3],
  // Each part of the velocity, at the middle node of each plane across x.
  planes: [[[Speed; lanes]; 3]; 3] = [[[0; lanes]; 3]; 3],
  giving_way: u8 = 0,  // a bit for each particle that creeps or is torn
  leaving: u8 = 0,     // a bit for each particle that has left its cell
}

inline fn Round.is_in_use(self, lane: Int) -> Bool { @numbers[lane] != nobody }

inline fn Round.stays(self, lane: Int) -> Bool {
  (@positions[0][lane] | @positions[1][lane] | @positions[2][lane]) >> fraction_bits == 0
}

inline fn Round.speck(self, lane: Int) -> Speck {
  [@specks[0][lane], @specks[1][lane], @specks[2][lane], @specks[3][lane]]
}

inline fn Round.flow(self, lane: Int) -> Gradient {
  var flow: Gradient = [[0; 3]; 3]
  for axis in 0..3 {
    for c in 0..3 { flow[axis][c] = @slopes[c][axis][lane] }
  }

  flow
}

// This, `stretch`, `give_way` and `advance` do what `gather.advanced` does. A stage returns false
// if that would fail for any of the particles, other than by leaving the grid.
pub simd fn Round.gather(edit self, around: Around) -> Bool {
  claim if result { @has_gathered(around) }

  offsets = offsets_of([@specks[0], @specks[1], @specks[2]])
  shares = all_shares(offsets, @numbers)
  prove every lane in 0..lanes { offsets_in(offsets, lane) == start_offsets(@specks, lane) }

  var velocity = [[0; lanes]; 3]
  for c in 0..3 {
    invariant every done in 0..c, lane in 0..lanes {
      if @numbers[lane] != nobody and -one <= velocity[done][lane] <= one {
        is_motion(
          offsets_in(offsets, lane),
          speeds_in(around, done, lane),
          velocity[done][lane],
          @slopes[done][0][lane],
          @slopes[done][1][lane],
          @slopes[done][2][lane],
        )
      }
    }

    var slopes = [[0; lanes]; 3]
    gather_part(offsets, shares, around, c, edit velocity[c], edit slopes)
    if not keep_if_fitting(slopes, edit @slopes[c]) { return false }
  }

  keep_if_fitting(velocity, edit @velocity)
}

type Shares = [[Share; lanes]; stencil_nodes]

inline fn all_shares(offsets: Offsets, numbers: [Number; lanes]) -> Shares {
  claim every lane in 0..lanes { numbers[lane] == nobody or has_shares(result, offsets, lane) }

  var weights: Weights = [[[0; lanes]; 3]; 3]
  find_weights(edit weights, offsets, lane => numbers[lane] != nobody)

  var shares: Shares = [[0; lanes]; stencil_nodes]
  for line in 0..9 {
    invariant every node in 0..3 * line, lane in 0..lanes {
      shares[node][lane] == share_in(weights, node, lane)
    }

    three = line_shares(weights, line / 3, line % 3)
    prove every k in 0..3, lane in 0..lanes {
      three[k][lane] == share_in(weights, 3 * line + k, lane)
    } by {
      share_on_line(weights, line, k, lane)
    }

    for k in 0..3 {
      invariant every node in 0..3 * line + k, lane in 0..lanes {
        shares[node][lane] == share_in(weights, node, lane)
      }

      shares[3 * line + k] = three[k]
    }
  }

  prove every lane in 0..lanes {
    if numbers[lane] != nobody { has_shares(shares, offsets, lane) }
  } by {
    weights_give_shares(weights, shares, offsets, lane)
  }

  shares
}

// Gathers one part of the velocity, and its slopes.
inline fn gather_part(
  offsets: Offsets,
  shares: Shares,
  around: Around,
  c: Int,
  edit velocity: Row,
  edit slopes: [Row; 3],
) {
  require 0 <= c < 3

  // A velocity is only cut short by `i32.wrap` if it's far too fast to be kept.
  claim every lane in 0..lanes {
    if has_shares(shares, offsets, lane) and -one <= velocity[lane] <= one {
      is_motion(
        offsets_in(offsets, lane),
        speeds_in(around, c, lane),
        velocity[lane],
        slopes[0][lane],
        slopes[1][lane],
        slopes[2][lane],
      )
    }
  }

  for lane in 0..lanes {
    invariant every done in 0..lane {
      if has_shares(shares, offsets, done) and -one <= velocity[done] <= one {
        is_motion(
          offsets_in(offsets, done),
          speeds_in(around, c, done),
          velocity[done],
          slopes[0][done],
          slopes[1][done],
          slopes[2][done],
        )
      }
    }

    found = lane_motion(offsets, shares, around, c, lane)
    velocity[lane] = found.velocity
    (slopes[0][lane], slopes[1][lane], slopes[2][lane]) =
      (found.slopes[0], found.slopes[1], found.slopes[2])
  }
}

inline fn lane_motion(
  offsets: Offsets,
  shares: Shares,
  around: Around,
  c: Int,
  lane: Int,
) -> Motion {
  require 0 <= c < 3, 0 <= lane < lanes
  claim if has_shares(shares, offsets, lane) and -one <= result.velocity <= one {
    is_motion(
      offsets_in(offsets, lane),
      speeds_in(around, c, lane),
      result.velocity,
      result.slopes[0],
      result.slopes[1],
      result.slopes[2],
    )
  }

  weighed = weigh(node => lane_part(shares, around, c, lane, node))
  proof if has_shares(shares, offsets, lane) { weighs_the_same(offsets, shares, around, c, lane) }
  velocity = round_shift(weighed.total, mass_bits)
  [x, y, z] = weighed.moments
  narrow = i32.wrap(velocity)
  Motion {
    velocity,
    slopes: [
      gather.slope(x, offsets[0][lane], narrow),
      gather.slope(y, offsets[1][lane], narrow),
      gather.slope(z, offsets[2][lane], narrow),
    ],
  }
}

inline fn lane_part(shares: Shares, around: Around, c: Int, lane: Int, node: Int) -> Int {
  require 0 <= c < 3, 0 <= lane < lanes, 0 <= node < stencil_nodes
  claim result == part_in(shares, around, c, lane, node)

  product(shares[node][lane], i32.wrap(around[node][c][lane]))
}

pub simd fn Round.stretch(edit self) -> Bool {
  claim if result { @has_strains_within(8 * one) }
  claim if result and @giving_way == 0 { @has_strains_within(one / 2) }

  var before: [[Fraction; lanes]; 8] = [[0; lanes]; 8]
  for lane in 0..lanes {
    numbers = speck.strain_of(@speck(lane)).numbers()
    for n in 0..8 { before[n][lane] = numbers[n] }
  }

  var has_fault = [0; lanes], gives_way = [0; lanes]
  for lane in 0..lanes {
    strain = Strain.of_numbers(eight(n => before[n][lane])).carried(@flow(lane))
    for n in 0..8 { @strains[n][lane] = strain.numbers()[n] }
    has_fault[lane] = if is_unstable(@flow(lane)) | strain.is_crushed() { 1 } else { 0 }
    gives_way[lane] = if strain.is_giving_way() { 1 } else { 0 }
  }

  @giving_way = rows.mask(lane => gives_way[lane] != 0)
  not rows.any(lane => has_fault[lane] != 0)
}

inline fn eight(number: fn(Int) -> Int) -> [Int; 8] {
  [number(0), number(1), number(2), number(3), number(4), number(5), number(6), number(7)]
}

inline fn numbers_in(strains: Strains, lane: Int) -> [Int; 8] { eight(n => strains[n][lane]) }

pub spec fn Round.has_strains_within(self, limit: Int) -> Bool {
  every lane in 0..lanes { are_strain_numbers(numbers_in(@strains, lane), limit) }
}

pub simd fn Round.give_way(edit self, material: Material) {
  proved require @has_strains_within(8 * one)
  claim @has_strains_within(one / 2)

  simd512.enable()
  for lane in 0..lanes {
    numbers = Stretched.of_numbers(numbers_in(@strains, lane)).relaxed(material).numbers()
    for n in 0..8 { @strains[n][lane] = numbers[n] }
  }
}

pub simd fn Round.advance(edit self, material: Material) -> Bool {
  proved require @has_strains_within(one / 2)

  if not @push_back(material) { return false }
  @move()
  @prepare_to_scatter()
  @leaving = rows.mask(lane => not @stays(lane))
  true
}

// Takes the stress off the flow.
inline fn Round.push_back(edit self, material: Material) -> Bool {
  proved require @has_strains_within(one / 2)

  var affine = [[[0; lanes]; 3]; 3]
  for lane in 0..lanes {
    stress = Strain.of_numbers(numbers_in(@strains, lane)).stress(material)
    for c in 0..3 {
      for axis in 0..3 {
        affine[c][axis][lane] = @slopes[c][axis][lane] - stress[axis][c]
      }
    }
  }

  for c in 0..3 {
    if not keep_if_fitting(affine[c], edit @slopes[c]) { return false }
  }

  true
}

inline fn Round.move(edit self) {
  proved require @has_strains_within(one / 2)

  for c in 0..3 {
    @positions[c] = row(lane => speck.inside(@speck(lane), c) + @velocity[c][lane])
  }

  for lane in 0..lanes {
    position = [@positions[0][lane], @positions[1][lane], @positions[2][lane]]
    packed = speck.pack(position, Strain.of_numbers(numbers_in(@strains, lane)))
    for n in 0..4 { @specks[n][lane] = packed[n] }
  }
}

inline fn fits(n: Int) -> Bool { (n >= -one) & (n <= one) }

// Returns false if any of the numbers isn't a Fraction, and what's kept is then of no use.
inline fn keep_if_fitting(raw: [Row; 3], edit kept: Fractions) -> Bool {
  // Numbers that fit are kept as they are, and any other is reported.
  claim result == every n in 0..3, lane in 0..lanes { -one <= raw[n][lane] <= one }
  claim if result {
    every n in 0..3, lane in 0..lanes { kept[n][lane] == raw[n][lane] }
  }

  var misfit = false
  for lane in 0..lanes {
    is_fit = fits(raw[0][lane]) & fits(raw[1][lane]) & fits(raw[2][lane])
    for n in 0..3 {
      kept[n][lane] = if is_fit { raw[n][lane] } else { 0 }
    }

    misfit |= not is_fit
  }

  not misfit
}

// Only the particles that are still in their cells scatter with the round.
inline fn Round.prepare_to_scatter(edit self) {
  offsets = offsets_of(@positions)
  scatters = row(lane => Int(@is_in_use(lane) & @stays(lane)))
  find_weights(edit @weights, offsets, lane => scatters[lane] != 0)
  for c in 0..3 {
    for lane in 0..lanes {
      var to_center = 0
      for axis in 0..3 {
        to_center += product(offsets[axis][lane], @slopes[c][axis][lane])
      }

      middle = @velocity[c][lane] - round_shift(to_center, weight_bits)
      for i in 0..3 {
        @planes[c][i][lane] = stepped(middle, i, @slopes[c][0][lane])
      }
    }
  }
}

// Adds what the particles hand to the three nodes that are i and j along x and y. The totals wrap
// only where a patch's sums would.
pub inline fn Round.scatter(self, i: Int, j: Int, edit totals: [[Row; 4]; 3]) {
  shares = line_shares(@weights, i, j)
  for k in 0..3 {
    for lane in 0..lanes { totals[k][mass_at][lane] +%= shares[k][lane] }
    for c in 0..3 {
      for lane in 0..lanes {
        plane = @planes[c][i][lane]
        speed = stepped(stepped(plane, j, @slopes[c][1][lane]), k, @slopes[c][2][lane])
        totals[k][c][lane] +%= product(shares[k][lane], speed)
      }
    }
  }
}

// Goes from the middle of three nodes to the first, the middle or the last.
inline fn stepped(middle: Int, place: Int, slope: Fraction) -> Int {
  if place == 0 { middle - slope } else if place == 1 { middle } else { middle + slope }
}
