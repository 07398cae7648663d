// What each stage of a round has done, in the terms of the one-particle step.
part of lockstep

type Lane = Int where 0 <= it < lanes
type Axis = Int where 0 <= it < 3
type Node = Int where 0 <= it < stencil_nodes

spec fn offsets_in(offsets: Offsets, lane: Lane) -> [Offset; 3] {
  [offsets[0][lane], offsets[1][lane], offsets[2][lane]]
}

spec fn start_offsets(specks: [Row; 4], lane: Lane) -> [Offset; 3] {
  [offset_of(specks[0][lane]), offset_of(specks[1][lane]), offset_of(specks[2][lane])]
}

pub spec fn speeds_in(around: Around, c: Axis, lane: Lane) -> Speeds {
  opaque

  claim every node in 0..stencil_nodes { result[node] == i32.wrap(around[node][c][lane]) }

  var speeds = [i32(0); stencil_nodes]
  for node in 0..stencil_nodes { speeds[node] = i32.wrap(around[node][c][lane]) }
  speeds
}

spec fn share_in(weights: Weights, node: Node, lane: Lane) -> Int {
  opaque
  Int(weights[0][node / 9][lane]) * weights[1][node / 3 % 3][lane] * weights[2][node % 3][lane]
}

proof fn share_on_line(weights: Weights, line: Int, k: Axis, lane: Lane) {
  require 0 <= line < 9
  claim share_in(weights, 3 * line + k, lane)
    == Int(weights[0][line / 3][lane]) * weights[1][line % 3][lane] * weights[2][k][lane]

  prove (3 * line + k) / 9 == line / 3 and (3 * line + k) / 3 == line and (3 * line + k) % 3 == k
}

spec fn has_shares(shares: Shares, offsets: Offsets, lane: Lane) -> Bool {
  opaque
  every node in 0..stencil_nodes {
    shares[node][lane] == share_of(offsets_in(offsets, lane), node)
  }
}

proof fn weights_give_shares(weights: Weights, shares: Shares, offsets: Offsets, lane: Lane) {
  require every axis in 0..3, n in 0..3 {
    weights[axis][n][lane] == spline.weights(offsets[axis][lane])[n]
  }

  require every node in 0..stencil_nodes { shares[node][lane] == share_in(weights, node, lane) }
  claim has_shares(shares, offsets, lane)

  prove every node in 0..stencil_nodes {
    share_in(weights, node, lane) == share_of(offsets_in(offsets, lane), node)
  } by {
    unfold share_in(weights, node, lane)
    prove weights[0][node / 9][lane] == spline.weights(offsets[0][lane])[node / 9]
    prove weights[1][node / 3 % 3][lane] == spline.weights(offsets[1][lane])[node / 3 % 3]
    prove weights[2][node % 3][lane] == spline.weights(offsets[2][lane])[node % 3]
  }
}

proof fn weighs_the_same(offsets: Offsets, shares: Shares, around: Around, c: Axis, lane: Lane) {
  require has_shares(shares, offsets, lane)
  claim gather.weighing(offsets_in(offsets, lane), speeds_in(around, c, lane))
    == gather.totals(node => part_in(shares, around, c, lane, node))

  prove every node in 0..stencil_nodes {
    part_in(shares, around, c, lane, node)
      == gather.part_of(offsets_in(offsets, lane), speeds_in(around, c, lane), node)
  } by {
    parts_agree(offsets, shares, around, c, lane, node)
  }

  unfold gather.weighing(offsets_in(offsets, lane), speeds_in(around, c, lane))
}

spec fn part_in(shares: Shares, around: Around, c: Axis, lane: Lane, node: Int) -> Int {
  opaque
  if 0 <= node < stencil_nodes {
    shares[node][lane] * Int(i32.wrap(around[node][c][lane]))
  } else {
    0
  }
}

proof fn parts_agree(
  offsets: Offsets,
  shares: Shares,
  around: Around,
  c: Axis,
  lane: Lane,
  node: Node,
) {
  require has_shares(shares, offsets, lane)
  claim part_in(shares, around, c, lane, node)
    == gather.part_of(offsets_in(offsets, lane), speeds_in(around, c, lane), node)

  unfold has_shares(shares, offsets, lane)
  prove shares[node][lane] == share_of(offsets_in(offsets, lane), node)
  prove speeds_in(around, c, lane)[node] == i32.wrap(around[node][c][lane])
}

pub spec fn Round.has_gathered(self, around: Around) -> Bool {
  every c in 0..3, lane in 0..lanes {
    @numbers[lane] == nobody
      or is_motion(
        start_offsets(@specks, lane),
        speeds_in(around, c, lane),
        @velocity[c][lane],
        @slopes[c][0][lane],
        @slopes[c][1][lane],
        @slopes[c][2][lane],
      )
  }
}
