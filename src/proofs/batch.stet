// Why delivering a team's wrapped totals is the same as adding its gifts one by one.
part of batch

spec fn from_lane(
  totals: [Vector; 4],
  nodes: Nodes,
  node: StencilNode,
  address: Int,
  c: Column,
  lane: Lane,
) -> Int {
  if Int(nodes[stencil_width * lane + node]) == address { totals[c][lane] } else { 0 }
}

spec fn delivered(
  totals: [Vector; 4],
  nodes: Nodes,
  node: StencilNode,
  address: Int,
  c: Column,
  pairs: Int,
) -> Int {
  require 0 <= pairs <= 4

  if pairs == 0 { return 0 }
  delivered(totals, nodes, node, address, c, pairs - 1)
    + from_lane(totals, nodes, node, address, c, pairs - 1)
    + from_lane(totals, nodes, node, address, c, pairs + 3)
}

spec fn laps(exact: Int) -> Int {
  opaque

  claim exact == wrapped(exact) + result * (1 << 64)

  (exact + (1 << 63)).floor_div(1 << 64)
}

proof fn laps_are_lost(a: Int, b: Int, count: Int) {
  require a == b + count * (1 << 64)
  claim wrapped(a) == wrapped(b)
}

proof fn delivery_is_the_gift(
  rounds: [Round],
  totals: [Vector; 4],
  nodes: Nodes,
  node: StencilNode,
  address: Int,
  c: Column,
  before: Int,
) {
  require every lane in 0..lanes { totals[c][lane] == wrapped(cell_gift(rounds, lane, node, c)) }
  claim wrapped(wrapped(before) + delivered(totals, nodes, node, address, c, 4))
    == wrapped(before + team_gift(rounds, nodes, node, address, c))

  unfold delivered(totals, nodes, node, address, c, 4) 5
  unfold team_gift(rounds, nodes, node, address, c)
  lost = lanes_sum(lane => if Int(nodes[stencil_width * lane + node]) == address {
    laps(cell_gift(rounds, lane, node, c))
  } else {
    0
  })

  laps_are_lost(
    before + team_gift(rounds, nodes, node, address, c),
    wrapped(before) + delivered(totals, nodes, node, address, c, 4),
    laps(before) + lost,
  )
}
