// What a merged grid is, and why going round a block's ring adds it up.
part of grid

// One of a node's sums, over the first `count` shares.
spec fn total(shares: [Share], count: Int, key: Key, place: Int, c: Column) -> Int {
  if count <= 0 or count > shares.size { return 0 }
  total(shares, count - 1, key, place, c) + shares[count - 1].patch.sum_at(key, place, c)
}

spec fn is_merged(
  velocities: [Velocity],
  shares: [Share],
  share_index: Int,
  gravity: Fraction,
) -> Bool {
  opaque
  0 <= share_index < shares.size
    and are_merged(
      velocities,
      shares,
      share_index,
      gravity,
      shares[share_index].patch.keys.size * block_strips,
    )
}

spec fn are_merged(
  velocities: [Velocity],
  shares: [Share],
  share_index: Int,
  gravity: Fraction,
  strips: Int,
) -> Bool {
  require 0 <= share_index < shares.size

  every node in 0..strips * lanes {
    if needs(shares[share_index], node) {
      node < velocities.size
        and is_node_velocity(
          velocities[node],
          shares,
          key_at(shares[share_index], node),
          node % block_nodes,
          gravity,
        )
    }
  }
}

spec fn key_at(share: Share, node: Int) -> Key {
  block = node / block_nodes
  if 0 <= block < share.patch.keys.size { share.patch.keys[block] } else { unused }
}

// A share needs the nodes that it gave mass to, or all of its nodes if it has newcomers.
spec fn needs(share: Share, node: Int) -> Bool {
  key_at(share, node) != unused
    and 0 <= node < share.patch.sums.size
    and (share.has_newcomers or share.patch.sums[node][mass_at] != 0)
}

spec fn is_node_velocity(
  velocity: Velocity,
  shares: [Share],
  key: Key,
  place: Int,
  gravity: Fraction,
) -> Bool {
  opaque
  is_velocity(
    velocity,
    wrapped(total(shares, shares.size, key, place, 0)),
    wrapped(total(shares, shares.size, key, place, 1)),
    wrapped(total(shares, shares.size, key, place, 2)),
    wrapped(total(shares, shares.size, key, place, mass_at)),
    blocks.origin(key)[1] + place / 16 <= plate.top_node,
    gravity,
  )
}

// A node with this momentum and mass isn't crowded, and moves at this velocity.
spec fn is_velocity(
  velocity: Velocity,
  x: Int,
  y: Int,
  z: Int,
  mass: Int,
  is_in_plate: Bool,
  gravity: Fraction,
) -> Bool {
  free = [speed_of(x, mass), speed_of(y, mass) - gravity, speed_of(z, mass)]
  is_possible(x, mass)
    and is_possible(y, mass)
    and is_possible(z, mass)
    and if is_in_plate { is_contact(free, unpacked(velocity)) } else { unpacked(velocity) == free }
}

spec fn is_possible(momentum: Int, mass: Int) -> Bool {
  0 <= mass <= heaviest_node and -fastest * mass <= momentum <= fastest * mass
}

spec fn speed_of(momentum: Int, mass: Int) -> Int {
  opaque

  claim -fastest <= result <= fastest

  if is_possible(momentum, mass) { momentum / max(mass, 1) } else { 0 }
}

spec fn unpacked(velocity: Velocity) -> [Int; 3] {
  [speed_along(velocity, 0), speed_along(velocity, 1), speed_along(velocity, 2)]
}

spec fn are_speeds(parts: [Int; 3]) -> Bool {
  parts[0].abs() <= 8 * one and parts[1].abs() <= 8 * one and parts[2].abs() <= 8 * one
}

spec fn is_contact(before: [Int; 3], after: [Int; 3]) -> Bool {
  are_speeds(after) and after == contact_of(before)
}

spec fn contact_of(before: [Int; 3]) -> [Int; 3] {
  opaque

  claim are_speeds(result)

  if are_speeds(before) { plate.contact(before[0], before[1], before[2]) } else { [0; 3] }
}

spec fn are_velocities(
  found: [Velocity; lanes],
  totals: Strip,
  is_in_plate: Bool,
  gravity: Fraction,
) -> Bool {
  every lane in 0..lanes {
    is_velocity(
      found[lane],
      totals[0][lane],
      totals[1][lane],
      totals[2][lane],
      totals[mass_at][lane],
      is_in_plate,
      gravity,
    )
  }
}

spec fn are_held(held: [List<Key>], shares: [Share]) -> Bool {
  held.size == shares.size
    and every share_index in 0..shares.size { held[share_index] == shares[share_index].patch.keys }
}

spec fn is_in_use(shares: [Share], holder: Holder) -> Bool {
  holder.share_index < shares.size
    and shares[holder.share_index].patch.keys.get(holder.block) is some(key)
    and key != unused
}

spec fn is_copy(copied: Strip, share: Share, key: Key, strip: Int) -> Bool {
  opaque
  every c in 0..4, lane in 0..lanes {
    copied[c][lane] == share.patch.sum_at(key, strip * lanes + lane, c)
  }
}

spec fn is_sum(before: Strip, more: Strip, after: Strip) -> Bool {
  opaque
  every c in 0..4, lane in 0..lanes { after[c][lane] == plus(before[c][lane], more[c][lane]) }
}

spec fn is_total(totals: Strip, shares: [Share], key: Key, strip: Int) -> Bool {
  opaque
  every c in 0..4, lane in 0..lanes {
    totals[c][lane] == wrapped(total(shares, shares.size, key, strip * lanes + lane, c))
  }
}

// The sum over the shares from `own` back to just short of `next`.
spec fn arc(shares: [Share], key: Key, place: Int, c: Column, own: Int, next: Int) -> Int {
  total(shares, own + 1, key, place, c)
    - total(shares, next + 1, key, place, c)
    + if next < own { 0 } else { total(shares, shares.size, key, place, c) }
}

spec fn is_partial(
  totals: Strip,
  shares: [Share],
  key: Key,
  strip: Int,
  own: Int,
  next: Int,
) -> Bool {
  opaque
  every c in 0..4, lane in 0..lanes {
    totals[c][lane] == wrapped(arc(shares, key, strip * lanes + lane, c, own, next))
  }
}

spec fn has_strip(
  before: [Velocity],
  after: [Velocity],
  at: Int,
  found: [Velocity; lanes],
) -> Bool {
  0 <= at
    and at * lanes + lanes <= after.size
    and after.size == before.size
    and every node in 0..after.size {
      after[node]
        == if at * lanes <= node < at * lanes + lanes {
          found[node - at * lanes]
        } else {
          before[node]
        }
    }
}

proof fn own_strip(
  shares: [Share],
  share_index: Size,
  block: Size,
  strip: StripNumber,
  copied: Strip,
) {
  require is_in_use(shares, Holder { share_index, block })
  require every c in 0..4, lane in 0..lanes {
    shares[share_index].patch.sums.get(block * block_nodes + strip * lanes + lane) is some(sum)
      and copied[c][lane] == sum[c]
  }

  spec first = block * block_nodes + strip * lanes
  claim is_copy(copied, shares[share_index], shares[share_index].patch.keys[block], strip)
  claim every node in first..first + lanes {
    shares[share_index].patch.sums.get(node) is some(sum)
      and sum[mass_at] == copied[mass_at][node - first]
  }
}

proof fn a_link_passes_one_copy(
  held: [List<Key>],
  shares: [Share],
  key: Key,
  place: Int,
  c: Column,
  share_index: Size,
  next: Holder,
) {
  require are_held(held, shares),
    share_index < shares.size,
    is_previous(held, key, share_index, next)
  claim arc(shares, key, place, c, share_index, next.share_index)
    == shares[share_index].patch.sum_at(key, place, c)
}

proof fn ring_starts(
  held: [List<Key>],
  shares: [Share],
  key: Key,
  strip: Int,
  own: Size,
  next: Holder,
  totals: Strip,
) {
  require are_held(held, shares),
    own < shares.size,
    is_previous(held, key, own, next),
    is_copy(totals, shares[own], key, strip)
  claim is_partial(totals, shares, key, strip, own, next.share_index)

  prove every c in 0..4, lane in 0..lanes {
    totals[c][lane] == wrapped(arc(shares, key, strip * lanes + lane, c, own, next.share_index))
  } by {
    a_link_passes_one_copy(held, shares, key, strip * lanes + lane, c, own, next)
  }
}

proof fn ring_goes_on(
  held: [List<Key>],
  shares: [Share],
  key: Key,
  strip: Int,
  own: Size,
  share_index: Size,
  next: Holder,
  before: Strip,
  more: Strip,
  after: Strip,
) {
  require are_held(held, shares),
    own < shares.size,
    share_index < shares.size,
    share_index != own,
    held[own].has(key)
  require is_previous(held, key, share_index, next),
    is_partial(before, shares, key, strip, own, share_index)
  require is_copy(more, shares[share_index], key, strip), is_sum(before, more, after)
  claim is_partial(after, shares, key, strip, own, next.share_index)

  prove every c in 0..4, lane in 0..lanes {
    after[c][lane] == wrapped(arc(shares, key, strip * lanes + lane, c, own, next.share_index))
  } by {
    a_link_passes_one_copy(held, shares, key, strip * lanes + lane, c, share_index, next)
    sums.wrapping_can_wait(
      arc(shares, key, strip * lanes + lane, c, own, share_index),
      more[c][lane],
    )
  }
}

proof fn one_more_strip(
  before: [Velocity],
  after: [Velocity],
  shares: [Share],
  share_index: Size,
  gravity: Fraction,
  block: Size,
  strip: StripNumber,
  totals: Strip,
  found: [Velocity; lanes],
) {
  require is_in_use(shares, Holder { share_index, block })

  spec key = shares[share_index].patch.keys[block]
  spec at = block * block_strips + strip

  require are_merged(before, shares, share_index, gravity, at), has_strip(before, after, at, found)
  require is_total(totals, shares, key, strip),
    are_velocities(found, totals, blocks.origin(key)[1] + strip / 2 <= plate.top_node, gravity)

  claim are_merged(after, shares, share_index, gravity, at + 1)
}
