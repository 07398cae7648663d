import random
import ./dealer { deal }
import ./particle { Particle }
import ./plain
import ./strains { strain_with }

// A column of ten particles, from which `place` makes each one's x, y and z, given its height.
fn column(place: fn(Int) -> [Int; 3]) -> List<Share> {
  particles = List.filled_by(10, row => {
    [x, y, z] = place(row * spacing + spacing / 2)
    Particle { position: [x, y, z] }
  })

  deal(particles, 3)
}

const upright = Reading {
  step: 1,
  height: 1000,
  rise: 947,
  sway: 0,
  lean: 0,
  torn: 0,
  is_on_plate: true,
  is_overhang_down: false,
}

test "it measures against the height in the mould, wherever that started" {
  gauge = Gauge.new(column(y => [0, y + 7 * spacing, 0]), _ => false)
  expect gauge.read(1, column(y => [0, y, 0])) == upright
  expect gauge.read(1, column(y => [5 * spacing, y / 2, 0]))
    == Reading { ..upright, height: 526, rise: 473 }
  expect gauge.read(1, column(y => [-3 * y / 5, 0, 4 * y / 5]))
    == Reading { ..upright, height: 52, rise: 0, sway: -568, lean: 946 }
}

test "a jelly is on the plate until it's a cell above it, and a torn crumb doesn't count" {
  gauge = Gauge.new(column(y => [0, y, 0]), _ => false)
  lift = each(0, one - 1, one, 50 * one)
  crumb = Particle { position: [0, plate.top, 0], strain: strain_with(is_torn: true) }
  jelly = column(y => [0, plate.top + lift + y - spacing / 2, 0]) + deal([crumb], 1)
  expect gauge.read(1, jelly).is_on_plate == (lift < one)
}

// Where the particles that started within a tenth of the top, or of the bottom, now are on average.
fn plain_center(fresh: [Particle], now: [Particle], is_top: Bool) -> List<Int> {
  heights = fresh.map(particle => Int(particle.position[1])).sorted()
  (low, high) = (heights[0], heights[heights.size - 1])
  edge = if is_top { high } else { low }
  ranks = List
    .filled_by(fresh.size, rank => rank)
    .filter(rank => 10 * (fresh[rank].position[1] - edge).abs() <= high - low)
  [0, 1, 2].map(axis => ranks.sum(rank => Int(now[rank].position[axis])) / ranks.size)
}

fn plain_height(fresh: [Particle], now: [Particle]) -> Int {
  start = fresh.map(particle => Int(particle.position[1])).sorted()[0]
  bottom_row =
    List.filled_by(fresh.size, rank => rank).filter(rank => fresh[rank].position[1] == start)
  average = bottom_row.sum(rank => Int(now[rank].position[1])) / bottom_row.size
  lowest = now.map(particle => Int(particle.position[1])).sorted()[0]
  max(plain_center(fresh, now, true)[1] - min(average, lowest + one) + one / 4, 0)
}

type ShareCount = Int where 1 <= it <= 50

test "any jelly reads as a plain list of its particles does, in any number of shares" (
  seed: u64,
  share_count: ShareCount,
) {
  // Rounding the heights puts several particles in each row.
  row_height = each(1, 2 * one)
  fresh = plain.cloud(seed, 40, 5, 0).map(particle => {
    [x, y, z] = particle.position
    Particle { ..particle, position: [x, y - y.floor_mod(row_height), z] }
  })

  now = plain.cloud(seed +% 1, 40, 9, 1).map(particle => {
    Particle { ..particle, strain: strain_with(is_torn: particle.velocity[0] != 0) }
  })

  full = plain_height(fresh, fresh)
  (top, bottom) = (plain_center(fresh, now, true), plain_center(fresh, now, false))
  apart = [0, 1, 2].map(axis => (top[axis] - bottom[axis]) * 1000 / full)
  whole_overhangs = List
    .filled_by(now.size, rank => rank)
    .filter(rank => fresh[rank].position[0] > 4 * one and not now[rank].strain.is_torn)
    .map(rank => now[rank])

  gauge = Gauge.new(deal(fresh, 3), start => start[0] > 4 * one)
  expect gauge.read(1, deal(now, share_count)) == Reading {
    step: 1,
    height: plain_height(fresh, now) * 1000 / full,
    rise: apart[1],
    sway: apart[0],
    lean: (apart[0].pow(2) + apart[2].pow(2)).isqrt(),
    torn: now.count(particle => particle.strain.is_torn),
    is_on_plate: plain.scatter(now.filter(particle => not particle.strain.is_torn))
      .any((node, _) => node.1 <= 1),
    is_overhang_down: plain.scatter(whole_overhangs).any((node, _) => node.1 <= 1),
  }
}

// Five rows of eight, from which `lift` makes each particle's height, given its row and its column.
fn slab(lift: fn(Int, Int) -> Int) -> List<Share> {
  particles =
    List.filled_by(40, n => Particle { position: [n % 8 * spacing, lift(n / 8, n % 8), 0] })
  deal(particles, 3)
}

test "a slab whose rows have closed up is lower, however uneven its underside is" (seed: u64) {
  gauge = Gauge.new(slab((row, _) => row * spacing), _ => false)
  var rng = random.new(seed)
  (apart, dent, sunk_row) = (rng.below(spacing), rng.below(one), 1 + rng.below(3))

  // One side of the bottom row is down by as much as the other is up, and the rim of a higher row
  // has rolled down past them.
  uneven = slab((row, column) => match (row, column) {
    (0, 0) | (0, 1) => plate.top - dent / 2
    (0, 6) | (0, 7) => plate.top + dent / 2
    (_, 0) if row == sunk_row => plate.top - dent
    else => plate.top + row * apart
  })

  even = slab((row, _) => plate.top + row * apart)
  expect gauge.read(1, uneven).height == gauge.read(1, even).height
  expect gauge.read(1, even).height < 1000
}

test "a jelly that's upside down is measured from a cell above its lowest particle, down to 0" {
  gauge = Gauge.new(column(y => [0, y, 0]), _ => false)
  expect gauge.read(1, column(y => [0, 10 * spacing - y, 0])).height == 0

  // Only its foot is in the air.
  expect gauge.read(1, column(y => [0, if y < spacing { 50 * spacing } else { y }, 0])).height
    == 684
}
