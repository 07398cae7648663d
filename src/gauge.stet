// Measures a jelly, by following the particles that started at its top and at its bottom.
import parallel
import ./setup { spacing }
import ./share { Share }

// Lengths are in thousandths of the jelly's height in the mould.
pub data Reading {
  height: Int,  // of its crown above its lowest point
  rise: Int,    // of its crown above its foot, which is negative if it's upside down
  sway: Int,    // of its crown past its foot, in the direction of the nudge
  lean: Int,    // the same, in any direction
  torn: Int,    // a count of particles
}

// The crown and the foot are the top and bottom tenths.
data Band { is_crown: Bool = false, is_foot: Bool = false }

// It has each particle's band, by rank.
pub type Gauge { bands: List<Band>, full_height: Int }

pub fn Gauge.new(fresh: [Share]) -> Gauge {
  require fresh.any(share => share.size() > 0)

  var lowest = Int.max_value(), highest = Int.min_value()
  for share in fresh {
    share.each_particle((_, position, _) => {
      (lowest, highest) = (min(lowest, position[1]), max(highest, position[1]))
    })
  }

  tenth = (highest - lowest) / 10
  var bands = List.filled(fresh.sum(share => share.size()), Band {})
  for share in fresh {
    share.each_particle((rank, position, _) => {
      bands[rank] = Band {
        is_crown: position[1] >= highest - tenth,
        is_foot: position[1] <= lowest + tenth,
      }
    })
  }

  Gauge { full_height: survey(fresh, bands).height(), bands }
}

pub fn Gauge.read(self, jelly: [Share]) -> Reading {
  found = survey(jelly, @bands)
  (top, bottom) = (found.crown.center(), found.foot.center())
  (sway, aside) = (@thousandths(top[0] - bottom[0]), @thousandths(top[2] - bottom[2]))
  Reading {
    height: @thousandths(found.height()),
    rise: @thousandths(top[1] - bottom[1]),
    sway,
    lean: (sway * sway + aside * aside).isqrt(),
    torn: found.torn,
  }
}

fn Gauge.thousandths(self, length: Int) -> Int { length * 1000 / @full_height }

data Survey {
  crown: Crowd = Crowd {},
  foot: Crowd = Crowd {},
  lowest: Int = Int.max_value(),
  torn: Int = 0,
}

fn survey(jelly: [Share], bands: [Band]) -> Survey {
  parallel.fold(
    jelly.size,
    jelly.size,
    Survey {},
    (edit found, thread) => found.add_share(jelly[thread], bands),
    (edit found, take more) => {
      found.crown.add(more.crown.total, more.crown.size)
      found.foot.add(more.foot.total, more.foot.size)
      found.lowest = min(found.lowest, more.lowest)
      found.torn += more.torn
    },
  )
}

fn Survey.add_share(edit self, share: Share, bands: [Band]) {
  share.each_particle((rank, position, is_torn) => {
    wide: [i128; 3] = [position[0], position[1], position[2]]
    if bands[rank].is_crown { @crown.add(wide, 1) }
    if bands[rank].is_foot { @foot.add(wide, 1) }
    @lowest = min(@lowest, position[1])
    @torn += Int(is_torn)
  })
}

// This starts from the jelly's underside, since it can rest a part of a cell above or below the
// plate.
fn Survey.height(self) -> Int { @crown.center()[1] - (@lowest - spacing / 2) }

// Some particles, and the sum of their positions.
data Crowd { total: [i128; 3] = [0; 3], size: Int = 0 }

fn Crowd.add(edit self, total: [i128; 3], size: Int) {
  for axis in 0..3 { @total[axis] += total[axis] }
  @size += size
}

fn Crowd.center(self) -> [Int; 3] {
  [Int(@total[0] / @size), Int(@total[1] / @size), Int(@total[2] / @size)]
}
