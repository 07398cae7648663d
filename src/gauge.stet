// Measures a jelly, by following the particles that started at its top, at its bottom or in
// an overhang.
import parallel
import ./filling { spacing }
import ./fixed { one }
import ./plate
import ./share { Share }

// Lengths are in thousandths of the jelly's height in the mould.
pub data Reading {
  step: Int,               // that it was taken after, or 0 at the start
  height: Int,             // of its crown above its underside
  rise: Int,               // of its crown above its foot, which is negative if it's upside down
  sway: Int,               // of its crown past its foot, in the direction of the nudge
  lean: Int,               // the same, in any direction
  torn: Int,               // a count of particles
  is_on_plate: Bool,       // leaving aside torn jelly, which a bounce can leave behind
  is_overhang_down: Bool,  // the same, of just the particles that overhung in the mould
}

// The crown and the foot are the top and bottom tenths.
data Band {
  is_crown: Bool = false,
  is_foot: Bool = false,
  is_bottom_row: Bool = false,
  is_overhang: Bool = false,
}

fn Band.at(y: Int, lowest: Int, highest: Int) -> Band {
  claim if lowest <= highest {
    result.is_crown == (10 * (highest - y) <= highest - lowest)
      and result.is_foot == (10 * (y - lowest) <= highest - lowest)
      and result.is_bottom_row == (y == lowest)
  }

  tenth = (highest - lowest) / 10
  Band { is_crown: y >= highest - tenth, is_foot: y <= lowest + tenth, is_bottom_row: y == lowest }
}

// It has each particle's band, by rank.
pub type Gauge { bands: List<Band>, full_height: Int where it > 0 }

// `overhangs` is asked about the position of each particle.
pub fn Gauge.new(fresh: [Share], overhangs: fn([Int; 3]) -> Bool) -> Gauge {
  require fresh.any(share => share.size() > 0)

  var lowest = Int.max_value(), highest = Int.min_value()
  for share in fresh {
    share.each_particle((_, position, _) => {
      (lowest, highest) = (min(lowest, position[1]), max(highest, position[1]))
    })
  }

  var bands = List.filled(fresh.sum(share => share.size()), Band {})
  for share in fresh {
    share.each_particle((rank, position, _) => {
      bands[rank] = Band {
        ..Band.at(position[1], lowest, highest),
        is_overhang: overhangs(position),
      }
    })
  }

  Gauge { full_height: survey(fresh, bands).height(), bands }
}

pub fn Gauge.read(self, step: Int, jelly: [Share]) -> Reading {
  @reading_of(step, survey(jelly, @bands))
}

fn Gauge.reading_of(self, step: Int, found: Survey) -> Reading {
  spec crown = found.crown.center()
  spec foot = found.foot.center()
  spec base = min(found.bottom_row.center()[1], found.lowest + one)

  // No tear is left out, and no length is rounded away from 0.
  claim result.torn == found.torn and result.is_on_plate == found.is_on_plate
  claim result.is_overhang_down == found.is_overhang_down
  claim @is_measure(result.height, max(crown[1] - base + spacing / 2, 0)) and result.height >= 0
  claim @is_measure(result.rise, crown[1] - foot[1])

  // A lean in any direction counts in full, to within a rounding.
  claim @is_measure(result.sway, crown[0] - foot[0])
  claim result.lean >= 0 and is_length(result.lean, result.sway, @thousandths(crown[2] - foot[2]))

  (top, bottom) = (found.crown.center(), found.foot.center())
  (sway, aside) = (@thousandths(top[0] - bottom[0]), @thousandths(top[2] - bottom[2]))
  Reading {
    step,
    height: @thousandths(found.height()),
    rise: @thousandths(top[1] - bottom[1]),
    sway,
    lean: (sway * sway + aside * aside).isqrt(),
    torn: found.torn,
    is_on_plate: found.is_on_plate,
    is_overhang_down: found.is_overhang_down,
  }
}

fn Gauge.thousandths(self, length: Int) -> Int {
  claim @is_measure(result, length)

  length * 1000 / @full_height
}

// It's the length in thousandths of the full height, rounded toward 0.
spec fn Gauge.is_measure(self, measure: Int, length: Int) -> Bool {
  lost = 1000 * length - measure * @full_height
  if length >= 0 { 0 <= lost < @full_height } else { -@full_height < lost <= 0 }
}

spec fn is_length(length: Int, x: Int, z: Int) -> Bool {
  length * length <= x * x + z * z < (length + 1) * (length + 1)
}

data Survey {
  crown: Crowd = Crowd {},
  foot: Crowd = Crowd {},
  bottom_row: Crowd = Crowd {},
  lowest: Int = Int.max_value(),
  torn: Int = 0,
  is_on_plate: Bool = false,
  is_overhang_down: Bool = false,
}

fn survey(jelly: [Share], bands: [Band]) -> Survey {
  parallel.fold(
    jelly.size,
    jelly.size,
    Survey {},
    (edit found, share_index) => found.add_share(jelly[share_index], bands),
    (edit found, take more) => found.join(more),
  )
}

fn Survey.add_share(edit self, share: Share, bands: [Band]) {
  share.each_particle((rank, position, is_torn) => @add(bands[rank], position, is_torn))
}

inline fn Survey.add(edit self, band: Band, position: [Int; 3], is_torn: Bool) {
  // A tear is counted wherever it is, and not just in the crown or the foot.
  claim @torn == old @torn + if is_torn { 1 } else { 0 }
  claim @lowest == min(old @lowest, position[1])

  // An overhang is down once any untorn particle of it is within a cell of the plate.
  claim @is_overhang_down
    == (old @is_overhang_down
      or (band.is_overhang and not is_torn and position[1] < plate.top + one))

  wide: [i128; 3] = [position[0], position[1], position[2]]
  if band.is_crown { @crown.add(wide, 1) }
  if band.is_foot { @foot.add(wide, 1) }
  if band.is_bottom_row { @bottom_row.add(wide, 1) }
  @lowest = min(@lowest, position[1])
  @torn += Int(is_torn)
  if plate.is_touched_from(position[1]) and not is_torn {
    @is_on_plate = true
    @is_overhang_down |= band.is_overhang
  }
}

fn Survey.join(edit self, more: Survey) {
  claim @torn == old @torn + more.torn and @lowest == min(old @lowest, more.lowest)
  claim @is_overhang_down == (old @is_overhang_down or more.is_overhang_down)

  @crown.add(more.crown.total, more.crown.size)
  @foot.add(more.foot.total, more.foot.size)
  @bottom_row.add(more.bottom_row.total, more.bottom_row.size)
  @lowest = min(@lowest, more.lowest)
  @torn += more.torn
  @is_on_plate |= more.is_on_plate
  @is_overhang_down |= more.is_overhang_down
}

// This starts from the jelly's underside, since it can rest a part of a cell above or below the
// plate. That's its bottom row, because a spreading rim sinks up to a cell below the rest. But once
// the jelly has tipped, its bottom row is in the air, and it's a cell above its lowest particle.
fn Survey.height(self) -> Int {
  base = min(@bottom_row.center()[1], @lowest + one)
  max(@crown.center()[1] - (base - spacing / 2), 0)
}

// Some particles, and the sum of their positions.
data Crowd { total: [i128; 3] = [0; 3], size: Int = 0 }

fn Crowd.add(edit self, total: [i128; 3], size: Int) {
  for axis in 0..3 { @total[axis] += total[axis] }
  @size += size
}

fn Crowd.center(self) -> [Int; 3] {
  [Int(@total[0] / @size), Int(@total[1] / @size), Int(@total[2] / @size)]
}
