// Decides what became of the jelly.
import ./gauge { Reading }

pub table Verdict | headline: Str {
  stands          | "IT STANDS. Serve it proudly."
  sags            | "IT SAGS. It stays up, but it has lost some of its shape."
  cracks          | "IT CRACKS. It stays up, but it has started to tear."
  droops          | "IT TIPS OR DROOPS. An overhang comes down to the plate."
  slumps          | "IT SLUMPS. It can't carry its own weight."
  tears           | "IT TEARS. Make it firmer, or turn it out more gently."
  collapses       | "IT SLUMPS AND TEARS. Serve it in a bowl, and call it a trifle."
  topples         | "IT TOPPLES. Make it firmer, shorter or wider."
  undecided       | "TOO EARLY TO TELL. It hasn't settled, so give it more --steps."
}

// These are in thousandths of the height in the mould.
const sagged_height = 880
const slumped_height = 700
const sagged_lean = 150
const toppled_lean = 333
const settled_drift = 20

// A jelly tears, and doesn't just crack, if one particle in this many is torn.
const torn_one_in = 50

pub data Ruling {
  verdict: Verdict,
  pose: Reading,         // the one that it was judged by
  seen_in: Int? = none,  // the step of that pose, unless it's how the jelly ended
}

// Judges a whole run, by readings at even times from its start to its end. `fall` is the jelly as
// it was seen toppled between two of them, if it ever was. `had_time` says whether the run was long
// enough for a jelly to settle.
pub fn decide(readings: [Reading], fall: Reading?, particles: Size, had_time: Bool) -> Ruling {
  require readings.size > 0

  spec end = readings[readings.size - 1]
  spec ending = readings[readings.size - readings.size / 4..]

  // Nobody is told that a jelly stays up if it was ever seen on its side or upside down, while
  // most of it was whole. Nor if it had no time to fall, or ended up under 70% of its height.
  claim if result.verdict is :stands | :sags | :cracks {
    fall is none and every seen in readings {
      2 * seen.torn > particles or (seen.rise >= 0 and seen.lean <= max(seen.rise, 333))
    }
  }

  claim if result.verdict is :stands | :sags | :cracks {
    had_time and has_settled(readings) and ending.sum(seen => seen.height) >= 700 * ending.size
  }

  // Nor while it's still bouncing, since nobody knows how it'll land.
  claim if result.verdict is :stands | :sags | :cracks {
    every seen in ending { seen.is_on_plate }
  }

  // Nor if an overhang ends on the plate, or touches it at any reading near the end.
  claim if result.verdict is :stands | :sags | :cracks {
    not end.is_overhang_down and every seen in ending { not seen.is_overhang_down }
  }

  // It's said to tip or droop only if one does, and only if it would otherwise have stayed up.
  claim if result.verdict == :droops {
    (any seen in ending { seen.is_overhang_down })
      and (every seen in ending { seen.is_on_plate })
      and (every seen in readings {
        2 * seen.torn > particles or (seen.rise >= 0 and seen.lean <= max(seen.rise, 333))
      })
      and fall is none
      and had_time
      and has_settled(readings)
      and ending.sum(seen => seen.height) >= 700 * ending.size
      and 50 * end.torn <= particles
  }

  // One that stands is whole at the end. In the last quarter of the run it averages 88% of its
  // height, and comes within 15% of upright.
  claim if result.verdict == :stands {
    end.torn <= 0
      and ending.sum(seen => seen.height) >= 880 * ending.size
      and any seen in ending { seen.lean <= 150 }
  }

  // Nobody is told that a jelly slumps unless it ended up low while it was the right way up, or
  // too torn to have a way up.
  claim if result.verdict is :slumps | :collapses {
    ending.sum(seen => seen.height) < 700 * ending.size
      and (2 * end.torn > particles
        or every seen in ending { seen.rise >= 0 and seen.lean <= max(seen.rise, 333) })
  }

  // Unless a moment is named, the pose is from the end of the run, and leans no further than the
  // jelly was left.
  claim if result.seen_in is none {
    result.pose.lean <= end.lean
      and (result.pose == end or any seen in ending {
        seen.lean == result.pose.lean and seen.rise == result.pose.rise
      })
  }

  // If one is, the jelly topples, and the pose is just how it was seen in that step.
  claim if result.seen_in is some(step) {
    result.verdict == :topples
      and ((fall is some(seen) and is_pose_of(result.pose, step, seen))
        or any seen in readings { is_pose_of(result.pose, step, seen) })
  }

  // A jelly that's sound all along, and has settled on the plate, isn't turned away.
  claim if fall is none
      and had_time
      and has_settled(readings)
      and every seen in readings {
        seen.torn == 0 and seen.height >= 880 and seen.rise >= 0 and seen.lean <= 150
      }
      and every seen in ending { seen.is_on_plate and not seen.is_overhang_down } {
    result.verdict == :stands
  }

  is_settled = had_time and has_settled(readings)
  pose = if is_settled { resting_pose(readings) } else { readings[readings.size - 1] }
  verdict = judge(pose, particles, is_settled)

  tipped: Reading? = match verdict {
    // A jelly that rolls right over can end up on its foot again.
    :stands | :sags | :cracks | :droops | :undecided =>
      readings.first_where(seen => has_toppled(seen, particles)) else fall
    // One that's still rolling is low on average, whether or not it has kept its shape.
    :slumps | :collapses => last_quarter(readings)
      .first_where(seen => has_toppled(Reading { ..seen, torn: pose.torn }, particles))
    :tears | :topples => none
  }

  if tipped is some(fallen) {
    return Ruling {
      verdict: :topples,
      pose: Reading { ..fallen, torn: pose.torn },
      seen_in: fallen.step,
    }
  }

  if verdict is :stands | :sags | :cracks {
    later = last_quarter(readings)

    // One that's in flight keeps its shape, which can pass for having settled.
    if later.any(seen => not seen.is_on_plate) { return Ruling { verdict: :undecided, pose } }

    // A wide one meets the plate before it leans far, and a ledge is in neither its top nor its
    // foot.
    if later.any(seen => seen.is_overhang_down) { return Ruling { verdict: :droops, pose } }
  }

  Ruling { verdict, pose }
}

spec fn is_pose_of(pose: Reading, step: Int, seen: Reading) -> Bool {
  seen.step == step and seen.height == pose.height and seen.lean == pose.lean
}

// Once most of it is torn it has no top or bottom, so it can't be said to have toppled.
pub fn has_toppled(pose: Reading, particles: Size) -> Bool {
  is_tipped = pose.rise < 0 or pose.lean > max(pose.rise, toppled_lean)
  is_tipped and pose.torn <= particles / 2
}

fn judge(pose: Reading, particles: Size, is_settled: Bool) -> Verdict {
  // Nobody is told that a jelly stands if it's torn, down, tipped over or still on its way there.
  claim if result == :stands {
    pose.torn <= 0 and pose.height >= 880 and pose.lean <= 150 and pose.rise >= 0 and is_settled
  }

  // Nobody is told that it stays up if it's lying down or has lost over 30% of its height.
  claim if result is :sags | :cracks {
    pose.height >= 700 and pose.rise >= 0 and pose.lean <= max(pose.rise, 333) and is_settled
  }

  // And a sound one isn't turned away.
  claim if is_settled
      and pose.torn == 0
      and pose.height >= 880
      and pose.rise >= 0
      and pose.lean <= 150 {
    result == :stands
  }

  if has_toppled(pose, particles) { return :topples }

  has_slumped = is_settled and pose.height < slumped_height
  if pose.torn > particles / torn_one_in {
    return if has_slumped { :collapses } else { :tears }
  }

  if not is_settled { return :undecided }
  if has_slumped { return :slumps }
  if pose.torn > 0 { return :cracks }
  if pose.height < sagged_height or pose.lean > sagged_lean { :sags } else { :stands }
}

// Says whether the jelly has stopped going anywhere, given readings at even times. It may still
// wobble, so this asks whether it got any further in the last quarter than in the two before.
fn has_settled(readings: [Reading]) -> Bool {
  spec quarter = readings.size / 4
  spec middle = readings[quarter..readings.size - quarter]

  // It has settled exactly if it had already been within 2% of each late height and lean, or past
  // it.
  claim result
    == (quarter > 0 and every late in readings[readings.size - quarter..] {
      (any seen in middle { seen.height <= late.height + 20 })
        and (any seen in middle { seen.lean >= late.lean - 20 })
    })

  later = last_quarter(readings)
  earlier = readings[later.size..readings.size - later.size]
  (some(low), some(lower)) = (lowest(earlier), lowest(later)) else return false
  (some(far), some(further)) = (furthest(earlier), furthest(later)) else return false
  low - lower <= settled_drift and further - far <= settled_drift
}

// Returns the pose that a settled jelly wobbles about, so that its verdict doesn't depend on where
// in a swing the run happened to end.
fn resting_pose(readings: [Reading]) -> Reading {
  proved require readings.size >= 4

  spec ending = readings[readings.size - readings.size / 4..]

  // It has the last quarter's average height, to within a rounding, and its least lean.
  claim (result.height * ending.size - ending.sum(seen => seen.height)).abs() < ending.size
  claim if result.height > 0 {
    result.height * ending.size <= ending.sum(seen => seen.height)
  }

  claim every seen in ending { result.lean <= seen.lean }
  claim any seen in ending { result.lean == seen.lean and result.rise == seen.rise }

  // It has every tear that there is at the end.
  claim result.torn == readings[readings.size - 1].torn

  later = last_quarter(readings)
  straightest = later.min_by(reading => reading.lean) else panic("a settled jelly has readings")
  height = later.sum(reading => reading.height) / later.size
  Reading { ..straightest, height, torn: later[later.size - 1].torn }
}

fn last_quarter(readings: [Reading]) -> [Reading] { readings.last_items(readings.size / 4) }

fn lowest(readings: [Reading]) -> Int? {
  claim (result is none) == readings.is_empty()
  claim if result is some(low) {
    (every seen in readings { low <= seen.height })
      and (any seen in readings { low == seen.height })
  }

  readings.min_by(reading => reading.height)?.height
}

fn furthest(readings: [Reading]) -> Int? {
  claim (result is none) == readings.is_empty()
  claim if result is some(far) {
    (every seen in readings { far >= seen.lean }) and (any seen in readings { far == seen.lean })
  }

  readings.max_by(reading => reading.lean)?.lean
}
