// Decides what became of the jelly.
import ./gauge { Reading }

pub table Verdict | headline: Str {
  stands          | "IT STANDS. Serve it proudly."
  sags            | "IT SAGS. It stays up, but it has lost some of its shape."
  cracks          | "IT CRACKS. It stays up, but it has started to tear."
  slumps          | "IT SLUMPS. It can't carry its own weight."
  tears           | "IT TEARS. Make it firmer, or turn it out more gently."
  collapses       | "IT SLUMPS AND TEARS. Serve it in a bowl, and call it a trifle."
  topples         | "IT TOPPLES. Make it firmer, shorter or wider."
  undecided       | "TOO EARLY TO TELL. It hasn't settled, so give it more --steps."
}

// These are in thousandths of the height in the mould.
const sagged_height = 880
const slumped_height = 700
const sagged_lean = 150
const toppled_lean = 333
const settled_drift = 20

// A jelly tears, and doesn't just crack, if one particle in this many is torn.
const torn_one_in = 50

pub fn judge(pose: Reading, particles: Size, is_settled: Bool) -> Verdict {
  // Nobody is told that a jelly stands if it's torn, down, tipped over or still on its way there.
  claim if result == :stands {
    pose.torn <= 0 and pose.height >= 880 and pose.lean <= 150 and pose.rise >= 0 and is_settled
  }

  // Nobody is told that it stays up if it's lying down or has lost over 30% of its height.
  claim if result is :sags | :cracks {
    pose.height >= 700 and pose.rise >= 0 and pose.lean <= max(pose.rise, 333) and is_settled
  }

  // And a sound one isn't turned away.
  claim if is_settled
      and pose.torn == 0
      and pose.height >= 880
      and pose.rise >= 0
      and pose.lean <= 150 {
    result == :stands
  }

  // Once most of it is torn it has no top or bottom, so it can't be said to have toppled.
  is_tipped = pose.rise < 0 or pose.lean > max(pose.rise, toppled_lean)
  if is_tipped and pose.torn <= particles / 2 { return :topples }

  has_slumped = is_settled and pose.height < slumped_height
  if pose.torn > particles / torn_one_in {
    return if has_slumped { :collapses } else { :tears }
  }

  if not is_settled { return :undecided }
  if has_slumped { return :slumps }
  if pose.torn > 0 { return :cracks }
  if pose.height < sagged_height or pose.lean > sagged_lean { :sags } else { :stands }
}

// Says whether the jelly has stopped going anywhere, given readings at even times. It may still
// wobble, so this asks whether it got any further in the last quarter than in the two before.
pub fn has_settled(readings: [Reading]) -> Bool {
  later = last_quarter(readings)
  earlier = readings[later.size..readings.size - later.size]
  (some(low), some(lower)) = (lowest(earlier), lowest(later)) else return false
  (some(far), some(further)) = (furthest(earlier), furthest(later)) else return false
  low - lower <= settled_drift and further - far <= settled_drift
}

// Returns the pose that a settled jelly wobbles about, so that its verdict doesn't depend on where
// in a swing the run happened to end.
pub fn resting_pose(readings: [Reading]) -> Reading {
  later = last_quarter(readings)
  straightest = later.min_by(reading => reading.lean) else panic("a settled jelly has readings")
  height = later.sum(reading => reading.height) / later.size
  Reading { ..straightest, height, torn: later[later.size - 1].torn }
}

fn last_quarter(readings: [Reading]) -> [Reading] { readings.last_items(readings.size / 4) }

fn lowest(readings: [Reading]) -> Int? { readings.map(reading => reading.height).min() }

fn furthest(readings: [Reading]) -> Int? { readings.map(reading => reading.lean).max() }
