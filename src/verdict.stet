// Decides what became of the jelly.
import ./gauge { Reading }

pub table Verdict | headline: Str {
  stands          | "IT STANDS. Serve it proudly."
  sags            | "IT SAGS. It stays up, but it has lost some of its shape."
  cracks          | "IT CRACKS. It stays up, but it has started to tear."
  slumps          | "IT SLUMPS. It can't carry its own weight."
  tears           | "IT TEARS. Make it firmer, or turn it out more gently."
  collapses       | "IT SLUMPS AND TEARS. Serve it in a bowl, and call it a trifle."
  topples         | "IT TOPPLES. Make it firmer, shorter or wider."
  undecided       | "TOO EARLY TO TELL. It hasn't settled, so give it more --steps."
}

// These are in thousandths of the height in the mould.
const sagged_height = 880
const slumped_height = 700
const sagged_lean = 150
const toppled_lean = 333
const settled_drift = 20

// A jelly tears, and doesn't just crack, if one particle in this many is torn.
const torn_one_in = 50

pub fn judge(last: Reading, particles: Size, is_settled: Bool) -> Verdict {
  // Nobody is told that a jelly stands if it's torn, down, tipped over or still on its way there.
  claim if result == :stands {
    last.torn <= 0 and last.height >= 880 and last.lean <= 150 and last.rise >= 0 and is_settled
  }

  // Nobody is told that it stays up if it's lying down or has lost over 30% of its height.
  claim if result is :sags | :cracks {
    last.height >= 700 and last.rise >= 0 and last.lean <= max(last.rise, 333) and is_settled
  }

  // And a sound one isn't turned away.
  claim if is_settled
      and last.torn == 0
      and last.height >= 880
      and last.rise >= 0
      and last.lean <= 150 {
    result == :stands
  }

  // Once most of it is torn it has no top or bottom, so it can't be said to have toppled.
  is_tipped = last.rise < 0 or last.lean > max(last.rise, toppled_lean)
  if is_tipped and last.torn <= particles / 2 { return :topples }

  has_slumped = is_settled and last.height < slumped_height
  if last.torn > particles / torn_one_in {
    return if has_slumped { :collapses } else { :tears }
  }

  if not is_settled { return :undecided }
  if has_slumped { return :slumps }
  if last.torn > 0 { return :cracks }
  if last.height < sagged_height or last.lean > sagged_lean { :sags } else { :stands }
}

// Says whether the jelly has stopped going anywhere, given readings at even times. It may still
// wobble, so this compares the furthest that it got in the last quarter and in the one before.
pub fn has_settled(readings: [Reading]) -> Bool {
  quarter = readings.size / 4
  (earlier, later) = (readings.last_items(2 * quarter)[..quarter], readings.last_items(quarter))
  (some(low), some(lower)) = (lowest(earlier), lowest(later)) else return false
  (some(far), some(further)) = (furthest(earlier), furthest(later)) else return false
  low - lower <= settled_drift and further - far <= settled_drift
}

fn lowest(readings: [Reading]) -> Int? { readings.map(reading => reading.height).min() }

fn furthest(readings: [Reading]) -> Int? { readings.map(reading => reading.lean).max() }
