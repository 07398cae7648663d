// Decides what became of the jelly. `Findings.judge` has the order of the verdicts.
import ./gauge { Reading }

pub table Verdict | headline: Str {
  stands          | "IT STANDS. Serve it proudly."
  sags            | "IT SAGS. It stays up, but it has lost some of its shape."
  cracks          | "IT CRACKS. It stays up, but it has started to tear."
  droops          | "IT TIPS OR DROOPS. An overhang comes down to the plate."
  slumps          | "IT SLUMPS. It can't carry its own weight."
  tears           | "IT TEARS. Make it firmer, or turn it out more gently."
  collapses       | "IT SLUMPS AND TEARS. Serve it in a bowl, and call it a trifle."
  topples         | "IT TOPPLES. Make it firmer, shorter or wider."
  undecided       | "TOO EARLY TO TELL. It hasn't settled, so give it more --steps."
}

// These are in thousandths of the height in the mould.
const sagged_height = 880
const slumped_height = 700
const sagged_lean = 150
const toppled_lean = 333
const settled_drift = 20

// A jelly tears, and doesn't just crack, if one particle in this many is torn.
const torn_one_in = 50

// How a jelly stands, either in one reading or over several. The lengths are a Reading's.
pub data Pose { height: Int, rise: Int, lean: Int }

fn Pose.of(seen: Reading) -> Pose {
  Pose { height: seen.height, rise: seen.rise, lean: seen.lean }
}

pub data Ruling {
  verdict: Verdict,
  pose: Pose,            // the one that it was judged by
  torn: Int,             // how many particles are torn at the end
  seen_in: Int? = none,  // the step of that pose, unless it's how the jelly ended
}

// Judges a whole run, by readings at even times from its start to its end. `fall` is the jelly as
// it was seen toppled between two of them, if it ever was. `had_time` says whether the run was long
// enough for a jelly to settle.
pub fn decide(readings: [Reading], fall: Reading?, particles: Size, had_time: Bool) -> Ruling {
  require readings.size > 0

  spec end = readings[readings.size - 1]
  spec ending = readings[readings.size - readings.size / 4..]

  // Nobody is told that a jelly stays up if it was ever seen on its side or upside down, while
  // most of it was whole. Nor if it had no time to fall, or ended up under 70% of its height.
  claim if result.verdict is :stands | :sags | :cracks {
    fall is none and every seen in readings {
      2 * seen.torn > particles or (seen.rise >= 0 and seen.lean <= max(seen.rise, 333))
    }
  }

  claim if result.verdict is :stands | :sags | :cracks {
    had_time and has_settled(readings) and ending.sum(seen => seen.height) >= 700 * ending.size
  }

  // Nor while it's still bouncing, since nobody knows how it'll land.
  claim if result.verdict is :stands | :sags | :cracks {
    every seen in ending { seen.is_on_plate }
  }

  // Nor if an overhang ends on the plate, or touches it at any reading near the end.
  claim if result.verdict is :stands | :sags | :cracks {
    not end.is_overhang_down and every seen in ending { not seen.is_overhang_down }
  }

  // It's said to tip or droop only if one does, and only if it would otherwise have stayed up.
  claim if result.verdict == :droops {
    (any seen in ending { seen.is_overhang_down })
      and (every seen in ending { seen.is_on_plate })
      and (every seen in readings {
        2 * seen.torn > particles or (seen.rise >= 0 and seen.lean <= max(seen.rise, 333))
      })
      and fall is none
      and had_time
      and has_settled(readings)
      and ending.sum(seen => seen.height) >= 700 * ending.size
      and 50 * end.torn <= particles
  }

  // One that stands is whole at the end. In the last quarter of the run it averages 88% of its
  // height, and comes within 15% of upright.
  claim if result.verdict == :stands {
    end.torn <= 0
      and ending.sum(seen => seen.height) >= 880 * ending.size
      and any seen in ending { seen.lean <= 150 }
  }

  // Nobody is told that a jelly slumps unless it ended up low while it was the right way up, or
  // too torn to have a way up.
  claim if result.verdict is :slumps | :collapses {
    ending.sum(seen => seen.height) < 700 * ending.size
      and (2 * end.torn > particles
        or every seen in ending { seen.rise >= 0 and seen.lean <= max(seen.rise, 333) })
  }

  // Unless a moment is named, the pose is from the end of the run, and leans no further than the
  // jelly was left.
  claim if result.seen_in is none {
    result.pose.lean <= end.lean
      and (is_pose_of(result.pose, end) or any seen in ending {
        seen.lean == result.pose.lean and seen.rise == result.pose.rise
      })
  }

  // If one is, the jelly topples, and the pose is just how it was seen in that step.
  claim if result.seen_in is some(step) {
    result.verdict == :topples
      and ((fall is some(seen) and seen.step == step and is_pose_of(result.pose, seen))
        or any seen in readings { seen.step == step and is_pose_of(result.pose, seen) })
  }

  // Whichever pose it is, it comes with every tear that there is at the end.
  claim result.torn == end.torn

  // A jelly that's sound all along, and has settled on the plate, isn't turned away.
  claim if fall is none
      and had_time
      and has_settled(readings)
      and every seen in readings {
        seen.torn == 0 and seen.height >= 880 and seen.rise >= 0 and seen.lean <= 150
      }
      and every seen in ending { seen.is_on_plate and not seen.is_overhang_down } {
    result.verdict == :stands
  }

  (last, later) = (readings[readings.size - 1], last_quarter(readings))
  is_settled = had_time and has_settled(readings)
  findings = Findings {
    particles,
    torn: last.torn,
    is_settled,
    pose: if is_settled { resting_pose(readings) } else { Pose.of(last) },
    any_fall: readings.first_where(seen => has_toppled(seen, particles)) else fall,
    late_fall: later.first_where(seen => Pose.of(seen).is_toppled(last.torn, particles)),
    is_in_flight: later.any(seen => not seen.is_on_plate),
    is_overhang_down: later.any(seen => seen.is_overhang_down),
  }

  findings.judge()
}

spec fn is_pose_of(pose: Pose, seen: Reading) -> Bool {
  seen.height == pose.height and seen.rise == pose.rise and seen.lean == pose.lean
}

// All that a run's readings show, before any of it is weighed.
data Findings {
  particles: Size,
  torn: Int,  // at the end
  is_settled: Bool,
  pose: Pose,           // how it ended
  any_fall: Reading?,   // a moment when it was toppled, from the whole run
  // These three are from the run's last quarter.
  late_fall: Reading?,  // the first when it was toppled, going by what's torn at the end
  is_in_flight: Bool,
  is_overhang_down: Bool,
}

// The verdict is the first of these that fits.
fn Findings.judge(self) -> Ruling {
  // Nobody is told that a jelly stands if it's torn, down, tipped over or still on its way there.
  claim if result.verdict == :stands {
    @torn <= 0 and @pose.height >= 880 and @pose.lean <= 150 and @pose.rise >= 0 and @is_settled
  }

  // Nobody is told that it stays up if it's lying down or has lost over 30% of its height.
  claim if result.verdict is :sags | :cracks {
    @pose.height >= 700 and @pose.rise >= 0 and @pose.lean <= max(@pose.rise, 333) and @is_settled
  }

  // And a sound one isn't turned away.
  claim if @is_settled
      and @torn == 0
      and @pose.height >= 880
      and @pose.rise >= 0
      and @pose.lean <= 150
      and @any_fall is none
      and not @is_in_flight
      and not @is_overhang_down {
    result.verdict == :stands
  }

  is_low = @is_settled and @pose.height < slumped_height
  is_badly_torn = @torn > @particles / torn_one_in

  if @pose.is_toppled(@torn, @particles) { return @ended(:topples) }

  // One that's still rolling is low on average, whether or not it has kept its shape.
  if is_low and @late_fall is some(seen) { return @toppled_in(seen) }
  if is_low and is_badly_torn { return @ended(:collapses) }
  if is_low { return @ended(:slumps) }
  if is_badly_torn { return @ended(:tears) }

  // One that rolls right over can end up on its foot again.
  if @any_fall is some(seen) { return @toppled_in(seen) }

  // One that's in flight keeps its shape, which can pass for having settled.
  if not @is_settled or @is_in_flight { return @ended(:undecided) }

  // A wide one meets the plate before it leans far, and a ledge is in neither its top nor its foot.
  if @is_overhang_down { return @ended(:droops) }
  if @torn > 0 { return @ended(:cracks) }
  if @pose.height < sagged_height or @pose.lean > sagged_lean { return @ended(:sags) }
  @ended(:stands)
}

// A ruling by how the jelly ended.
fn Findings.ended(self, verdict: Verdict) -> Ruling { Ruling { verdict, pose: @pose, torn: @torn } }

// A ruling by an earlier moment, which it names.
fn Findings.toppled_in(self, seen: Reading) -> Ruling {
  Ruling { verdict: :topples, pose: Pose.of(seen), torn: @torn, seen_in: seen.step }
}

pub fn has_toppled(seen: Reading, particles: Size) -> Bool {
  Pose.of(seen).is_toppled(seen.torn, particles)
}

// Once most of it is torn it has no top or bottom, so it can't be said to have toppled.
fn Pose.is_toppled(self, torn: Int, particles: Size) -> Bool {
  is_tipped = @rise < 0 or @lean > max(@rise, toppled_lean)
  is_tipped and torn <= particles / 2
}

// Says whether the jelly has stopped going anywhere, given readings at even times. It may still
// wobble, so this asks whether it got any further in the last quarter than in the two before.
fn has_settled(readings: [Reading]) -> Bool {
  spec quarter = readings.size / 4
  spec middle = readings[quarter..readings.size - quarter]

  // It has settled exactly if it had already been within 2% of each late height and lean, or past
  // it.
  claim result
    == (quarter > 0 and every late in readings[readings.size - quarter..] {
      (any seen in middle { seen.height <= late.height + 20 })
        and (any seen in middle { seen.lean >= late.lean - 20 })
    })

  later = last_quarter(readings)
  earlier = readings[later.size..readings.size - later.size]
  (some(low), some(lower)) = (lowest(earlier), lowest(later)) else return false
  (some(far), some(further)) = (furthest(earlier), furthest(later)) else return false
  low - lower <= settled_drift and further - far <= settled_drift
}

// Returns the pose that a settled jelly wobbles about, so that its verdict doesn't depend on where
// in a swing the run happened to end.
fn resting_pose(readings: [Reading]) -> Pose {
  proved require readings.size >= 4

  spec ending = readings[readings.size - readings.size / 4..]

  // It has the last quarter's average height, to within a rounding, and its least lean.
  claim (result.height * ending.size - ending.sum(seen => seen.height)).abs() < ending.size
  claim if result.height > 0 {
    result.height * ending.size <= ending.sum(seen => seen.height)
  }

  claim every seen in ending { result.lean <= seen.lean }
  claim any seen in ending { result.lean == seen.lean and result.rise == seen.rise }

  later = last_quarter(readings)
  straightest = later.min_by(reading => reading.lean) else panic("a settled jelly has readings")
  height = later.sum(reading => reading.height) / later.size
  Pose { height, rise: straightest.rise, lean: straightest.lean }
}

fn last_quarter(readings: [Reading]) -> [Reading] { readings.last_items(readings.size / 4) }

fn lowest(readings: [Reading]) -> Int? {
  claim (result is none) == readings.is_empty()
  claim if result is some(low) {
    (every seen in readings { low <= seen.height })
      and (any seen in readings { low == seen.height })
  }

  readings.min_by(reading => reading.height)?.height
}

fn furthest(readings: [Reading]) -> Int? {
  claim (result is none) == readings.is_empty()
  claim if result is some(far) {
    (every seen in readings { far >= seen.lean }) and (any seen in readings { far == seen.lean })
  }

  readings.max_by(reading => reading.lean)?.lean
}
