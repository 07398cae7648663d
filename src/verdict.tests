const upright = Reading {
  step: 0,
  height: 950,
  rise: 900,
  sway: 10,
  lean: 10,
  torn: 0,
  is_on_plate: true,
  is_overhang_down: false,
}

// Judges a jelly of 1,000 particles that reads the same all run long.
fn verdict_of(steady: Reading, had_time: Bool = true) -> Verdict {
  decide(List.filled(16, steady), none, 1000, had_time).verdict
}

test "each verdict" {
  expect verdict_of(upright) == :stands
  expect verdict_of(upright, had_time: false) == :undecided
  expect verdict_of(Reading { ..upright, height: 879 }) == :sags
  expect verdict_of(Reading { ..upright, lean: 151 }) == :sags
  expect verdict_of(Reading { ..upright, height: 699 }) == :slumps
  expect verdict_of(Reading { ..upright, torn: 20 }) == :cracks
  expect verdict_of(Reading { ..upright, torn: 21 }, had_time: false) == :tears
  expect verdict_of(Reading { ..upright, torn: 21, height: 699 }) == :collapses
  expect verdict_of(Reading { ..upright, rise: 600, lean: 601, torn: 500 }, had_time: false)
    == :topples
}

test "a puddle that's a little off center has slumped, and not toppled" {
  expect verdict_of(Reading { ..upright, height: 150, rise: 100, lean: 120 }) == :slumps
  splash = Reading { ..upright, height: 150, rise: 100, lean: 900, torn: 501 }
  expect verdict_of(splash) == :collapses
}

test "a wobble counts as settled, but not a slow fall" {
  expect has_settled(List.filled_by(40, i => Reading { ..upright, lean: 100 * (i % 3) }))
  expect not has_settled(List.filled_by(40, i => Reading { ..upright, lean: 3 * i }))
  expect not has_settled(List.filled_by(40, i => Reading { ..upright, height: 1000 - 3 * i }))
  expect not has_settled([upright, upright])
}

test "a jelly is judged by the middle of its wobble, and by all of its tears" {
  swings = List.filled_by(16, i => {
    Reading { ..upright, height: 860 + 80 * (i % 2), lean: 200 * (i % 2), torn: i / 15 }
  })

  expect resting_pose(swings) == Pose { height: 900, rise: 900, lean: 0 }
  expect decide(swings, none, 1000, true).torn == 1
}

test "a jelly that rolls over has toppled, even if it lands on its foot" {
  fallen = each(Reading { ..upright, rise: -900 }, Reading { ..upright, rise: 100, lean: 890 })
  moment = each(0..16)
  readings =
    List.filled_by(16, i => Reading { ..if i == moment { fallen } else { upright }, step: 10 * i })
  had_time = each(true, false)

  // How it ended is its last reading. Once it has settled, it's the first of the last quarter's
  // straightest, and one that leans far only in that quarter hasn't.
  is_settled = had_time and (fallen.lean == upright.lean or moment < 12)
  is_ending = if is_settled { moment == 12 } else { moment == 15 }
  seen_in = if is_ending { none } else { some(10 * moment) }
  expect decide(readings, none, 1000, had_time)
    == Ruling { verdict: :topples, pose: Pose.of(fallen), torn: 0, seen_in }
}

test "a fall between two readings counts too" {
  fallen = Reading { ..upright, step: 48, rise: -900 }
  expect decide(List.filled(16, upright), fallen, 1000, each(true, false)) == Ruling {
    verdict: :topples,
    pose: Pose { height: 950, rise: -900, lean: 10 },
    torn: 0,
    seen_in: 48,
  }
}

test "a jelly that falls and stays down is judged by how it ended" {
  fallen = Reading { ..upright, rise: -900 }
  expect decide([upright] + List.filled(15, fallen), fallen, 1000, each(true, false)) == Ruling {
    verdict: :topples,
    pose: Pose { height: 950, rise: -900, lean: 10 },
    torn: 0,
    seen_in: none,
  }
}

test "a low jelly has toppled if it's tipped in the last quarter, unless most of it ends up torn" {
  (moment, torn) = (each(4..15), each(0, 21, 501))
  readings = List.filled_by(16, i => {
    Reading {
      ..upright,
      step: i,
      height: 500,
      rise: if i == moment { -400 } else { 400 },
      torn: torn * (i / 15),
    }
  })

  if_upright: Verdict = if torn == 0 { :slumps } else { :collapses }
  ruling = decide(readings, none, 1000, true)
  expect ruling.verdict == if moment >= 12 and torn <= 500 { :topples } else { if_upright }

  // Its resting pose is the first of its straightest readings, so a fall in that one is how it
  // ended.
  expect ruling.seen_in == if moment > 12 and torn <= 500 { some(moment) } else { none }
}

test "a jelly that rocks far over and comes back still stands" {
  rocking = Reading { ..upright, rise: 640, lean: 640 }
  expect decide([rocking] + List.filled(15, upright), none, 1000, true).verdict == :stands
}

test "a jelly that's off the plate in the last quarter of the run hasn't settled" {
  moment = each(0..16)
  readings = List.filled_by(16, i => Reading { ..upright, is_on_plate: i != moment })
  expect decide(readings, none, 1000, true).verdict
    == if moment < 12 { :stands } else { :undecided }
}

test "too few readings never say that it stands" {
  expect decide(List.filled(each(1..4), upright), none, 1000, true).verdict == :undecided
}

test "an overhang on the plate counts in the last quarter of the run, and not before" {
  moment = each(0..16)
  (pose, otherwise) = each(
    (upright, Verdict.stands),
    (Reading { ..upright, lean: 200 }, Verdict.sags),
    (Reading { ..upright, torn: 20 }, Verdict.cracks),
  )

  readings = List.filled_by(16, i => Reading { ..pose, is_overhang_down: i == moment })
  expect decide(readings, none, 1000, true).verdict == if moment < 12 { otherwise } else { :droops }
}

test "an overhang on the plate changes no other verdict" {
  down = Reading { ..upright, is_overhang_down: true }
  (pose, verdict) = each(
    (Reading { ..down, height: 699 }, Verdict.slumps),
    (Reading { ..down, torn: 21 }, Verdict.tears),
    (Reading { ..down, height: 699, torn: 21 }, Verdict.collapses),
    (Reading { ..down, rise: -1 }, Verdict.topples),
  )

  expect verdict_of(pose) == verdict
  expect verdict_of(down, had_time: false) == :undecided
  expect decide(List.filled(16, down), Reading { ..down, rise: -1 }, 1000, true).verdict == :topples

  in_flight = Reading { ..upright, is_on_plate: false }
  expect decide(List.filled(15, down) + [in_flight], none, 1000, true).verdict == :undecided
}
