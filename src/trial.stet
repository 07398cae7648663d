// One jelly's run, from the mould to the verdict.
import ./fault { Fault }
import ./gauge { Gauge, Reading }
import ./particle { Particle }
import ./setup { Setup }
import ./simulation { Simulation }
import ./verdict { Verdict, has_settled, judge, resting_pose }

const reading_count = 56

pub data Stopped { step: Int, fault: Fault }

pub data Outcome {
  verdict: Verdict,
  readings: List<Reading>,  // at even times, from the start to the end
  pose: Reading,            // the one that it was judged by
  particles: Int,
  most_blocks: Int,
  fingerprint: u64,
}

// Calls `watch` with the particles at the start, as step 0, and after each step.
pub fn run(setup: Setup, steps: Int, threads: Int, watch: fn(Int, [Particle])) -> Outcome {
  require steps >= 1, threads >= 1

  var simulation = Simulation.new(setup.particles(), setup.physics, threads)
  var readings = List<Reading>()
  gauge = Gauge.new(simulation.particles)
  for step in 0..=steps {
    if step > 0 {
      simulation.step() catch fault { fail Stopped { step, fault } }
    }

    if is_sampled(step, steps, reading_count) { readings.push(gauge.read(simulation.particles)) }
    watch(step, simulation.particles)
  }

  is_settled = steps >= setup.steps_to_settle() and has_settled(readings)
  pose = if is_settled { resting_pose(readings) } else { gauge.read(simulation.particles) }
  Outcome {
    verdict: judge(pose, simulation.particles.size, is_settled),
    readings,
    pose,
    particles: simulation.particles.size,
    most_blocks: simulation.most_blocks,
    fingerprint: simulation.fingerprint(),
  }
}

// Picks `count` steps, spread evenly from the start to the end. If there's only one, it's the end.
pub fn is_sampled(step: Int, steps: Int, count: Int) -> Bool {
  require 0 <= step <= steps, steps > 0

  if step == steps { return count >= 1 }
  gaps = i128(count) - 1
  gaps > 0 and (gaps * step) % steps < gaps
}
