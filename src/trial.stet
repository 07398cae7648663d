// One jelly's run, from the mould to the verdict.
import ./fault { Fault }
import ./fingerprint { Fingerprint }
import ./gauge { Gauge, Reading }
import ./setup { Setup }
import ./share { Share }
import ./simulation { Simulation }
import ./verdict { Ruling, Verdict, decide }

const reading_count = 56

pub data Stopped { step: Int, fault: Fault }

pub data Outcome {
  verdict: Verdict,
  readings: List<Reading>,  // at even times, from the start to the end
  pose: Reading,            // the one that it was judged by
  particles: Int,
  most_blocks: Int,
  fingerprint: u64,
}

// Calls `watch` with the particles at the start, as step 0, and after each step.
pub fn run(setup: Setup, steps: Int, threads: Int, watch: fn(Int, [Share])) -> Outcome {
  require steps >= 1, threads >= 1

  // A run that has a fault in any step never gets a verdict.
  claim if succeeds {
    Simulation.step never failed and Simulation.step_showing never failed
  }

  var simulation = Simulation.new(setup.physics, threads, add => setup.each_particle(add))
  var readings = List<Reading>(), fingerprint = Fingerprint.new()
  gauge = Gauge.new(simulation.shares)
  for step in 0..=steps {
    {
      if step == steps {
        simulation.step_showing(particle => fingerprint.add(particle))
      } else if step > 0 {
        simulation.step()
      }
    } catch fault {
      fail Stopped { step, fault }
    }

    if is_sampled(step, steps, reading_count) { readings.push(gauge.read(simulation.shares)) }
    watch(step, simulation.shares)
  }

  Ruling { verdict, pose } =
    decide(readings, simulation.particle_count, steps >= setup.steps_to_settle())
  Outcome {
    verdict,
    readings,
    pose,
    particles: simulation.particle_count,
    most_blocks: simulation.most_blocks,
    fingerprint: fingerprint.hash,
  }
}

// Picks `count` steps, spread evenly from the start to the end. If there's only one, it's the end.
pub fn is_sampled(step: Int, steps: Int, count: Int) -> Bool {
  require 0 <= step <= steps, steps > 0

  // The end is always among them, so the verdict sees the jelly as the run left it.
  claim if step == steps and count >= 1 { result }

  if step == steps { return count >= 1 }
  gaps = i128(count) - 1
  gaps > 0 and (gaps * step) % steps < gaps
}
