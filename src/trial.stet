// One jelly's run, from the mould to the verdict.
import ./fault { Fault }
import ./filling
import ./fingerprint { Fingerprint }
import ./gauge { Gauge, Reading }
import ./overhang { overhangs }
import ./setup { Setup }
import ./share { Share }
import ./simulation { Simulation, Tear }
import ./verdict { Ruling, decide, has_toppled }

const reading_count = 56

// A whole somersault can fit between two readings of a long run, so it's looked for this often too.
// In that many safe steps jelly flies about two cells at most, which turns even the smallest one by
// only a third of a circle.
const steps_between_glances = 16

pub data Stopped { step: Int, fault: Fault }

// How many of a layer's particles are torn at the end.
pub data Damage { torn: Int = 0, particles: Int = 0 }

pub data Outcome {
  ruling: Ruling,
  readings: List<Reading>,  // at even times, from the start to the end
  particles: Int,
  layers: List<Damage>,
  first_tear: Tear?,
  most_blocks: Int,
  fingerprint: u64,
}

// Calls `watch` with the particles at the start, as step 0, and after each step.
pub fn run(setup: Setup, steps: Int, threads: Int, watch: fn(Int, [Share])) -> Outcome {
  require steps >= 1, threads >= 1

  // A run that has a fault in any step never gets a verdict.
  claim if succeeds {
    Simulation.step never failed and Simulation.step_showing never failed
  }

  // Nor is a jelly said to stay up if any look at it found it toppled.
  claim if succeeds and result.ruling.verdict is :stands | :sags | :cracks {
    glance never returned some(_)
  }

  // Or if the last reading has an overhang on the plate.
  claim if succeeds and result.ruling.verdict is :stands | :sags | :cracks {
    result.readings.last() is some(end) and not end.is_overhang_down
  }

  var simulation = Simulation.new(setup.physics, threads, add => filling.each_particle(setup, add))
  var readings = List<Reading>(), fall: Reading? = none, fingerprint = Fingerprint.new()
  var layers = setup.recipe.firmnesses().map(_ => Damage {})
  gauge = Gauge.new(simulation.shares, start => overhangs(setup, start))
  for step in 0..=steps {
    invariant fall is not none or glance never returned some(_)

    {
      if step == steps {
        simulation.step_showing(particle => {
          fingerprint.add(particle)
          layers[particle.layer].particles += 1
          layers[particle.layer].torn += Int(particle.strain.is_torn)
        })
      } else if step > 0 {
        simulation.step()
      }
    } catch fault {
      fail Stopped { step, fault }
    }

    if is_sampled(step, steps, reading_count) { readings.push(gauge.read(step, simulation.shares)) }
    if fall is none and step % steps_between_glances == 0 { fall = glance(gauge, step, simulation) }
    watch(step, simulation.shares)
  }

  // The layers' counts come from the one-particle code, and the first tear from the vector code.
  if (simulation.first_tear is not none) != layers.any(layer => layer.torn > 0) {
    panic("the first tear doesn't agree with what's torn at the end")
  }

  Outcome {
    ruling: decide(readings, fall, simulation.particle_count, steps >= setup.steps_to_settle()),
    readings,
    particles: simulation.particle_count,
    layers,
    first_tear: simulation.first_tear,
    most_blocks: simulation.most_blocks,
    fingerprint: fingerprint.hash,
  }
}

// Returns a reading of the jelly if it has toppled.
fn glance(gauge: Gauge, step: Int, simulation: Simulation) -> Reading? {
  seen = gauge.read(step, simulation.shares)
  if has_toppled(seen, simulation.particle_count) { seen } else { none }
}

// Picks `count` steps, spread evenly from the start to the end. If there's only one, it's the end.
pub fn is_sampled(step: Int, steps: Int, count: Int) -> Bool {
  require 0 <= step <= steps, steps > 0

  // The end is always among them, so the verdict sees the jelly as the run left it.
  claim if step == steps and count >= 1 { result }

  if step == steps { return count >= 1 }
  gaps = i128(count) - 1
  gaps > 0 and (gaps * step) % steps < gaps
}
