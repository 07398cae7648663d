// The way back from the grid: each particle takes up the velocities of its nodes, moves and
// deforms. This takes one particle at a time, for the fingerprint and to name a fault, while the
// steps themselves go through lockstep.stet.
import ./fault { Fault }
import ./fixed { Fraction, one }
import ./material { Gradient, Material }
import ./particle { Coordinate, Particle }
import ./patch { Stencil, Velocity }
import ./rows { low_product }
import ./spline { mass_bits, offset_of, weight_bits, weights }

// Takes a particle through one step. Every number that it keeps is checked here, and one that
// doesn't fit stops the run.
pub inline fn advance(
  edit particle: Particle,
  stencil: Stencil,
  velocities: [Velocity],
  material: Material,
) {
  motion = motion_at(particle.position, stencil, velocities)
  for lane in 0..3 {
    particle.velocity[lane] = fitted(motion.velocity[lane], :too_fast)
    moved = particle.position[lane] + particle.velocity[lane]
    particle.position[lane] = Coordinate.of(moved) else fail Fault.off_the_grid
  }

  var flow: Gradient = [[0; 3]; 3]
  for axis in 0..3 {
    for lane in 0..3 {
      flow[axis][lane] = fitted(motion.slopes[axis][lane], :too_sudden)
    }
  }

  particle.strain.deform(flow, material)
  stress = particle.strain.stress(material)
  for axis in 0..3 {
    for lane in 0..3 {
      particle.affine[axis][lane] = fitted(flow[axis][lane] - stress[axis][lane], :overstressed)
    }
  }
}

inline fn fitted(n: Int, fault: Fault) -> Fraction {
  // A number that fits is kept as it is, and any other stops the run.
  claim if -one <= n <= one { succeeds and result == n } else { fails }

  if not (-one <= n <= one) { fail fault }
  n
}

// The grid's velocity at a particle, and how it changes along each axis.
data Motion { velocity: [Int; 4], slopes: [[Int; 4]; 3] }

// The shares add up to 2^27 and a node's velocity has 32 bits, so nothing here or in `weigh` can
// wrap. The wrapping operators only keep the loops in vectors.
inline fn motion_at(position: [Coordinate; 3], stencil: Stencil, velocities: [Velocity]) -> Motion {
  offsets = [offset_of(position[0]), offset_of(position[1]), offset_of(position[2])]
  sums = weigh(offsets, stencil, velocities)
  var velocity = [0; 4], slopes = [[0; 4]; 3]
  for lane in 0..4 { velocity[lane] = round_lane(sums.total[lane], mass_bits) }

  // A slope is 4 times the moment about the particle, since the spline's variance is 1/4.
  for axis in 0..3 {
    offset = i32(offsets[axis] * (1 << (mass_bits - weight_bits)))
    for lane in 0..4 {
      off_center = Int(offset) * Int(i32.wrap(velocity[lane]))
      slopes[axis][lane] = round_lane(sums.moments[axis][lane] -% off_center, mass_bits - 2)
    }
  }

  Motion { velocity, slopes }
}

// This is `fixed.round_shift` without its guard.
inline fn round_lane(n: Int, bits: Int) -> Int { (n +% (1 << (bits - 1))) >> bits }

// The nodes' velocities times their shares: in total, and as moments about the middle node.
data Weighed { total: [Int; 4], moments: [[Int; 4]; 3] }

inline fn weigh(offsets: [spline.Offset; 3], stencil: Stencil, velocities: [Velocity]) -> Weighed {
  (along_x, along_y, along_z) = (weights(offsets[0]), weights(offsets[1]), weights(offsets[2]))
  var total = [0; 4], moments = [[0; 4]; 3]
  for i in 0..3 {
    var plane = [0; 4]
    for j in 0..3 {
      var line = [0; 4]
      for k in 0..3 {
        share = [Int(along_x[i]) * along_y[j] * along_z[k]; 4]
        [xy, z] = velocities[Int(stencil[9 * i + 3 * j + k])]
        var node = [xy, xy >> 32, z, 0]
        for lane in 0..4 { node[lane] = low_product(share[lane], node[lane]) }

        tally(node, k, edit line, edit moments[2])
      }

      tally(line, j, edit plane, edit moments[1])
    }

    tally(plane, i, edit total, edit moments[0])
  }

  Weighed { total, moments }
}

// Adds in the first, middle or last of three parts along an axis.
inline fn tally(part: [Int; 4], place: Int, edit sum: [Int; 4], edit moment: [Int; 4]) {
  for lane in 0..4 { sum[lane] +%= part[lane] }
  if place == 0 {
    for lane in 0..4 { moment[lane] -%= part[lane] }
  }

  if place == 2 {
    for lane in 0..4 { moment[lane] +%= part[lane] }
  }
}
