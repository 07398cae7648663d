// The way back from the grid: each particle takes up the velocities of its nodes, moves and
// deforms.
import ./blocks { lanes }
import ./fault { Fault }
import ./fixed { Fraction, one }
import ./grid { TileVelocities }
import ./material { Gradient, Material }
import ./particle { Coordinate, Particle }
import ./spline { mass_bits, weight_bits }
import ./tiles { Stencil, tile_index }

// Takes each particle through one step. Every number that a particle keeps is checked here, and the
// first particle with one that doesn't fit stops the run.
pub simd fn advance(
  edit particles: [Particle],
  tile_of: [u32],
  velocities: [TileVelocities],
  material: Material,
) {
  require tile_of.size == particles.size

  for at, edit particle in particles {
    motion = motion_at(Stencil.of(particle), velocities[Int(tile_of[at])])
    for lane in 0..3 {
      particle.velocity[lane] = fitted(motion.velocity[lane], :too_fast)
      moved = particle.position[lane] + particle.velocity[lane]
      particle.position[lane] = Coordinate.of(moved) else fail Fault.off_the_grid
    }

    var flow: Gradient = [[0; 3]; 3]
    for axis in 0..3 {
      for lane in 0..3 {
        flow[axis][lane] = fitted(motion.slopes[axis][lane], :too_sudden)
      }
    }

    particle.strain.deform(flow, material)
    stress = particle.strain.stress(material)
    for axis in 0..3 {
      for lane in 0..3 {
        particle.affine[axis][lane] = fitted(flow[axis][lane] - stress[axis][lane], :overstressed)
      }
    }
  }
}

inline fn fitted(n: Int, fault: Fault) -> Fraction {
  // A number that fits is kept as it is, and any other stops the run.
  claim if -one <= n <= one { succeeds and result == n } else { fails }

  if not (-one <= n <= one) { fail fault }
  i32(n)
}

// The grid's velocity at a particle, and how it changes along each axis.
data Motion { velocity: [Int; lanes], slopes: [[Int; lanes]; 3] }

// The shares add up to 2^27 and a node's velocity has 32 bits, so nothing here or in `weigh` can
// wrap. The wrapping operators only keep the loops in vectors.
inline fn motion_at(stencil: Stencil, velocities: TileVelocities) -> Motion {
  sums = weigh(stencil, velocities)
  var velocity = [0; lanes], slopes = [[0; lanes]; 3]
  for lane in 0..lanes { velocity[lane] = round_lane(sums.total[lane], mass_bits) }

  // A slope is 4 times the moment about the particle, since the spline's variance is 1/4.
  for axis in 0..3 {
    offset = i32(stencil.offsets[axis] * (1 << (mass_bits - weight_bits)))
    for lane in 0..lanes {
      off_center = Int(offset) * Int(i32.wrap(velocity[lane]))
      slopes[axis][lane] = round_lane(sums.moments[axis][lane] -% off_center, mass_bits - 2)
    }
  }

  Motion { velocity, slopes }
}

// This is `fixed.round_shift` without its guard.
inline fn round_lane(n: Int, bits: Int) -> Int { (n +% (1 << (bits - 1))) >> bits }

// The nodes' velocities times their shares: in total, and as moments about the middle node.
data Weighed { total: [Int; lanes], moments: [[Int; lanes]; 3] }

inline fn weigh(stencil: Stencil, velocities: TileVelocities) -> Weighed {
  var total = [0; lanes], moments = [[0; lanes]; 3]
  for i in 0..3 {
    var plane = [0; lanes]
    for j in 0..3 {
      var line = [0; lanes]
      for k in 0..3 {
        share = stencil.share(i, j, k)
        at = stencil.first + tile_index(i, j, k)
        var node = [0; lanes]
        for lane in 0..lanes {
          node[lane] = Int(i32.wrap(share[lane])) * Int(velocities[at + lane])
        }

        tally(node, k, edit line, edit moments[2])
      }

      tally(line, j, edit plane, edit moments[1])
    }

    tally(plane, i, edit total, edit moments[0])
  }

  Weighed { total, moments }
}

// Adds in the first, middle or last of three parts along an axis.
inline fn tally(part: [Int; lanes], place: Int, edit sum: [Int; lanes], edit moment: [Int; lanes]) {
  for lane in 0..lanes { sum[lane] +%= part[lane] }
  if place == 0 {
    for lane in 0..lanes { moment[lane] -%= part[lane] }
  }

  if place == 2 {
    for lane in 0..lanes { moment[lane] +%= part[lane] }
  }
}
