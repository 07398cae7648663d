// The way back from the grid: each particle takes up the velocities of its nodes, moves and
// deforms.
import ./blocks { lanes }
import ./fault { Fault }
import ./fixed { Fraction, round_shift }
import ./grid { TileVelocities }
import ./material { Gradient, Material }
import ./particle { Coordinate, Particle }
import ./spline { mass_bits, weight_bits }
import ./tiles { Stencil, tile_index }

// Takes each particle through one step. Every number that a particle keeps is checked here, and the
// first particle with one that doesn't fit stops the run.
pub simd fn advance(
  edit particles: [Particle],
  tile_of: [u32],
  velocities: [TileVelocities],
  material: Material,
) {
  require tile_of.size == particles.size

  for at, edit particle in particles {
    stencil = Stencil.of(particle)
    sums = weigh(stencil, velocities[Int(tile_of[at])])

    var flow: Gradient = [[0; 3]; 3]
    for lane in 0..3 {
      velocity = Fraction.of(round_shift(sums.total[lane], mass_bits)) else fail Fault.too_fast
      particle.velocity[lane] = velocity
      moved = particle.position[lane] + velocity
      particle.position[lane] = Coordinate.of(moved) else fail Fault.off_the_grid

      // The gradient is 4 times the moment about the particle, as the spline's variance is 1/4.
      for axis in 0..3 {
        off_center = stencil.offsets[axis] * velocity * (1 << (mass_bits - weight_bits))
        slope = round_shift(sums.moments[axis][lane] - off_center, mass_bits - 2)
        flow[axis][lane] = Fraction.of(slope) else fail Fault.too_sudden
      }
    }

    particle.strain.deform(flow, material)
    stress = particle.strain.stress(material)
    for axis in 0..3 {
      for lane in 0..3 {
        slope = flow[axis][lane] - stress[axis][lane]
        particle.affine[axis][lane] = Fraction.of(slope) else fail Fault.overstressed
      }
    }
  }
}

// The nodes' velocities times their shares: in total, and as moments about the middle node.
data Weighed { total: [Int; lanes], moments: [[Int; lanes]; 3] }

// The shares add up to 2^27 and a velocity has 32 bits, so none of these sums can wrap.
inline fn weigh(stencil: Stencil, velocities: TileVelocities) -> Weighed {
  var total = [0; lanes], moments = [[0; lanes]; 3]
  for i in 0..3 {
    var plane = [0; lanes]
    for j in 0..3 {
      var line = [0; lanes]
      for k in 0..3 {
        share = stencil.weights[0][i] * stencil.weights[1][j] * stencil.weights[2][k]
        at = stencil.first + tile_index(i, j, k)
        var node = [0; lanes]
        for lane in 0..lanes { node[lane] = Int(share) * Int(velocities[at + lane]) }
        tally(node, k, edit line, edit moments[2])
      }

      tally(line, j, edit plane, edit moments[1])
    }

    tally(plane, i, edit total, edit moments[0])
  }

  Weighed { total, moments }
}

// Adds in the first, middle or last of three parts along an axis.
inline fn tally(part: [Int; lanes], place: Int, edit sum: [Int; lanes], edit moment: [Int; lanes]) {
  for lane in 0..lanes { sum[lane] +%= part[lane] }
  if place == 0 {
    for lane in 0..lanes { moment[lane] -%= part[lane] }
  }

  if place == 2 {
    for lane in 0..lanes { moment[lane] +%= part[lane] }
  }
}
