// The way to the grid: each particle hands its nodes their shares of its mass and momentum. This
// takes one particle at a time, for one that's new to its cell. The rest go through batch.stet.
import ./fixed { round_shift }
import ./particle { Particle }
import ./patch { Stencil, Sums, mass_at }
import ./rows { low_product }
import ./spline { offset_of, weight_bits, weights }

// Each node gets its share of the mass, moving at the particle's velocity there. The sums wrap, to
// keep the loop in vectors. Momentum can only wrap at a node that has a great deal of mass, which
// can't wrap itself, and the merge refuses such a node.
pub inline fn add_particle(edit sums: [Sums], stencil: Stencil, particle: Particle) {
  [x, y, z] = particle.position
  offsets = [offset_of(x), offset_of(y), offset_of(z)]
  (along_x, along_y, along_z) = (weights(offsets[0]), weights(offsets[1]), weights(offsets[2]))

  // These hold velocities of less than 6, so they fit in 32 bits. A 1 in the last place makes the
  // same multiplication yield the mass.
  var slopes = [[0; 4]; 3], plane = [0; 4]
  plane[mass_at] = 1
  for c in 0..3 {
    var to_center = 0, to_first = 0
    for axis in 0..3 {
      slopes[axis][c] = particle.affine[axis][c]
      to_center += offsets[axis] * particle.affine[axis][c]
      to_first += particle.affine[axis][c]
    }

    plane[c] = particle.velocity[c] - round_shift(to_center, weight_bits) - to_first
  }

  for i in 0..3 {
    var line = copy plane
    for j in 0..3 {
      var node = copy line
      column = [Int(along_x[i]) * along_y[j]; 4]
      for k in 0..3 {
        depth = [Int(along_z[k]); 4]
        edit sum = sums[Int(stencil[9 * i + 3 * j + k])]
        for c in 0..4 {
          sum[c] +%= low_product(low_product(column[c], depth[c]), node[c])
        }

        for c in 0..4 { node[c] +%= slopes[2][c] }
      }

      for c in 0..4 { line[c] +%= slopes[1][c] }
    }

    for c in 0..4 { plane[c] +%= slopes[0][c] }
  }
}
