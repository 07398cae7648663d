// The way back from the grid: each particle takes up the velocities of its nodes, moves and
// deforms. This takes one particle at a time, for the fingerprint and to name a fault, and none of
// its arithmetic wraps. The steps themselves go through lockstep.stet, which is proved to match it.
part proofs/gather

import ./fault { Fault }
import ./fixed { Fraction, one, round_shift }
import ./material { Gradient, LayerIndex, Material, Materials, Strain, is_deformed }
import ./particle { Coordinate, Particle, grid_reach }
import ./patch { Stencil, Velocity, speed_along, stencil_nodes }
import ./spline { Offset, mass_bits, node_weight, offset_of, weight_bits }
import ./vectors { product }

// One part of the velocity, at each of a particle's nodes.
pub type Speeds = [i32; stencil_nodes]

pub inline fn speeds_at(stencil: Stencil, velocities: [Velocity], c: Int) -> Speeds {
  claim every node in 0..stencil_nodes {
    velocities.get(Int(stencil[node])) is some(velocity)
      and result[node] == speed_along(velocity, c)
  }

  var speeds = [i32(0); stencil_nodes]
  for node in 0..stencil_nodes {
    speeds[node] = speed_along(velocities[Int(stencil[node])], c)
  }

  speeds
}

// Takes a particle through one step. Every number that it keeps is checked here, and one that
// doesn't fit stops the run.
pub inline fn advanced(particle: Particle, nearby: [Speeds; 3], materials: Materials) -> Particle {
  // It gives the only result that `is_step` allows, and doesn't fail if that's on the grid.
  claim every after: Arrival {
    if is_step(particle, nearby, materials, after) and after.is_on_the_grid() {
      succeeds and after.matches(result)
    }
  }

  [x, y, z] = particle.position
  offsets = [offset_of(x), offset_of(y), offset_of(z)]
  motions = [motion(offsets, nearby[0]), motion(offsets, nearby[1]), motion(offsets, nearby[2])]
  prove every after: Arrival {
    if is_step(particle, nearby, materials, after) { is_move(particle, motions, materials, after) }
  } by {
    steps_are_moves(particle, nearby, motions, materials, after)
  }

  moved(particle, motions, materials)
}

inline fn moved(particle: Particle, motions: [Motion; 3], materials: Materials) -> Particle {
  claim every after: Arrival {
    if is_move(particle, motions, materials, after) and after.is_on_the_grid() {
      succeeds and after.matches(result)
    }
  }

  var next = copy particle
  for c in 0..3 {
    next.velocity[c] = fitted(motions[c].velocity, :too_fast)
    next.position[c] =
      Coordinate.of(particle.position[c] + next.velocity[c]) else fail Fault.off_the_grid
  }

  flow = fitted_gradient(:too_sudden, (axis, c) => motions[c].slopes[axis])
  material = materials[particle.layer]
  next.strain.deform(flow, material)
  stress = next.strain.stress(material)
  prove stress == stress_of(next.strain, material)
  next.affine = fitted_gradient(:overstressed, (axis, c) => flow[axis][c] - stress[axis][c])
  next
}

inline fn fitted_gradient(fault: Fault, entry: fn(Int, Int) -> Int) -> Gradient {
  [
    [fitted(entry(0, 0), fault), fitted(entry(0, 1), fault), fitted(entry(0, 2), fault)],
    [fitted(entry(1, 0), fault), fitted(entry(1, 1), fault), fitted(entry(1, 2), fault)],
    [fitted(entry(2, 0), fault), fitted(entry(2, 1), fault), fitted(entry(2, 2), fault)],
  ]
}

inline fn fitted(n: Int, fault: Fault) -> Fraction {
  // A number that fits is kept as it is, and any other stops the run.
  claim if -one <= n <= one { succeeds and result == n } else { fails }

  if not (-one <= n <= one) { fail fault }
  n
}

// One part of the grid's velocity at a particle, and how it changes along each axis.
pub data Motion { velocity: Int, slopes: [Int; 3] }

pub inline fn motion(offsets: [Offset; 3], speeds: Speeds) -> Motion {
  claim is_motion(
    offsets,
    speeds,
    result.velocity,
    result.slopes[0],
    result.slopes[1],
    result.slopes[2],
  )

  weighed = weigh(node => node_part(offsets, speeds, node))
  velocity = i32(round_shift(weighed.total, mass_bits))
  [x, y, z] = weighed.moments
  Motion {
    velocity,
    slopes: [
      slope(x, offsets[0], velocity),
      slope(y, offsets[1], velocity),
      slope(z, offsets[2], velocity),
    ],
  }
}

inline fn node_part(offsets: [Offset; 3], speeds: Speeds, node: Int) -> Int {
  require 0 <= node < stencil_nodes
  claim result == part_of(offsets, speeds, node)

  node_weight(offsets, node) * Int(speeds[node])
}

// A slope is 4 times the moment about the particle, since the spline's variance is 1/4.
pub inline fn slope(moment: Int, offset: Offset, velocity: i32) -> Int {
  claim result == exact_slope(moment, offset, velocity)

  round_shift(moment - product(offset * (1 << (mass_bits - weight_bits)), velocity), mass_bits - 2)
}

// The nodes' velocities times their weights: in total, and as moments about the middle node.
pub data Weighed { total: Int, moments: [Int; 3] }

pub inline fn weigh(part: fn(Int) -> Int) -> Weighed {
  var planes = [0; 3], along_y = 0, along_z = 0
  for i in 0..3 {
    var lines = [0; 3]
    for j in 0..3 {
      (first, last) = (part(9 * i + 3 * j), part(9 * i + 3 * j + 2))
      lines[j] = first + part(9 * i + 3 * j + 1) + last
      along_z += last - first
    }

    planes[i] = lines[0] + lines[1] + lines[2]
    along_y += lines[2] - lines[0]
  }

  Weighed {
    total: planes[0] + planes[1] + planes[2],
    moments: [planes[2] - planes[0], along_y, along_z],
  }
}
