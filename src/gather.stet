// The way back from the grid: each particle takes up the velocities of its nodes, moves and
// deforms. This takes one particle at a time, for the fingerprint and to name a fault, and none of
// its arithmetic wraps. The steps themselves go through lockstep.stet, which is proved to match it.
import ./fault { Fault }
import ./fixed { Fraction, one, round_shift }
import ./material { Gradient, Material }
import ./particle { Coordinate, Particle }
import ./patch { Stencil, Velocity, speed_along, stencil_nodes }
import ./spline { Offset, mass_bits, offset_of, share_of, weight_bits }

// One part of the velocity, at each of a particle's nodes.
pub type Speeds = [i32; stencil_nodes]

pub inline fn speeds_at(stencil: Stencil, velocities: [Velocity], c: Int) -> Speeds {
  var speeds = [i32(0); stencil_nodes]
  for node in 0..stencil_nodes {
    speeds[node] = speed_along(velocities[Int(stencil[node])], c)
  }

  speeds
}

// Takes a particle through one step. Every number that it keeps is checked here, and one that
// doesn't fit stops the run.
pub inline fn advanced(particle: Particle, nearby: [Speeds; 3], material: Material) -> Particle {
  [x, y, z] = particle.position
  offsets = [offset_of(x), offset_of(y), offset_of(z)]
  motions = [motion(offsets, nearby[0]), motion(offsets, nearby[1]), motion(offsets, nearby[2])]
  moved(particle, motions, material)
}

pub inline fn moved(particle: Particle, motions: [Motion; 3], material: Material) -> Particle {
  var next = copy particle
  for c in 0..3 {
    next.velocity[c] = fitted(motions[c].velocity, :too_fast)
    next.position[c] =
      Coordinate.of(particle.position[c] + next.velocity[c]) else fail Fault.off_the_grid
  }

  flow = fitted_gradient(:too_sudden, (axis, c) => motions[c].slopes[axis])
  next.strain.deform(flow, material)
  stress = next.strain.stress(material)
  next.affine = fitted_gradient(:overstressed, (axis, c) => flow[axis][c] - stress[axis][c])
  next
}

inline fn fitted_gradient(fault: Fault, entry: fn(Int, Int) -> Int) -> Gradient {
  [
    [fitted(entry(0, 0), fault), fitted(entry(0, 1), fault), fitted(entry(0, 2), fault)],
    [fitted(entry(1, 0), fault), fitted(entry(1, 1), fault), fitted(entry(1, 2), fault)],
    [fitted(entry(2, 0), fault), fitted(entry(2, 1), fault), fitted(entry(2, 2), fault)],
  ]
}

inline fn fitted(n: Int, fault: Fault) -> Fraction {
  // A number that fits is kept as it is, and any other stops the run.
  claim if -one <= n <= one { succeeds and result == n } else { fails }

  if not (-one <= n <= one) { fail fault }
  n
}

// One part of the grid's velocity at a particle, and how it changes along each axis.
pub data Motion { velocity: Int, slopes: [Int; 3] }

pub inline fn motion(offsets: [Offset; 3], speeds: Speeds) -> Motion {
  claim is_motion(
    offsets,
    speeds,
    result.velocity,
    result.slopes[0],
    result.slopes[1],
    result.slopes[2],
  )

  weighed = weigh(node => node_part(offsets, speeds, node))
  proof unfold weighing(offsets, speeds)
  velocity = round_shift(weighed.total, mass_bits)
  [x, y, z] = weighed.moments
  Motion {
    velocity,
    slopes: [
      slope(x, offsets[0], velocity),
      slope(y, offsets[1], velocity),
      slope(z, offsets[2], velocity),
    ],
  }
}

inline fn node_part(offsets: [Offset; 3], speeds: Speeds, node: Int) -> Int {
  require 0 <= node < stencil_nodes
  claim result == part_of(offsets, speeds, node)

  share_of(offsets, node) * Int(speeds[node])
}

// A slope is 4 times the moment about the particle, since the spline's variance is 1/4.
pub inline fn slope(moment: Int, offset: Offset, velocity: Int) -> Int {
  claim result == exact_slope(moment, offset, velocity)

  round_shift(moment - offset * (1 << (mass_bits - weight_bits)) * velocity, mass_bits - 2)
}

// The nodes' velocities times their shares: in total, and as moments about the middle node.
pub data Weighed { total: Int, moments: [Int; 3] }

pub inline fn weigh(part: fn(Int) -> Int) -> Weighed {
  var planes = [0; 3], along_y = 0, along_z = 0
  for i in 0..3 {
    var lines = [0; 3]
    for j in 0..3 {
      (first, last) = (part(9 * i + 3 * j), part(9 * i + 3 * j + 2))
      lines[j] = first + part(9 * i + 3 * j + 1) + last
      along_z += last - first
    }

    planes[i] = lines[0] + lines[1] + lines[2]
    along_y += lines[2] - lines[0]
  }

  Weighed {
    total: planes[0] + planes[1] + planes[2],
    moments: [planes[2] - planes[0], along_y, along_z],
  }
}

// A particle gathers this velocity, with these slopes along x, y and z, in exact arithmetic.
pub spec fn is_motion(
  offsets: [Offset; 3],
  speeds: Speeds,
  velocity: Int,
  x: Int,
  y: Int,
  z: Int,
) -> Bool {
  opaque
  (total, along_x, along_y, along_z) = weighing(offsets, speeds)
  velocity == (total + (1 << 26)).floor_div(1 << 27)
    and x == exact_slope(along_x, offsets[0], velocity)
    and y == exact_slope(along_y, offsets[1], velocity)
    and z == exact_slope(along_z, offsets[2], velocity)
}

pub spec fn exact_slope(moment: Int, offset: Int, velocity: Int) -> Int {
  opaque
  (moment - offset * (1 << 18) * velocity + (1 << 24)).floor_div(1 << 25)
}

pub spec fn weighing(offsets: [Offset; 3], speeds: Speeds) -> (Int, Int, Int, Int) {
  opaque
  totals(node => part_of(offsets, speeds, node))
}

pub spec fn part_of(offsets: [Offset; 3], speeds: Speeds, node: Int) -> Int {
  opaque
  if 0 <= node < stencil_nodes { share_of(offsets, node) * Int(speeds[node]) } else { 0 }
}

// The sum of 27 parts, and along each axis, the last nine less the first nine.
pub spec fn totals(part: fn(Int) -> Int) -> (Int, Int, Int, Int) {
  (
    face(part, 0, 3, 1) + face(part, 9, 3, 1) + face(part, 18, 3, 1),
    face(part, 18, 3, 1) - face(part, 0, 3, 1),
    face(part, 6, 9, 1) - face(part, 0, 9, 1),
    face(part, 2, 9, 3) - face(part, 0, 9, 3),
  )
}

spec fn face(part: fn(Int) -> Int, first: Int, down: Int, across: Int) -> Int {
  edge(part, first, across)
    + edge(part, first + down, across)
    + edge(part, first + 2 * down, across)
}

spec fn edge(part: fn(Int) -> Int, first: Int, gap: Int) -> Int {
  part(first) + part(first + gap) + part(first + 2 * gap)
}
