// One particle's step in exact arithmetic. Both gather.stet and lockstep.stet are held to it.
part of gather

// A particle after a step, which may be off the grid.
pub data Arrival {
  position: [Int; 3],
  velocity: [Fraction; 3],
  affine: Gradient,
  strain: Strain,
  layer: LayerIndex,
}

pub spec fn Arrival.is_on_the_grid(self) -> Bool {
  for_each_axis(c => -grid_reach * one <= @position[c] < grid_reach * one)
}

pub spec fn Arrival.matches(self, particle: Particle) -> Bool {
  @strain == particle.strain and @layer == particle.layer and for_each_axis(c => {
    @position[c] == particle.position[c]
      and @velocity[c] == particle.velocity[c]
      and for_each_axis(axis => @affine[axis][c] == particle.affine[axis][c])
  })
}

type Axis = Int where 0 <= it < 3

spec fn for_each_axis(holds: fn(Axis) -> Bool) -> Bool { holds(0) and holds(1) and holds(2) }

pub spec fn is_step(
  before: Particle,
  nearby: [Speeds; 3],
  materials: Materials,
  after: Arrival,
) -> Bool {
  opaque
  any flow: Gradient { is_step_by(flow, before, nearby, materials, after) }
}

pub spec fn is_step_by(
  flow: Gradient,
  before: Particle,
  nearby: [Speeds; 3],
  materials: Materials,
  after: Arrival,
) -> Bool {
  opaque
  for_each_axis(
    c => is_motion(
      offsets_for(before),
      nearby[c],
      after.velocity[c],
      flow[0][c],
      flow[1][c],
      flow[2][c],
    )
  ) and follows(flow, before, materials, after)
}

spec fn offsets_for(particle: Particle) -> [Offset; 3] {
  [
    offset_of(particle.position[0]),
    offset_of(particle.position[1]),
    offset_of(particle.position[2]),
  ]
}

// A particle stays in its layer, and deforms and pushes back as that layer's jelly does.
spec fn follows(flow: Gradient, before: Particle, materials: Materials, after: Arrival) -> Bool {
  material = materials[before.layer]
  after.layer == before.layer
    and is_deformed(before.strain, flow, material, after.strain)
    and for_each_axis(c => {
      after.position[c] == before.position[c] + after.velocity[c]
        and for_each_axis(
          axis => after.affine[axis][c]
            == flow[axis][c] - stress_of(after.strain, material)[axis][c]
        )
    })
}

pub spec fn stress_of(strain: Strain, material: Material) -> [[Int; 3]; 3] {
  opaque
  strain.stress(material)
}

spec fn slopes_along(motions: [Motion; 3], axis: Axis) -> [Fraction; 3] {
  require for_each_axis(c => -one <= motions[c].slopes[axis] <= one)

  [motions[0].slopes[axis], motions[1].slopes[axis], motions[2].slopes[axis]]
}

spec fn is_move(
  before: Particle,
  motions: [Motion; 3],
  materials: Materials,
  after: Arrival,
) -> Bool {
  for_each_axis(
    c => motions[c].velocity == after.velocity[c]
      and for_each_axis(axis => -one <= motions[c].slopes[axis] <= one)
  )
    and follows(
      [slopes_along(motions, 0), slopes_along(motions, 1), slopes_along(motions, 2)],
      before,
      materials,
      after,
    )
}

spec fn is_found(offsets: [Offset; 3], speeds: Speeds, found: Motion) -> Bool {
  is_motion(offsets, speeds, found.velocity, found.slopes[0], found.slopes[1], found.slopes[2])
}

proof fn steps_are_moves(
  before: Particle,
  nearby: [Speeds; 3],
  motions: [Motion; 3],
  materials: Materials,
  after: Arrival,
) {
  require is_step(before, nearby, materials, after)
  require for_each_axis(c => is_found(offsets_for(before), nearby[c], motions[c]))
  claim is_move(before, motions, materials, after)
}

// A particle gathers this velocity, with these slopes along x, y and z, in exact arithmetic.
pub spec fn is_motion(
  offsets: [Offset; 3],
  speeds: Speeds,
  velocity: Int,
  x: Int,
  y: Int,
  z: Int,
) -> Bool {
  opaque
  (total, along_x, along_y, along_z) = weighing(offsets, speeds)
  velocity == (total + (1 << 26)).floor_div(1 << 27)
    and x == exact_slope(along_x, offsets[0], velocity)
    and y == exact_slope(along_y, offsets[1], velocity)
    and z == exact_slope(along_z, offsets[2], velocity)
}

pub spec fn exact_slope(moment: Int, offset: Int, velocity: Int) -> Int {
  opaque
  (moment - offset * (1 << 18) * velocity + (1 << 24)).floor_div(1 << 25)
}

pub spec fn weighing(offsets: [Offset; 3], speeds: Speeds) -> (Int, Int, Int, Int) {
  opaque
  totals(node => part_of(offsets, speeds, node))
}

pub spec fn part_of(offsets: [Offset; 3], speeds: Speeds, node: Int) -> Int {
  opaque
  if 0 <= node < stencil_nodes { node_weight(offsets, node) * Int(speeds[node]) } else { 0 }
}

// The sum of 27 parts, and along each axis, the last nine less the first nine.
pub spec fn totals(part: fn(Int) -> Int) -> (Int, Int, Int, Int) {
  (
    face(part, 0, 3, 1) + face(part, 9, 3, 1) + face(part, 18, 3, 1),
    face(part, 18, 3, 1) - face(part, 0, 3, 1),
    face(part, 6, 9, 1) - face(part, 0, 9, 1),
    face(part, 2, 9, 3) - face(part, 0, 9, 3),
  )
}

spec fn face(part: fn(Int) -> Int, first: Int, down: Int, across: Int) -> Int {
  edge(part, first, across)
    + edge(part, first + down, across)
    + edge(part, first + 2 * down, across)
}

spec fn edge(part: fn(Int) -> Int, first: Int, gap: Int) -> Int {
  part(first) + part(first + gap) + part(first + 2 * gap)
}

// What a node holds makes no difference to a particle that gives it no weight. So the merge can
// skip the nodes that a share gave no mass.
pub proof fn weightless_nodes_are_ignored(offsets: [Offset; 3], fresh: Speeds, stale: Speeds) {
  require every node in 0..stencil_nodes {
    node_weight(offsets, node) == 0 or fresh[node] == stale[node]
  }

  claim weighing(offsets, fresh) == weighing(offsets, stale)

  prove every node in 0..stencil_nodes {
    part_of(offsets, fresh, node) == part_of(offsets, stale, node)
  }
}
