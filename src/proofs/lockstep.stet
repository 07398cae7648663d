// What each stage of a round has done, in the terms of the one-particle step.
part of lockstep

pub type Axis = Int where 0 <= it < 3

spec fn offsets_in(offsets: Offsets, lane: Lane) -> [Offset; 3] {
  [offsets[0][lane], offsets[1][lane], offsets[2][lane]]
}

spec fn start_offsets(specks: [Vector; 4], lane: Lane) -> [Offset; 3] {
  [offset_of(specks[0][lane]), offset_of(specks[1][lane]), offset_of(specks[2][lane])]
}

pub spec fn speeds_in(around: Around, c: Axis, lane: Lane) -> Speeds {
  opaque

  claim every node in 0..stencil_nodes { result[node] == i32.wrap(around[node][c][lane]) }

  var speeds = [i32(0); stencil_nodes]
  for node in 0..stencil_nodes { speeds[node] = i32.wrap(around[node][c][lane]) }
  speeds
}

spec fn node_weight_in(weights: Weights, node: StencilNode, lane: Lane) -> Int {
  opaque
  Int(weights[0][node / 9][lane]) * weights[1][node / 3 % 3][lane] * weights[2][node % 3][lane]
}

spec fn has_node_weights(node_weights: NodeWeights, offsets: Offsets, lane: Lane) -> Bool {
  opaque
  every node in 0..stencil_nodes {
    node_weights[node][lane] == node_weight(offsets_in(offsets, lane), node)
  }
}

proof fn weights_give_node_weights(
  weights: Weights,
  node_weights: NodeWeights,
  offsets: Offsets,
  lane: Lane,
) {
  require every axis in 0..3, n in 0..3 {
    weights[axis][n][lane] == spline.weights(offsets[axis][lane])[n]
  }

  require every node in 0..stencil_nodes {
    node_weights[node][lane] == node_weight_in(weights, node, lane)
  }

  claim has_node_weights(node_weights, offsets, lane)
}

proof fn weighs_the_same(
  offsets: Offsets,
  node_weights: NodeWeights,
  around: Around,
  c: Axis,
  lane: Lane,
) {
  require has_node_weights(node_weights, offsets, lane)
  claim gather.weighing(offsets_in(offsets, lane), speeds_in(around, c, lane))
    == gather.totals(node => part_in(node_weights, around, c, lane, node))

  prove every node in 0..stencil_nodes {
    part_in(node_weights, around, c, lane, node)
      == gather.part_of(offsets_in(offsets, lane), speeds_in(around, c, lane), node)
  }
}

spec fn part_in(node_weights: NodeWeights, around: Around, c: Axis, lane: Lane, node: Int) -> Int {
  opaque
  if 0 <= node < stencil_nodes {
    node_weights[node][lane] * Int(i32.wrap(around[node][c][lane]))
  } else {
    0
  }
}

pub spec fn Round.has_gathered(self, around: Around) -> Bool {
  opaque
  every c in 0..3, lane in 0..lanes {
    @numbers[lane] == nobody
      or is_motion(
        start_offsets(@specks, lane),
        speeds_in(around, c, lane),
        @velocity[c][lane],
        @slopes[c][0][lane],
        @slopes[c][1][lane],
        @slopes[c][2][lane],
      )
  }
}

spec fn strain_in(specks: [Vector; 4], lane: Lane) -> Strain {
  opaque
  speck.strain_of(speck_in(specks, lane))
}

spec fn place_in(specks: [Vector; 4], lane: Lane) -> [Coordinate; 3] {
  kept = speck_in(specks, lane)
  [speck.inside(kept, 0), speck.inside(kept, 1), speck.inside(kept, 2)]
}

spec fn numbers_in(strains: Strains, lane: Lane) -> [Int; 8] {
  opaque
  eight(n => strains[n][lane])
}

spec fn strain_with(numbers: [Int; 8]) -> Strain {
  opaque
  if are_strain_numbers(numbers, one / 2) { Strain.of_numbers(numbers) } else { Strain.at_rest() }
}

spec fn stress_in(
  strains: Strains,
  specks: [Vector; 4],
  materials: Materials,
  lane: Lane,
) -> [[Int; 3]; 3] {
  gather.stress_of(strain_with(numbers_in(strains, lane)), materials[layer_in(specks, lane)])
}

spec fn are_in_range(strains: Strains) -> Bool {
  every lane in 0..lanes { are_strain_numbers(numbers_in(strains, lane), one / 2) }
}

spec fn is_packed(kept: Speck, position: [Int; 3], strain: Strain, layer: LayerIndex) -> Bool {
  opaque
  speck.strain_of(kept) == strain
    and speck.layer_of(kept) == layer
    and every axis in 0..3 { speck.inside(kept, axis) == position[axis].floor_mod(one) }
}

spec fn is_carried(before: Strain, flow: Gradient, numbers: [Int; 8]) -> Bool {
  opaque
  can_follow(before, flow) and numbers == before.carried(flow).numbers()
}

spec fn is_springy(before: Strain, flow: Gradient) -> Bool {
  opaque
  not before.carried(flow).is_giving_way()
}

spec fn is_stretched(
  before: Strain,
  flow: Gradient,
  numbers: [Int; 8],
  may_give_way: Bool,
) -> Bool {
  is_carried(before, flow, numbers) and (may_give_way or is_springy(before, flow))
}

spec fn is_relaxed(before: Strain, flow: Gradient, material: Material, numbers: [Int; 8]) -> Bool {
  are_strain_numbers(numbers, one / 2) and is_deformed(before, flow, material, strain_with(numbers))
}

pub spec fn Round.has_stretched(self) -> Bool {
  opaque
  every lane in 0..lanes {
    is_stretched(
      strain_in(@specks, lane),
      flow_in(@slopes, lane),
      numbers_in(@strains, lane),
      @is_giving_way,
    )
  }
}

pub spec fn Round.has_relaxed(self, materials: Materials) -> Bool {
  opaque
  every lane in 0..lanes {
    is_relaxed(
      strain_in(@specks, lane),
      flow_in(@slopes, lane),
      materials[layer_in(@specks, lane)],
      numbers_in(@strains, lane),
    )
  }
}

proof fn stretching(before: Strain, flow: Gradient) {
  claim is_carried(before, flow, before.carried(flow).numbers()) == can_follow(before, flow)
  claim is_springy(before, flow) != before.carried(flow).is_giving_way()
}

proof fn relaxing(
  before: Strain,
  flow: Gradient,
  numbers: [Int; 8],
  may_give_way: Bool,
  material: Material,
) {
  require is_stretched(before, flow, numbers, may_give_way)
  claim are_strain_numbers(numbers, 8 * one)
    and is_relaxed(
      before,
      flow,
      material,
      Stretched.of_numbers(numbers).relaxed(material).numbers(),
    )
  claim may_give_way or is_relaxed(before, flow, material, numbers)
}

pub spec fn has_advanced(before: Round, after: Round, materials: Materials, lane: Lane) -> Bool {
  after.velocity == before.velocity
    and (every c in 0..3, axis in 0..3 {
      after.slopes[c][axis][lane]
        == before.slopes[c][axis][lane]
          - stress_in(before.strains, before.specks, materials, lane)[axis][c]
    })
    and (every c in 0..3 {
      after.positions[c][lane] == place_in(before.specks, lane)[c] + before.velocity[c][lane]
    })
    and is_packed(
      speck_in(after.specks, lane),
      three_in(after.positions, lane),
      strain_with(numbers_in(before.strains, lane)),
      layer_in(before.specks, lane),
    )
}

pub proof fn stages_make_a_step(before: Round, after: Round, around: Around, materials: Materials) {
  require before.has_gathered(around),
    before.has_relaxed(materials),
    after.numbers == before.numbers
  require every lane in 0..lanes { has_advanced(before, after, materials, lane) }
  claim after.has_stepped(before.specks, around, materials)

  prove every lane in 0..lanes {
    if after.numbers[lane] != nobody {
      after.has_stepped_in(lane, before.specks, around, materials)
    }
  } by {
    stages_in_a_lane(before, after, around, materials, lane)
  }
}

proof fn stages_in_a_lane(
  before: Round,
  after: Round,
  around: Around,
  materials: Materials,
  lane: Lane,
) {
  require before.has_gathered(around), before.has_relaxed(materials), before.numbers[lane] != nobody
  require has_advanced(before, after, materials, lane)
  claim after.has_stepped_in(lane, before.specks, around, materials)

  strain = strain_with(numbers_in(before.strains, lane))
  (flow, layer) = (flow_in(before.slopes, lane), layer_in(before.specks, lane))
  unfold before.has_relaxed(materials)
  unfold before.has_gathered(around)
  unfold is_packed(speck_in(after.specks, lane), three_in(after.positions, lane), strain, layer)
  prove strain_in(after.specks, lane) == strain
  prove is_deformed(strain_in(before.specks, lane), flow, materials[layer], strain)
  prove gather.is_step_by(
    flow,
    particle_in(before.specks, lane),
    nearby_in(around, lane),
    materials,
    after.arrival(lane),
  )
  prove gather.is_step(
    particle_in(before.specks, lane),
    nearby_in(around, lane),
    materials,
    after.arrival(lane),
  )
}

spec fn particle_in(specks: [Vector; 4], lane: Lane) -> Particle {
  Particle {
    position: place_in(specks, lane),
    strain: strain_in(specks, lane),
    layer: layer_in(specks, lane),
  }
}

spec fn nearby_in(around: Around, lane: Lane) -> [Speeds; 3] {
  [speeds_in(around, 0, lane), speeds_in(around, 1, lane), speeds_in(around, 2, lane)]
}

spec fn Round.arrival(self, lane: Lane) -> gather.Arrival {
  gather.Arrival {
    position: three_in(@positions, lane),
    velocity: [@velocity[0][lane], @velocity[1][lane], @velocity[2][lane]],
    affine: flow_in(@slopes, lane),
    strain: strain_in(@specks, lane),
    layer: layer_in(@specks, lane),
  }
}

// Its weights and planes are those of its particles as they now are.
pub spec fn Round.is_ready(self) -> Bool {
  opaque
  are_weights(@weights, @numbers, @positions)
    and every c in 0..3 { are_planes(@planes[c], @positions, @velocity, @slopes, c) }
}

spec fn are_weights(weights: Weights, numbers: [Number; lanes], positions: [Vector; 3]) -> Bool {
  opaque
  every axis in 0..3, n in 0..3, lane in 0..lanes {
    weights[axis][n][lane]
      == if axis > 0 or (numbers[lane] != nobody and stays(positions, lane)) {
        spline.weights(offset_of(positions[axis][lane]))[n]
      } else {
        0
      }
  }
}

spec fn are_planes(
  planes: [[Speed; lanes]; 3],
  positions: [Vector; 3],
  velocity: Fractions,
  slopes: [Fractions; 3],
  c: Axis,
) -> Bool {
  opaque
  every i in 0..3, lane in 0..lanes {
    planes[i][lane]
      == middle_in(positions, velocity, slopes, lane, c) + along(i, slopes[c][0][lane])
  }
}

spec fn middle_in(
  positions: [Vector; 3],
  velocity: Fractions,
  slopes: [Fractions; 3],
  lane: Lane,
  c: Axis,
) -> Int {
  opaque
  source_in(positions, velocity, slopes, lane).middle_speed(c)
}

proof fn node_splits(source: Source, i: Axis, j: Axis, k: Axis, c: Axis) {
  spec node = 9 * i + 3 * j + k
  claim source.gift(node, mass_at)
    == Int(spline.weights(source.offsets[0])[i]) * spline.weights(source.offsets[1])[j]
      * spline.weights(source.offsets[2])[k]
  claim source.speed_at(node, c)
    == source.middle_speed(c)
      + along(i, source.affine[0][c])
      + along(j, source.affine[1][c])
      + along(k, source.affine[2][c])
  claim source.gift(node, c) == source.gift(node, mass_at) * source.speed_at(node, c)

  prove node / 9 == i and node / 3 % 3 == j and node % 3 == k
}

proof fn weights_give_mass(round: Round, i: Axis, j: Axis, k: Axis, lane: Lane) {
  require round.is_ready()
  claim round.gift(lane, 9 * i + 3 * j + k, mass_at)
    == Int(round.weights[0][i][lane]) * round.weights[1][j][lane] * round.weights[2][k][lane]

  source = source_in(round.positions, round.velocity, round.slopes, lane)
  unfold are_weights(round.weights, round.numbers, round.positions)
  node_splits(source, i, j, k, 0)
}

proof fn planes_give_momentum(
  round: Round,
  i: Axis,
  j: Axis,
  k: Axis,
  c: Axis,
  lane: Lane,
  weight: Int,
  speed: Int,
) {
  require round.is_ready(), weight == round.gift(lane, 9 * i + 3 * j + k, mass_at)
  require speed
    == round.planes[c][i][lane]
      + along(j, round.slopes[c][1][lane])
      + along(k, round.slopes[c][2][lane])
  claim round.gift(lane, 9 * i + 3 * j + k, c) == weight * speed

  source = source_in(round.positions, round.velocity, round.slopes, lane)
  unfold are_planes(round.planes[c], round.positions, round.velocity, round.slopes, c)
  unfold middle_in(round.positions, round.velocity, round.slopes, lane, c)
  node_splits(source, i, j, k, c)
}

spec fn source_in(
  positions: [Vector; 3],
  velocity: Fractions,
  slopes: [Fractions; 3],
  lane: Lane,
) -> Source {
  Source {
    offsets: [
      offset_of(positions[0][lane]),
      offset_of(positions[1][lane]),
      offset_of(positions[2][lane]),
    ],
    velocity: [velocity[0][lane], velocity[1][lane], velocity[2][lane]],
    affine: flow_in(slopes, lane),
  }
}
