// Eight particles' way through a step, with each in its own lane and its own cell.
part proofs/lockstep

import cpu/simd512
import ./fixed { Fraction, fraction_bits, one, round_shift }
import ./gather { Motion, Speeds, is_motion, weigh }
import ./material {
  Creep, Gradient, LayerIndex, Material, Materials, Stiffness, Strain, Stretched,
  are_strain_numbers, can_follow, is_deformed, is_unstable,
}
import ./particle { Coordinate, Particle }
import ./patch { StencilNode, stencil_nodes }
import ./roster { Number, nobody }
import ./scatter { Source, Speed, along }
import ./speck { Speck }
import ./spline { NodeWeight, Offset, Weight, mass_bits, node_weight, offset_of, weight_bits }
import ./sums { Column, added, mass_at, plus }
import ./vectors { Lane, Vector, lanes, product, vector }

// Each node's velocity along x, y and z, in the low 32 bits of each lane.
pub type Around = [[Vector; 3]; stencil_nodes]

type LineWeight = Int where 0 <= it <= 1 << (2 * weight_bits)

type Offsets = [[Offset; lanes]; 3]

// Along each axis, the weights of the three nodes.
type Weights = [[[Weight; lanes]; 3]; 3]

inline fn offsets_of(positions: [Vector; 3]) -> Offsets {
  claim every axis in 0..3, lane in 0..lanes {
    result[axis][lane] == offset_of(positions[axis][lane])
  }

  var offsets: Offsets = [[0; lanes]; 3]
  for axis in 0..3 {
    for lane in 0..lanes { offsets[axis][lane] = offset_of(positions[axis][lane]) }
  }

  offsets
}

// A lane that isn't in use gets weights of 0, so it neither gathers nor scatters anything.
inline fn find_weights(edit weights: Weights, offsets: Offsets, is_in_use: fn(Int) -> Bool) {
  claim every axis in 0..3, n in 0..3, lane in 0..lanes {
    weights[axis][n][lane]
      == if axis > 0 or is_in_use(lane) { spline.weights(offsets[axis][lane])[n] } else { 0 }
  }

  for axis in 0..3 {
    for lane in 0..lanes {
      three = spline.weights(offsets[axis][lane])
      is_kept = axis > 0 or is_in_use(lane)
      for n in 0..3 {
        weights[axis][n][lane] = if is_kept { three[n] } else { 0 }
      }
    }
  }
}

// Returns the weights of the three nodes that are i and j along x and y.
inline fn node_weights_in_line(weights: Weights, i: Int, j: Int) -> [[NodeWeight; lanes]; 3] {
  require 0 <= i < 3, 0 <= j < 3
  claim every k in 0..3, lane in 0..lanes {
    result[k][lane] == Int(weights[0][i][lane]) * weights[1][j][lane] * weights[2][k][lane]
  }

  var column: [LineWeight; lanes] = [0; lanes]
  var node_weights: [[NodeWeight; lanes]; 3] = [[0; lanes]; 3]
  for lane in 0..lanes {
    column[lane] = product(weights[0][i][lane], weights[1][j][lane])
  }

  for k in 0..3 {
    for lane in 0..lanes {
      node_weights[k][lane] = product(column[lane], weights[2][k][lane])
    }
  }

  node_weights
}

type Fractions = [[Fraction; lanes]; 3]

const no_fractions: Fractions = [[0; lanes]; 3]

// The numbers of eight strains, in the order of `Strain.numbers`.
type Strains = [[Stretch; lanes]; 8]

// One step's flow can't take any of a strain's numbers past this.
type Stretch = Int where -8 * one <= it <= 8 * one

// Eight particles, on their way through a step.
pub data Round {
  numbers: [Number; lanes] = [nobody; lanes],
  specks: [Vector; 4] = [[0; lanes]; 4],
  positions: [Vector; 3] = [[0; lanes]; 3],  // from the start of the cells that they began in
  velocity: Fractions = no_fractions,
  slopes: [Fractions; 3] = [no_fractions; 3],  // of each part of the velocity, along each axis
  strains: Strains = [[0; lanes]; 8],
  weights: Weights = [[[0; lanes]; 3]; 3],
  // Each part of the velocity, at the middle node of each plane across x.
  planes: [[[Speed; lanes]; 3]; 3] = [[[0; lanes]; 3]; 3],
  is_giving_way: Bool = false,  // whether any of them creeps or is torn
  leaving: u8 = 0,              // a bit for each particle that has left its cell
}

inline fn stays(positions: [Vector; 3], lane: Lane) -> Bool {
  (positions[0][lane] | positions[1][lane] | positions[2][lane]) >> fraction_bits == 0
}

inline fn speck_in(specks: [Vector; 4], lane: Lane) -> Speck {
  [specks[0][lane], specks[1][lane], specks[2][lane], specks[3][lane]]
}

inline fn layer_in(specks: [Vector; 4], lane: Lane) -> LayerIndex {
  speck.layer_of(speck_in(specks, lane))
}

// A lane that isn't in use has no flow, so it never tears.
pub inline fn Round.has_tear(self) -> Bool {
  claim result == any lane in 0..lanes { speck.strain_of(speck_in(@specks, lane)).is_torn }

  vectors.any(lane => speck.is_torn(speck_in(@specks, lane)))
}

// The materials of eight particles.
data Blend { shear: [Stiffness; lanes], bulk: [Stiffness; lanes], creep: [Creep; lanes] }

inline fn Blend.at(self, lane: Lane) -> Material {
  Material { shear: @shear[lane], bulk: @bulk[lane], creep: @creep[lane] }
}

// Looking up each lane's is a tenth of a step's time, so it's skipped if all are in the first
// layer.
inline fn blend_of(specks: [Vector; 4], materials: Materials) -> Blend {
  // Each lane gets the material of its own particle's layer.
  claim every lane in 0..lanes { result.at(lane) == materials[layer_in(specks, lane)] }

  Material { shear, bulk, creep } = materials[0]
  var blend = Blend { shear: [shear; lanes], bulk: [bulk; lanes], creep: [creep; lanes] }
  if not vectors.any(lane => layer_in(specks, lane) != 0) { return blend }
  for lane in 0..lanes {
    own = materials[layer_in(specks, lane)]
    (blend.shear[lane], blend.bulk[lane], blend.creep[lane]) = (own.shear, own.bulk, own.creep)
  }

  blend
}

inline fn three_in(three: [Vector; 3], lane: Lane) -> [Int; 3] {
  [three[0][lane], three[1][lane], three[2][lane]]
}

inline fn flow_in(slopes: [Fractions; 3], lane: Lane) -> Gradient {
  [
    [slopes[0][0][lane], slopes[1][0][lane], slopes[2][0][lane]],
    [slopes[0][1][lane], slopes[1][1][lane], slopes[2][1][lane]],
    [slopes[0][2][lane], slopes[1][2][lane], slopes[2][2][lane]],
  ]
}

// Each of its particles has taken the one-particle step from these specks, as if its cell were the
// one at the origin, and its new speck says where it is in its new cell.
pub spec fn Round.has_stepped(
  self,
  specks: [Vector; 4],
  around: Around,
  materials: Materials,
) -> Bool {
  opaque
  every lane in 0..lanes {
    @numbers[lane] == nobody or @has_stepped_in(lane, specks, around, materials)
  }
}

spec fn Round.has_stepped_in(
  self,
  lane: Lane,
  specks: [Vector; 4],
  around: Around,
  materials: Materials,
) -> Bool {
  opaque
  gather.is_step(particle_in(specks, lane), nearby_in(around, lane), materials, @arrival(lane))
    and is_packed(
      speck_in(@specks, lane),
      three_in(@positions, lane),
      strain_in(@specks, lane),
      layer_in(specks, lane),
    )
}

// This, `stretch`, `relax` and `advance` do what `gather.advanced` does. A stage returns false
// if that would fail for any of the particles, other than by leaving the grid.
pub simd fn Round.gather(edit self, around: Around) -> Bool {
  claim if result { @has_gathered(around) }

  offsets = offsets_of([@specks[0], @specks[1], @specks[2]])
  node_weights = all_node_weights(offsets, @numbers)

  var velocity = [[0; lanes]; 3]
  for c in 0..3 {
    invariant every done in 0..c, lane in 0..lanes {
      if @numbers[lane] != nobody and -one <= velocity[done][lane] <= one {
        is_motion(
          offsets_in(offsets, lane),
          speeds_in(around, done, lane),
          velocity[done][lane],
          @slopes[done][0][lane],
          @slopes[done][1][lane],
          @slopes[done][2][lane],
        )
      }
    }

    var slopes = [[0; lanes]; 3]
    gather_part(offsets, node_weights, around, c, edit velocity[c], edit slopes)
    if not keep_if_fitting(slopes, edit @slopes[c]) { return false }
  }

  keep_if_fitting(velocity, edit @velocity)
}

type NodeWeights = [[NodeWeight; lanes]; stencil_nodes]

inline fn all_node_weights(offsets: Offsets, numbers: [Number; lanes]) -> NodeWeights {
  claim every lane in 0..lanes {
    numbers[lane] == nobody or has_node_weights(result, offsets, lane)
  }

  var weights: Weights = [[[0; lanes]; 3]; 3]
  find_weights(edit weights, offsets, lane => numbers[lane] != nobody)

  var node_weights: NodeWeights = [[0; lanes]; stencil_nodes]
  for line in 0..9 {
    invariant every node in 0..3 * line, lane in 0..lanes {
      node_weights[node][lane] == node_weight_in(weights, node, lane)
    }

    three = node_weights_in_line(weights, line / 3, line % 3)
    prove every k in 0..3, lane in 0..lanes {
      three[k][lane] == node_weight_in(weights, 3 * line + k, lane)
    }

    for k in 0..3 { node_weights[3 * line + k] = three[k] }
  }

  prove every lane in 0..lanes {
    if numbers[lane] != nobody { has_node_weights(node_weights, offsets, lane) }
  } by {
    weights_give_node_weights(weights, node_weights, offsets, lane)
  }

  node_weights
}

// Gathers one part of the velocity, and its slopes.
inline fn gather_part(
  offsets: Offsets,
  node_weights: NodeWeights,
  around: Around,
  c: Int,
  edit velocity: Vector,
  edit slopes: [Vector; 3],
) {
  require 0 <= c < 3

  // A velocity is only cut short by `i32.wrap` if it's far too fast to be kept.
  claim every lane in 0..lanes {
    if has_node_weights(node_weights, offsets, lane) and -one <= velocity[lane] <= one {
      is_motion(
        offsets_in(offsets, lane),
        speeds_in(around, c, lane),
        velocity[lane],
        slopes[0][lane],
        slopes[1][lane],
        slopes[2][lane],
      )
    }
  }

  for lane in 0..lanes {
    found = lane_motion(offsets, node_weights, around, c, lane)
    velocity[lane] = found.velocity
    (slopes[0][lane], slopes[1][lane], slopes[2][lane]) =
      (found.slopes[0], found.slopes[1], found.slopes[2])
  }
}

inline fn lane_motion(
  offsets: Offsets,
  node_weights: NodeWeights,
  around: Around,
  c: Int,
  lane: Int,
) -> Motion {
  require 0 <= c < 3, 0 <= lane < lanes
  claim if has_node_weights(node_weights, offsets, lane) and -one <= result.velocity <= one {
    is_motion(
      offsets_in(offsets, lane),
      speeds_in(around, c, lane),
      result.velocity,
      result.slopes[0],
      result.slopes[1],
      result.slopes[2],
    )
  }

  weighed = weigh(node => lane_part(node_weights, around, c, lane, node))
  proof if has_node_weights(node_weights, offsets, lane) {
    weighs_the_same(offsets, node_weights, around, c, lane)
  }

  velocity = round_shift(weighed.total, mass_bits)
  [x, y, z] = weighed.moments
  narrow = i32.wrap(velocity)
  Motion {
    velocity,
    slopes: [
      gather.slope(x, offsets[0][lane], narrow),
      gather.slope(y, offsets[1][lane], narrow),
      gather.slope(z, offsets[2][lane], narrow),
    ],
  }
}

inline fn lane_part(
  node_weights: NodeWeights,
  around: Around,
  c: Int,
  lane: Int,
  node: Int,
) -> Int {
  require 0 <= c < 3, 0 <= lane < lanes, 0 <= node < stencil_nodes
  claim result == part_in(node_weights, around, c, lane, node)

  product(node_weights[node][lane], i32.wrap(around[node][c][lane]))
}

pub simd fn Round.stretch(edit self) -> Bool {
  claim if result { @has_stretched() }

  before = unpacked(@specks)
  var has_fault = [0; lanes], gives_way = [0; lanes]
  for lane in 0..lanes {
    invariant every done in 0..lane {
      has_fault[done] != 0
        or is_stretched(
          strain_in(@specks, done),
          flow_in(@slopes, done),
          numbers_in(@strains, done),
          gives_way[done] != 0,
        )
    }

    flow = flow_in(@slopes, lane)
    strain = Strain.of_numbers(eight(n => before[n][lane])).carried(flow)
    proof stretching(strain_in(@specks, lane), flow)
    put_numbers(edit @strains, lane, strain.numbers())
    has_fault[lane] = if is_unstable(flow) | strain.is_crushed() { 1 } else { 0 }
    gives_way[lane] = if strain.is_giving_way() { 1 } else { 0 }
  }

  @is_giving_way = vectors.any(lane => gives_way[lane] != 0)
  not vectors.any(lane => has_fault[lane] != 0)
}

inline fn unpacked(specks: [Vector; 4]) -> [[Fraction; lanes]; 8] {
  claim every lane in 0..lanes {
    eight(n => result[n][lane]) == strain_in(specks, lane).numbers()
  }

  var strains: [[Fraction; lanes]; 8] = [[0; lanes]; 8]
  for lane in 0..lanes {
    numbers = speck.strain_of(speck_in(specks, lane)).numbers()
    for n in 0..8 { strains[n][lane] = numbers[n] }
  }

  strains
}

inline fn eight(number: fn(Int) -> Int) -> [Int; 8] {
  [number(0), number(1), number(2), number(3), number(4), number(5), number(6), number(7)]
}

inline fn put_numbers(edit strains: Strains, lane: Lane, numbers: [Int; 8]) {
  claim numbers_in(strains, lane) == numbers
  claim every other in 0..lanes {
    other == lane or numbers_in(strains, other) == numbers_in(old strains, other)
  }

  for n in 0..8 { strains[n][lane] = numbers[n] }
}

inline fn get_numbers(strains: Strains, lane: Lane) -> [Int; 8] {
  claim result == numbers_in(strains, lane)

  eight(n => strains[n][lane])
}

pub simd fn Round.give_way(edit self, materials: Materials) {
  proved require @has_stretched()
  claim @has_relaxed(materials)

  simd512.enable()
  blend = blend_of(@specks, materials)
  for lane in 0..lanes {
    invariant every left in lane..lanes {
      is_stretched(
        strain_in(@specks, left),
        flow_in(@slopes, left),
        numbers_in(@strains, left),
        @is_giving_way,
      )
    }

    (numbers, material) = (get_numbers(@strains, lane), blend.at(lane))
    proof relaxing(
      strain_in(@specks, lane),
      flow_in(@slopes, lane),
      numbers,
      @is_giving_way,
      material,
    )
    put_numbers(edit @strains, lane, Stretched.of_numbers(numbers).relaxed(material).numbers())
  }
}

// Most rounds have no particle that creeps or is torn, and so have nothing to do here.
pub inline fn Round.relax(edit self, materials: Materials) {
  proved require @has_stretched()
  claim @has_relaxed(materials)

  if @is_giving_way { return @give_way(materials) }
  prove every lane in 0..lanes {
    is_relaxed(
      strain_in(@specks, lane),
      flow_in(@slopes, lane),
      materials[layer_in(@specks, lane)],
      numbers_in(@strains, lane),
    )
  } by {
    relaxing(
      strain_in(@specks, lane),
      flow_in(@slopes, lane),
      numbers_in(@strains, lane),
      false,
      materials[layer_in(@specks, lane)],
    )
  }
}

pub simd fn Round.advance(edit self, materials: Materials) -> Bool {
  proved require @has_relaxed(materials)
  claim if result { @is_ready() }
  claim if result {
    every lane in 0..lanes { has_advanced(old self, self, materials, lane) }
  }

  // Those that won't scatter with the round are marked, so that each can be scattered by itself.
  claim if result {
    every lane in 0..lanes { ((@leaving >> lane) & 1 == 0) == stays(@positions, lane) }
  }

  if not @push_back(materials) { return false }
  @move()
  @leaving = vectors.mask(lane => not stays(@positions, lane))
  @prepare_to_scatter()
  true
}

inline fn relaxed_strain(strains: Strains, lane: Lane) -> Strain {
  proved require are_strain_numbers(numbers_in(strains, lane), one / 2)
  claim result == strain_with(numbers_in(strains, lane))

  Strain.of_numbers(get_numbers(strains, lane))
}

// Takes the stress off the flow.
inline fn Round.push_back(edit self, materials: Materials) -> Bool {
  proved require are_in_range(@strains)
  claim if result {
    every c in 0..3, axis in 0..3, lane in 0..lanes {
      @slopes[c][axis][lane]
        == (old @slopes)[c][axis][lane] - stress_in(@strains, @specks, materials, lane)[axis][c]
    }
  }

  blend = blend_of(@specks, materials)
  var affine = [[[0; lanes]; 3]; 3]
  for lane in 0..lanes {
    invariant every c in 0..3, axis in 0..3, done in 0..lane {
      affine[c][axis][done]
        == @slopes[c][axis][done] - stress_in(@strains, @specks, materials, done)[axis][c]
    }

    stress = relaxed_strain(@strains, lane).stress(blend.at(lane))
    prove stress == stress_in(@strains, @specks, materials, lane)
    put_affine(edit affine, @slopes, stress, lane)
  }

  for c in 0..3 {
    if not keep_if_fitting(affine[c], edit @slopes[c]) { return false }
  }

  true
}

inline fn put_affine(
  edit affine: [[Vector; 3]; 3],
  slopes: [Fractions; 3],
  stress: [[Int; 3]; 3],
  lane: Lane,
) {
  claim every c in 0..3, axis in 0..3, at in 0..lanes {
    affine[c][axis][at]
      == if at == lane {
        slopes[c][axis][lane] - stress[axis][c]
      } else {
        (old affine)[c][axis][at]
      }
  }

  for c in 0..3 {
    for axis in 0..3 {
      affine[c][axis][lane] = slopes[c][axis][lane] - stress[axis][c]
    }
  }
}

inline fn Round.move(edit self) {
  proved require are_in_range(@strains)
  claim every c in 0..3, lane in 0..lanes {
    @positions[c][lane] == place_in(old @specks, lane)[c] + @velocity[c][lane]
  }

  claim every lane in 0..lanes {
    is_packed(
      speck_in(@specks, lane),
      three_in(@positions, lane),
      strain_with(numbers_in(@strains, lane)),
      layer_in(old @specks, lane),
    )
  }

  for c in 0..3 {
    @positions[c] = vector(lane => speck.inside(speck_in(@specks, lane), c) + @velocity[c][lane])
  }

  for lane in 0..lanes {
    invariant every done in 0..lane {
      is_packed(
        speck_in(@specks, done),
        three_in(@positions, done),
        strain_with(numbers_in(@strains, done)),
        layer_in(old @specks, done),
      )
    }

    invariant every left in lane..lanes { speck_in(@specks, left) == speck_in(old @specks, left) }

    packed = speck.pack(
      three_in(@positions, lane),
      relaxed_strain(@strains, lane),
      layer_in(@specks, lane),
    )
    put_speck(edit @specks, lane, packed)
  }
}

inline fn put_speck(edit specks: [Vector; 4], lane: Lane, packed: Speck) {
  claim speck_in(specks, lane) == packed
  claim every other in 0..lanes {
    other == lane or speck_in(specks, other) == speck_in(old specks, other)
  }

  for n in 0..4 { specks[n][lane] = packed[n] }
}

inline fn fits(n: Int) -> Bool { (n >= -one) & (n <= one) }

// Returns false if any of the numbers isn't a Fraction, and what's kept is then of no use.
inline fn keep_if_fitting(raw: [Vector; 3], edit kept: Fractions) -> Bool {
  // Numbers that fit are kept as they are, and any other is reported.
  claim result == every n in 0..3, lane in 0..lanes { -one <= raw[n][lane] <= one }
  claim if result {
    every n in 0..3, lane in 0..lanes { kept[n][lane] == raw[n][lane] }
  }

  var misfit = false
  for lane in 0..lanes {
    is_fit = fits(raw[0][lane]) & fits(raw[1][lane]) & fits(raw[2][lane])
    for n in 0..3 {
      kept[n][lane] = if is_fit { raw[n][lane] } else { 0 }
    }

    misfit |= not is_fit
  }

  not misfit
}

// Only the particles that are still in their cells scatter with the round.
pub spec fn Round.gift(self, lane: Lane, node: StencilNode, c: Column) -> Int {
  opaque
  if @numbers[lane] != nobody and stays(@positions, lane) {
    source_in(@positions, @velocity, @slopes, lane).gift(node, c)
  } else {
    0
  }
}

inline fn Round.prepare_to_scatter(edit self) {
  claim @is_ready()

  offsets = offsets_of(@positions)
  scatters = vector(lane => Int((@numbers[lane] != nobody) & stays(@positions, lane)))
  find_weights(edit @weights, offsets, lane => scatters[lane] != 0)
  for c in 0..3 {
    find_planes(edit @planes[c], offsets, proof_only(@positions), @velocity, @slopes, c)
  }
}

inline fn find_planes(
  edit planes: [[Speed; lanes]; 3],
  offsets: Offsets,
  positions: ProofOnly<[Vector; 3]>,
  velocity: Fractions,
  slopes: [Fractions; 3],
  c: Axis,
) {
  proved require every axis in 0..3, lane in 0..lanes {
    offsets[axis][lane] == offset_of(positions[axis][lane])
  }

  claim are_planes(planes, positions, velocity, slopes, c)

  for lane in 0..lanes {
    invariant every i in 0..3, done in 0..lane {
      planes[i][done]
        == middle_in(positions, velocity, slopes, done, c) + along(i, slopes[c][0][done])
    }

    source = Source {
      offsets: [offsets[0][lane], offsets[1][lane], offsets[2][lane]],
      velocity: [velocity[0][lane], velocity[1][lane], velocity[2][lane]],
      affine: flow_in(slopes, lane),
    }

    middle = source.middle_speed(c)
    for i in 0..3 { planes[i][lane] = middle + along(i, slopes[c][0][lane]) }
  }
}

// Adds what the particles hand to the three nodes that are i and j along x and y.
pub inline fn Round.scatter(self, i: Axis, j: Axis, edit totals: [[Vector; 4]; 3]) {
  proved require @is_ready()
  claim every k in 0..3, c in 0..4, lane in 0..lanes {
    totals[k][c][lane] == plus((old totals)[k][c][lane], @gift(lane, 9 * i + 3 * j + k, c))
  }

  node_weights = node_weights_in_line(@weights, i, j)
  for k in 0..3 {
    prove every lane in 0..lanes {
      node_weights[k][lane] == @gift(lane, 9 * i + 3 * j + k, mass_at)
    } by {
      weights_give_mass(self, i, j, k, lane)
    }

    @scatter_node(i, j, k, node_weights[k], edit totals[k])
  }
}

inline fn Round.scatter_node(
  self,
  i: Axis,
  j: Axis,
  k: Axis,
  node_weights: [NodeWeight; lanes],
  edit totals: [Vector; 4],
) {
  proved require @is_ready(),
    every lane in 0..lanes {
      node_weights[lane] == @gift(lane, 9 * i + 3 * j + k, mass_at)
    }

  claim every c in 0..4, lane in 0..lanes {
    totals[c][lane] == plus((old totals)[c][lane], @gift(lane, 9 * i + 3 * j + k, c))
  }

  for lane in 0..lanes {
    totals[mass_at][lane] = added(totals[mass_at][lane], node_weights[lane])
  }

  for c in 0..3 {
    invariant every n in 0..4, lane in 0..lanes {
      totals[n][lane]
        == if n < c or n == mass_at {
          plus((old totals)[n][lane], @gift(lane, 9 * i + 3 * j + k, n))
        } else {
          (old totals)[n][lane]
        }
    }

    @add_momentum(i, j, k, c, node_weights, edit totals[c])
  }
}

inline fn Round.add_momentum(
  self,
  i: Axis,
  j: Axis,
  k: Axis,
  c: Axis,
  node_weights: [NodeWeight; lanes],
  edit total: Vector,
) {
  proved require @is_ready(),
    every lane in 0..lanes {
      node_weights[lane] == @gift(lane, 9 * i + 3 * j + k, mass_at)
    }

  claim every lane in 0..lanes {
    total[lane] == plus((old total)[lane], @gift(lane, 9 * i + 3 * j + k, c))
  }

  for lane in 0..lanes {
    speed = @planes[c][i][lane] + along(j, @slopes[c][1][lane]) + along(k, @slopes[c][2][lane])
    proof planes_give_momentum(self, i, j, k, c, lane, node_weights[lane], speed)
    total[lane] = added(total[lane], product(node_weights[lane], speed))
  }
}
