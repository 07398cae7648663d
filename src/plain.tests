// The method written the slow and obvious way, with one loop and one map of nodes, for other tests
// to compare the real code with. It calls only the plate, and its sums can't wrap.
import random
import ./fault { Fault }
import ./fixed { Fraction, one }
import ./material { Gradient, Material, Materials, Shear, Strain, most_layers }
import ./particle { Particle }
import ./plate

pub type NodeId = (Int, Int, Int)

// Momentum along x, y and z, and then mass.
pub type PlainGrid = Map<NodeId, [Int; 4]>

// A particle's part in one node. The distance from it to the node is in 512ths of a cell.
data Touch { node: NodeId, weight: Int, steps: [Int; 3], distance: [Int; 3] }

fn touches(particle: Particle) -> List<Touch> {
  var all = List<Touch>()
  for n in 0..27 {
    steps = [n / 9 - 1, n / 3 % 3 - 1, n % 3 - 1]
    var node = [0; 3], distance = [0; 3], weight = 1
    for axis in 0..3 {
      position = particle.position[axis].floor_div(one / 512)
      offset = position.floor_mod(512) - 256
      node[axis] = position.floor_div(512) + 1 + steps[axis]
      distance[axis] = 512 * steps[axis] - offset
      (low, high) = ((256 - offset).pow(2) / 1024, (256 + offset).pow(2) / 1024)
      weight *= [low, 512 - low - high, high][steps[axis] + 1]
    }

    all.push(Touch { node: (node[0], node[1], node[2]), weight, steps, distance })
  }

  all
}

fn nearest(n: Int, divisor: Int) -> Int { (n + divisor / 2).floor_div(divisor) }

// Every node that a particle touches is in the result, even if its weight was rounded to nothing.
pub fn scatter(particles: [Particle]) -> PlainGrid {
  var grid = PlainGrid()
  for particle in particles {
    for touch in touches(particle) {
      edit sums = grid.get_or_insert(touch.node, [0; 4])
      sums[3] += touch.weight
      for lane in 0..3 {
        change = [0, 1, 2].sum(axis => touch.distance[axis] * particle.affine[axis][lane])
        sums[lane] += touch.weight * (particle.velocity[lane] - nearest(-change, 512))
      }
    }
  }

  grid
}

fn node_velocity(grid: PlainGrid, node: NodeId, gravity: Int) -> [Int; 3] {
  [a, b, c, mass] = grid.get(node) else panic("the particle touched this node")
  if mass == 0 { return [0; 3] }
  (x, y, z) = (a / mass, b / mass - gravity, c / mass)
  if node.1 <= 1 { plate.contact(x, y, z) } else { [x, y, z] }
}

type Matrix = [[Int; 3]; 3]

fn matrix(entry: fn(Int, Int) -> Int) -> Matrix {
  var out = [[0; 3]; 3]
  for n in 0..9 { out[n / 3][n % 3] = entry(n / 3, n % 3) }
  out
}

fn entries(s: Shear) -> Matrix {
  [[s.xx, s.xy, s.xz], [s.xy, s.yy, s.yz], [s.xz, s.yz, -s.xx - s.yy]]
}

fn shear_of(m: Matrix) -> Shear {
  Shear { xx: m[0][0], yy: m[1][1], xy: m[0][1], xz: m[0][2], yz: m[1][2] }
}

data PlainStrain { shear: Shear, swelling: Int, drawn_out: Int, is_torn: Bool }

fn PlainStrain.strain(self) -> Strain {
  Shear { xx, yy, xy, xz, yz } = @shear
  Strain.of_numbers([xx, yy, xy, xz, yz, @swelling, @drawn_out, Int(@is_torn)])
}

pub fn deformed(strain: Strain, flow: Gradient, material: Material) -> Strain {
  growth = flow[0][0] + flow[1][1] + flow[2][2]
  if growth.abs() > one / 4 { fail Fault.unstable }
  if strain.swelling + growth < -one { fail Fault.crushed }

  before = entries(strain.shear)
  spin = matrix((a, b) => flow[b][a] - flow[a][b])
  shear = shear_of(matrix((a, b) => {
    turn = [0, 1, 2].sum(k => spin[a][k] * before[k][b] - before[a][k] * spin[k][b])
    change = nearest((flow[a][b] + flow[b][a]) * one + turn, 2 * one)
    before[a][b] + change - if a == b { growth / 3 } else { 0 }
  }))

  var next = PlainStrain {
    shear,
    swelling: min(strain.swelling + growth, one / 2),
    drawn_out: strain.drawn_out,
    is_torn: strain.is_torn,
  }

  size_squared = entries(shear).sum(line => line.sum(entry => entry * entry))
  if not next.is_torn and next.swelling <= one / 4 and size_squared <= (one / 4).pow(2) {
    return next.strain()
  }

  (size, is_pulled) = (size_squared.isqrt(), next.swelling > 0)
  if next.swelling > one / 4 or (is_pulled and size + next.drawn_out > 7 * one / 10) {
    next.is_torn = true
  }

  crept = nearest(max(size - one / 4, 0) * material.creep, one)
  if is_pulled and not next.is_torn { next.drawn_out += crept }

  strongest = if next.is_torn and is_pulled {
    max(one / 4 - 4 * next.swelling, 0)
  } else {
    6 * one / 10
  }

  kept = min(size - crept, strongest)
  if kept < size {
    next.shear =
      shear_of(matrix((a, b) => nearest(entries(shear)[a][b] * (kept * one / size), one)))
  }

  next.strain()
}

pub fn stress_of(strain: Strain, material: Material) -> Matrix {
  tension = material.bulk * if strain.is_torn { min(strain.swelling, 0) } else { strain.swelling }
  shear = entries(strain.shear)
  matrix(
    (a, b) => nearest(2 * material.shear * shear[a][b] + if a == b { tension } else { 0 }, one)
  )
}

// Returns the particles one step later.
pub fn step(particles: [Particle], materials: Materials, gravity: Int) -> List<Particle> {
  grid = scatter(particles)
  particles.map(particle => {
    var next = copy particle, flow: Gradient = [[0; 3]; 3]
    near = touches(particle).map(touch => (touch, node_velocity(grid, touch.node, gravity)))
    for lane in 0..3 {
      velocity = nearest(near.sum(((touch, v)) => touch.weight * v[lane]), 1 << 27)
      next.velocity[lane] = velocity
      next.position[lane] += velocity
      for axis in 0..3 {
        // This is 4 * weight * distance, of each node's velocity.
        moment = near.sum(((touch, v)) => touch.weight * touch.steps[axis] * v[lane])
        offset = -near[13].0.distance[axis]
        flow[axis][lane] = nearest(moment - offset * velocity * (1 << 18), 1 << 25)
      }
    }

    material = materials[particle.layer]
    next.strain = deformed(particle.strain, flow, material)
    stress = stress_of(next.strain, material)
    for a in 0..3 {
      for b in 0..3 { next.affine[a][b] = i32(flow[a][b] - stress[a][b]) }
    }

    next
  })
}

// Jellies that differ in every way from one layer to the next.
pub fn jellies() -> Materials {
  var materials = [Material { shear: 0, bulk: 0, creep: 0 }; most_layers]
  for n in 0..most_layers {
    materials[n] = Material { shear: one / (16 + n), bulk: one / (4 + n), creep: one / (20 + n) }
  }

  materials
}

// Particles of any layer and in no order, within `spread` cells of the origin, whose numbers go up
// to `largest`.
pub fn cloud(seed: u64, count: Int, spread: Int, largest: Int) -> List<Particle> {
  var rng = random.new(seed), particles = List<Particle>()
  for _ in 0..count {
    var particle = Particle { position: [0; 3], layer: rng.below(most_layers) }
    for a in 0..3 {
      particle.position[a] = rng.below(2 * spread * one) - spread * one
      particle.velocity[a] = rng.below(2 * largest + 1) - largest
      for b in 0..3 { particle.affine[a][b] = rng.below(2 * largest + 1) - largest }
    }

    particles.push(particle)
  }

  particles
}
