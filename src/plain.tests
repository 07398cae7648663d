// The method written the slow and obvious way, with one loop and one map of nodes, for other tests
// to compare the real code with. It calls only the material and the plate, and its sums can't wrap.
import random
import ./fixed { Fraction, one }
import ./material { Gradient, Material }
import ./particle { Particle }
import ./plate

pub type NodeId = (Int, Int, Int)

// Momentum along x, y and z, and then mass.
pub type PlainGrid = Map<NodeId, [Int; 4]>

// A particle's part in one node. The distance from it to the node is in 512ths of a cell.
data Touch { node: NodeId, share: Int, steps: [Int; 3], distance: [Int; 3] }

fn touches(particle: Particle) -> List<Touch> {
  var all = List<Touch>()
  for n in 0..27 {
    steps = [n / 9 - 1, n / 3 % 3 - 1, n % 3 - 1]
    var node = [0; 3], distance = [0; 3], share = 1
    for axis in 0..3 {
      position = particle.position[axis].floor_div(one / 512)
      offset = position.floor_mod(512) - 256
      node[axis] = position.floor_div(512) + 1 + steps[axis]
      distance[axis] = 512 * steps[axis] - offset
      (low, high) = ((256 - offset).pow(2) / 1024, (256 + offset).pow(2) / 1024)
      share *= [low, 512 - low - high, high][steps[axis] + 1]
    }

    all.push(Touch { node: (node[0], node[1], node[2]), share, steps, distance })
  }

  all
}

fn nearest(n: Int, divisor: Int) -> Int { (n + divisor / 2).floor_div(divisor) }

// Every node that a particle touches is in the result, even if its share was rounded to nothing.
pub fn scatter(particles: [Particle]) -> PlainGrid {
  var grid = PlainGrid()
  for particle in particles {
    for touch in touches(particle) {
      edit sums = grid.get_or_insert(touch.node, [0; 4])
      sums[3] += touch.share
      for lane in 0..3 {
        change = [0, 1, 2].sum(axis => touch.distance[axis] * particle.affine[axis][lane])
        sums[lane] += touch.share * (particle.velocity[lane] - nearest(-change, 512))
      }
    }
  }

  grid
}

fn node_velocity(grid: PlainGrid, node: NodeId, gravity: Int) -> [Int; 3] {
  [a, b, c, mass] = grid.get(node) else panic("the particle touched this node")
  if mass == 0 { return [0; 3] }
  (x, y, z) = (a / mass, b / mass - gravity, c / mass)
  if node.1 <= 1 { plate.contact(x, y, z) } else { [x, y, z] }
}

// Returns the particles one step later.
pub fn step(particles: [Particle], material: Material, gravity: Int) -> List<Particle> {
  grid = scatter(particles)
  particles.map(particle => {
    var next = copy particle, flow: Gradient = [[0; 3]; 3]
    near = touches(particle).map(touch => (touch, node_velocity(grid, touch.node, gravity)))
    for lane in 0..3 {
      velocity = nearest(near.sum(((touch, v)) => touch.share * v[lane]), 1 << 27)
      next.velocity[lane] = i32(velocity)
      next.position[lane] += velocity
      for axis in 0..3 {
        // This is 4 * share * distance, of each node's velocity.
        moment = near.sum(((touch, v)) => touch.share * touch.steps[axis] * v[lane])
        offset = -near[13].0.distance[axis]
        flow[axis][lane] = i32(nearest(moment - offset * velocity * (1 << 18), 1 << 25))
      }
    }

    next.strain.deform(flow, material)
    stress = next.strain.stress(material)
    for a in 0..3 {
      for b in 0..3 { next.affine[a][b] = i32(flow[a][b] - stress[a][b]) }
    }

    next
  })
}

// Particles in no order, within `spread` cells of the origin, whose numbers go up to `largest`.
pub fn cloud(seed: u64, count: Int, spread: Int, largest: Int) -> List<Particle> {
  var rng = random.new(seed), particles = List<Particle>()
  for _ in 0..count {
    var particle = Particle { position: [0; 3] }
    for a in 0..3 {
      particle.position[a] = rng.below(2 * spread * one) - spread * one
      particle.velocity[a] = i32(rng.below(2 * largest + 1) - largest)
      for b in 0..3 {
        particle.affine[a][b] = i32(rng.below(2 * largest + 1) - largest)
      }
    }

    particles.push(particle)
  }

  particles
}
