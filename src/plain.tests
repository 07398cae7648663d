// The method written the slow and obvious way, with one loop and one map of nodes, for other tests
// to compare the real code with. It shares no arithmetic with that code, and its sums can't wrap.
import random
import ./fixed { Fraction, one }
import ./particle { Particle }

pub type NodeId = (Int, Int, Int)

// Momentum along x, y and z, and then mass.
pub type PlainGrid = Map<NodeId, [Int; 4]>

// A particle's part in one node. The distance from it to the node is in 512ths of a cell.
data Touch { node: NodeId, share: Int, steps: [Int; 3], distance: [Int; 3] }

fn touches(particle: Particle) -> List<Touch> {
  var all = List<Touch>()
  for n in 0..27 {
    steps = [n / 9 - 1, n / 3 % 3 - 1, n % 3 - 1]
    var node = [0; 3], distance = [0; 3], share = 1
    for axis in 0..3 {
      position = particle.position[axis].floor_div(one / 512)
      offset = position.floor_mod(512) - 256
      node[axis] = position.floor_div(512) + 1 + steps[axis]
      distance[axis] = 512 * steps[axis] - offset
      (low, high) = ((256 - offset).pow(2) / 1024, (256 + offset).pow(2) / 1024)
      share *= [low, 512 - low - high, high][steps[axis] + 1]
    }

    all.push(Touch { node: (node[0], node[1], node[2]), share, steps, distance })
  }

  all
}

fn nearest(n: Int, divisor: Int) -> Int { (n + divisor / 2).floor_div(divisor) }

// Every node that a particle touches is in the result, even if its share was rounded to nothing.
pub fn scatter(particles: [Particle]) -> PlainGrid {
  var grid = PlainGrid()
  for particle in particles {
    for touch in touches(particle) {
      edit sums = grid.get_or_insert(touch.node, [0; 4])
      sums[3] += touch.share
      for lane in 0..3 {
        change = [0, 1, 2].sum(axis => touch.distance[axis] * particle.affine[axis][lane])
        sums[lane] += touch.share * (particle.velocity[lane] - nearest(-change, 512))
      }
    }
  }

  grid
}

// Particles in no order, within `spread` cells of the origin, whose numbers go up to `largest`.
pub fn cloud(seed: u64, count: Int, spread: Int, largest: Int) -> List<Particle> {
  var rng = random.new(seed), particles = List<Particle>()
  for _ in 0..count {
    var particle = Particle { position: [0; 3] }
    for a in 0..3 {
      particle.position[a] = rng.below(2 * spread * one) - spread * one
      particle.velocity[a] = i32(rng.below(2 * largest + 1) - largest)
      for b in 0..3 {
        particle.affine[a][b] = i32(rng.below(2 * largest + 1) - largest)
      }
    }

    particles.push(particle)
  }

  particles
}
