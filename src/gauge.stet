// Measures a jelly, by following the particles that started at its top and at its bottom.
import ./particle { Particle }
import ./setup { spacing }

// Lengths are in thousandths of the jelly's height in the mould.
pub data Reading {
  height: Int,  // of its crown above its lowest point
  rise: Int,    // of its crown above its foot, which is negative if it's upside down
  sway: Int,    // of its crown past its foot, in the direction of the nudge
  lean: Int,    // the same, in any direction
  torn: Int,    // a count of particles
}

// The crown and the foot are the top and bottom tenths. Particles keep their places in the list.
pub type Gauge { crown: List<Size>, foot: List<Size>, full_height: Int }

pub fn Gauge.new(fresh: [Particle]) -> Gauge {
  heights = fresh.map(particle => particle.position[1])
  (some(lowest), some(highest)) = (heights.min(), heights.max()) else panic("there's no jelly")
  band = (highest - lowest) / 10

  var crown = List<Size>(), foot = List<Size>()
  for at, height in heights {
    if height >= highest - band { crown.push(at) }
    if height <= lowest + band { foot.push(at) }
  }

  full_height = center(fresh, crown)[1] - underside(fresh)
  Gauge { crown, foot, full_height }
}

pub fn Gauge.read(self, particles: [Particle]) -> Reading {
  (top, bottom) = (center(particles, @crown), center(particles, @foot))
  (sway, aside) = (@thousandths(top[0] - bottom[0]), @thousandths(top[2] - bottom[2]))
  Reading {
    height: @thousandths(top[1] - underside(particles)),
    rise: @thousandths(top[1] - bottom[1]),
    sway,
    lean: (sway * sway + aside * aside).isqrt(),
    torn: particles.count(particle => particle.strain.is_torn),
  }
}

fn Gauge.thousandths(self, length: Int) -> Int { length * 1000 / @full_height }

// This is used in place of the plate, which a jelly can rest a part of a cell above or below.
fn underside(particles: [Particle]) -> Int {
  lowest = particles.min_by(particle => particle.position[1]) else panic("there's no jelly")
  lowest.position[1] - spacing / 2
}

fn center(particles: [Particle], members: [Size]) -> [Int; 3] {
  var mean = [0; 3]
  for axis in 0..3 {
    mean[axis] = Int(members.sum(at => i128(particles[at].position[axis])) / members.size)
  }

  mean
}
