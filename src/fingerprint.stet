// A hash of every bit of every particle, for comparing two runs.
import fnv
import ./particle { Particle }

pub type Fingerprint { pub readonly hash: u64, bytes: List<u8> = [] }

pub fn Fingerprint.new() -> Fingerprint { Fingerprint { hash: fnv.hash_64("") } }

pub fn Fingerprint.add(edit self, particle: Particle) {
  @bytes.clear()
  for coordinate in particle.position { @bytes.put_le_i64(coordinate) }
  for speed in particle.velocity { @bytes.put_le_i64(speed) }
  for row in particle.affine {
    for slope in row { @bytes.put_le_i64(slope) }
  }

  for number in particle.strain.numbers() { @bytes.put_le_i64(number) }
  @hash = fnv.hash_64(@bytes, earlier: @hash)
}
