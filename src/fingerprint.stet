// A hash of every bit of every particle, for comparing two runs.
import fnv
import ./material { LayerIndex, Strain }
import ./particle { Particle }

pub type Fingerprint { pub readonly hash: u64, bytes: List<u8> = [] }

pub fn Fingerprint.new() -> Fingerprint { Fingerprint { hash: fnv.hash_64("") } }

// It leaves out the layer, so that splitting one in two doesn't change the hash.
pub fn Fingerprint.add(edit self, particle: Particle) {
  @bytes.clear()
  for coordinate in particle.position { @bytes.put_le_i64(coordinate) }
  for speed in particle.velocity { @bytes.put_le_i64(speed) }
  for row in particle.affine {
    for slope in row { @bytes.put_le_i64(slope) }
  }

  for number in particle.strain.numbers() { @bytes.put_le_i64(number) }
  @hash = fnv.hash_64(@bytes, earlier: @hash)
}

// A sum over what's kept of each particle, which doesn't depend on the order that they come in.
pub type Checksum { pub readonly particles: Size = 0, sum: u64 = 0 }

pub fn Checksum.new() -> Checksum { Checksum {} }

pub fn Checksum.add(edit self, rank: Int, position: [Int; 3], strain: Strain, layer: LayerIndex) {
  var hash = mixed(mixed(1, rank), layer)
  for coordinate in position { hash = mixed(hash, coordinate) }
  for number in strain.numbers() { hash = mixed(hash, number) }
  @sum +%= hash
  @particles += 1
}

inline fn mixed(hash: u64, number: Int) -> u64 {
  spread = (hash ^ u64.wrap(number)) *% 0x9e37_79b9_7f4a_7c15
  spread ^ (spread >> 32)
}
