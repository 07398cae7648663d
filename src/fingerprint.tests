import ./strains { strain_with }

fn hash_of(particle: Particle) -> u64 {
  var fingerprint = Fingerprint.new()
  fingerprint.add(particle)
  fingerprint.hash
}

test "the fingerprint tells apart runs that differ by one bit" {
  particle = Particle { position: [0; 3] }
  expect hash_of(particle) != hash_of(Particle { ..particle, velocity: [0, 0, 1] })
}

// Each particle has a rank, an x and whether it's torn.
fn checksum_of(particles: [(Int, Int, Bool)], layer: LayerIndex = 0) -> Checksum {
  var checksum = Checksum.new()
  for (rank, x, is_torn) in particles {
    checksum.add(rank, [x, 0, 0], strain_with(is_torn: is_torn), layer)
  }

  checksum
}

test "a checksum ignores the order, but not which particle is where, a tear or a layer" {
  checksum = checksum_of([(0, 5, false), (1, 9, false)])
  expect checksum == checksum_of([(1, 9, false), (0, 5, false)])
  expect checksum != checksum_of([(0, 9, false), (1, 5, false)])
  expect checksum != checksum_of([(0, 5, false), (1, 9, true)])
  expect checksum != checksum_of([(0, 5, false), (1, 9, false)], 1)
}
