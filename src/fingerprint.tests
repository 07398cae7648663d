fn hash_of(particle: Particle) -> u64 {
  var fingerprint = Fingerprint.new()
  fingerprint.add(particle)
  fingerprint.hash
}

test "the fingerprint tells apart runs that differ by one bit" {
  particle = Particle { position: [0; 3] }
  expect hash_of(particle) != hash_of(Particle { ..particle, velocity: [0, 0, 1] })
}
