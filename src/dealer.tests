// For tests that need shares, and no simulation.
import ./particle { Particle }
import ./share { Rank, Share }

// Deals the particles to the threads like cards, so that every thread has some in every place.
pub fn deal(particles: [Particle], threads: Int) -> List<Share> {
  var shares = List.filled_by(threads, _ => Share.new(0))
  for at, particle in particles { shares[at % threads].add(Rank(at), particle) }
  shares
}
