// For tests that need shares, and no simulation.
import ./particle { Particle }
import ./share { Rank, Share }

// Deals the particles to the shares like cards, so that every share has some in every place.
pub fn deal(particles: [Particle], share_count: Int) -> List<Share> {
  var shares = List.filled_by(share_count, _ => Share.new(0))
  for at, particle in particles { shares[at % share_count].add(Rank(at), particle) }
  shares
}
