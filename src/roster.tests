fn members(roster: Roster, cell: Address) -> List<Number> {
  var found = List<Number>()
  roster.each_in(cell, particle => found.push(particle))
  found.sorted()
}

test "each cell lists the particles that last moved to it" (moves: List<(u8, u8)>) {
  (particles, cells): (List<Number>, List<Address>) = ([1, 2, 3, 4, 5, 6], [200, 0, 63])
  var roster = Roster.new(0), homes = List.filled(particles.size + 1, cells[0])
  for particle in particles { roster.add(particle, cells[0]) }
  for (who, to) in moves {
    (particle, cell) = (particles[Int(who) % particles.size], cells[Int(to) % cells.size])
    roster.remove(particle, replace(edit homes[Int(particle)], cell))
    roster.add(particle, cell)
  }

  for cell in cells {
    expect members(roster, cell) == particles.filter(particle => homes[Int(particle)] == cell)
    expect Int(roster.counts[Int(cell)]) == members(roster, cell).size
  }
}
