test "each occupied cell is in one team, with its first particle" (homes: List<u8>) {
  var roster = Roster.new(0), teams = List.filled(1, Team {})
  for at, home in homes { roster.add(Number(at + 1), Address(home)) }
  pick(roster, edit teams)

  var picked = List<Address>()
  for team in teams {
    for lane, cell in team.cells {
      expect roster.counts[Int(cell)] > 0
      if team.firsts[lane] == nobody { continue }
      expect team.firsts[lane] == roster.firsts[Int(cell)]
      picked.push(cell)
    }
  }

  expect picked.sorted() == Set.of(homes).map(home => Address(home)).sorted()
  expect teams.size == picked.size.ceil_div(lanes)
}

test "cells with equal numbers of particles are teamed up" {
  var roster = Roster.new(0), teams = List<Team>()
  for cell in 0..2 * lanes {
    for _ in 0..=cell % 2 { roster.add(Number(roster.next.size), Address(cell)) }
  }

  pick(roster, edit teams)
  expect teams.map(team => team.cells) == [[0, 2, 4, 6, 8, 10, 12, 14], [1, 3, 5, 7, 9, 11, 13, 15]]
}
