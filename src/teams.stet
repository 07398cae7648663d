// Vector code takes a team of eight cells at a time, with a cell in each lane. In each round it
// moves one particle of each, so it wastes least if the cells have equal numbers of them.
import masks
import ./blocks { block_nodes }
import ./patch { Address }
import ./roster { Number, Roster, nobody }
import ./vectors { lanes }

// `firsts` are the cells' first particles, as they were when the team was picked.
pub data Team { cells: [Address; lanes] = [0; lanes], firsts: [Number; lanes] = [nobody; lanes] }

// Cells with this many particles or more are rare, and are teamed up as they come.
const crowd = 31

// Replaces the teams with ones that have each occupied cell once. A team's cells are found at about
// the same time, so they tend to be in the same few blocks.
pub simd fn pick(roster: Roster, edit teams: List<Team>) {
  teams.clear()
  var waiting = [Team {}; crowd + 1], sizes = [u8(0); crowd + 1]
  for block in 0..roster.counts.size / block_nodes {
    counts = roster.counts.chunk(block, block_nodes)
    var occupied = masks.bitmask_x64(place => counts[place] != 0)
    while occupied != 0 {
      cell = block * block_nodes + masks.first_set_bit(occupied)
      occupied = masks.clear_first_set_bit(occupied)
      count = min(Int(roster.counts[cell]), crowd)
      waiting[count].join(edit sizes[count], Address(cell), roster.firsts[cell], edit teams)
    }
  }

  var mixed = Team {}, size: u8 = 0
  for count in reverse 1..=crowd {
    for lane in 0..Int(sizes[count]) {
      mixed.join(edit size, waiting[count].cells[lane], waiting[count].firsts[lane], edit teams)
    }
  }

  // The last team's spare lanes have a cell of that team, and none of its particles.
  while size > 0 { mixed.join(edit size, mixed.cells[0], nobody, edit teams) }
}

// Adds a cell to a team that has `size` of them, and hands the team in once it's full.
inline fn Team.join(
  edit self,
  edit size: u8,
  cell: Address,
  first: Number,
  edit teams: List<Team>,
) {
  @cells[Int(size)] = cell
  @firsts[Int(size)] = first
  size = (size + 1) % lanes
  if size == 0 { teams.push(self) }
}
