// Which of a share's particles are in each of its cells, as linked lists.
import ./blocks { block_nodes }
import ./patch { Address }

// Particles are numbered from 1. Every list ends with `nobody`, who is followed by `nobody` again.
pub type Number = u32
pub const nobody: Number = 0

pub type Roster {
  pub readonly firsts: List<Number> = [],      // for each cell
  pub readonly counts: List<u32> = [],         // for each cell
  pub readonly next: List<Number> = [nobody],  // for each particle
}

pub fn Roster.new(expected: Size) -> Roster {
  var roster = Roster {}
  roster.next.reserve(expected)
  roster
}

// Puts a particle at the front of a cell's list. It mustn't be in another.
pub fn Roster.add(edit self, particle: Number, cell: Address) {
  at = Int(cell)
  if at >= @firsts.size {
    @firsts.grow_to((at + 1).round_up(block_nodes), nobody)
    @counts.grow_to(@firsts.size, 0)
  }

  if Int(particle) == @next.size { @next.push(nobody) }
  @next[Int(particle)] = replace(edit @firsts[at], particle)
  @counts[at] += 1
}

pub fn Roster.remove(edit self, particle: Number, cell: Address) {
  after = @next[Int(particle)]
  var before = @firsts[Int(cell)]
  @counts[Int(cell)] -= 1
  if before == particle {
    @firsts[Int(cell)] = after
    return
  }

  while @next[Int(before)] != particle {
    if before == nobody { panic("the particle isn't in that cell") }
    before = @next[Int(before)]
  }

  @next[Int(before)] = after
}

pub inline fn Roster.each_in(self, cell: Address, visit: fn(Number)) {
  var particle = @firsts[Int(cell)]
  while particle != nobody {
    visit(particle)
    particle = @next[Int(particle)]
  }
}
