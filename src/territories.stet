// Divides space among the shares, so that they have equal work and little jelly at their borders.
// It cuts the jelly across its longest side, and then cuts each part in the same way.
//
// This only decides how fast a run is. Any share can hold any particle, with the same result.
import ./blocks { Key, block_nodes, key_of, place_of }
import ./particle { grid_reach }

pub type Territories {
  count: Int where it >= 1,
  cuts: List<Cut>,  // cut n comes between shares n - 1 and n
}

type Axis = Int where 0 <= it < 3

// The cells from `first` on, in their order along the axis, are past the cut.
data Cut { axis: Axis = 0, first: Int = 0 }

// A cell, and how much work there is in it.
pub data Tally { cell: [i32; 3], work: u32 }

pub fn Territories.new(count: Int) -> Territories {
  require count >= 1

  Territories { count, cuts: List.filled(count, Cut {}) }
}

pub inline fn Territories.owner(self, cell: [Int; 3]) -> Int {
  var low = 0, high = @count
  while high - low > 1 {
    middle = (low + high) / 2
    cut = @cuts[middle]
    if order(cell, cut.axis) < cut.first { high = middle } else { low = middle }
  }

  low
}

// A cell may be listed several times.
pub fn Territories.draw(edit self, take tallies: List<Tally>) { @divide(edit tallies, 0, @count) }

// Divides the cells among the shares from `low` up to `high`.
fn Territories.divide(edit self, edit tallies: [Tally], low: Int, high: Int) {
  if high - low < 2 or tallies.is_empty() { return }
  middle = (low + high) / 2
  axis = longest_side(tallies, @cuts[middle].axis)
  wanted = tallies.sum(tally => Int(tally.work)) * (middle - low) / (high - low)
  at = split(edit tallies, axis, wanted)
  first = if tallies.get(at) is some(tally) { tally.order(axis) } else { Int.max_value() }
  @cuts[middle] = Cut { axis, first }
  @divide(edit tallies[..at], low, middle)
  @divide(edit tallies[at..], middle, high)
}

// Returns how many of the first cells along an axis it takes to make up the work that's wanted. It
// moves those to the front, followed by the next one. This is a quickselect, and needs no memory.
fn split(edit tallies: [Tally], axis: Axis, wanted: Int) -> Int {
  var low = 0, high = tallies.size, missing = wanted
  while low < high {
    tallies.swap((low + high) / 2, high - 1)
    pivot = tallies[high - 1].order(axis)
    var at = low, work = 0
    for n in low..high - 1 {
      if tallies[n].order(axis) >= pivot { continue }
      work += tallies[n].work
      tallies.swap(n, at)
      at += 1
    }

    tallies.swap(at, high - 1)
    if work >= missing {
      high = at
    } else {
      (low, missing) = (at + 1, missing - work - tallies[at].work)
    }
  }

  low
}

// It goes by the distance from the middle on average, which a few stray drops hardly change.
// Turning a cut moves half of its jelly, so the present axis stays unless another is a quarter
// longer.
fn longest_side(tallies: [Tally], present: Axis) -> Axis {
  require tallies.size > 0

  var longest = 0, spreads = [0; 3]
  for axis in 0..3 {
    middle = tallies.sum(tally => Int(tally.cell[axis])).floor_div(tallies.size)
    spreads[axis] = tallies.sum(tally => (Int(tally.cell[axis]) - middle).abs())
    if spreads[axis] > spreads[longest] { longest = axis }
  }

  if 4 * spreads[longest] > 5 * spreads[present] { longest } else { present }
}

// The other two axes settle ties, so that a cut can take part of a sheet of cells.
inline fn order(cell: [Int; 3], axis: Axis) -> Int {
  var packed = 0
  for n in 0..3 {
    packed = packed * (2 * grid_reach) + (cell[(axis + n) % 3] + grid_reach)
  }

  packed
}

inline fn Tally.order(self, axis: Axis) -> Int { order([@cell[0], @cell[1], @cell[2]], axis) }

// Fetching and delivering a cell's nodes takes about as long as moving this many particles.
const work_of_a_cell = 2

pub fn Tally.of(cell: [Int; 3], particles: Int) -> Tally {
  Tally { cell: [i32(cell[0]), i32(cell[1]), i32(cell[2])], work: u32(particles + work_of_a_cell) }
}

// Tallies particles that come block by block.
pub type Census {
  pub readonly particles: Size = 0,
  tallies: List<Tally> = [],
  block: Key = 0,
  counts: [Int; block_nodes] = [0; block_nodes],  // for that block's cells
}

pub fn Census.new() -> Census { Census {} }

pub fn Census.add(edit self, cell: [Int; 3]) {
  [x, y, z] = cell
  if key_of(x, y, z) != @block {
    @close_block()
    @block = key_of(x, y, z)
  }

  @counts[place_of(x, y, z)] += 1
  @particles += 1
}

pub fn Census.into_tallies(take self) -> List<Tally> {
  @close_block()
  @tallies
}

fn Census.close_block(edit self) {
  for place, count in replace(edit @counts, [0; block_nodes]) {
    if count > 0 {
      @tallies.push(Tally.of(blocks.cell_at(@block, place), count))
    }
  }
}
