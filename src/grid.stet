// The whole grid, which is the sum of every thread's patch.
//
// Each thread adds up the blocks that it holds, and keeps their velocities in the order of its own
// nodes. A block that several hold is added up by each, which is quicker than passing it around.
import ./blocks { Directory, Key, block_nodes, steps_to }
import ./fault { Fault }
import ./fixed { Fraction, one }
import ./patch { Sums, Velocity, mass_at, unused }
import ./plate
import ./rows { Row, divide, lanes, row }
import ./share { Share }
import ./spline { particle_mass }

// No particle hands a node a velocity of 6 or more: its own is at most 1, and each of three slopes
// of at most 1 adds to it over a cell and a half. So up to this mass, momentum hasn't wrapped. It's
// 64 times what a node holds at rest.
const heaviest_node = 512 * particle_mass

claim heaviest_node * 6 * one <= Int.max_value()

// One thread's copy of a block.
data Holder { thread: Size, block: Size }

// The holders of each block are linked in a ring, and the first of them counts its mass.
data Link { next: Holder, is_first: Bool }

// What the grid keeps for one thread.
type Part {
  keys: List<Key> = [],  // its patch's, when the links were made
  velocities: List<Velocity> = [],
  mass: Int = 0,
}

pub type Grid { parts: List<Part>, links: List<List<Link>>, directory: Directory }

pub fn Grid.new() -> Grid { Grid { parts: [], links: [], directory: Directory.new() } }

pub fn Grid.block_count(self) -> Size { @directory.size }

pub fn Grid.mass(self) -> Int { @parts.sum(part => part.mass) }

// The velocities of a thread's nodes, in the order of its patch's sums.
pub fn Grid.velocities(self, thread: Int) -> [Velocity] { @parts[thread].velocities }

// Replaces the grid with the sum of their patches, and works out how its nodes move.
pub fn Grid.merge(edit self, shares: [Share], gravity: Fraction) {
  is_linked = @parts.size == shares.size
    and shares.size.all_below(thread => @parts[thread].keys == shares[thread].patch.keys)
  if not is_linked { @link(shares) }

  links = @links[..]
  @parts.parallel_each((thread, edit part) => part.merge(thread, shares, links, gravity))
}

fn Grid.link(edit self, shares: [Share]) {
  @parts.truncate(shares.size)
  @parts.grow_to(shares.size, Part {})
  @links.grow_to(shares.size, [])
  @directory.clear()

  var firsts = List<Holder>()
  for thread, share in shares {
    @parts[thread].keys = share.patch.keys
    @links[thread].clear()
    for block, key in share.patch.keys {
      holder = Holder { thread, block }
      var link = Link { next: holder, is_first: true }
      if key != unused {
        if firsts.get(@directory.find_or_add(key)) is some(first) {
          link = Link {
            next: replace(edit @links[first.thread][first.block].next, holder),
            is_first: false,
          }
        } else {
          firsts.push(holder)
        }
      }

      @links[thread].push(link)
    }
  }
}

simd fn Part.merge(
  edit self,
  thread: Size,
  shares: [Share],
  links: [List<Link>],
  gravity: Fraction,
) {
  @velocities.grow_to(shares[thread].patch.sums.size, [0; 2])
  var mass = 0, sums = [[0; 4]; block_nodes]
  for block, key in shares[thread].patch.keys {
    if key == unused { continue }
    add_up(Holder { thread, block }, shares, links, edit sums)
    bottom = blocks.origin(key)[1]
    block_mass = find_velocities(sums, bottom, gravity, edit @velocities.chunk(block, block_nodes))
    if links[thread][block].is_first { mass += block_mass }
  }

  @mass = mass
}

// Adds together every thread's copy of a block.
inline fn add_up(
  own: Holder,
  shares: [Share],
  links: [List<Link>],
  edit sums: [Sums; block_nodes],
) {
  own_sums = shares[own.thread].patch.sums.chunk(own.block, block_nodes)
  for n in 0..4 * block_nodes { sums[n / 4][n % 4] = own_sums[n / 4][n % 4] }

  var other = links[own.thread][own.block].next
  while other != own {
    more = shares[other.thread].patch.sums.chunk(other.block, block_nodes)
    for node in 0..block_nodes {
      for c in 0..4 { sums[node][c] +%= more[node][c] }
    }

    other = links[other.thread][other.block].next
  }
}

// Returns the block's mass. `bottom` is the y of its lowest nodes.
inline fn find_velocities(
  sums: [Sums; block_nodes],
  bottom: Int,
  gravity: Fraction,
  edit velocities: [Velocity],
) -> Int {
  require velocities.size == block_nodes

  var total = [0; lanes]
  for part in 0..block_nodes / lanes {
    first = part * lanes
    [along_x, along_y, along_z, mass] = rows.from_records(lane => sums[first + lane])
    var heaviest = 0
    for lane in 0..lanes { heaviest = max(heaviest, mass[lane]) }
    if heaviest > heaviest_node { fail Fault.crowded }

    // Only a share of 0 is ever taken from a node with no mass, so its velocity doesn't matter.
    if heaviest == 0 { continue }
    total = row(lane => total[lane] +% mass[lane])
    divisor = row(lane => max(mass[lane], 1))
    var x = row(lane => divide(along_x[lane], divisor[lane]))
    var y = row(lane => divide(along_y[lane], divisor[lane]) - gravity)
    var z = row(lane => divide(along_z[lane], divisor[lane]))

    // The eight nodes are level with each other.
    if bottom + steps_to(first)[1] <= plate.top_node { touch_plate(edit x, edit y, edit z) }
    xy = row(lane => (x[lane] & 0xffff_ffff) | (y[lane] <<% 32))
    for lane in 0..lanes { velocities[first + lane] = [xy[lane], z[lane]] }
  }

  total.sum()
}

inline fn touch_plate(edit x: Row, edit y: Row, edit z: Row) {
  for lane in 0..lanes {
    [slid_x, stopped_y, slid_z] = plate.contact(x[lane], y[lane], z[lane])
    (x[lane], y[lane], z[lane]) = (slid_x, stopped_y, slid_z)
  }
}
