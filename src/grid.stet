// The whole grid, which is the sum of every thread's patch.
//
// Each thread adds up the nodes that it needs, and keeps their velocities in the order of its own.
// A node that several need is added up by each, which is quicker than passing it around.
import ./blocks { Directory, Key, steps_to }
import ./fault { Fault }
import ./fixed { Fraction, one }
import ./patch { Strip, Velocity, block_strips, unused }
import ./plate
import ./rows { Row, divide, lanes, row }
import ./share { Share }
import ./sums { heaviest_node, mass_at }

// One thread's copy of a block.
data Holder { thread: Size, block: Size }

// What the grid keeps for one thread.
type Part {
  keys: List<Key> = [],  // its patch's, when the links were made
  velocities: List<Velocity> = [],
  mass: Int = 0,
}

// The holders of each block are linked in a ring.
type Links = List<List<Holder>>

pub type Grid { parts: List<Part>, links: Links, directory: Directory }

pub fn Grid.new() -> Grid { Grid { parts: [], links: [], directory: Directory.new() } }

pub fn Grid.block_count(self) -> Size { @directory.size }

pub fn Grid.mass(self) -> Int { @parts.sum(part => part.mass) }

// The velocities of a thread's nodes, in the order of its patch's sums.
pub fn Grid.velocities(self, thread: Int) -> [Velocity] { @parts[thread].velocities }

// Replaces the grid with the sum of their patches, and works out how its nodes move.
pub fn Grid.merge(edit self, shares: [Share], gravity: Fraction) {
  is_linked = @parts.size == shares.size
    and shares.size.all_below(thread => @parts[thread].keys == shares[thread].patch.keys)
  if not is_linked { @link(shares) }

  links = @links[..]
  @parts.parallel_each((thread, edit part) => part.merge(thread, shares, links, gravity))
}

fn Grid.link(edit self, shares: [Share]) {
  @parts.truncate(shares.size)
  @parts.grow_to(shares.size, Part {})
  @links.grow_to(shares.size, [])
  @directory.clear()

  var firsts = List<Holder>()
  for thread, share in shares {
    @parts[thread].keys = share.patch.keys
    @links[thread].clear()
    for block, key in share.patch.keys {
      holder = Holder { thread, block }
      var next = holder
      if key != unused {
        if firsts.get(@directory.find_or_add(key)) is some(first) {
          next = replace(edit @links[first.thread][first.block], holder)
        } else {
          firsts.push(holder)
        }
      }

      @links[thread].push(next)
    }
  }
}

// A thread's particles take only shares of 0 from a node that they gave no mass. So it skips any
// strip that it gave none, and doesn't fetch that from other threads' caches. That doesn't hold for
// newcomers, whose mass is still in the patch that they came from.
simd fn Part.merge(
  edit self,
  thread: Size,
  shares: [Share],
  links: [List<Holder>],
  gravity: Fraction,
) {
  patch = shares[thread].patch
  @velocities.grow_to(patch.sums.size, [0; 2])
  var counted = [0; lanes]
  for block, key in patch.keys {
    if key == unused { continue }
    bottom = blocks.origin(key)[1]
    for strip in 0..block_strips {
      var sums = patch.strip(block, strip)
      gave_mass = has_mass(sums)
      if not gave_mass and not shares[thread].has_newcomers { continue }
      is_first = add_others(Holder { thread, block }, strip, shares, links, edit sums)
      if gave_mass and is_first { counted = row(lane => counted[lane] +% sums[mass_at][lane]) }

      is_in_plate = bottom + steps_to(strip * lanes)[1] <= plate.top_node
      edit velocities = @velocities.chunk(block * block_strips + strip, lanes)
      find_velocities(sums, is_in_plate, gravity, edit velocities)
    }
  }

  @mass = counted.sum()
}

inline fn has_mass(sums: Strip) -> Bool { rows.any(lane => sums[mass_at][lane] != 0) }

// Adds the other threads' copies of a strip to a thread's own. It returns whether no earlier thread
// has mass there, since the first that does is the one that counts it.
inline fn add_others(
  own: Holder,
  strip: Int,
  shares: [Share],
  links: [List<Holder>],
  edit sums: Strip,
) -> Bool {
  var other = links[own.thread][own.block], is_first = true
  while other != own {
    more = shares[other.thread].patch.strip(other.block, strip)
    for c in 0..4 { sums[c] = row(lane => sums[c][lane] +% more[c][lane]) }
    is_first &= not (has_mass(more) & (other.thread < own.thread))
    other = links[other.thread][other.block]
  }

  is_first
}

inline fn find_velocities(
  sums: Strip,
  is_in_plate: Bool,
  gravity: Fraction,
  edit velocities: [Velocity],
) {
  require velocities.size == lanes

  [along_x, along_y, along_z, mass] = sums
  if rows.any(lane => mass[lane] > heaviest_node) { fail Fault.crowded }

  divisor = row(lane => max(mass[lane], 1))
  var x = row(lane => divide(along_x[lane], divisor[lane]))
  var y = row(lane => divide(along_y[lane], divisor[lane]) - gravity)
  var z = row(lane => divide(along_z[lane], divisor[lane]))
  if is_in_plate { touch_plate(edit x, edit y, edit z) }
  xy = row(lane => (x[lane] & 0xffff_ffff) | (y[lane] <<% 32))
  for lane in 0..lanes { velocities[lane] = [xy[lane], z[lane]] }
}

inline fn touch_plate(edit x: Row, edit y: Row, edit z: Row) {
  for lane in 0..lanes {
    [slid_x, stopped_y, slid_z] = plate.contact(x[lane], y[lane], z[lane])
    (x[lane], y[lane], z[lane]) = (slid_x, stopped_y, slid_z)
  }
}
