// The whole grid, which is the sum of every share's patch.
//
// Each share adds up the nodes that it needs, and keeps their velocities in the order of its own.
// A node that several need is added up by each, which is quicker than passing it around.
part proofs/grid

import ./blocks { Key, block_nodes, steps_to }
import ./fault { Fault }
import ./fixed { Fraction, one }
import ./patch { Strip, Velocity, are_distinct, block_strips, packed_velocity, speed_along, unused }
import ./plate
import ./rings { Holder, Rings, is_absent, is_previous }
import ./share { Share }
import ./sums { Column, added, fastest, heaviest_node, mass_at, plus, wrapped }
import ./vectors { Lane, Vector, divide, lanes, vector }

type StripNumber = Int where 0 <= it < block_strips

// What the grid keeps for one share.
type Part { velocities: List<Velocity> = [], mass: Int = 0, is_crowded: Bool = false }

pub type Grid { parts: List<Part>, rings: Rings }

pub fn Grid.new() -> Grid { Grid { parts: [], rings: Rings.new() } }

pub fn Grid.block_count(self) -> Size { @rings.block_count() }

pub fn Grid.mass(self) -> Int { @parts.sum(part => part.mass) }

// The velocities of a share's nodes, in the order of its patch's sums.
pub fn Grid.velocities(self, share_index: Int) -> [Velocity] { @parts[share_index].velocities }

// Replaces the grid with the sum of their patches, and works out how its nodes move.
pub fn Grid.merge(edit self, shares: [Share], gravity: Fraction) {
  // Each node that a share needs has the velocity that the sum of all the patches gives it.
  claim if succeeds {
    @parts.size == shares.size and every share_index in 0..shares.size {
      is_merged(@parts[share_index].velocities, shares, share_index, gravity)
    }
  }

  link(edit @rings, shares)
  @parts.truncate(shares.size)
  @parts.grow_to(shares.size, Part {})
  @parts.parallel_each((share_index, edit part) => {
    invariant every done in 0..share_index {
      @parts[done].is_crowded or is_merged(@parts[done].velocities, shares, done, gravity)
    }

    part.merge(share_index, shares, @rings, gravity)
  })

  if @parts.any(part => part.is_crowded) { fail Fault.crowded }
}

// Links the rings again if any share's blocks have changed.
fn link(edit linked: Rings, shares: [Share]) {
  claim are_held(linked.held, shares)

  is_current = linked.held.size == shares.size
    and shares.size.all_below(
      share_index => linked.held[share_index] == shares[share_index].patch.keys
    )
  if not is_current { linked.link(shares.map(share => copy share.patch.keys)) }
}

// A share's particles have a weight of 0 at any node that they gave no mass. So it skips any
// strip that it gave none, and doesn't fetch that from other threads' caches. That doesn't hold for
// newcomers, whose mass is still in the patch that they came from.
simd fn Part.merge(
  edit self,
  share_index: Size,
  shares: [Share],
  linked: Rings,
  gravity: Fraction,
) {
  proved require share_index < shares.size, are_held(linked.held, shares)
  claim @is_crowded or is_merged(@velocities, shares, share_index, gravity)

  patch = shares[share_index].patch
  @velocities.grow_to(patch.sums.size, [0; 2])
  var counted = [0; lanes]
  for block, key in patch.keys {
    if key == unused { continue }
    bottom = blocks.origin(key)[1]
    for strip in 0..block_strips {
      invariant are_merged(@velocities, shares, share_index, gravity, block * block_strips + strip)

      var totals = patch.strip(block, strip)
      gave_mass = has_mass(totals)
      if not gave_mass and not shares[share_index].has_newcomers { continue }
      is_first = add_others(Holder { share_index, block }, strip, shares, linked, edit totals)
      if vectors.any(lane => totals[mass_at][lane] > heaviest_node) {
        @is_crowded = true
        return
      }

      if gave_mass and is_first {
        counted = vector(lane => counted[lane] + totals[mass_at][lane])
      }

      is_in_plate = bottom + steps_to(strip * lanes)[1] <= plate.top_node
      found = find_velocities(totals, is_in_plate, gravity)
      spec before = @velocities
      put_strip(edit @velocities, block * block_strips + strip, found)
      proof one_more_strip(
        before, @velocities, shares, share_index, gravity, block, strip, totals, found,
      )
    }
  }

  (@mass, @is_crowded) = (counted.sum(), false)
}

inline fn put_strip(edit velocities: [Velocity], at: Int, found: [Velocity; lanes]) {
  claim has_strip(old velocities, velocities, at, found)

  edit strip = velocities.chunk(at, lanes)
  for lane in 0..lanes { strip[lane] = found[lane] }
}

inline fn has_mass(strip: Strip) -> Bool {
  claim result or every lane in 0..lanes { strip[mass_at][lane] == 0 }

  vectors.any(lane => strip[mass_at][lane] != 0)
}

// Adds the other shares' copies of a strip to a share's own. It returns whether no earlier share
// has mass there, since the first that does is the one that counts it.
inline fn add_others(
  own: Holder,
  strip: StripNumber,
  shares: [Share],
  linked: Rings,
  edit totals: Strip,
) -> Bool {
  proved require are_held(linked.held, shares), is_in_use(shares, own)
  spec key = shares[own.share_index].patch.keys[own.block]
  proved require is_copy(totals, shares[own.share_index], key, strip)

  // Every share's copy is added, and none twice.
  claim is_total(totals, shares, key, strip)

  var other = linked.links[own.share_index][own.block], is_first = true
  proof ring_starts(linked.held, shares, key, strip, own.share_index, other, totals)
  while other != own {
    invariant other.share_index < shares.size
      and shares[other.share_index].patch.keys.get(other.block) == key

    // The totals have the copies from its own share back to just short of `other`.
    invariant is_partial(totals, shares, key, strip, own.share_index, other.share_index)

    more = shares[other.share_index].patch.strip(other.block, strip)
    proof own_strip(shares, other.share_index, other.block, strip, more)
    spec before = totals
    add_strip(edit totals, more)
    is_first &= not (has_mass(more) & (other.share_index < own.share_index))
    next = linked.links[other.share_index][other.block]
    proof ring_goes_on(
      linked.held, shares, key, strip, own.share_index, other.share_index, next, before, more,
      totals,
    )
    other = next
  }

  is_first
}

inline fn add_strip(edit totals: Strip, more: Strip) {
  claim is_sum(old totals, more, totals)

  for c in 0..4 {
    totals[c] = vector(lane => added(totals[c][lane], more[c][lane]))
  }
}

inline fn find_velocities(
  totals: Strip,
  is_in_plate: Bool,
  gravity: Fraction,
) -> [Velocity; lanes] {
  proved require every lane in 0..lanes { totals[mass_at][lane] <= heaviest_node }
  claim are_velocities(result, totals, is_in_plate, gravity)

  [along_x, along_y, along_z, mass] = totals
  if vectors.any(
    lane => is_too_fast(along_x[lane], mass[lane])
      | is_too_fast(along_y[lane], mass[lane])
      | is_too_fast(along_z[lane], mass[lane])
  ) {
    panic("a node has more momentum than particles could give it")
  }

  var x = speeds(along_x, mass, 0), y = speeds(along_y, mass, gravity), z = speeds(along_z, mass, 0)
  if is_in_plate { touch_plate(edit x, edit y, edit z) }
  packed(x, y, z)
}

// A negative mass fails the first test, so it doesn't matter if its product wraps.
inline fn is_too_fast(momentum: Int, mass: Int) -> Bool {
  claim if mass <= heaviest_node { result != is_possible(momentum, mass) }

  (mass < 0) | (momentum > mass *% fastest) | (momentum < 0 -% mass *% fastest)
}

inline fn speeds(momentum: Vector, mass: Vector, fall: Fraction) -> Vector {
  proved require every lane in 0..lanes { is_possible(momentum[lane], mass[lane]) }
  claim every lane in 0..lanes {
    result[lane] == speed_of(momentum[lane], mass[lane]) - fall
      and result[lane].abs() <= fastest + one
  }

  vector(lane => speed(momentum[lane], mass[lane]) - fall)
}

inline fn speed(momentum: Int, mass: Int) -> Int {
  proved require is_possible(momentum, mass)
  claim result == speed_of(momentum, mass) and result.abs() <= fastest

  divide(momentum, max(mass, 1))
}

inline fn touch_plate(edit x: Vector, edit y: Vector, edit z: Vector) {
  claim every lane in 0..lanes {
    is_contact([(old x)[lane], (old y)[lane], (old z)[lane]], [x[lane], y[lane], z[lane]])
  }

  for lane in 0..lanes {
    [slid_x, stopped_y, slid_z] = plate.contact(x[lane], y[lane], z[lane])
    (x[lane], y[lane], z[lane]) = (slid_x, stopped_y, slid_z)
  }
}

inline fn packed(x: Vector, y: Vector, z: Vector) -> [Velocity; lanes] {
  proved require every lane in 0..lanes { are_speeds([x[lane], y[lane], z[lane]]) }
  claim every lane in 0..lanes { unpacked(result[lane]) == [x[lane], y[lane], z[lane]] }

  xy = vector(lane => packed_velocity(x[lane], y[lane], z[lane])[0])
  var velocities = [[0; 2]; lanes]
  for lane in 0..lanes { velocities[lane] = [xy[lane], z[lane]] }
  velocities
}
