// Which threads hold each block. A block's holders are linked in a ring, with each leading to the
// one before it, and the first to the last.
import ./blocks { Key }
import ./patch { are_distinct, unused }

// One thread's copy of a block.
pub data Holder { thread: Size, block: Size }

pub type Rings {
  pub readonly held: List<List<Key>> = [],  // each thread's keys
  pub readonly links: List<List<Holder>> = [],
  latest: Map<Key, Holder> = Map(),
}
  // Each ring passes through every thread that holds its block, and through no other block.
  claim @links.size == @held.size
    and every thread in 0..@held.size { are_links(@held, thread, @links[thread]) }

pub spec fn are_links(held: [List<Key>], thread: Int, links: [Holder]) -> Bool {
  0 <= thread < held.size and links.size == held[thread].size and every block in 0..links.size {
    held[thread][block] == unused or is_previous(held, held[thread][block], thread, links[block])
  }
}

// Going back from `thread`, and round from the first thread to the last, this is the next holder.
pub spec fn is_previous(held: [List<Key>], key: Key, thread: Int, other: Holder) -> Bool {
  other.thread < held.size
    and held[other.thread].get(other.block) == key
    and if other.thread < thread {
      is_absent(held, key, other.thread + 1, thread)
    } else {
      is_absent(held, key, 0, thread) and is_absent(held, key, other.thread + 1, held.size)
    }
}

pub spec fn is_absent(held: [List<Key>], key: Key, from: Int, to: Int) -> Bool {
  every thread in 0..held.size {
    if from <= thread < to { not held[thread].has(key) }
  }
}

pub fn Rings.new() -> Rings { Rings {} }

pub fn Rings.block_count(self) -> Size { @latest.size }

pub fn Rings.link(edit self, take held: List<List<Key>>) {
  proved require every keys in held { are_distinct(keys) }
  claim @held == held

  @links.truncate(held.size)
  @links.grow_to(held.size, [])
  find_last_holders(held, edit @latest, edit @links)
  link_all(held, edit @latest, edit @links)
  @held = held
}

spec fn are_previous(held: [List<Key>], latest: Map<Key, Holder>, thread: Int, seen: Int) -> Bool {
  every key: Key {
    key == unused
      or if latest.get(key) is some(other) {
        other.thread < seen and is_previous(held, key, thread, other)
      } else {
        is_absent(held, key, 0, seen)
      }
  }
}

fn find_last_holders(
  held: [List<Key>],
  edit latest: Map<Key, Holder>,
  edit scratch: [List<Holder>],
) {
  proved require every keys in held { are_distinct(keys) }
  claim are_previous(held, latest, 0, held.size)

  latest.clear()
  for thread, keys in held {
    invariant are_previous(held, latest, thread, thread)

    link_thread(thread, keys, edit latest, edit scratch[thread])
  }
}

fn link_all(held: [List<Key>], edit latest: Map<Key, Holder>, edit links: [List<Holder>]) {
  proved require every keys in held { are_distinct(keys) }
  proved require links.size == held.size, are_previous(held, latest, 0, held.size)
  claim every thread in 0..held.size { are_links(held, thread, links[thread]) }

  for thread, keys in held {
    invariant are_previous(held, latest, thread, held.size)

    link_thread(thread, keys, edit latest, edit links[thread])
  }
}

// Links each of a thread's blocks to its latest holder, and then takes that one's place.
fn link_thread(thread: Size, keys: [Key], edit latest: Map<Key, Holder>, edit links: List<Holder>) {
  proved require are_distinct(keys)
  claim has_linked(thread, keys, keys.size, old latest, latest, links)

  links.clear()
  for block, key in keys {
    holder = Holder { thread, block }
    links.push(if key == unused { holder } else { latest.put(key, holder) else holder })
  }
}

spec fn has_linked(
  thread: Size,
  keys: [Key],
  count: Size,
  before: Map<Key, Holder>,
  after: Map<Key, Holder>,
  links: [Holder],
) -> Bool {
  count <= keys.size
    and links.size == count
    and (every key: Key { keys[..count].has(key) or after.get(key) == before.get(key) })
    and every block in 0..count {
      holder = Holder { thread, block }
      keys[block] == unused
        or (after.get(keys[block]) == holder
          and links[block] == (before.get(keys[block]) else holder))
    }
}
