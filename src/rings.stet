// Which shares hold each block. A block's holders are linked in a ring, with each leading to the
// one before it, and the first to the last.
import ./blocks { Key }
import ./patch { are_distinct, unused }

// One share's copy of a block.
pub data Holder { share_index: Size, block: Size }

pub type Rings {
  pub readonly held: List<List<Key>> = [],  // each share's keys
  pub readonly links: List<List<Holder>> = [],
  latest: Map<Key, Holder> = Map(),
}
  // Each ring passes through every share that holds its block, and through no other block.
  claim @links.size == @held.size
    and every share_index in 0..@held.size { are_links(@held, share_index, @links[share_index]) }

pub spec fn are_links(held: [List<Key>], share_index: Int, links: [Holder]) -> Bool {
  0 <= share_index < held.size
    and links.size == held[share_index].size
    and every block in 0..links.size {
      held[share_index][block] == unused
        or is_previous(held, held[share_index][block], share_index, links[block])
    }
}

// Going back from `share_index`, and round from the first share to the last, this is the next
// holder.
pub spec fn is_previous(held: [List<Key>], key: Key, share_index: Int, other: Holder) -> Bool {
  other.share_index < held.size
    and held[other.share_index].get(other.block) == key
    and if other.share_index < share_index {
      is_absent(held, key, other.share_index + 1, share_index)
    } else {
      is_absent(held, key, 0, share_index)
        and is_absent(held, key, other.share_index + 1, held.size)
    }
}

pub spec fn is_absent(held: [List<Key>], key: Key, from: Int, to: Int) -> Bool {
  every share_index in 0..held.size {
    if from <= share_index < to { not held[share_index].has(key) }
  }
}

pub fn Rings.new() -> Rings { Rings {} }

pub fn Rings.block_count(self) -> Size { @latest.size }

pub fn Rings.link(edit self, take held: List<List<Key>>) {
  proved require every keys in held { are_distinct(keys) }
  claim @held == held

  @links.truncate(held.size)
  @links.grow_to(held.size, [])
  find_last_holders(held, edit @latest, edit @links)
  link_all(held, edit @latest, edit @links)
  @held = held
}

spec fn are_previous(
  held: [List<Key>],
  latest: Map<Key, Holder>,
  share_index: Int,
  seen: Int,
) -> Bool {
  every key: Key {
    key == unused
      or if latest.get(key) is some(other) {
        other.share_index < seen and is_previous(held, key, share_index, other)
      } else {
        is_absent(held, key, 0, seen)
      }
  }
}

fn find_last_holders(
  held: [List<Key>],
  edit latest: Map<Key, Holder>,
  edit scratch: [List<Holder>],
) {
  proved require every keys in held { are_distinct(keys) }
  claim are_previous(held, latest, 0, held.size)

  latest.clear()
  for share_index, keys in held {
    invariant are_previous(held, latest, share_index, share_index)

    link_share(share_index, keys, edit latest, edit scratch[share_index])
  }
}

fn link_all(held: [List<Key>], edit latest: Map<Key, Holder>, edit links: [List<Holder>]) {
  proved require every keys in held { are_distinct(keys) }
  proved require links.size == held.size, are_previous(held, latest, 0, held.size)
  claim every share_index in 0..held.size { are_links(held, share_index, links[share_index]) }

  for share_index, keys in held {
    invariant are_previous(held, latest, share_index, held.size)

    link_share(share_index, keys, edit latest, edit links[share_index])
  }
}

// Links each of a share's blocks to its latest holder, and then takes that one's place.
fn link_share(
  share_index: Size,
  keys: [Key],
  edit latest: Map<Key, Holder>,
  edit links: List<Holder>,
) {
  proved require are_distinct(keys)
  claim has_linked(share_index, keys, keys.size, old latest, latest, links)

  links.clear()
  for block, key in keys {
    holder = Holder { share_index, block }
    links.push(if key == unused { holder } else { latest.put(key, holder) else holder })
  }
}

spec fn has_linked(
  share_index: Size,
  keys: [Key],
  count: Size,
  before: Map<Key, Holder>,
  after: Map<Key, Holder>,
  links: [Holder],
) -> Bool {
  count <= keys.size
    and links.size == count
    and (every key: Key { keys[..count].has(key) or after.get(key) == before.get(key) })
    and every block in 0..count {
      holder = Holder { share_index, block }
      keys[block] == unused
        or (after.get(keys[block]) == holder
          and links[block] == (before.get(keys[block]) else holder))
    }
}
