// An order is drawn as a list of swaps, and the items are only moved once the list is complete. The
// swap at index i names the position, from i on, whose item moves to i.

must not panic

pub fn apply_swaps<T: Any>(edit items: [T], swaps: [Int]) {
  proved require are_swaps(swaps, items.size)
  claim is_permutation(items, old items)
  claim identical(items, swapped_by(old items, swaps))

  for position, other in swaps { items.swap(position, other) }
}

// Whether a shuffle of this many items could begin with these swaps.
pub spec fn are_first_swaps(swaps: [Int], size: Int) -> Bool {
  swaps.size <= size and every position, other in swaps { position <= other < size }
}

// Whether they're the swaps of a whole shuffle.
pub spec fn are_swaps(swaps: [Int], size: Int) -> Bool {
  swaps.size == size and are_first_swaps(swaps, size)
}

// Whether each position that's swapped with itself had already lost its own item.
pub spec fn move_everything(swaps: [Int]) -> Bool {
  every position, other in swaps { other != position or swaps[..position].has(position) }
}

// The items after the swaps have been made.
pub spec fn swapped_by<T: Exact>(items: [T], swaps: [Int]) -> [T] {
  claim result.size == items.size

  other = swaps.last() else return items
  position = swaps.size - 1
  before = swapped_by(items, swaps[..position])
  if position <= other < items.size { before.swapped(position, other) } else { before }
}

// For each position, where its item was before the swaps.
pub spec fn sources(swaps: [Int]) -> [Int] { swapped_by(range_list(0, swaps.size), swaps) }

// Whether these are the items that were at those positions before.
pub spec fn is_taken_from<T: Exact>(after: [T], before: [T], from: [Int]) -> Bool {
  after.size == from.size and every position, source in from {
    0 <= source < before.size and identical(after[position], before[source])
  }
}

// Whether each item came from another position, with none lost or repeated.
pub spec fn is_derangement<T: Exact>(after: [T], before: [T], from: [Int]) -> Bool {
  is_taken_from(after, before, from)
    and is_permutation(from, range_list(0, before.size))
    and every position, source in from { source != position }
}

pub proof fn swaps_derange<T: Exact>(items: [T], swaps: [Int]) {
  require are_swaps(swaps, items.size), move_everything(swaps)
  claim is_derangement(swapped_by(items, swaps), items, sources(swaps))

  swaps_follow_positions(items, swaps)
  no_position_is_kept(swaps, items.size)
}

pub proof fn swaps_follow_positions<T: Exact>(items: [T], swaps: [Int]) {
  spec from = swapped_by(range_list(0, items.size), swaps)
  claim is_permutation(from, range_list(0, items.size))
  claim is_taken_from(swapped_by(items, swaps), items, from)

  if swaps.size > 0 { swaps_follow_positions(items, swaps[..swaps.size - 1]) }
}

pub proof fn no_position_is_kept(swaps: [Int], size: Int) {
  require are_first_swaps(swaps, size), move_everything(swaps)

  spec from = swapped_by(range_list(0, size), swaps)
  claim every at in 0..swaps.size { from[at] != at }
  claim every at in swaps.size..size {
    if swaps.has(at) { from[at] < swaps.size } else { from[at] == at }
  }

  if swaps.size > 0 { no_position_is_kept(swaps[..swaps.size - 1], size) }
}
