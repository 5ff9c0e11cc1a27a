// How bits become draws. Old draws have to stay repeatable, so no change here may alter a result
// or the number of bits that it reads. Each function returns none if the tape runs out.

must not panic

import ./orders { are_swaps, move_everything }
import ./tape { Tape }

// A number of equally likely options. The widest range of Ints has 2^64.
pub type Count = i128 where 1 <= it <= 1 << 64

// Picks a number from 0 to count - 1, by Lumbroso's Fast Dice Roller.
pub fn pick(edit tape: Tape, count: Count) -> i128? {
  claim tape.bits() == (old tape).bits() and tape.position >= old tape.position
  claim if result is some(value) { 0 <= value < count } else { tape.position == tape.size }
  claim if count > 1 and result is not none { tape.position > old tape.position }
  claim terminates

  // At the top of the loop, value is equally likely to be any number below range.
  var range: i128 = 1, value: i128 = 0
  loop {
    invariant 0 <= value < range < 2 * count
    decreases tape.size - tape.position

    if range >= count {
      if value < count { return value }

      // A rejected value is still uniform over the excess, so the next try starts from that.
      range -= count
      value -= count
    }

    bit = try tape.next()
    range *= 2
    value = 2 * value + if bit { 1 } else { 0 }
  }
}

// Picks the swaps of a Fisher-Yates shuffle.
pub fn shuffle_swaps(edit tape: Tape, size: Size) -> List<Int>? {
  require size <= 1 << 48
  claim tape.bits() == (old tape).bits() and tape.position >= old tape.position
  claim if result is some(swaps) { are_swaps(swaps, size) } else { tape.position == tape.size }
  claim terminates

  var swaps = List<Int>()
  for position in 0..size {
    swaps.push(position + Int(try pick(edit tape, size - position)))
  }

  swaps
}

// Picks the swaps of a shuffle that moves every item. It starts again as soon as an item would stay
// where it is, since picking again for that position alone would favor some derangements.
pub fn derangement_swaps(edit tape: Tape, size: Size) -> List<Int>? {
  require size != 1, size <= 1 << 48
  claim tape.bits() == (old tape).bits() and tape.position >= old tape.position
  claim if result is some(swaps) {
    are_swaps(swaps, size) and move_everything(swaps)
  } else {
    tape.position == tape.size
  }

  claim terminates

  // An item stays at its own position until a swap names that position.
  var swaps = List<Int>(), has_left = List.filled(size, false)
  while swaps.size < size {
    invariant swaps.size <= size and has_left.size == size
    invariant every at, other in swaps { at <= other < size }
    invariant every at in 0..size { has_left[at] == swaps.has(at) }
    invariant move_everything(swaps)
    decreases (tape.size - tape.position, if swaps.is_empty() { 0 } else { size + 1 - swaps.size })

    position = swaps.size
    other = position + Int(try pick(edit tape, size - position))
    if other != position or has_left[position] {
      swaps.push(other)
      has_left[other] = true
    } else {
      // Only the marks that were set are cleared, so that a short try takes little time.
      for done, named in swaps {
        invariant every at in 0..size {
          has_left[at] == (swaps.has(at) and not swaps[..done].has(at))
        }

        has_left[named] = false
      }

      swaps.clear()
    }
  }

  swaps
}

// Picks count different positions below population, and returns them in rising order.
pub fn subset(edit tape: Tape, population: Int, count: Int) -> List<Int>? {
  require 0 <= count <= population
  claim tape.bits() == (old tape).bits() and tape.position >= old tape.position
  claim if result is some(positions) {
    is_subset(positions, population, count)
  } else {
    tape.position == tape.size
  }

  claim terminates

  if count <= population - count {
    var positions = (try distinct_picks(edit tape, population, count)).into_list()
    positions.sort()
    return positions
  }

  // It takes fewer bits to pick the positions that are left out.
  left_out = try distinct_picks(edit tape, population, population - count)
  var kept = List<Int>()
  for position in 0..population {
    invariant kept.size + count_below(left_out.keys(), position) == position
    invariant is_subset(kept, position, kept.size)

    proof one_higher(left_out.keys(), position)
    if not left_out.has(position) { kept.push(position) }
  }

  kept
}

// Floyd's algorithm, whose time and memory don't depend on the size of the population.
fn distinct_picks(edit tape: Tape, population: Int, count: Int) -> Set<Int>? {
  require 0 <= count <= population
  claim tape.bits() == (old tape).bits() and tape.position >= old tape.position
  claim if result is some(picked) {
    picked.size == count and every position in picked { 0 <= position < population }
  } else {
    tape.position == tape.size
  }

  var picked = Set<Int>()
  for highest in population - count..population {
    invariant picked.size == highest - (population - count)
    invariant every taken in picked { 0 <= taken < highest }

    position = Int(try pick(edit tape, highest + 1))
    picked.add(if picked.has(position) { highest } else { position })
  }

  picked
}

// Whether there are count positions, all below population, and each higher than the one before.
pub spec fn is_subset(positions: [Int], population: Int, count: Int) -> Bool {
  positions.size == count
    and (every position in positions { 0 <= position < population })
    and every i in 1..positions.size { positions[i - 1] < positions[i] }
}

spec fn count_below(numbers: [Int], limit: Int) -> Int { numbers.count(number => number < limit) }

proof fn one_higher(numbers: [Int], limit: Int) {
  require numbers.all_distinct(number => number)
  claim count_below(numbers, limit + 1)
    == count_below(numbers, limit) + if numbers.has(limit) { 1 } else { 0 }
}
