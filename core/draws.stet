// How bits become draws. Old draws have to stay repeatable, so no change here may alter a result
// or the number of bits that it reads. Each function returns none if the tape runs out.

must not panic

import ./tape { Tape }

// A number of equally likely options. The widest range of Ints has 2^64.
pub type Count = i128 where 1 <= it <= 1 << 64

// Picks a number from 0 to count - 1, by Lumbroso's Fast Dice Roller.
pub fn pick(edit tape: Tape, count: Count) -> i128? {
  claim tape.bits() == (old tape).bits() and tape.position >= old tape.position
  claim if result is some(value) { 0 <= value < count } else { tape.position == tape.size }
  claim terminates

  // At the top of the loop, value is equally likely to be any number below range.
  var range: i128 = 1, value: i128 = 0
  loop {
    invariant 0 <= value < range < 2 * count
    decreases tape.size - tape.position

    if range >= count {
      if value < count { return value }

      // A rejected value is still uniform over the excess, so the next try starts from that.
      range -= count
      value -= count
    }

    bit = try tape.next()
    range *= 2
    value = 2 * value + if bit { 1 } else { 0 }
  }
}

// Picks the swaps of a Fisher-Yates shuffle. The one at index i names the position, from i on,
// whose item moves to i.
pub fn shuffle_swaps(edit tape: Tape, size: Size) -> List<Int>? {
  require size <= 1 << 48
  claim tape.bits() == (old tape).bits() and tape.position >= old tape.position
  claim if result is some(swaps) { are_swaps(swaps, size) } else { tape.position == tape.size }
  claim terminates

  var swaps = List<Int>()
  for position in 0..size {
    swaps.push(position + Int(try pick(edit tape, size - position)))
  }

  swaps
}

pub spec fn are_swaps(swaps: [Int], size: Int) -> Bool {
  swaps.size == size and every position, other in swaps { position <= other < size }
}

pub fn apply_swaps<T>(edit items: [T], swaps: [Int]) {
  proved require are_swaps(swaps, items.size)
  claim is_permutation(items, old items)

  for position, other in swaps { items.swap(position, other) }
}
