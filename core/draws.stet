// How bits become draws. Old draws have to stay repeatable, so no change here may alter a result
// or the number of bits that it reads. Each function returns none if the tape runs out.

must not panic

import ./orders { are_first_swaps, are_swaps, move_everything }
import ./rules { Count, DerangementSize, Request, drawn, drawn_after, members, outcome_of, picked }
import ./tape { Tape }

// Picks a number from 0 to count - 1, by Lumbroso's Fast Dice Roller.
pub fn pick(edit tape: Tape, count: Count) -> i128? {
  claim tape.bits() == (old tape).bits() and tape.position >= old tape.position
  claim if result is some(value) { 0 <= value < count } else { tape.position == tape.size }
  claim if count > 1 and result is not none { tape.position > old tape.position }
  claim match picked(count, 1, 0, (old tape).rest()) {
    some(expected) =>
      result is some(value) and value == expected.value and tape.rest() == expected.rest
    none => result is none
  }

  claim terminates

  // At the top of the loop, value is equally likely to be any number below range.
  var range: i128 = 1, value: i128 = 0
  loop {
    invariant 0 <= value < range < 2 * count
    invariant picked(count, range, value, tape.rest()) == picked(count, 1, 0, (old tape).rest())
    decreases tape.size - tape.position

    if range >= count {
      if value < count { return value }

      // A rejected value is still uniform over the excess, so the next try starts from that.
      range -= count
      value -= count
    }

    bit = try tape.next()
    range *= 2
    value = 2 * value + if bit { 1 } else { 0 }
  }
}

// Picks the first count swaps of a Fisher-Yates shuffle of size items. That's a draw from a pool
// with that many left, and with all the swaps it's a whole shuffle. It's inline because shuffles
// were 7% slower when they shared their machine code with a pool's draws.
pub inline fn shuffle_swaps(edit tape: Tape, size: Int, count: Int) -> List<Int>? {
  require 0 <= count <= size
  claim tape.bits() == (old tape).bits() and tape.position >= old tape.position
  claim if result is some(swaps) {
    swaps.size == count and are_first_swaps(swaps, size)
  } else {
    tape.position == tape.size
  }

  claim follows_rules(:pool(size, count), old tape, tape, result)
  claim terminates

  var swaps = List<Int>()
  for position in 0..count {
    invariant swaps.size == position
    invariant is_on_course(:pool(size, count), old tape, tape, swaps)

    swaps.push(position + Int(try pick(edit tape, size - position)))
  }

  swaps
}

pub proof fn all_of_a_pool_is_a_shuffle(size: Size, swaps: [Int], bits: [Bool]) {
  require swaps.size <= size
  claim drawn_after(:pool(size, size), swaps, bits) == drawn_after(:shuffle(size), swaps, bits)
  decreases size - swaps.size

  if swaps.size == size { return }
  pick = picked(size - swaps.size, 1, 0, bits) else return
  all_of_a_pool_is_a_shuffle(size, swaps + [swaps.size + pick.value], pick.rest)
}

// Picks the swaps of a shuffle that moves every item. It starts again as soon as an item would stay
// where it is, since picking again for that position alone would favor some derangements.
pub fn derangement_swaps(edit tape: Tape, size: DerangementSize) -> List<Int>? {
  claim tape.bits() == (old tape).bits() and tape.position >= old tape.position
  claim if result is some(swaps) {
    are_swaps(swaps, size) and move_everything(swaps)
  } else {
    tape.position == tape.size
  }

  claim follows_rules(:derangement(size), old tape, tape, result)
  claim terminates

  // An item stays at its own position until a swap names that position.
  var swaps = List<Int>(), has_left = List.filled(size, false)
  while swaps.size < size {
    invariant every at in 0..size { has_left[at] == swaps.has(at) }
    invariant is_on_course(:derangement(size), old tape, tape, swaps)
    decreases (tape.size - tape.position, if swaps.is_empty() { 0 } else { size + 1 - swaps.size })

    position = swaps.size
    other = position + Int(try pick(edit tape, size - position))
    if other != position or has_left[position] {
      swaps.push(other)
      has_left[other] = true
    } else {
      // Only the marks that were set are cleared, so that a short try takes little time.
      for done, named in swaps {
        invariant every at in 0..size {
          has_left[at] == (swaps.has(at) and not swaps[..done].has(at))
        }

        has_left[named] = false
      }

      swaps.clear()
    }
  }

  swaps
}

// Picks count different positions below population, and returns them in rising order.
pub fn subset(edit tape: Tape, population: Int, count: Int) -> List<Int>? {
  require 0 <= count <= population
  claim tape.bits() == (old tape).bits() and tape.position >= old tape.position
  claim if result is some(positions) {
    is_subset(positions, population, count)
  } else {
    tape.position == tape.size
  }

  claim match drawn(:subset(population, count), (old tape).rest()) {
    some(expected) =>
      result is some(positions) and positions == expected.outcome and tape.rest() == expected.rest
    none => result is none
  }

  claim terminates

  chosen = try distinct_picks(edit tape, population, count)
  if count <= population - count {
    spec choices = chosen.keys()
    var positions = chosen.into_list()
    positions.sort()
    proof sorted_is_filtered(positions, choices, population)
    return positions
  }

  var kept = List<Int>()
  for position in 0..population {
    invariant kept.size + count_below(chosen.keys(), position) == position
    invariant kept == members(chosen.keys(), position, false)

    proof one_higher(chosen.keys(), position)
    if not chosen.has(position) { kept.push(position) }
  }

  kept
}

// Picks the positions that are in a subset, or those that are left out if they're fewer, which
// takes fewer bits. It's Floyd's algorithm, whose time and memory don't depend on the population.
fn distinct_picks(edit tape: Tape, population: Int, count: Int) -> Set<Int>? {
  require 0 <= count <= population
  claim tape.bits() == (old tape).bits() and tape.position >= old tape.position
  claim if result is some(chosen) {
    chosen.size == min(count, population - count)
      and every position in chosen { 0 <= position < population }
  } else {
    tape.position == tape.size
  }

  claim follows_rules(
    :subset(population, count),
    old tape,
    tape,
    if result is some(chosen) { some(chosen.keys()) } else { none },
  )

  first = population - min(count, population - count)
  var chosen = Set<Int>()
  for highest in first..population {
    invariant chosen.size == highest - first
    invariant every taken in chosen { 0 <= taken < highest }
    invariant is_on_course(:subset(population, count), old tape, tape, chosen.keys())

    position = Int(try pick(edit tape, highest + 1))
    chosen.add(if chosen.has(position) { highest } else { position })
  }

  chosen
}

// Whether these are the choices that the rules make from the tape, which was read just as far.
pub spec fn follows_rules(request: Request, before: Tape, after: Tape, found: List<Int>?) -> Bool {
  match drawn(request, before.rest()) {
    some(expected) => found is some(choices)
      and outcome_of(request, choices) == expected.outcome
      and after.rest() == expected.rest
    none => found is none
  }
}

spec fn is_on_course(request: Request, before: Tape, now: Tape, choices: [Int]) -> Bool {
  drawn_after(request, choices, now.rest()) == drawn(request, before.rest())
}

// Whether there are count positions, all below population, and each higher than the one before.
pub spec fn is_subset(positions: [Int], population: Int, count: Int) -> Bool {
  positions.size == count
    and (every position in positions { 0 <= position < population })
    and every i in 1..positions.size { positions[i - 1] < positions[i] }
}

pub spec fn count_below(numbers: [Int], limit: Int) -> Int {
  numbers.count(number => number < limit)
}

pub proof fn one_higher(numbers: [Int], limit: Int) {
  require numbers.all_distinct(number => number)
  claim count_below(numbers, limit + 1)
    == count_below(numbers, limit) + if numbers.has(limit) { 1 } else { 0 }
}

pub proof fn sorted_is_filtered(sorted: [Int], chosen: [Int], limit: Int) {
  require limit >= 0, is_subset(sorted, limit, sorted.size)
  require every position in 0..limit { sorted.has(position) == chosen.has(position) }
  claim sorted == members(chosen, limit, true)
  decreases limit

  if limit == 0 { return }
  if sorted.last() == limit - 1 {
    sorted_is_filtered(sorted[..sorted.size - 1], chosen, limit - 1)
  } else {
    sorted_is_filtered(sorted, chosen, limit - 1)
  }
}
