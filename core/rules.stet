// What each request draws from some bits, for the claims to refer to. The code is proved to follow
// these rules, and the rules are proved to be fair.

import ./orders { sources, swapped_by }

// A number of equally likely options. The widest range of Ints has 2^64.
pub type Count = i128 where 1 <= it <= 1 << 64
pub type DerangementSize = Size where it != 1

// The size of a population or a pool, which may be too large for a Size.
pub type Natural = Int where 0 <= it <= Int.max_value()

// All that a draw's use of the bits depends on. A subset has its population, and then its size.
// A draw from a pool has the number that are left, and then its count.
pub type Request =
  | integer(Count)
  | shuffle(Size)
  | derangement(DerangementSize)
  | subset(Int, Int)
  | pool(Int, Int)

pub spec data Picked { value: Int, rest: List<Bool> }

// The outcome is a list of the one integer, of where each item came from, of a subset's positions,
// or of the places in a pool's row that were drawn.
pub spec data Drawn { outcome: List<Int>, rest: List<Bool> }

// What a request draws from these bits, or none if they run out.
pub spec fn drawn(request: Request, bits: [Bool]) -> Drawn? { drawn_after(request, [], bits) }

// A draw takes a number of steps, each of which makes one pick and adds one choice to its list.
pub spec fn drawn_after(request: Request, choices: [Int], bits: [Bool]) -> Drawn? {
  decreases (bits.size, steps_before_a_read(request, choices))

  if choices.size >= steps(request) {
    return Drawn { outcome: outcome_of(request, choices), rest: bits }
  }

  pick = try picked(options(request, choices.size), 1, 0, bits)
  drawn_after(request, with_pick(request, choices, pick.value), pick.rest)
}

// The Fast Dice Roller's pick below count, given a value below range to start from.
pub spec fn picked(count: Int, range: Int, value: Int, bits: [Bool]) -> Picked? {
  require count >= 1
  claim if result is some(pick) {
    pick.rest.size <= bits.size - if range < count { 1 } else { 0 }
  }

  decreases (bits.size, max(range, 0))

  if range < count {
    bit = try bits.first()
    picked(count, 2 * range, 2 * value + if bit { 1 } else { 0 }, bits[1..])
  } else if value < count {
    Picked { value, rest: bits }
  } else {
    picked(count, range - count, value - count, bits)
  }
}

pub spec fn steps(request: Request) -> Int {
  match request {
    :integer(_) => 1
    :shuffle(size) => size
    :derangement(size) => size
    :subset(population, count) => min(count, population - count)
    :pool(left, count) => min(count, left)
  }
}

// How many options a step picks from.
pub spec fn options(request: Request, step: Int) -> Int {
  match request {
    :integer(count) => count
    :shuffle(size) => size - step
    :derangement(size) => size - step
    :subset(population, _) => population - steps(request) + step + 1
    :pool(left, _) => left - step
  }
}

// The choices after another pick. There are none if the draw has to start again.
pub spec fn with_pick(request: Request, choices: [Int], value: Int) -> [Int] {
  step = choices.size
  match request {
    :integer(_) => choices + [value]
    :derangement(_) if value == 0 and not choices.has(step) => []
    :shuffle(_) | :derangement(_) | :pool(_, _) => choices + [step + value]
    :subset(_, _) => choices + [if choices.has(value) { options(request, step) - 1 } else { value }]
  }
}

pub spec fn outcome_of(request: Request, choices: [Int]) -> [Int] {
  match request {
    :integer(_) => choices
    :shuffle(_) | :derangement(_) => sources(choices)
    :subset(population, count) => members(choices, population, count <= population - count)
    :pool(left, _) => swapped_by(range_list(0, max(left, 0)), choices).first_items(choices.size)
  }
}

// The positions below a limit that were chosen, or else those that weren't, in rising order.
pub spec fn members(choices: [Int], limit: Int, were_chosen: Bool) -> [Int] {
  if limit <= 0 { return [] }
  lower = members(choices, limit - 1, were_chosen)
  if choices.has(limit - 1) == were_chosen { lower + [limit - 1] } else { lower }
}

// A pool's row, once its first has been swapped with the one at some place, and that one removed.
pub spec fn without_place(row: [Int], place: Int) -> [Int] {
  if 0 <= place < row.size { row.swapped(0, place)[1..] } else { row }
}

// A pool's row, once each of these positions in turn has left it that way.
pub spec fn taken_out(row: [Int], positions: [Int]) -> [Int] {
  last = positions.last() else return row
  before = taken_out(row, positions[..positions.size - 1])
  if before.find(last) is some(place) { without_place(before, place) } else { before }
}

// This shows that a draw ends. A derangement can start again, but then it has to read a bit.
pub spec fn steps_before_a_read(request: Request, choices: [Int]) -> Int {
  if request is :derangement(_) and choices.is_empty() {
    0
  } else {
    max(steps(request) - choices.size, 0) + 1
  }
}
