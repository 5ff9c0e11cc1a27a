// Adds up a score over all the strings of bits of one length, and follows that total through a
// pick: when it begins, reads a bit, accepts a value or rejects one.

import ../core/rules {
  Request, drawn_after, options, outcome_of, picked, steps, steps_before_a_read, with_pick,
}

// Each string of bits that has this length, once.
pub spec fn strings(length: Int) -> [List<Bool>] {
  claim if length >= 0 { result.size == 1 << length }
  claim if length >= 0 {
    every bits in result { bits.size == length }
  }

  if length <= 0 { return [[]] }
  starting_with(false, strings(length - 1)) + starting_with(true, strings(length - 1))
}

pub spec fn starting_with(bit: Bool, rests: [List<Bool>]) -> [List<Bool>] {
  rests.map(rest => [bit] + rest)
}

// A draw scores 1 for reaching some outcome, or else as many bits as it leaves. One that runs out
// scores 0.
pub spec type Score = reaching(List<Int>) | bits_left

pub spec fn scored(request: Request, choices: [Int], bits: [Bool], score: Score) -> Int {
  found = drawn_after(request, choices, bits) else return 0
  match score {
    :reaching(outcome) => if found.outcome == outcome { 1 } else { 0 }
    :bits_left => found.rest.size
  }
}

pub spec fn total_after(request: Request, choices: [Int], length: Int, score: Score) -> Int {
  claim result >= 0

  strings(length).sum(bits => scored(request, choices, bits, score))
}

// A draw that's partway through a pick, which so far has some value below range.
pub spec data Roll { request: Request, choices: List<Int>, range: Int }

pub spec fn Roll.is_valid(self) -> Bool { @choices.size < steps(@request) and @range >= 0 }

pub spec fn Roll.count(self) -> Int { max(options(@request, @choices.size), 1) }

pub spec fn Roll.scored(self, value: Int, bits: [Bool], score: Score) -> Int {
  pick = picked(@count(), @range, value, bits) else return 0
  scored(@request, with_pick(@request, @choices, pick.value), pick.rest, score)
}

pub spec fn Roll.total_from(self, value: Int, length: Int, score: Score) -> Int {
  strings(length).sum(bits => @scored(value, bits, score))
}

// The total over the values below a limit.
pub spec fn Roll.total(self, limit: Int, length: Int, score: Score) -> Int {
  claim result >= 0

  if limit <= 0 {
    0
  } else {
    @total(limit - 1, length, score) + @total_from(limit - 1, length, score)
  }
}

// This goes down whenever a draw moves on without reading a bit, so that an induction ends.
pub spec fn Roll.rank(self) -> Int {
  if @range == 1 {
    steps_before_a_read(@request, @choices)
  } else {
    max(steps(@request) - @choices.size, 0) + 1
  }
}

pub proof fn finished(request: Request, choices: [Int], length: Int, score: Score) {
  require choices.size >= steps(request), length >= 0
  claim total_after(request, choices, length, score) == match score {
    :reaching(outcome) => if outcome_of(request, choices) == outcome { 1 << length } else { 0 }
    :bits_left => length * (1 << length)
  }

  each = match score {
    :reaching(outcome) => if outcome_of(request, choices) == outcome { 1 } else { 0 }
    :bits_left => length
  }

  sum_bounds(strings(length), bits => scored(request, choices, bits, score), each, each)
}

pub proof fn pick_begins(roll: Roll, length: Int, score: Score) {
  require roll.is_valid(), roll.range == 1
  claim total_after(roll.request, roll.choices, length, score) == roll.total(1, length, score)

  sum_same(
    strings(length),
    bits => scored(roll.request, roll.choices, bits, score),
    bits => roll.scored(0, bits, score),
  )
}

pub proof fn accepted(roll: Roll, value: Int, length: Int, score: Score) {
  require value < roll.count() <= roll.range
  claim roll.total_from(value, length, score)
    == total_after(roll.request, with_pick(roll.request, roll.choices, value), length, score)
}

pub proof fn rejected(roll: Roll, limit: Int, length: Int, score: Score) {
  require roll.count() <= limit <= roll.range

  spec excess = Roll { ..roll, range: roll.range - roll.count() }
  claim roll.total(limit, length, score)
    == roll.total(roll.count(), length, score) + excess.total(limit - roll.count(), length, score)

  if limit == roll.count() { return }
  rejected(roll, limit - 1, length, score)
  prove roll.total_from(limit - 1, length, score)
    == excess.total_from(limit - 1 - roll.count(), length, score)
}

pub proof fn bit_is_read(roll: Roll, limit: Int, length: Int, score: Score) {
  require 0 <= limit <= roll.range < roll.count(), length >= 0

  spec doubled = Roll { ..roll, range: 2 * roll.range }
  claim roll.total(limit, length, score)
    == if length == 0 { 0 } else { doubled.total(2 * limit, length - 1, score) }

  if limit == 0 { return }
  bit_is_read(roll, limit - 1, length, score)
  if length > 0 { split_on_first_bit(roll, limit - 1, length, score) }
}

proof fn split_on_first_bit(roll: Roll, value: Int, length: Int, score: Score) {
  require roll.range < roll.count(), length > 0

  spec doubled = Roll { ..roll, range: 2 * roll.range }
  claim roll.total_from(value, length, score)
    == doubled.total_from(2 * value, length - 1, score)
      + doubled.total_from(2 * value + 1, length - 1, score)

  same_after_bit(roll, value, false, strings(length - 1), score)
  same_after_bit(roll, value, true, strings(length - 1), score)
}

proof fn same_after_bit(roll: Roll, value: Int, bit: Bool, rests: [List<Bool>], score: Score) {
  require roll.range < roll.count()

  spec doubled = Roll { ..roll, range: 2 * roll.range }
  spec next = 2 * value + if bit { 1 } else { 0 }
  claim starting_with(bit, rests).sum(bits => roll.scored(value, bits, score))
    == rests.sum(bits => doubled.scored(next, bits, score))
}
