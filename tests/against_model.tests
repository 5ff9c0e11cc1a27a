// Compares the package with the slow version in model.tests.
import fairdraw { Bits, Pool }
import random
import ./helpers { deranged, numbers, shuffled, some_bools }
import ./model as slow { Model }
import ./requests { Few, Hundreds, Request, answer, is_possible }

// A real supply and a model, which are given the same bits and the same requests.
type Both { bits: Bits, model: Model }

fn Both.new(bytes: [u8]) -> Both { Both { bits: Bits(bytes), model: Model(bytes) } }

fn Both.add_bytes(edit self, bytes: [u8]) {
  @bits.add_bytes(bytes)
  @model.add_bytes(bytes)
}

fn Both.add_bools(edit self, bools: [Bool]) {
  @bits.add_bools(bools)
  @model.add_bools(bools)
}

fn Both.expect_same_answer(edit self, request: Request) {
  if not is_possible(request) {
    expect answer(edit @bits, request) fails :empty_range | :single_item | :impossible_size
  } else if @model.answer(request) is some(expected) {
    expect answer(edit @bits, request) == expected
  } else {
    expect answer(edit @bits, request) fails :out_of_bits
  }
}

fn Both.expect_same_counts(self) {
  expect @bits.used() == @model.used and @bits.remaining() == @model.remaining()
}

fn Both.expect_same_unused(take self) {
  Both { bits, model } = take self
  expect bits.into_unused() == model.unused()
}

// Generated bytes are mostly few and small, so ordinary random ones follow them.
test "draws agree with the model" (start: List<u8>, seed: u32, more: u8, series: List<Request>) {
  var generator = random.new(seed)
  var both = Both(start + generator.bytes(more))
  for request in series {
    both.expect_same_answer(request)
    both.expect_same_counts()
  }
}

test "draws of hundreds agree with the model" (seed: u32, size: Hundreds, count: Hundreds) {
  var generator = random.new(seed)
  bytes = generator.bytes(20_000)
  var bits = Bits(bytes), model = Model(bytes)
  expect shuffled(edit bits, size) == model.shuffle(size)
  expect deranged(edit bits, size) == model.derange(size)
  expect bits.subset(numbers(size + count), count) == model.subset(size + count, count)
  expect bits.subset_positions(size * 1_000_000, count) == model.subset(size * 1_000_000, count)
  expect bits.used() == model.used
}

// These are few, so that one often repeats another, or only just differs from it.
const similar_requests: List<Request> = [
  :below(0),
  :below(1),
  :below(5),
  :below(6),
  :between(1, 6),
  :shuffle(5),
  :shuffle(6),
  :derange(1),
  :derange(5),
  :derange(6),
  :subset(6, 1),
  :subset(6, 2),
  :subset(6, 4),
  :positions(6, 2),
  :positions(5, 2),
  :subset(5, 6),
  :pool(6, 0),
  :pool(6, 1),
  :pool(6, 2),
  :pool(5, 2),
  :pool(5, 5),
  :pool(5, 6),
]

test "a supply that keeps running out agrees with the model" (seed: u32) {
  var generator = random.new(seed), both = Both([])
  for _ in 0..200 {
    both.add_bools(some_bools(edit generator, 5))
    both.expect_same_answer(similar_requests[generator.below(similar_requests.size)])
    both.expect_same_counts()
  }

  both.expect_same_unused()
}

// The pools are small and of about one size, so that a draw from one often repeats the other's.
test "two pools on a supply that keeps running out agree with the model" (seed: u32, least: Few) {
  var generator = random.new(seed), both = Both([])
  sizes = [least, least + 1]
  var pools = sizes.map(size => Pool(size)), rows = sizes.map(size => numbers(size))
  for _ in 0..400 {
    which = generator.below(2)
    edit pool = pools[which]
    edit row = rows[which]
    named = List.filled_by(generator.below(4), _ => generator.below(sizes[which] + 2) - 1)
    match generator.below(6) {
      0 => if slow.taken_out(row, named) is some(after) {
        pool.take_out(named)
        row = after
      } else {
        expect pool.take_out(named) fails :wrong_position
      }
      1 | 2 | 3 => if slow.put_back(row, sizes[which], named) is some(after) {
        pool.put_back(named)
        row = after
      } else {
        expect pool.put_back(named) fails :wrong_position
      }
      else => {
        both.add_bools(some_bools(edit generator, 5))
        count = generator.below(5) - 1
        if not (0 <= count <= row.size) {
          expect both.bits.draw(edit pool, count) fails :impossible_size
        } else if both.model.draw(edit row, count) is some(expected) {
          expect both.bits.draw(edit pool, count) == expected
        } else {
          expect both.bits.draw(edit pool, count) fails :out_of_bits
        }
      }
    }

    both.expect_same_counts()
    expect pool.remaining() == row.size
    for number in -1..=sizes[which] { expect pool.has(number) == row.has(number) }
  }
}

// The draws are few and often run out, so that bytes often come between one and its repeat.
test "bytes agree with the model, among draws that keep running out" (seed: u32) {
  var generator = random.new(seed), both = Both([])
  limits = [-1, 0, 1, 2, 3, Int.max_value()]
  choices: List<Request> = [:below(6), :below(256), :shuffle(9)]
  for _ in 0..400 {
    match generator.below(6) {
      0 => both.add_bytes(generator.bytes(generator.below(4)))
      1 => for bit in some_bools(edit generator, 12) { both.add_bools([bit]) }
      2 | 3 => {
        limit = limits[generator.below(limits.size)]
        if limit >= 0 {
          expect both.bits.take_bytes(limit) == both.model.take_bytes(limit)
        } else {
          expect both.bits.take_bytes(limit) fails :impossible_size
        }
      }
      else => both.expect_same_answer(choices[generator.below(choices.size)])
    }

    both.expect_same_counts()
  }

  both.expect_same_unused()
}
