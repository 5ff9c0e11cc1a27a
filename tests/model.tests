// Compares the package with a slow version that's written from README.md's account of each draw.
import fairdraw { Bits, Pool }
import random
import ./helpers { deranged, numbers, shuffled, some_bools }
import ./requests { Few, Hundreds, Request, answer, is_possible }

type Model { digits: Text, used: Int = 0 }
type RanOut {}

fn Model.new(bytes: [u8]) -> Model {
  Model { digits: bytes.map(byte => byte.to_radix(2, 8)).join("") }
}

// Reads t bits as a number, for the least t that puts it below the largest multiple of count in
// 2^t. The number could outgrow an i128, so it's kept as its distance from 2^t.
fn Model.pick(edit self, count: i128) -> i128 {
  var distance: i128 = 1, power_remainder = 1 % count
  while distance <= power_remainder {
    digit = @digits.get(@used) else fail RanOut {}
    @used += 1
    distance = 2 * distance - i128(digit - '0')
    power_remainder = 2 * power_remainder % count
  }

  (power_remainder - distance + 2 * count) % count
}

fn Model.shuffle(edit self, size: Size) -> List<Int> {
  var items = numbers(size)
  for i in 0..size { items.swap(i, i + Int(@pick(size - i))) }
  items
}

fn Model.derange(edit self, size: Size) -> List<Int> {
  var items = numbers(size), i = 0
  while i < size {
    items.swap(i, i + Int(@pick(size - i)))
    if items[i] == i {
      items = numbers(size)
      i = 0
    } else {
      i += 1
    }
  }

  items
}

fn Model.subset(edit self, size: Int, count: Int) -> List<Int> {
  if count > size - count {
    left_out = @subset(size, size - count)
    return numbers(size).filter(position => not left_out.has(position))
  }

  var chosen = List<Int>()
  for j in size - count..size {
    position = Int(@pick(j + 1))
    chosen.push(if chosen.has(position) { j } else { position })
  }

  chosen.sorted()
}

fn Model.draw(edit self, edit row: List<Int>, count: Int) -> List<Int> {
  var after = copy row, drawn = List<Int>()
  for _ in 0..count {
    after.swap(0, Int(@pick(after.size)))
    drawn.push(after.remove(0))
  }

  row = after
  drawn
}

fn Model.answer(edit self, request: Request) -> List<Int> {
  match request {
    :below(bound) => [Int(@pick(bound))]
    :between(low, high) => [Int(low + @pick(i128(high) - low + 1))]
    :shuffle(size) => @shuffle(size)
    :derange(size) => @derange(size)
    :subset(size, count) => @subset(size, count)
    :positions(size, count) => @subset(size, count)
    :pool(size, count) => {
      var row = numbers(size)
      @draw(edit row, count)
    }
  }
}

// Generated bytes are mostly few and small, so ordinary random ones follow them.
test "draws agree with the model" (start: List<u8>, seed: u32, more: u8, series: List<Request>) {
  var generator = random.new(seed)
  bytes = start + generator.bytes(more)
  var bits = Bits(bytes), model = Model.new(bytes)
  for request in series {
    if is_possible(request) {
      expected = model.answer(request) catch _ {
        expect answer(edit bits, request) fails :out_of_bits
        return
      }

      expect answer(edit bits, request) == expected
    } else {
      expect answer(edit bits, request) fails :empty_range | :single_item | :impossible_size
    }

    expect bits.used() == model.used
  }
}

test "draws of hundreds agree with the model" (seed: u32, size: Hundreds, count: Hundreds) {
  var generator = random.new(seed)
  bytes = generator.bytes(20_000)
  var bits = Bits(bytes), model = Model.new(bytes)
  expect shuffled(edit bits, size) == model.shuffle(size)
  expect deranged(edit bits, size) == model.derange(size)
  expect bits.subset(numbers(size + count), count) == model.subset(size + count, count)
  expect bits.subset_positions(size * 1_000_000, count) == model.subset(size * 1_000_000, count)
  expect bits.used() == model.used
}

// The kind and sizes of a request, which a repeat has to share.
fn shape(request: Request) -> Text {
  match request {
    :below(bound) => "one of {bound}"
    :between(low, high) => "one of {i128(high) - low + 1}"
    :shuffle(size) => "shuffle {size}"
    :derange(size) => "derange {size}"
    :subset(size, count) => "{count} of {size}"
    :positions(size, count) => "{count} of {size}"
    :pool(size, count) => "{count} from a pool of {size}"
  }
}

// These are few, so that one often repeats another, or only just differs from it.
const similar_requests: List<Request> = [
  :below(0),
  :below(1),
  :below(5),
  :below(6),
  :between(1, 6),
  :shuffle(5),
  :shuffle(6),
  :derange(1),
  :derange(5),
  :derange(6),
  :subset(6, 1),
  :subset(6, 2),
  :subset(6, 4),
  :positions(6, 2),
  :positions(5, 2),
  :subset(5, 6),
  :pool(6, 0),
  :pool(6, 1),
  :pool(6, 2),
  :pool(5, 2),
  :pool(5, 5),
  :pool(5, 6),
]

test "a supply that keeps running out agrees with the model" (seed: u32) {
  var generator = random.new(seed)
  var bits = Bits([]), model = Model.new([]), ran_out: (Text, Int)? = none
  for _ in 0..200 {
    more = some_bools(edit generator, 5)
    bits.add_bools(more)
    for bit in more {
      model.digits.push(if bit { '1' } else { '0' })
    }

    request = similar_requests[generator.below(similar_requests.size)]
    if is_possible(request) {
      if ran_out.take() is some((earlier, start)) and earlier == shape(request) {
        model.used = start
      }

      start = model.used
      expected = some(model.answer(request)) catch _ { none }
      expect (some(answer(edit bits, request)) catch :out_of_bits { none }) == expected
      if expected is none { ran_out = (shape(request), start) }
    } else {
      expect answer(edit bits, request) fails :empty_range | :single_item | :impossible_size
    }

    expect bits.used() == model.used and bits.remaining() == model.digits.size - model.used
  }

  expect bits.into_unused() == model.digits.bytes[model.used..].map(digit => digit == '1')
}

// Each of these returns the row after the call, or none if the call is refused.
fn taken_out(take row: List<Int>, positions: [Int]) -> List<Int>? {
  for position in positions {
    row.swap(0, try row.find(position))
    _ = row.remove(0)
  }

  row
}

fn put_back(take row: List<Int>, size: Int, positions: [Int]) -> List<Int>? {
  for position in positions {
    if row.has(position) or not (0 <= position < size) { return none }
    row.insert(0, position)
  }

  row
}

// The pools are small and of about one size, so that a draw from one often repeats the other's.
test "two pools on a supply that keeps running out agree with the model" (seed: u32, least: Few) {
  var generator = random.new(seed)
  sizes = [least, least + 1]
  var pools = sizes.map(size => Pool(size)), rows = sizes.map(size => numbers(size))
  var bits = Bits([]), model = Model.new([]), ran_out: (Text, Int)? = none
  for _ in 0..400 {
    which = generator.below(2)
    edit pool = pools[which]
    edit row = rows[which]
    named = List.filled_by(generator.below(4), _ => generator.below(sizes[which] + 2) - 1)
    match generator.below(6) {
      0 => if taken_out(row, named) is some(after) {
        pool.take_out(named)
        row = after
      } else {
        expect pool.take_out(named) fails :wrong_position
      }
      1 | 2 | 3 => if put_back(row, sizes[which], named) is some(after) {
        pool.put_back(named)
        row = after
      } else {
        expect pool.put_back(named) fails :wrong_position
      }
      else => {
        more = some_bools(edit generator, 5)
        bits.add_bools(more)
        for bit in more {
          model.digits.push(if bit { '1' } else { '0' })
        }

        count = generator.below(5) - 1
        if 0 <= count <= row.size {
          request = "{count} of {row.size}"
          if ran_out.take() is some((earlier, start)) and earlier == request { model.used = start }
          start = model.used
          expected = some(model.draw(edit row, count)) catch _ { none }
          expect (some(bits.draw(edit pool, count)) catch :out_of_bits { none }) == expected
          if expected is none { ran_out = (request, start) }
        } else {
          expect bits.draw(edit pool, count) fails :impossible_size
        }
      }
    }

    expect bits.used() == model.used and pool.remaining() == row.size
    for number in -1..=sizes[which] { expect pool.has(number) == row.has(number) }
  }
}

fn Model.bytes(edit self, limit: Int) -> List<u8> {
  var bytes = List<u8>()
  while bytes.size < limit and @used + 8 <= @digits.size {
    bytes.push(u8(@digits[@used..@used + 8].parse_digits(2) else panic("they're binary digits")))
    @used += 8
  }

  bytes
}

// The draws are few and often run out, so that bytes often come between one and its repeat.
test "bytes agree with the model, among draws that keep running out" (seed: u32) {
  var generator = random.new(seed)
  limits = [-1, 0, 1, 2, 3, Int.max_value()]
  choices: List<Request> = [:below(6), :below(256), :shuffle(9)]
  var bits = Bits([]), model = Model.new([]), ran_out: (Text, Int)? = none
  for _ in 0..400 {
    match generator.below(6) {
      0 => {
        more = generator.bytes(generator.below(4))
        bits.add_bytes(more)
        model.digits.add(Model.new(more).digits)
      }
      1 => for _ in 0..generator.below(12) {
        bit = generator.below(2) == 1
        bits.add_bools([bit])
        model.digits.push(if bit { '1' } else { '0' })
      }
      2 | 3 => {
        limit = limits[generator.below(limits.size)]
        if limit >= 0 {
          expect bits.take_bytes(limit) == model.bytes(limit)
          ran_out = none
        } else {
          expect bits.take_bytes(limit) fails :impossible_size
        }
      }
      else => {
        request = choices[generator.below(choices.size)]
        if ran_out.take() is some((earlier, start)) and earlier == shape(request) {
          model.used = start
        }

        start = model.used
        expected = some(model.answer(request)) catch _ { none }
        expect (some(answer(edit bits, request)) catch :out_of_bits { none }) == expected
        if expected is none { ran_out = (shape(request), start) }
      }
    }

    expect bits.used() == model.used and bits.remaining() == model.digits.size - model.used
  }

  expect bits.into_unused() == model.digits.bytes[model.used..].map(digit => digit == '1')
}
