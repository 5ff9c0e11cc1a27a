// Compares the package with a slow version that's written from README.md's account of each draw.
import fairdraw { Bits }
import random

type Model { digits: Text, used: Int = 0 }
type RanOut {}

fn Model.new(bytes: [u8]) -> Model {
  Model { digits: bytes.map(byte => byte.to_radix(2, 8)).join("") }
}

// Reads t bits as a number, for the least t that puts it below the largest multiple of count in
// 2^t. The number could outgrow an i128, so it's kept as its distance from 2^t.
fn Model.pick(edit self, count: i128) -> i128 {
  var distance: i128 = 1, power_remainder = 1 % count
  while distance <= power_remainder {
    digit = @digits.get(@used) else fail RanOut {}
    @used += 1
    distance = 2 * distance - i128(digit - '0')
    power_remainder = 2 * power_remainder % count
  }

  (power_remainder - distance + 2 * count) % count
}

fn Model.shuffle(edit self, size: Size) -> List<Int> {
  var items = numbers(size)
  for i in 0..size { items.swap(i, i + Int(@pick(size - i))) }
  items
}

fn Model.derange(edit self, size: Size) -> List<Int> {
  var items = numbers(size), i = 0
  while i < size {
    items.swap(i, i + Int(@pick(size - i)))
    if items[i] == i {
      items = numbers(size)
      i = 0
    } else {
      i += 1
    }
  }

  items
}

fn Model.subset(edit self, size: Int, count: Int) -> List<Int> {
  if count > size - count {
    left_out = @subset(size, size - count)
    return numbers(size).filter(position => not left_out.has(position))
  }

  var chosen = List<Int>()
  for j in size - count..size {
    position = Int(@pick(j + 1))
    chosen.push(if chosen.has(position) { j } else { position })
  }

  chosen.sorted()
}

fn numbers(size: Size) -> List<Int> { List.filled_by(size, position => position) }

type Few = Int where 0 <= it <= 20

type Request =
  | below(Int)
  | between(Int, Int)
  | shuffle(Few)
  | derange(Few)
  | subset(Few, Few)
  | positions(Int, Few)

fn is_possible(request: Request) -> Bool {
  match request {
    :below(bound) => bound >= 1
    :between(low, high) => low <= high
    :shuffle(_) => true
    :derange(size) => size != 1
    :subset(size, count) => count <= size
    :positions(size, count) => count <= size
  }
}

fn Model.answer(edit self, request: Request) -> List<Int> {
  match request {
    :below(bound) => [Int(@pick(bound))]
    :between(low, high) => [Int(low + @pick(i128(high) - low + 1))]
    :shuffle(size) => @shuffle(size)
    :derange(size) => @derange(size)
    :subset(size, count) => @subset(size, count)
    :positions(size, count) => @subset(size, count)
  }
}

fn answer(edit bits: Bits, request: Request) -> List<Int> {
  match request {
    :below(bound) => [bits.below(bound)]
    :between(low, high) => [bits.between(low, high)]
    :shuffle(size) => {
      var items = numbers(size)
      bits.shuffle(edit items)
      items
    }
    :derange(size) => {
      var items = numbers(size)
      bits.derange(edit items)
      items
    }
    :subset(size, count) => bits.subset(numbers(size), count)
    :positions(size, count) => bits.subset_positions(size, count)
  }
}

// Generated bytes are mostly few and small, so ordinary random ones follow them.
test "draws agree with the model" (start: List<u8>, seed: u32, more: u8, requests: List<Request>) {
  var generator = random.new(seed)
  bytes = start + generator.bytes(more)
  var bits = Bits(bytes), model = Model.new(bytes)
  for request in requests {
    if is_possible(request) {
      expected = model.answer(request) catch _ {
        expect answer(edit bits, request) fails :out_of_bits
        return
      }

      expect answer(edit bits, request) == expected
    } else {
      expect answer(edit bits, request) fails :empty_range | :single_item | :impossible_size
    }

    expect bits.used() == model.used
  }
}

test "bits that arrive late give the same draws" (
  seed: u32,
  portion: Few,
  requests: List<Request>,
) {
  var generator = random.new(seed)
  var late = Bits([])
  var bytes = List<u8>()
  var outcomes = List<List<Int>>()
  possible = requests.filter(request => is_possible(request))
  while outcomes.size < possible.size {
    outcomes.push(answer(edit late, possible[outcomes.size]) catch :out_of_bits {
      more = generator.bytes(portion + 1)
      late.add_bytes(more)
      bytes.extend(more)
      continue
    })
  }

  var early = Bits(bytes)
  expect possible.map(request => answer(edit early, request)) == outcomes
  expect early.used() == late.used()
}

type Hundreds = Int where 2 <= it <= 700

test "draws of hundreds agree with the model" (seed: u32, size: Hundreds, count: Hundreds) {
  var generator = random.new(seed)
  bytes = generator.bytes(20_000)
  var bits = Bits(bytes), model = Model.new(bytes)
  var shuffled = numbers(size), deranged = numbers(size)
  bits.shuffle(edit shuffled)
  expect shuffled == model.shuffle(size)
  bits.derange(edit deranged)
  expect deranged == model.derange(size)
  expect bits.subset(numbers(size + count), count) == model.subset(size + count, count)
  expect bits.subset_positions(size * 1_000_000, count) == model.subset(size * 1_000_000, count)
  expect bits.used() == model.used
}

// The kind and sizes of a request, which a repeat has to share.
fn shape(request: Request) -> Text {
  match request {
    :below(bound) => "one of {bound}"
    :between(low, high) => "one of {i128(high) - low + 1}"
    :shuffle(size) => "shuffle {size}"
    :derange(size) => "derange {size}"
    :subset(size, count) => "{count} of {size}"
    :positions(size, count) => "{count} of {size}"
  }
}

// These are few, so that one often repeats another, or only just differs from it.
const similar_requests: List<Request> = [
  :below(0),
  :below(1),
  :below(5),
  :below(6),
  :between(1, 6),
  :shuffle(5),
  :shuffle(6),
  :derange(1),
  :derange(5),
  :derange(6),
  :subset(6, 1),
  :subset(6, 2),
  :subset(6, 4),
  :positions(6, 2),
  :positions(5, 2),
  :subset(5, 6),
]

test "a supply that keeps running out agrees with the model" (seed: u32) {
  var generator = random.new(seed)
  var bits = Bits([]), model = Model.new([]), ran_out: (Text, Int)? = none
  for _ in 0..200 {
    more = List.filled_by(generator.below(5), _ => generator.below(2) == 1)
    bits.add_bools(more)
    for bit in more {
      model.digits.push(if bit { '1' } else { '0' })
    }

    request = similar_requests[generator.below(similar_requests.size)]
    if is_possible(request) {
      if ran_out.take() is some((earlier, start)) and earlier == shape(request) {
        model.used = start
      }

      start = model.used
      expected = some(model.answer(request)) catch _ { none }
      expect (some(answer(edit bits, request)) catch :out_of_bits { none }) == expected
      if expected is none { ran_out = (shape(request), start) }
    } else {
      expect answer(edit bits, request) fails :empty_range | :single_item | :impossible_size
    }

    expect bits.used() == model.used and bits.remaining() == model.digits.size - model.used
  }

  expect bits.into_unused() == model.digits.bytes[model.used..].map(digit => digit == '1')
}
