// Compares the package with a slow version that's written from README.md's account of each draw.
import fairdraw { Bits }
import random

type Model { digits: Text, used: Int = 0 }
type RanOut {}

fn Model.new(bytes: [u8]) -> Model {
  Model { digits: bytes.map(byte => byte.to_radix(2, 8)).join("") }
}

// Reads t bits as a number, for the least t that puts it below the largest multiple of count in
// 2^t. The number could outgrow an i128, so it's kept as its distance from 2^t.
fn Model.pick(edit self, count: i128) -> i128 {
  var distance: i128 = 1, power_remainder = 1 % count
  while distance <= power_remainder {
    digit = @digits.get(@used) else fail RanOut {}
    @used += 1
    distance = 2 * distance - i128(digit - '0')
    power_remainder = 2 * power_remainder % count
  }

  (power_remainder - distance + 2 * count) % count
}

fn Model.shuffle(edit self, size: Size) -> List<Int> {
  var items = numbers(size)
  for i in 0..size { items.swap(i, i + Int(@pick(size - i))) }
  items
}

fn Model.derange(edit self, size: Size) -> List<Int> {
  var items = numbers(size), i = 0
  while i < size {
    items.swap(i, i + Int(@pick(size - i)))
    if items[i] == i {
      items = numbers(size)
      i = 0
    } else {
      i += 1
    }
  }

  items
}

fn Model.subset(edit self, size: Int, count: Int) -> List<Int> {
  if count > size - count {
    left_out = @subset(size, size - count)
    return numbers(size).filter(position => not left_out.has(position))
  }

  var chosen = List<Int>()
  for j in size - count..size {
    position = Int(@pick(j + 1))
    chosen.push(if chosen.has(position) { j } else { position })
  }

  chosen.sorted()
}

fn numbers(size: Size) -> List<Int> { List.filled_by(size, position => position) }

type Few = Int where 0 <= it <= 20

type Request =
  | below(Int)
  | between(Int, Int)
  | shuffle(Few)
  | derange(Few)
  | subset(Few, Few)
  | positions(Int, Few)

fn is_possible(request: Request) -> Bool {
  match request {
    :below(bound) => bound >= 1
    :between(low, high) => low <= high
    :shuffle(_) => true
    :derange(size) => size != 1
    :subset(size, count) => count <= size
    :positions(size, count) => count <= size
  }
}

fn Model.answer(edit self, request: Request) -> List<Int> {
  match request {
    :below(bound) => [Int(@pick(bound))]
    :between(low, high) => [Int(low + @pick(i128(high) - low + 1))]
    :shuffle(size) => @shuffle(size)
    :derange(size) => @derange(size)
    :subset(size, count) => @subset(size, count)
    :positions(size, count) => @subset(size, count)
  }
}

fn answer(edit bits: Bits, request: Request) -> List<Int> {
  match request {
    :below(bound) => [bits.below(bound)]
    :between(low, high) => [bits.between(low, high)]
    :shuffle(size) => {
      var items = numbers(size)
      bits.shuffle(edit items)
      items
    }
    :derange(size) => {
      var items = numbers(size)
      bits.derange(edit items)
      items
    }
    :subset(size, count) => bits.subset(numbers(size), count)
    :positions(size, count) => bits.subset_positions(size, count)
  }
}

// Generated bytes are mostly few and small, so ordinary random ones follow them.
test "draws agree with the model" (start: List<u8>, seed: u32, more: u8, requests: List<Request>) {
  var generator = random.new(seed)
  bytes = start + generator.bytes(more)
  var bits = Bits(bytes), model = Model.new(bytes)
  for request in requests {
    if is_possible(request) {
      expected = model.answer(request) catch _ {
        expect answer(edit bits, request) fails :out_of_bits
        return
      }

      expect answer(edit bits, request) == expected
    } else {
      expect answer(edit bits, request) fails :empty_range | :single_item | :impossible_size
    }

    expect bits.used() == model.used
  }
}

test "bits that arrive late give the same draws" (
  seed: u32,
  portion: Few,
  requests: List<Request>,
) {
  var generator = random.new(seed)
  var late = Bits([])
  var bytes = List<u8>()
  var outcomes = List<List<Int>>()
  possible = requests.filter(request => is_possible(request))
  while outcomes.size < possible.size {
    outcomes.push(answer(edit late, possible[outcomes.size]) catch :out_of_bits {
      more = generator.bytes(portion + 1)
      late.add_bytes(more)
      bytes.extend(more)
      continue
    })
  }

  var early = Bits(bytes)
  expect possible.map(request => answer(edit early, request)) == outcomes
  expect early.used() == late.used()
}
