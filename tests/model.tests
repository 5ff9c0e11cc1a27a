// A slow version of the package, written from README.md's account of each call. It mustn't use the
// package, since against_model.tests compares the two.
import ./helpers { numbers }
import ./requests { Request }

pub type Model { digits: Text = "", pub readonly used: Int = 0, unfinished: Unfinished? = none }

// A draw that ran out, and how many bits had been used before it.
type Unfinished { shape: Shape, start: Int }

// The kind and sizes of a request, which a repeat has to share.
type Shape = integer(i128) | shuffle(Int) | derangement(Int) | subset(Int, Int) | pool(Int, Int)

pub type RanOut {}

// ---- Adding bits, and handing them back ----

pub fn Model.new(bytes: [u8]) -> Model {
  var model = Model {}
  model.add_bytes(bytes)
  model
}

pub fn Model.add_bytes(edit self, bytes: [u8]) {
  for byte in bytes { @digits.add(byte.to_radix(2, 8)) }
}

pub fn Model.add_bools(edit self, bools: [Bool]) {
  for bit in bools {
    @digits.push(if bit { '1' } else { '0' })
  }
}

pub fn Model.remaining(self) -> Int { @digits.size - @used }

pub fn Model.unused(self) -> List<Bool> { @digits.bytes[@used..].map(digit => digit == '1') }

pub fn Model.take_bytes(edit self, limit: Int) -> List<u8> {
  @unfinished = none
  var bytes = List<u8>()
  while bytes.size < limit and @used + 8 <= @digits.size {
    bytes.push(u8(@digits[@used..@used + 8].parse_digits(2) else panic("they're binary digits")))
    @used += 8
  }

  bytes
}

// ---- Requests, which return none if they run out ----

pub fn Model.answer(edit self, request: Request) -> List<Int>? {
  match request {
    :below(bound) => @answer(:between(0, bound - 1))
    :between(low, high) => {
      count = i128(high) - low + 1
      @attempt(:integer(count), (edit model) => [Int(low + model.pick(count))])
    }
    :shuffle(size) => @attempt(:shuffle(size), (edit model) => model.shuffle(size))
    :derange(size) => @attempt(:derangement(size), (edit model) => model.derange(size))
    :subset(size, count) => @answer(:positions(size, count))
    :positions(size, count) =>
      @attempt(:subset(size, count), (edit model) => model.subset(size, count))
    :pool(size, count) => {
      var row = numbers(size)
      @draw(edit row, count)
    }
  }
}

pub fn Model.draw(edit self, edit row: List<Int>, count: Int) -> List<Int>? {
  @attempt(:pool(row.size, count), (edit model) => model.deal(edit row, count))
}

// A repeat of a draw that ran out goes back to its first bit. Any other request gives up on it.
fn Model.attempt(
  edit self,
  shape: Shape,
  draw: fn(edit Model) -> List<Int> fails RanOut,
) -> List<Int>? {
  if @unfinished.take() is some(earlier) and earlier.shape == shape { @used = earlier.start }
  start = @used
  some(draw(edit self)) catch _ {
    @unfinished = Unfinished { shape, start }
    none
  }
}

// ---- How each draw is made ----

// Reads t bits as a number, for the least t that puts it below the largest multiple of count in
// 2^t. The number could outgrow an i128, so it's kept as its distance from 2^t.
fn Model.pick(edit self, count: i128) -> i128 {
  var distance: i128 = 1, power_remainder = 1 % count
  while distance <= power_remainder {
    digit = @digits.get(@used) else fail RanOut {}
    @used += 1
    distance = 2 * distance - i128(digit - '0')
    power_remainder = 2 * power_remainder % count
  }

  (power_remainder - distance + 2 * count) % count
}

pub fn Model.shuffle(edit self, size: Size) -> List<Int> {
  var items = numbers(size)
  for i in 0..size { items.swap(i, i + Int(@pick(size - i))) }
  items
}

pub fn Model.derange(edit self, size: Size) -> List<Int> {
  var items = numbers(size), i = 0
  while i < size {
    items.swap(i, i + Int(@pick(size - i)))
    if items[i] == i {
      items = numbers(size)
      i = 0
    } else {
      i += 1
    }
  }

  items
}

pub fn Model.subset(edit self, size: Int, count: Int) -> List<Int> {
  if count > size - count {
    left_out = @subset(size, size - count)
    return numbers(size).filter(position => not left_out.has(position))
  }

  var chosen = List<Int>()
  for j in size - count..size {
    position = Int(@pick(j + 1))
    chosen.push(if chosen.has(position) { j } else { position })
  }

  chosen.sorted()
}

fn Model.deal(edit self, edit row: List<Int>, count: Int) -> List<Int> {
  var after = copy row, drawn = List<Int>()
  for _ in 0..count {
    after.swap(0, Int(@pick(after.size)))
    drawn.push(after.remove(0))
  }

  row = after
  drawn
}

// Each of these returns the row after the call, or none if the call is refused.
pub fn taken_out(take row: List<Int>, positions: [Int]) -> List<Int>? {
  for position in positions {
    row.swap(0, try row.find(position))
    _ = row.remove(0)
  }

  row
}

pub fn put_back(take row: List<Int>, size: Int, positions: [Int]) -> List<Int>? {
  for position in positions {
    if row.has(position) or not (0 <= position < size) { return none }
    row.insert(0, position)
  }

  row
}
