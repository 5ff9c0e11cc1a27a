// Pools, in cases that are worked by hand.
import fairdraw { Bits, Pool }
import ./helpers { bools, numbers, shuffled, supply_of }

// What's in a small pool, in rising order.
fn members(pool: Pool) -> List<Int> {
  List.filled_by(100, index => index - 10).filter(number => pool.has(number))
}

test "a new pool holds the positions below its size" {
  size = each(0, 1, 6)
  pool = Pool(size)
  expect pool.remaining() == size and members(pool) == numbers(size)
}

test "a pool can have the largest size" {
  pool = Pool(Int.max_value())
  expect pool.remaining() == Int.max_value() and pool.has(0) and pool.has(Int.max_value() - 1)
  expect not pool.has(each(Int.min_value(), -1, Int.max_value()))
}

test "a pool of a negative size is refused" {
  expect Pool(each(-1, Int.min_value())) fails :impossible_size
}

test "positions that are taken out leave the pool, and the others stay" {
  var pool = Pool(6)
  pool.take_out([4, 1])
  pool.take_out([])
  expect pool.remaining() == 4 and members(pool) == [0, 2, 3, 5]
  pool.take_out([0, 5, 3, 2])
  expect pool.remaining() == 0 and members(pool).is_empty()
}

test "one wrong position stops a whole list from being taken out" {
  var pool = Pool(6)
  pool.take_out([4])
  expect pool.take_out([2, each(4, 2, 6, -1, Int.min_value())]) fails :wrong_position
  expect pool.remaining() == 5 and members(pool) == [0, 1, 2, 3, 5]
}

test "positions that have left can be put back, in any order, and leave again" {
  var pool = Pool(6)
  pool.take_out([4, 1, 0])
  pool.put_back([1, 4])
  pool.put_back([])
  expect pool.remaining() == 5 and members(pool) == [1, 2, 3, 4, 5]
  pool.take_out([4])
  pool.put_back([4, 0])
  expect pool.remaining() == 6 and members(pool) == [0, 1, 2, 3, 4, 5]
}

test "one wrong position stops a whole list from being put back" {
  var pool = Pool(6)
  pool.take_out([4])
  expect pool.put_back([4, each(2, 4, -1, 6, Int.max_value())]) fails :wrong_position
  expect pool.remaining() == 5 and members(pool) == [0, 1, 2, 3, 5]
}

test "a copy of a pool is a separate pool" {
  var pool = Pool(3)
  before = copy pool
  pool.take_out([1])
  expect members(pool) == [0, 2] and members(before) == [0, 1, 2]
}

test "a fresh pool deals the order that a shuffle gives" {
  var pool = Pool(4), bits = supply_of("10011")
  expect bits.draw(edit pool, 2) == [2, 0] and bits.used() == 4
  expect bits.draw(edit pool, 2) == [3, 1] and bits.used() == 5 and pool.remaining() == 0
  expect bits.draw(edit pool, 0).is_empty()

  var same = supply_of("10011")
  expect shuffled(edit same, 4) == [2, 0, 3, 1]
}

const card_bytes: List<u8> = [0x9e, 0x37, 0x79, 0xb9, 0x7f, 0x4a, 0x7c, 0x15]

test "five cards and then two more are the same as seven at once" {
  var pool = Pool(52), bits = Bits(card_bytes)
  expect bits.draw(edit pool, 5) == [39, 36, 31, 37, 41] and bits.used() == 34
  expect bits.draw(edit pool, 2) == [13, 45] and bits.used() == 52 and pool.remaining() == 45

  var fresh = Pool(52), same = Bits(card_bytes)
  expect same.draw(edit fresh, 7) == [39, 36, 31, 37, 41, 13, 45] and same.used() == 52
}

type Table { deck: Pool }

test "a copy that's stored deals the same positions again" {
  var pool = Pool(5), bits = Bits(card_bytes)
  var seat = Table { deck: copy pool }
  expect bits.draw(edit seat.deck, 3) == [4, 0, 2]
  expect bits.draw(edit pool, 3) == [3, 2, 0] and bits.used() == 18
}

test "a pool that's stored, and not used again by its old name, deals each position once" {
  pool = Pool(5)
  var seat = Table { deck: pool }, bits = Bits(card_bytes)
  expect bits.draw(edit seat.deck, 3) == [4, 0, 2]
  expect bits.draw(edit seat.deck, 2) == [3, 1] and bits.used() == 10
}

test "a pool can be rebuilt from a record of what was drawn" {
  var pool = Pool(52), bits = supply_of("111111010010100111110000010101")
  pool.take_out([39, 36, 31, 37, 41])
  expect bits.draw(edit pool, 2) == [13, 45] and bits.used() == 18
}

test "a pool that's replaced, to free its memory, holds the same positions in another order" {
  var pool = Pool(52), bits = Bits(card_bytes)
  hand = bits.draw(edit pool, 5)
  pool.put_back(hand[..3])

  var fresh = Pool(52)
  fresh.take_out(hand[3..])
  expect members(fresh) == members(pool)

  var zeros = Bits([0, 0])
  expect zeros.draw(edit pool, 1) == [31] and zeros.draw(edit fresh, 1) == [2]
}

// Runs out on the second of two picks from a pool of 4.
fn after_running_out() -> (Pool, Bits) {
  var pool = Pool(4), bits = supply_of("0111")
  expect bits.draw(edit pool, 2) fails :out_of_bits
  expect bits.used() == 4 and pool.remaining() == 4 and pool.has(1)
  (pool, bits)
}

test "a draw that ran out leaves the pool alone, and can be repeated after a refusal" {
  var (pool, bits) = after_running_out()
  bits.add_bools(bools("10"))
  expect bits.draw(edit pool, 5) fails :impossible_size
  expect bits.draw(edit pool, 2) == [1, 3] and bits.used() == 6
}

test "a draw of another count doesn't repeat one that ran out" {
  var (pool, bits) = after_running_out()
  bits.add_bools(bools("10"))
  expect bits.draw(edit pool, 1) == [2] and bits.used() == 6
}

test "a subset doesn't repeat a pool's draw" {
  var (_, bits) = after_running_out()
  bits.add_bools(bools("1010"))
  expect bits.subset_positions(4, 2) == [2, 3] and bits.used() == 8
}

test "all of a fresh pool doesn't repeat a shuffle" {
  var pool = Pool(4), bits = supply_of("1001")
  expect shuffled(edit bits, 4) fails :out_of_bits
  bits.add_bools(bools("10100"))
  is_repeated = each(true, false)
  if is_repeated {
    expect shuffled(edit bits, 4) == [2, 0, 3, 1] and bits.used() == 5
  } else {
    expect bits.draw(edit pool, 4) == [2, 3, 0, 1] and bits.used() == 9
  }
}

test "a draw is still repeated after taking out and putting back, on the row as it now is" {
  var (pool, bits) = after_running_out()
  pool.take_out([3])
  pool.put_back([3])  // The row is 3, 1, 2, 0.
  bits.add_bools(bools("10"))
  expect bits.draw(edit pool, 2) == [1, 0] and bits.used() == 6
}

test "any pool with as many left can repeat a draw" {
  var (_, bits) = after_running_out()
  var other = Pool(6)
  other.take_out([4, 1])  // The row is 2, 3, 0, 5.
  bits.add_bools(bools("10"))
  expect bits.draw(edit other, 2) == [3, 5] and bits.used() == 6
}

test "the same pool with fewer left doesn't repeat a draw" {
  var (pool, bits) = after_running_out()
  pool.take_out([0])
  bits.add_bools(bools("10 0"))
  expect bits.draw(edit pool, 2) == [3, 2] and bits.used() == 7
}

test "drawing none gives up on a draw that ran out" {
  var (pool, bits) = after_running_out()
  expect bits.draw(edit pool, 0).is_empty()
  bits.add_bools(bools("10 01"))
  expect bits.draw(edit pool, 2) == [2, 0] and bits.used() == 8
}

test "a position that's put back goes to the front of the row" {
  var pool = Pool(6), bits = supply_of("01001")
  pool.take_out([4, 1])  // The row is 2, 3, 0, 5.
  expect bits.draw(edit pool, 1) == [3]
  pool.put_back([4, 1])  // The row is 1, 4, 2, 0, 5.
  expect bits.draw(edit pool, 1) == [4] and bits.used() == 5 and pool.remaining() == 4
}

test "a pool that's been emptied can be refilled, and drawn from again" {
  var pool = Pool(3), bits = Bits([0x9e, 0x37])
  expect bits.draw(edit pool, 3) == [2, 1, 0] and bits.used() == 3
  expect bits.draw(edit pool, 1) fails :impossible_size
  pool.put_back([2, 0, 1])
  expect bits.draw(edit pool, 3) == [1, 0, 2] and bits.used() == 10
}

test "refusals change neither the pool nor the supply" {
  var pool = Pool(6), bits = supply_of("011")
  pool.take_out([4])
  for second in [4, 2, 6] { expect pool.take_out([2, second]) fails :wrong_position }
  for second in [2, 4, -1] { expect pool.put_back([4, second]) fails :wrong_position }
  for count in [6, -1] { expect bits.draw(edit pool, count) fails :impossible_size }
  expect pool.remaining() == 5 and members(pool) == [0, 1, 2, 3, 5] and bits.used() == 0
  expect bits.draw(edit pool, 1) == [0]
}

test "both ends of the largest pool can be drawn" {
  var pool = Pool(Int.max_value()), bits = supply_of("{"1".repeat(62)}0 {"1".repeat(61)}01")
  expect bits.draw(edit pool, 2) == [9223372036854775806, 0] and bits.used() == 126
  expect pool.remaining() == 9223372036854775805
}

test "a draw that's far too large for its bits just runs out" {
  var pool = Pool(Int.max_value()), bits = Bits(List.filled(100, u8(0x5a)))
  expect bits.draw(edit pool, each(1 << 58, Int.max_value())) fails :out_of_bits
  expect pool.remaining() == Int.max_value()
}
