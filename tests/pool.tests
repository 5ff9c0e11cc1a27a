// Pools, in cases that are worked by hand.
import fairdraw { Pool }

// What's in a small pool, in rising order.
fn members(pool: Pool) -> List<Int> {
  List.filled_by(100, index => index - 10).filter(number => pool.has(number))
}

test "a new pool holds the positions below its size" {
  size = each(0, 1, 6)
  pool = Pool(size)
  expect pool.remaining() == size and members(pool) == List.filled_by(size, position => position)
}

test "a pool can have the largest size" {
  pool = Pool(Int.max_value())
  expect pool.remaining() == Int.max_value() and pool.has(0) and pool.has(Int.max_value() - 1)
  expect not pool.has(each(Int.min_value(), -1, Int.max_value()))
}

test "a pool of a negative size is refused" {
  expect Pool(each(-1, Int.min_value())) fails :impossible_size
}

test "positions that are taken out leave the pool, and the others stay" {
  var pool = Pool(6)
  pool.take_out([4, 1])
  pool.take_out([])
  expect pool.remaining() == 4 and members(pool) == [0, 2, 3, 5]
  pool.take_out([0, 5, 3, 2])
  expect pool.remaining() == 0 and members(pool).is_empty()
}

test "one wrong position stops a whole list from being taken out" {
  var pool = Pool(6)
  pool.take_out([4])
  expect pool.take_out([2, each(4, 2, 6, -1, Int.min_value())]) fails :wrong_position
  expect pool.remaining() == 5 and members(pool) == [0, 1, 2, 3, 5]
}

test "positions that have left can be put back, in any order, and leave again" {
  var pool = Pool(6)
  pool.take_out([4, 1, 0])
  pool.put_back([1, 4])
  pool.put_back([])
  expect pool.remaining() == 5 and members(pool) == [1, 2, 3, 4, 5]
  pool.take_out([4])
  pool.put_back([4, 0])
  expect pool.remaining() == 6 and members(pool) == [0, 1, 2, 3, 4, 5]
}

test "one wrong position stops a whole list from being put back" {
  var pool = Pool(6)
  pool.take_out([4])
  expect pool.put_back([4, each(2, 4, -1, 6, Int.max_value())]) fails :wrong_position
  expect pool.remaining() == 5 and members(pool) == [0, 1, 2, 3, 5]
}

test "a copy of a pool is a separate pool" {
  var pool = Pool(3)
  before = copy pool
  pool.take_out([1])
  expect members(pool) == [0, 2] and members(before) == [0, 1, 2]
}
