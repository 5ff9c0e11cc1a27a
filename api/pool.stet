// A pool, and the calls that draw from it, take out and put back.

part of fairdraw

// The positions from 0 to some size - 1, less those that have left. It belongs to no supply, and
// its time and memory don't depend on its size.
pub type Pool { row: Row }

// A copy would deal the same positions again, so one is only made where the caller writes `copy`.
Pool is EditedInPlace

// The size that a pool was made with.
internal spec fn Pool.size(self) -> Int { @row.size }

// A pool's row, written out.
internal spec fn Pool.positions(self) -> [Int] { @row.positions() }

// Whether these are all in the pool, with none named twice.
internal spec fn Pool.offers(self, chosen: [Int]) -> Bool {
  chosen.all_distinct(position => position) and every position in chosen { @has(position) }
}

// Whether these positions, and no others, have left a pool, and moved its row as the rules say.
internal spec fn Pool.is_left_of(self, before: Pool, gone: [Int]) -> Bool {
  before.offers(gone)
    and @size() == before.size()
    and @remaining() == before.remaining() - gone.size
    and @positions() == taken_out(before.positions(), gone)
    and every number: Int {
      @has(number) == (before.has(number) and not gone.has(number))
    }
}

// Whether these positions, and no others, have come back to a pool, each in turn at the front.
spec fn Pool.is_refill_of(self, before: Pool, back: [Int]) -> Bool {
  @size() == before.size()
    and @positions() == back.reversed() + before.positions()
    and every number: Int { @has(number) == (before.has(number) or back.has(number)) }
}

// Makes a pool that holds the positions from 0 to size - 1.
pub fn Pool.new(size: Int) -> Pool fails Problem {
  claim if size < 0 { fails :impossible_size } else { succeeds }
  claim if succeeds {
    result.size() == size and result.positions() == range_list(0, size)
  }

  if size < 0 { fail :impossible_size }
  Pool { row: Row(size) }
}

// Returns how many positions are left.
pub fn Pool.remaining(self) -> Int {
  claim result == @positions().size

  @row.remaining()
}

// Returns whether a number is in the pool.
pub fn Pool.has(self, number: Int) -> Bool {
  claim result == @positions().has(number)

  proof @row.is_well_formed()
  @row.has(number)
}

// Removes count positions from a pool, and returns them in the order drawn. If it fails, the pool
// is left as it was.
pub fn Bits.draw(edit self, edit pool: Pool, count: Int) -> List<Int> fails Problem {
  spec request = Request.pool((old pool).remaining(), count)
  spec is_possible = 0 <= count <= (old pool).remaining()

  claim if succeeds { result.size == count and pool.is_left_of(old pool, result) }
  claim if succeeds {
    orders.is_taken_from(result, (old pool).positions(), (old self).outcome(request))
  }

  claim if fails { identical(pool, old pool) }
  claim if not is_possible { fails :impossible_size and identical(self, old self) }
  claim if is_possible and fails { fails :out_of_bits and @remaining() == 0 }
  claim if is_possible { @has_drawn(old self, request, succeeds) }
  claim terminates

  left = pool.remaining()
  if not (0 <= count <= left) { fail :impossible_size }
  @begin(:pool(left, count))
  swaps = draws.shuffle_swaps(edit @tape, left, count) else fail :out_of_bits
  @finish()
  proof orders.swaps_follow_positions(pool.positions(), swaps)
  pool.row.deal(swaps)
}

// Removes these positions, and leaves the pool just as if they'd been drawn in this order. If one
// isn't in the pool or is named twice, they all stay.
pub fn Pool.take_out(edit self, positions: [Int]) fails Problem {
  claim succeeds == (old self).offers(positions)
  claim if succeeds { @is_left_of(old self, positions) }
  claim if fails { fails :wrong_position and identical(self, old self) }
  claim terminates

  if has_repeats(positions) or not positions.all(position => @has(position)) {
    fail :wrong_position
  }

  for done, position in positions {
    invariant @is_left_of(old self, positions[..done])

    @row.remove(position)
  }
}

// Puts these positions back in the pool, each in turn at the front of its row. If one hasn't left
// the pool or is named twice, none goes back.
pub fn Pool.put_back(edit self, positions: [Int]) fails Problem {
  claim succeeds
    == (positions.all_distinct(position => position)
      and every position in positions { 0 <= position < @size() and not (old self).has(position) })

  claim if succeeds { @is_refill_of(old self, positions) }
  claim if fails { fails :wrong_position and identical(self, old self) }
  claim terminates

  if has_repeats(positions) or not positions.all(position => @row.is_missing(position)) {
    fail :wrong_position
  }

  for done, position in positions {
    invariant @is_refill_of(old self, positions[..done])

    @row.push_front(position)
  }
}

fn has_repeats(numbers: [Int]) -> Bool { Set.of(numbers).size < numbers.size }
