// Turns random bits that the caller supplies into bounded integers, shuffles, derangements,
// subsets and draws from a pool. If the bits are fair and independent, every outcome is exactly
// equally likely.

pub module

must not panic

import ./core/draws
import ./core/orders
import ./core/row { Row }
import ./core/rules { Request, drawn, taken_out }
import ./core/tape { Tape, unpacked }

// Why a call gave no result. All but the first are impossible requests, which change nothing.
pub type Problem = out_of_bits | empty_range | single_item | impossible_size | wrong_position

Problem is Shown {
  fn text(self) -> Text {
    match self {
      :out_of_bits => "the random bits ran out before the draw was finished"
      :empty_range => "the range has no numbers to draw from"
      :single_item => "a single item can't be deranged"
      :impossible_size => "a size can't be negative, or more than the number of items to draw from"
      :wrong_position => "a position is named twice, isn't in the pool to be taken out, or hasn't left it to be put back"
    }
  }
}

// A supply of random bits, which draws use up from the front. It can't be copied, since a copy
// would put the same bits into two draws.
//
// A draw that fails with :out_of_bits has used all the bits. Add more and repeat it, and it gives
// the result that it would have given if they'd been added just before the first try.
//
// To replay some draws, make the same calls on another supply, with the same items and pools, and
// add the same bits at the same points. It can have them all from the start only if every draw that
// ran out was repeated until it succeeded, with no other request between. Then leave out the tries
// that ran out, have each `take_bytes` ask for as many bytes as it got, and don't let `remaining()`
// choose the calls.
pub unique type Bits { tape: Tape = Tape.new(), unfinished: UnfinishedRequest? = none }
  claim if @unfinished is some(earlier) { earlier.start <= @tape.position }
  // The law `bytes_are_draws` gives up on a draw by `below(1)`, so it needs to know that this never
  // goes back, even as a repeat. That's true because a number below 1 reads no bits.
  claim if @unfinished is some(earlier) and earlier.request == :integer(1) {
    earlier.start == @tape.position
  }

// A request that's under way or has run out, and the position of the first bit that it read.
type UnfinishedRequest { request: Request, start: Size }

// Makes a supply from bytes, each of which is read from its highest bit to its lowest.
pub fn Bits.new(bytes: [u8]) -> Bits {
  claim result.tape.bits() == unpacked(bytes) and result.used() == 0
  claim every request: Request { result.supply_for(request) == unpacked(bytes) }

  var bits = Bits {}
  bits.add_bytes(bytes)
  bits
}

// Makes a supply from single bits, such as coin tosses, where true stands for 1.
pub fn Bits.from_bools(bools: [Bool]) -> Bits {
  claim result.tape.bits() == bools and result.used() == 0
  claim every request: Request { result.supply_for(request) == bools }

  var bits = Bits {}
  bits.add_bools(bools)
  bits
}

// Adds more bits after those that are already there.
pub fn Bits.add_bytes(edit self, bytes: [u8]) {
  claim @tape.bits() == (old self).tape.bits() + unpacked(bytes) and @used() == (old self).used()
  claim every request: Request {
    @supply_for(request) == (old self).supply_for(request) + unpacked(bytes)
  }

  @tape.push_bytes(bytes)
}

// Adds more bits after those that are already there.
pub fn Bits.add_bools(edit self, bools: [Bool]) {
  claim @tape.bits() == (old self).tape.bits() + bools and @used() == (old self).used()
  claim every request: Request {
    @supply_for(request) == (old self).supply_for(request) + bools
  }

  for bit in bools { @tape.push(bit) }
}

// Returns how many bits have been used so far, by draws or by `take_bytes`.
pub fn Bits.used(self) -> Size {
  claim result + @remaining() == @tape.bits().size

  @tape.position
}

// Returns how many bits are left.
pub fn Bits.remaining(self) -> Size {
  claim result == @tape.rest().size

  @tape.size - @tape.position
}

// Hands back the next bits as at most limit bytes, with the first bit in the highest place. They
// count as used. If there are too few bits it gives fewer bytes, and up to seven bits stay behind.
// Like any other request, it gives up on a draw that ran out.
pub fn Bits.take_bytes(edit self, limit: Int) -> List<u8> fails Problem {
  claim if limit < 0 { fails :impossible_size and identical(self, old self) } else { succeeds }
  claim if succeeds { result.size == min(limit, (old self).remaining() / 8) }
  claim if succeeds { unpacked(result) + @tape.rest() == (old self).tape.rest() }
  claim if succeeds {
    @tape.bits() == (old self).tape.bits() and @used() == (old self).used() + 8 * result.size
  }

  claim if succeeds {
    every next: Request { @supply_for(next) == @tape.rest() }
  }

  claim terminates

  if limit < 0 { fail :impossible_size }

  // This gives up on any draw that ran out, whose repeat would go back and read these bits again.
  @unfinished = none
  @tape.next_bytes(min(limit, @remaining() / 8))
}

// Ends the supply, and hands back the bits that haven't been used. They're still fair, so they can
// be kept for `from_bools`. Each takes a byte or more, so if there are many, call `take_bytes`
// first.
pub fn Bits.into_unused(take self) -> List<Bool> {
  claim result == (old self).tape.bits()[(old self).used()..]

  @tape.unread()
}

// Draws a number from 0 to bound - 1.
pub fn Bits.below(edit self, bound: Int) -> Int fails Problem {
  claim if succeeds { 0 <= result < bound }
  claim if bound < 1 { fails :empty_range and identical(self, old self) }
  claim if bound >= 1 and fails { fails :out_of_bits and @remaining() == 0 }
  claim if bound >= 1 { @has_drawn(old self, :integer(bound), succeeds) }
  claim if succeeds { (old self).outcome(:integer(bound)) == [result] }
  claim terminates

  if bound < 1 { fail :empty_range }
  @between(0, bound - 1)
}

// Draws a number from low to high, including both.
pub fn Bits.between(edit self, low: Int, high: Int) -> Int fails Problem {
  claim if succeeds { low <= result <= high }
  claim if low > high { fails :empty_range and identical(self, old self) }
  claim if low <= high and fails { fails :out_of_bits and @remaining() == 0 }
  claim if low <= high { @has_drawn(old self, :integer(high - low + 1), succeeds) }
  claim if succeeds {
    (old self).outcome(:integer(high - low + 1)) == [result - low]
  }

  claim terminates

  if low > high { fail :empty_range }
  count = i128(high) - i128(low) + 1
  @begin(:integer(count))
  offset = draws.pick(edit @tape, count) else fail :out_of_bits
  @finish()
  Int(i128(low) + offset)
}

// Puts the items in a random order. If it fails, they're left as they were.
pub fn Bits.shuffle<T: Any>(edit self, edit items: [T]) fails Problem {
  claim is_permutation(items, old items)
  claim if fails {
    fails :out_of_bits and @remaining() == 0 and identical(items, old items)
  }

  claim @has_drawn(old self, :shuffle(items.size), succeeds)
  claim if succeeds {
    orders.is_taken_from(items, old items, (old self).outcome(:shuffle(items.size)))
  }

  claim terminates

  @begin(:shuffle(items.size))
  swaps = draws.shuffle_swaps(edit @tape, items.size) else fail :out_of_bits
  @finish()
  proof orders.swaps_follow_positions(items, swaps)
  orders.apply_swaps(edit items, swaps)
}

// Puts the items in a random order in which none keeps its position. Equal items are told apart by
// position, so they may trade places. If it fails, they're left as they were.
pub fn Bits.derange<T: Any>(edit self, edit items: [T]) fails Problem {
  claim if succeeds {
    orders.is_derangement(items, old items, (old self).outcome(:derangement(items.size)))
  }

  claim if fails { identical(items, old items) }
  claim if items.size == 1 { fails :single_item and identical(self, old self) }
  claim if items.size != 1 and fails { fails :out_of_bits and @remaining() == 0 }
  claim if items.size != 1 { @has_drawn(old self, :derangement(items.size), succeeds) }
  claim terminates

  if items.size == 1 { fail :single_item }
  @begin(:derangement(items.size))
  swaps = draws.derangement_swaps(edit @tape, items.size) else fail :out_of_bits
  @finish()
  proof orders.swaps_derange(items, swaps)
  orders.apply_swaps(edit items, swaps)
}

// Draws count of the items, and returns copies of them in their original order.
pub fn Bits.subset<T: Copy>(edit self, items: [T], count: Int) -> List<T> fails Problem {
  spec positions = (old self).outcome(:subset(items.size, count))

  claim if succeeds {
    draws.is_subset(positions, items.size, count) and orders.is_taken_from(result, items, positions)
  }

  claim if 0 <= count <= items.size { @has_drawn(old self, :subset(items.size, count), succeeds) }
  claim if not (0 <= count <= items.size) { fails :impossible_size and identical(self, old self) }
  claim if 0 <= count <= items.size and fails { fails :out_of_bits and @remaining() == 0 }
  claim terminates

  @subset_positions(items.size, count).map(position => items[position])
}

// Draws count different numbers from 0 to population - 1, and returns them in rising order. They're
// the positions that `subset` would draw, for items that are too many to load or can't be copied.
pub fn Bits.subset_positions(edit self, population: Int, count: Int) -> List<Int> fails Problem {
  claim if succeeds { draws.is_subset(result, population, count) }
  claim if not (0 <= count <= population) { fails :impossible_size and identical(self, old self) }
  claim if 0 <= count <= population and fails { fails :out_of_bits and @remaining() == 0 }
  claim if 0 <= count <= population { @has_drawn(old self, :subset(population, count), succeeds) }
  claim if succeeds { result == (old self).outcome(:subset(population, count)) }
  claim terminates

  if not (0 <= count <= population) { fail :impossible_size }
  @begin(:subset(population, count))
  positions = draws.subset(edit @tape, population, count) else fail :out_of_bits
  @finish()
  positions
}

// Removes count positions from a pool, and returns them in the order drawn. If it fails, the pool
// is left as it was.
pub fn Bits.draw(edit self, edit pool: Pool, count: Int) -> List<Int> fails Problem {
  spec request = Request.pool((old pool).remaining(), count)
  spec is_possible = 0 <= count <= (old pool).remaining()

  claim if succeeds { result.size == count and pool.is_left_of(old pool, result) }
  claim if succeeds {
    orders.is_taken_from(result, (old pool).positions(), (old self).outcome(request))
  }

  claim if fails { identical(pool, old pool) }
  claim if not is_possible { fails :impossible_size and identical(self, old self) }
  claim if is_possible and fails { fails :out_of_bits and @remaining() == 0 }
  claim if is_possible { @has_drawn(old self, request, succeeds) }
  claim terminates

  left = pool.remaining()
  if not (0 <= count <= left) { fail :impossible_size }
  @begin(:pool(left, count))
  swaps = draws.pool_swaps(edit @tape, left, count) else fail :out_of_bits
  @finish()
  proof orders.swaps_follow_positions(pool.positions(), swaps)
  pool.row.deal(swaps)
}

// Goes back to the start of a draw that ran out, if this request repeats it. Any other request has
// to leave those bits alone, since bits that a draw couldn't finish on are no longer fair: if a
// number below 3 runs out on two bits, they were 11.
fn Bits.begin(edit self, request: Request) {
  if @unfinished is some(earlier) and earlier.request == request { @tape.rewind(earlier.start) }
  @unfinished = UnfinishedRequest { request, start: @tape.position }
}

fn Bits.finish(edit self) { @unfinished = none }

// The positions from 0 to some size - 1, less those that have left. It belongs to no supply, and
// its time and memory don't depend on its size.
pub type Pool { row: Row }

// A copy would deal the same positions again, so one is only made where the caller writes `copy`.
Pool is EditedInPlace

// Makes a pool that holds the positions from 0 to size - 1.
pub fn Pool.new(size: Int) -> Pool fails Problem {
  claim if size < 0 { fails :impossible_size } else { succeeds }
  claim if succeeds {
    result.size() == size and result.positions() == range_list(0, size)
  }

  if size < 0 { fail :impossible_size }
  Pool { row: Row(size) }
}

// Returns how many positions are left.
pub fn Pool.remaining(self) -> Int {
  claim result == @positions().size

  @row.remaining()
}

// Returns whether a number is in the pool.
pub fn Pool.has(self, number: Int) -> Bool {
  claim result == @positions().has(number)

  proof @row.is_well_formed()
  @row.has(number)
}

// Removes these positions, and leaves the pool just as if they'd been drawn in this order. If one
// isn't in the pool or is named twice, they all stay.
pub fn Pool.take_out(edit self, positions: [Int]) fails Problem {
  claim succeeds == (old self).offers(positions)
  claim if succeeds { @is_left_of(old self, positions) }
  claim if fails { fails :wrong_position and identical(self, old self) }
  claim terminates

  if has_repeats(positions) or not positions.all(position => @has(position)) {
    fail :wrong_position
  }

  for done, position in positions {
    invariant @is_left_of(old self, positions[..done])

    @row.remove(position)
  }
}

// Puts these positions back in the pool, each in turn at the front of its row. If one hasn't left
// the pool or is named twice, none goes back.
pub fn Pool.put_back(edit self, positions: [Int]) fails Problem {
  claim succeeds
    == (positions.all_distinct(position => position)
      and every position in positions { 0 <= position < @size() and not (old self).has(position) })

  claim if succeeds { @is_refill_of(old self, positions) }
  claim if fails { fails :wrong_position and identical(self, old self) }
  claim terminates

  if has_repeats(positions) or not positions.all(position => @row.is_missing(position)) {
    fail :wrong_position
  }

  for done, position in positions {
    invariant @is_refill_of(old self, positions[..done])

    @row.push_front(position)
  }
}

fn has_repeats(numbers: [Int]) -> Bool { Set.of(numbers).size < numbers.size }

// The claims above are written in terms of these definitions, which are never compiled.

// The bits that a request would be drawn from.
internal spec fn Bits.supply_for(self, request: Request) -> [Bool] {
  if @unfinished is some(earlier) and earlier.request == request {
    @tape.bits()[earlier.start..]
  } else {
    @tape.rest()
  }
}

// What the rules draw for a request, if there are enough bits.
spec fn Bits.outcome(self, request: Request) -> [Int] {
  if drawn(request, @supply_for(request)) is some(found) { found.outcome } else { [] }
}

// Whether a request succeeded or ran out as the rules say. If it succeeded, it leaves just the bits
// that it didn't read. If it ran out, it leaves its bits for a repeat, and none for anything else.
internal spec fn Bits.has_drawn(self, before: Bits, request: Request, has_succeeded: Bool) -> Bool {
  supply = before.supply_for(request)
  @tape.bits() == before.tape.bits() and match drawn(request, supply) {
    some(found) => has_succeeded
      and @tape.rest() == found.rest
      and every next: Request { @supply_for(next) == found.rest }
    none => not has_succeeded
      and @supply_for(request) == supply
      and every next: Request { next == request or @supply_for(next).is_empty() }
  }
}

// The size that a pool was made with.
internal spec fn Pool.size(self) -> Int { @row.size }

// A pool's row, written out.
internal spec fn Pool.positions(self) -> [Int] { @row.positions() }

// Whether these are all in the pool, with none named twice.
internal spec fn Pool.offers(self, chosen: [Int]) -> Bool {
  chosen.all_distinct(position => position) and every position in chosen { @has(position) }
}

// Whether these positions, and no others, have left a pool, and moved its row as the rules say.
internal spec fn Pool.is_left_of(self, before: Pool, gone: [Int]) -> Bool {
  before.offers(gone)
    and @size() == before.size()
    and @remaining() == before.remaining() - gone.size
    and @positions() == taken_out(before.positions(), gone)
    and every number: Int {
      @has(number) == (before.has(number) and not gone.has(number))
    }
}

// Whether these positions, and no others, have come back to a pool, each in turn at the front.
spec fn Pool.is_refill_of(self, before: Pool, back: [Int]) -> Bool {
  @size() == before.size()
    and @positions() == back.reversed() + before.positions()
    and every number: Int { @has(number) == (before.has(number) or back.has(number)) }
}
