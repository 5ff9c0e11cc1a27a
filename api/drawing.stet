// Draws of integers, shuffles, derangements and subsets. Each claims to do what core/rules.stet
// says for its Request, which is its kind and sizes.

part of fairdraw

// What the rules draw for a request, if there are enough bits.
spec fn Bits.outcome(self, request: Request) -> [Int] {
  if drawn(request, @supply_for(request)) is some(found) { found.outcome } else { [] }
}

// Whether a request succeeded or ran out as the rules say. If it succeeded, it leaves just the bits
// that it didn't read. If it ran out, it leaves its bits for a repeat, and none for anything else.
internal spec fn Bits.has_drawn(self, before: Bits, request: Request, has_succeeded: Bool) -> Bool {
  supply = before.supply_for(request)
  @tape.bits() == before.tape.bits() and match drawn(request, supply) {
    some(found) => has_succeeded
      and @tape.rest() == found.rest
      and every next: Request { @supply_for(next) == found.rest }
    none => not has_succeeded
      and @supply_for(request) == supply
      and every next: Request { next == request or @supply_for(next).is_empty() }
  }
}

// Goes back to the start of a draw that ran out, if this request repeats it. Any other request has
// to leave those bits alone, since bits that a draw couldn't finish on are no longer fair: if a
// number below 3 runs out on two bits, they were 11.
fn Bits.begin(edit self, request: Request) {
  if @unfinished is some(earlier) and earlier.request == request { @tape.rewind(earlier.start) }
  @unfinished = UnfinishedRequest { request, start: @tape.position }
}

fn Bits.finish(edit self) { @unfinished = none }

// Draws a number from 0 to bound - 1.
pub fn Bits.below(edit self, bound: Int) -> Int fails Problem {
  claim if succeeds { 0 <= result < bound }
  claim if bound < 1 { fails :empty_range and identical(self, old self) }
  claim if bound >= 1 and fails { fails :out_of_bits and @remaining() == 0 }
  claim if bound >= 1 { @has_drawn(old self, :integer(bound), succeeds) }
  claim if succeeds { (old self).outcome(:integer(bound)) == [result] }
  claim terminates

  if bound < 1 { fail :empty_range }
  @between(0, bound - 1)
}

// Draws a number from low to high, including both.
pub fn Bits.between(edit self, low: Int, high: Int) -> Int fails Problem {
  claim if succeeds { low <= result <= high }
  claim if low > high { fails :empty_range and identical(self, old self) }
  claim if low <= high and fails { fails :out_of_bits and @remaining() == 0 }
  claim if low <= high { @has_drawn(old self, :integer(high - low + 1), succeeds) }
  claim if succeeds {
    (old self).outcome(:integer(high - low + 1)) == [result - low]
  }

  claim terminates

  if low > high { fail :empty_range }
  count = i128(high) - i128(low) + 1
  @begin(:integer(count))
  offset = draws.pick(edit @tape, count) else fail :out_of_bits
  @finish()
  Int(i128(low) + offset)
}

// Puts the items in a random order. If it fails, they're left as they were.
pub fn Bits.shuffle<T: Any>(edit self, edit items: [T]) fails Problem {
  claim is_permutation(items, old items)
  claim if fails {
    fails :out_of_bits and @remaining() == 0 and identical(items, old items)
  }

  claim @has_drawn(old self, :shuffle(items.size), succeeds)
  claim if succeeds {
    orders.is_taken_from(items, old items, (old self).outcome(:shuffle(items.size)))
  }

  claim terminates

  @begin(:shuffle(items.size))
  proof draws.all_of_a_pool_is_a_shuffle(items.size, [], @tape.rest())
  swaps = draws.shuffle_swaps(edit @tape, items.size, items.size) else fail :out_of_bits
  @finish()
  proof orders.swaps_follow_positions(items, swaps)
  orders.apply_swaps(edit items, swaps)
}

// Puts the items in a random order in which none keeps its position. Equal items are told apart by
// position, so they may trade places. If it fails, they're left as they were.
pub fn Bits.derange<T: Any>(edit self, edit items: [T]) fails Problem {
  claim if succeeds {
    orders.is_derangement(items, old items, (old self).outcome(:derangement(items.size)))
  }

  claim if fails { identical(items, old items) }
  claim if items.size == 1 { fails :single_item and identical(self, old self) }
  claim if items.size != 1 and fails { fails :out_of_bits and @remaining() == 0 }
  claim if items.size != 1 { @has_drawn(old self, :derangement(items.size), succeeds) }
  claim terminates

  if items.size == 1 { fail :single_item }
  @begin(:derangement(items.size))
  swaps = draws.derangement_swaps(edit @tape, items.size) else fail :out_of_bits
  @finish()
  proof orders.swaps_derange(items, swaps)
  orders.apply_swaps(edit items, swaps)
}

// Draws count of the items, and returns copies of them in their original order.
pub fn Bits.subset<T: Copy>(edit self, items: [T], count: Int) -> List<T> fails Problem {
  spec positions = (old self).outcome(:subset(items.size, count))

  claim if succeeds {
    draws.is_subset(positions, items.size, count) and orders.is_taken_from(result, items, positions)
  }

  claim if 0 <= count <= items.size { @has_drawn(old self, :subset(items.size, count), succeeds) }
  claim if not (0 <= count <= items.size) { fails :impossible_size and identical(self, old self) }
  claim if 0 <= count <= items.size and fails { fails :out_of_bits and @remaining() == 0 }
  claim terminates

  @subset_positions(items.size, count).map(position => items[position])
}

// Draws count different numbers from 0 to population - 1, and returns them in rising order. They're
// the positions that `subset` would draw, for items that are too many to load or can't be copied.
pub fn Bits.subset_positions(edit self, population: Int, count: Int) -> List<Int> fails Problem {
  claim if succeeds { draws.is_subset(result, population, count) }
  claim if not (0 <= count <= population) { fails :impossible_size and identical(self, old self) }
  claim if 0 <= count <= population and fails { fails :out_of_bits and @remaining() == 0 }
  claim if 0 <= count <= population { @has_drawn(old self, :subset(population, count), succeeds) }
  claim if succeeds { result == (old self).outcome(:subset(population, count)) }
  claim terminates

  if not (0 <= count <= population) { fail :impossible_size }
  @begin(:subset(population, count))
  positions = draws.subset(edit @tape, population, count) else fail :out_of_bits
  @finish()
  positions
}
