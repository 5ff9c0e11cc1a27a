// At least a third of all orders are derangements, so a derangement takes at most three tries on
// average.

import ../core/rules { DerangementSize, Request, steps }
import ./costs { all_runs, allowance, restarts, restarts_below, spent_after, stays_in_budget }
import ./subsets { product }

pub proof fn three_tries_are_enough(size: DerangementSize, length: Int) {
  require length >= 0

  spec request = Request.derangement(size)
  claim spent_after(request, [], length) <= (1 << length) * 3 * allowance(request, 0)

  restarts_after(request, [])
  all_are_unmoved(size)
  all_runs_are_orders(request, 0)
  a_third_are_derangements(size)
  stays_in_budget(request, length, 3 * allowance(request, 0))
}

// How many orders of some items move each of the first few. They're those that move all but the
// last of the few, less those that also keep it in place.
spec fn orders(size: Int, few: Int) -> Int {
  decreases max(few, 0)

  if few <= 0 { product(0, size) } else { orders(size, few - 1) - orders(size - 1, few - 1) }
}

// An item that's free to stay takes the place of one of the few, or of one of the others.
proof fn place_a_free_item(size: Int, few: Int) {
  require 0 <= few < size
  claim orders(size, few) == few * orders(size - 1, few - 1) + (size - few) * orders(size - 1, few)
  decreases few

  if few == 0 { return }
  place_a_free_item(size, few - 1)
  place_a_free_item(size - 1, few - 1)
}

// One of the few does the same, but can't take its own.
proof fn place_one_of_the_few(size: Int, few: Int) {
  require 1 <= few <= size
  claim orders(size, few)
    == (few - 1) * orders(size - 1, few - 2) + (size - few) * orders(size - 1, few - 1)
}

proof fn a_third_are_derangements(size: Int) {
  require size >= 0, size != 1
  claim product(0, size) <= 3 * orders(size, size)
  decreases size

  if size == 0 { return }
  place_one_of_the_few(size, size)
  if size <= 3 { return }

  a_third_are_derangements(size - 1)
  a_third_are_derangements(size - 2)

  // Derangements and all orders both grow by the same rule, from the two sizes below.
  prove orders(size, size) == (size - 1) * (orders(size - 1, size - 1) + orders(size - 2, size - 2))
  prove product(0, size) == (size - 1) * (product(0, size - 1) + product(0, size - 2))  // Likewise.
}

// How many positions from low up to high still have their own item.
spec fn unmoved(swaps: [Int], low: Int, high: Int) -> Int {
  claim 0 <= result <= max(high - low, 0)
  decreases max(high - low, 0)

  if high <= low { return 0 }
  unmoved(swaps, low, high - 1) + if swaps.has(high - 1) { 0 } else { 1 }
}

proof fn restarts_after(request: Request, swaps: [Int]) {
  spec size = steps(request)
  spec step = swaps.size

  require request is :derangement(_), step <= size

  claim restarts(request, swaps)
    == all_runs(request, step) - orders(size - step, unmoved(swaps, step, size))

  decreases (steps(request) - swaps.size, steps(request) + 1)

  if step == size { return }
  restarts_among(request, swaps, size - step)
  first_unmoved(swaps, step, size)
  if swaps.has(step) {
    place_a_free_item(size - step, unmoved(swaps, step, size))
  } else {
    place_one_of_the_few(size - step, unmoved(swaps, step, size))  // Its own item is still there.
  }
}

proof fn restarts_among(request: Request, swaps: [Int], limit: Int) {
  spec step = swaps.size
  spec left = steps(request) - step - 1
  spec few = unmoved(swaps, step + 1, steps(request))
  spec hits = unmoved(swaps, step + 1, step + limit)
  spec misses = limit - hits - if swaps.has(step) { 0 } else { 1 }

  require request is :derangement(_), 1 <= limit <= steps(request) - step

  claim restarts_below(request, swaps, limit)
    == limit * all_runs(request, step + 1)
      - hits * orders(left, few - 1)
      - misses * orders(left, few)

  decreases (steps(request) - swaps.size, limit)

  other = step + limit - 1
  if limit > 1 { restarts_among(request, swaps, limit - 1) }
  if limit > 1 or swaps.has(step) {
    restarts_after(request, swaps + [other])
    unmoved_after_a_swap(swaps, other, step + 1, steps(request))
  }
}

proof fn unmoved_after_a_swap(swaps: [Int], other: Int, low: Int, high: Int) {
  claim unmoved(swaps + [other], low, high)
    == unmoved(swaps, low, high) - if low <= other < high and not swaps.has(other) { 1 } else { 0 }
  decreases max(high - low, 0)

  if low < high { unmoved_after_a_swap(swaps, other, low, high - 1) }
}

proof fn first_unmoved(swaps: [Int], low: Int, high: Int) {
  require low < high
  claim unmoved(swaps, low, high)
    == unmoved(swaps, low + 1, high) + if swaps.has(low) { 0 } else { 1 }
  decreases high - low

  if low + 1 < high { first_unmoved(swaps, low, high - 1) }
}

proof fn all_are_unmoved(size: Int) {
  require size >= 0
  claim unmoved([], 0, size) == size

  if size > 0 { all_are_unmoved(size - 1) }
}

proof fn all_runs_are_orders(request: Request, step: Int) {
  require request is :derangement(_), step <= steps(request)
  claim all_runs(request, step) == product(0, steps(request) - step)
  decreases steps(request) - step

  if step < steps(request) { all_runs_are_orders(request, step + 1) }
}
