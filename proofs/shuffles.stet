// Exactly one run of picks leads to each order, since each step has just one pick that brings the
// right item to its position. A derangement only starts again on a pick that's wrong for all of
// them. A draw from a pool is a shuffle that stops early.

import ../core/orders {
  are_first_swaps, move_everything, no_position_is_kept, swapped_by, swaps_follow_positions,
}
import ../core/rules { Request, steps, with_pick }
import ./counting { runs, runs_below }

// Whether a request is a shuffle, a derangement or a draw from a pool, and may give this order.
pub spec fn permits_order(request: Request, order: [Int]) -> Bool {
  match request {
    :shuffle(size) => is_permutation(order, range_list(0, size))
    :derangement(size) => is_permutation(order, range_list(0, size))
      and every position, source in order { source != position }
    :pool(left, count) => 0 <= count <= left
      and order.size == count
      and order.all_distinct(place => place)
      and every place in order { 0 <= place < left }
    else => false
  }
}

pub proof fn one_run_for_an_order(request: Request, order: [Int]) {
  require permits_order(request, order)
  claim runs(request, [], order) == 1

  runs_after(request, [], order)
}

// How many items the swaps are among.
spec fn width(request: Request) -> Int {
  if request is :pool(left, _) { left } else { steps(request) }
}

spec fn is_reachable(request: Request, swaps: [Int]) -> Bool {
  swaps.size <= steps(request)
    and are_first_swaps(swaps, width(request))
    and (request is not :derangement(_) or move_everything(swaps))
}

spec fn so_far(request: Request, swaps: [Int]) -> [Int] {
  swapped_by(range_list(0, max(width(request), 0)), swaps)
}

// Whether the positions that are settled have the items that this order has there.
spec fn agrees(request: Request, swaps: [Int], order: [Int]) -> Bool {
  swaps.size <= min(order.size, steps(request))
    and so_far(request, swaps)[..swaps.size] == order[..swaps.size]
}

proof fn runs_after(request: Request, swaps: [Int], order: [Int]) {
  require permits_order(request, order), is_reachable(request, swaps)
  claim runs(request, swaps, order) == if agrees(request, swaps, order) { 1 } else { 0 }
  decreases (steps(request) - swaps.size, width(request) + 1)

  if swaps.size == steps(request) { return }
  size = width(request)
  runs_among(request, swaps, size - swaps.size, order)
  if agrees(request, swaps, order) {
    swaps_follow_positions(range_list(0, size), swaps)
    if request is not :pool(_, _) {
      permutation_distinct(order, range_list(0, size), place => place)
    }

    is_unsettled_once(so_far(request, swaps), order, size, swaps.size)
  }
}

proof fn runs_among(request: Request, swaps: [Int], limit: Int, order: [Int]) {
  require permits_order(request, order), is_reachable(request, swaps), order.size == steps(request)
  require swaps.size < steps(request), 0 <= limit <= width(request) - swaps.size

  spec step = swaps.size
  claim runs_below(request, swaps, limit, order)
    == if agrees(request, swaps, order) {
      so_far(request, swaps)[step..step + limit].count_of(order[step])
    } else {
      0
    }

  decreases (steps(request) - swaps.size, limit)

  if limit == 0 { return }
  runs_among(request, swaps, limit - 1, order)
  other = step + limit - 1
  if with_pick(request, swaps, limit - 1).is_empty() {
    no_position_is_kept(swaps, steps(request))
  } else {
    after_a_swap(request, swaps, other, order)
    runs_after(request, swaps + [other], order)
  }
}

proof fn after_a_swap(request: Request, swaps: [Int], other: Int, order: [Int]) {
  require swaps.size <= other < width(request), swaps.size < order.size == steps(request)
  claim agrees(request, swaps + [other], order)
    == (agrees(request, swaps, order) and so_far(request, swaps)[other] == order[swaps.size])
}

proof fn is_unsettled_once(now: [Int], order: [Int], size: Int, step: Int) {
  require 0 <= step < order.size <= size, now.size == size, now[..step] == order[..step]
  require is_permutation(now, range_list(0, size))
  require order.all_distinct(place => place), 0 <= order[step] < size
  claim now[step..].count_of(order[step]) == 1

  item = order[step]
  prove range_list(0, size).count_of(item) <= 1
  prove range_list(0, size)[item] == item
  permutation_count_of(now, range_list(0, size), item)  // So it's there just once.
  prove now[..step].count_of(item) == 0  // And it isn't among those that are settled.
}
