// A draw from a pool, one position at a time, as README.md words it. The other rules draw places in
// the row, and this shows that the two agree.

import ../core/orders { are_first_swaps, is_taken_from, swapped_by, swaps_follow_positions }
import ../core/rules { Request, drawn, drawn_after, picked, taken_out, without_place }
import ./counting { equal_runs_give_equal_odds, odds_after, runs }
import ./rolls { strings }
import ./shuffles { one_run_for_an_order, permits_order }

// What was drawn, and what's left of the row and of the bits.
pub spec data Dealt { positions: List<Int>, row: List<Int>, rest: List<Bool> }

// What a draw takes from a row, or none if the bits run out.
pub spec fn dealt(row: [Int], count: Int, bits: [Bool]) -> Dealt? {
  decreases max(count, 0)

  if count <= 0 or row.is_empty() { return Dealt { positions: [], row, rest: bits } }
  pick = try picked(row.size, 1, 0, bits)
  first = try row.get(pick.value)
  later = try dealt(without_place(row, pick.value), count - 1, pick.rest)
  Dealt { ..later, positions: [first] + later.positions }
}

pub proof fn dealt_is_drawn(row: [Int], count: Int, bits: [Bool]) {
  require 0 <= count <= row.size <= Int.max_value(), row.all_distinct(position => position)
  claim match drawn(:pool(row.size, count), bits) {
    some(found) => dealt(row, count, bits) is some(hand)
      and is_taken_from(hand.positions, row, found.outcome)
      and hand.row == taken_out(row, hand.positions)
      and hand.rest == found.rest
    none => dealt(row, count, bits) is none
  }

  dealt_after(row, count, [], bits)
  dealt_is_taken_out(row, count, bits)
}

proof fn dealt_after(row: [Int], count: Int, swaps: [Int], bits: [Bool]) {
  require swaps.size <= count <= row.size <= Int.max_value(), are_first_swaps(swaps, row.size)

  spec done = swaps.size
  spec now = swapped_by(row, swaps)
  claim match drawn_after(:pool(row.size, count), swaps, bits) {
    some(found) => dealt(now[done..], count - done, bits) is some(hand)
      and is_taken_from(now[..done] + hand.positions, row, found.outcome)
      and hand.rest == found.rest
    none => dealt(now[done..], count - done, bits) is none
  }

  decreases count - swaps.size

  if done == count {
    swaps_follow_positions(row, swaps)
    return
  }

  pick_is_in_range(row.size - done, 1, 0, bits)
  pick = picked(row.size - done, 1, 0, bits) else return

  // One more swap leaves unsettled just the row that `dealt` goes on with.
  prove swapped_by(row, swaps + [done + pick.value])[done + 1..]
    == without_place(now[done..], pick.value)
  dealt_after(row, count, swaps + [done + pick.value], pick.rest)
}

proof fn pick_is_in_range(count: Int, range: Int, value: Int, bits: [Bool]) {
  require count >= 1, value >= 0
  claim if picked(count, range, value, bits) is some(pick) { 0 <= pick.value < count }
}

proof fn dealt_is_taken_out(row: [Int], count: Int, bits: [Bool]) {
  require row.all_distinct(position => position)
  claim if dealt(row, count, bits) is some(hand) { hand.row == taken_out(row, hand.positions) }
  decreases max(count, 0)

  if count <= 0 or row.is_empty() { return }
  pick = picked(row.size, 1, 0, bits) else return
  first = row.get(pick.value) else return
  dealt_is_taken_out(without_place(row, pick.value), count - 1, pick.rest)
  later = dealt(without_place(row, pick.value), count - 1, pick.rest) else return
  taken_out_in_two_parts(row, [first], later.positions)
}

proof fn taken_out_in_two_parts(row: [Int], a: [Int], b: [Int]) {
  claim taken_out(row, a + b) == taken_out(taken_out(row, a), b)

  if b.size > 0 { taken_out_in_two_parts(row, a, b[..b.size - 1]) }
}

pub proof fn dealt_in_two_parts(row: [Int], first: Int, more: Int, bits: [Bool]) {
  require first >= 0, more >= 0, first + more <= row.size

  spec whole = dealt(row, first + more, bits)
  claim if dealt(row, first, bits) is some(a) { a.row.size == row.size - first }
  claim if dealt(row, first, bits) is some(a) and dealt(a.row, more, a.rest) is some(b) {
    whole is some(both)
      and both.positions == a.positions + b.positions
      and both.row == b.row
      and both.rest == b.rest
  } else {
    whole is none
  }

  decreases first

  if first == 0 { return }
  pick = picked(row.size, 1, 0, bits) else return
  if 0 <= pick.value < row.size {
    dealt_in_two_parts(without_place(row, pick.value), first - 1, more, pick.rest)
  }
}

// The places in a row that some positions are at.
pub spec fn places_in(row: [Int], chosen: [Int]) -> [Int] {
  chosen.map(position => row.find(position) else row.size)
}

// Whether these bits draw just these positions from a row, in this order.
pub spec fn deals(row: [Int], bits: [Bool], chosen: [Int]) -> Bool {
  dealt(row, chosen.size, bits) is some(hand) and hand.positions == chosen
}

// Whether a row could be a pool's, and these are some of its positions, with none named twice.
pub spec fn is_choice(row: [Int], chosen: [Int]) -> Bool {
  row.size <= Int.max_value()
    and row.all_distinct(position => position)
    and chosen.size <= row.size
    and chosen.all_distinct(position => position)
    and every position in chosen { row.has(position) }
}

pub proof fn a_choice_has_its_places(row: [Int], chosen: [Int], bits: [Bool]) {
  require is_choice(row, chosen)

  spec request = Request.pool(row.size, chosen.size)
  spec places = places_in(row, chosen)
  claim permits_order(request, places)
  claim deals(row, bits, chosen)
    == (drawn(request, bits) is some(found) and found.outcome == places)

  dealt_is_drawn(row, chosen.size, bits)
}

pub proof fn choices_have_equal_odds(row: [Int], length: Int, a: [Int], b: [Int]) {
  require length >= 0, is_choice(row, a), is_choice(row, b), a.size == b.size
  claim strings(length).count(bits => deals(row, bits, a))
    == strings(length).count(bits => deals(row, bits, b))

  odds_of_a_choice(row, length, a)
  odds_of_a_choice(row, length, b)  // So both have one run of picks.
  equal_runs_give_equal_odds(:pool(row.size, a.size), length, places_in(row, a), places_in(row, b))
}

proof fn odds_of_a_choice(row: [Int], length: Int, chosen: [Int]) {
  require is_choice(row, chosen)

  spec request = Request.pool(row.size, chosen.size)
  spec places = places_in(row, chosen)
  claim runs(request, [], places) == 1
  claim strings(length).count(bits => deals(row, bits, chosen))
    == odds_after(request, [], length, places)

  one_run_for_an_order(request, places)
  prove every bits in strings(length) {
    deals(row, bits, chosen) == (drawn(request, bits) is some(found) and found.outcome == places)
  } by {
    a_choice_has_its_places(row, chosen, bits)
  }
}
