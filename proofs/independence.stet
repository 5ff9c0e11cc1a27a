// A series of replies cuts the bits into stretches, each of which one draw used up or ran out on.
// So the strings that give those replies are counted by a product, with a factor for each stretch,
// and no factor depends on which outcome was drawn. A run-out that's repeated needs no stretch of
// its own, since the repeat's reply shows that the earlier bits weren't enough.

import ../core/rules { Request, drawn }
import ../core/series { Call, Reply, is_repeated, replies }
import ./counting { equal_runs_give_equal_odds, odds_after }
import ./outcomes { permits, runs_for_an_outcome }
import ./reading { draw_with_more_bits, rest_is_a_suffix }
import ./rolls { starting_with, strings }

// Whether two replies to a request are the same, but for which permitted outcome was drawn.
pub spec fn is_alike(request: Request, a: Reply, b: Reply) -> Bool {
  match a {
    :drew(one, left) =>
      b is :drew(other, same) and same == left and permits(request, one) and permits(request, other)
    :ran_out => b is :ran_out
  }
}

pub spec fn are_alike(calls: [Call], a: [Reply], b: [Reply]) -> Bool {
  a.size == calls.size
    and b.size == calls.size
    and every at, call in calls { is_alike(call.request, a[at], b[at]) }
}

pub spec fn series_odds(calls: [Call], held: Int, length: Int, seen: [Reply]) -> Int {
  strings(length).count(bits => replies(calls, held, bits) == seen)
}

pub proof fn alike_replies_have_equal_odds(
  calls: [Call],
  held: Int,
  length: Int,
  a: [Reply],
  b: [Reply],
) {
  require length >= 0, are_alike(calls, a, b)
  claim series_odds(calls, held, length, a) == series_odds(calls, held, length, b)
  decreases calls.size

  call = calls.first() else return
  size = (held + call.added).clamp(0, length)
  if a[0] is :drew(one, left) and b[0] is :drew(other, _) {
    odds_after_a_draw(calls, held, length, a, one, left)
    odds_after_a_draw(calls, held, length, b, other, left)
    if 0 <= left <= size {
      ends_are_fair(call.request, size - left, one, other)
      alike_replies_have_equal_odds(calls[1..], left, length - (size - left), a[1..], b[1..])
    }
  } else if is_repeated(calls) {
    odds_of_a_repeat(calls, held, length, a)
    odds_of_a_repeat(calls, held, length, b)  // So the run-out adds no factor to either.
    alike_replies_have_equal_odds(calls[1..], size, length, a[1..], b[1..])
  } else {
    odds_after_giving_up(calls, held, length, a)
    odds_after_giving_up(calls, held, length, b)  // So both have the same first factor.
    alike_replies_have_equal_odds(calls[1..], 0, length - size, a[1..], b[1..])
  }
}

spec fn reaches(request: Request, bits: [Bool], outcome: [Int]) -> Bool {
  drawn(request, bits) is some(found) and found.outcome == outcome
}

// Whether a draw reaches the outcome on the last of these bits.
spec fn ends_at(request: Request, bits: [Bool], outcome: [Int]) -> Bool {
  drawn(request, bits) is some(found) and found.outcome == outcome and found.rest.is_empty()
}

spec fn ends(request: Request, length: Int, outcome: [Int]) -> Int {
  strings(length).count(bits => ends_at(request, bits, outcome))
}

proof fn odds_after_a_draw(
  calls: [Call],
  held: Int,
  length: Int,
  seen: [Reply],
  outcome: [Int],
  left: Int,
) {
  require length >= 0, calls.size > 0, seen.size > 0, seen[0] == Reply.drew(outcome, left)

  spec size = (held + calls[0].added).clamp(0, length)
  spec used = size - left
  claim series_odds(calls, held, length, seen)
    == if 0 <= left <= size {
      ends(calls[0].request, used, outcome)
        * series_odds(calls[1..], left, length - used, seen[1..])
    } else {
      0
    }

  request = calls[0].request
  later = calls[1..]
  seen_later = seen[1..]
  if 0 <= left <= size {
    prove every bits in strings(length) {
      (replies(calls, held, bits) == seen)
        == (ends_at(request, bits[..used], outcome)
          and replies(calls[1..], left, bits[used..]) == seen[1..])
    } by {
      draw_on_a_prefix(request, bits, used, size)
    }

    count_in_two_parts(
      used,
      length - used,
      bits => replies(calls, held, bits) == seen,
      bits => ends_at(request, bits, outcome),
      bits => replies(later, left, bits) == seen_later,
    )
  } else {
    prove every bits in strings(length) { replies(calls, held, bits) != seen } by {
      rest_is_a_suffix(request, [], bits[..size])
    }
  }
}

proof fn odds_after_giving_up(calls: [Call], held: Int, length: Int, seen: [Reply]) {
  require length >= 0, calls.size > 0, seen.size > 0, seen[0] is :ran_out, not is_repeated(calls)

  spec size = (held + calls[0].added).clamp(0, length)
  claim series_odds(calls, held, length, seen)
    == run_outs(calls[0].request, size) * series_odds(calls[1..], 0, length - size, seen[1..])

  request = calls[0].request
  later = calls[1..]
  seen_later = seen[1..]
  count_in_two_parts(
    size,
    length - size,
    bits => replies(calls, held, bits) == seen,
    bits => drawn(request, bits) is none,
    bits => replies(later, 0, bits) == seen_later,
  )
}

spec fn run_outs(request: Request, length: Int) -> Int {
  strings(length).count(bits => drawn(request, bits) is none)
}

proof fn odds_of_a_repeat(calls: [Call], held: Int, length: Int, seen: [Reply]) {
  require length >= 0, is_repeated(calls), seen.size >= 2, seen[0] is :ran_out

  spec size = (held + calls[0].added).clamp(0, length)
  spec later = (size + calls[1].added).clamp(0, length)
  spec reads_further = if seen[1] is :drew(_, left) { later - left > size } else { true }
  claim series_odds(calls, held, length, seen)
    == if reads_further { series_odds(calls[1..], size, length, seen[1..]) } else { 0 }

  prove every bits in strings(length) {
    (replies(calls, held, bits) == seen)
      == (reads_further and replies(calls[1..], size, bits) == seen[1..])
  } by {
    draw_on_a_prefix(calls[0].request, bits, size, later)
  }
}

proof fn draw_on_a_prefix(request: Request, bits: [Bool], short: Int, long: Int) {
  require 0 <= short <= long <= bits.size

  spec longer = drawn(request, bits[..long])
  claim match drawn(request, bits[..short]) {
    some(found) => longer is some(same)
      and same.outcome == found.outcome
      and same.rest.size == found.rest.size + long - short
    none => if longer is some(found) { found.rest.size < long - short }
  }

  draw_with_more_bits(request, [], bits[..short], bits[short..long])
}

// So the number of bits that a draw used says nothing about its outcome.
proof fn ends_are_fair(request: Request, length: Int, a: [Int], b: [Int]) {
  require length >= 0, permits(request, a), permits(request, b)
  claim ends(request, length, a) == ends(request, length, b)

  runs_for_an_outcome(request, a)
  runs_for_an_outcome(request, b)  // So both have as many runs of picks.
  equal_runs_give_equal_odds(request, length, a, b)
  if length > 0 { equal_runs_give_equal_odds(request, length - 1, a, b) }
  ends_from_odds(request, length, a)
  ends_from_odds(request, length, b)  // So both are the same difference of odds.
}

proof fn ends_from_odds(request: Request, length: Int, outcome: [Int]) {
  require length >= 0
  claim ends(request, length, outcome)
    == odds_after(request, [], length, outcome)
      - if length == 0 { 0 } else { 2 * odds_after(request, [], length - 1, outcome) }

  if length == 0 { return }

  odds_are_a_count(request, length - 1, outcome)
  prove every bits in strings(length) {
    (reaches(request, bits, outcome) and not ends_at(request, bits, outcome))
      == reaches(request, bits[..length - 1], outcome)
  } by {
    draw_on_a_prefix(request, bits, length - 1, length)
  }

  count_in_two_parts(
    length - 1,
    1,
    bits => reaches(request, bits, outcome) and not ends_at(request, bits, outcome),
    bits => reaches(request, bits, outcome),
    _ => true,
  )
  prove strings(1).count(_ => true) == 2
  reached_early_or_last(request, strings(length), outcome)
}

proof fn reached_early_or_last(request: Request, all: [List<Bool>], outcome: [Int]) {
  claim all.count(bits => reaches(request, bits, outcome))
    == all.count(bits => reaches(request, bits, outcome) and not ends_at(request, bits, outcome))
      + all.count(bits => ends_at(request, bits, outcome))
}

proof fn odds_are_a_count(request: Request, length: Int, outcome: [Int]) {
  claim odds_after(request, [], length, outcome)
    == strings(length).count(bits => reaches(request, bits, outcome))
}

// If a test is one test of a string's front and another of its back, their counts multiply.
proof fn count_in_two_parts(
  front_size: Int,
  back_size: Int,
  whole: fn([Bool]) -> Bool,
  front: fn([Bool]) -> Bool,
  back: fn([Bool]) -> Bool,
) {
  require front_size >= 0, back_size >= 0
  require every bits in strings(front_size + back_size) {
    whole(bits) == (front(bits[..front_size]) and back(bits[front_size..]))
  }

  claim strings(front_size + back_size).count(bits => whole(bits))
    == strings(front_size).count(bits => front(bits)) * strings(back_size).count(bits => back(bits))

  strings_are_pairs(front_size, back_size)
  count_of_pairs(strings(front_size), strings(back_size), front_size, front, back)
}

// Each of the fronts, followed by each of the backs.
spec fn pairs(fronts: [List<Bool>], backs: [List<Bool>]) -> [List<Bool>] {
  front = fronts.last() else return []
  pairs(fronts[..fronts.size - 1], backs) + backs.map(back => front + back)
}

proof fn count_of_pairs(
  fronts: [List<Bool>],
  backs: [List<Bool>],
  size: Int,
  front: fn([Bool]) -> Bool,
  back: fn([Bool]) -> Bool,
) {
  require size >= 0, every bits in fronts { bits.size == size }
  claim pairs(fronts, backs)
      .count(bits => bits.size >= size and front(bits[..size]) and back(bits[size..]))
    == fronts.count(bits => front(bits)) * backs.count(bits => back(bits))

  last = fronts.last() else return
  count_of_pairs(fronts[..fronts.size - 1], backs, size, front, back)
  prove backs
      .map(rest => last + rest)
      .count(bits => bits.size >= size and front(bits[..size]) and back(bits[size..]))
    == if front(last) { backs.count(bits => back(bits)) } else { 0 }
}

proof fn strings_are_pairs(front_size: Int, back_size: Int) {
  require front_size >= 0, back_size >= 0
  claim strings(front_size + back_size) == pairs(strings(front_size), strings(back_size))

  if front_size == 0 { return }
  fronts = strings(front_size - 1)
  strings_are_pairs(front_size - 1, back_size)
  pairs_join(starting_with(false, fronts), starting_with(true, fronts), strings(back_size))
  pairs_after_a_bit(false, fronts, strings(back_size))
  pairs_after_a_bit(true, fronts, strings(back_size))  // This is the other half of the fronts.
}

proof fn pairs_join(a: [List<Bool>], b: [List<Bool>], backs: [List<Bool>]) {
  claim pairs(a + b, backs) == pairs(a, backs) + pairs(b, backs)

  if b.size > 0 { pairs_join(a, b[..b.size - 1], backs) }
}

proof fn pairs_after_a_bit(bit: Bool, fronts: [List<Bool>], backs: [List<Bool>]) {
  claim pairs(starting_with(bit, fronts), backs) == starting_with(bit, pairs(fronts, backs))

  if fronts.size > 0 { pairs_after_a_bit(bit, fronts[..fronts.size - 1], backs) }
}
