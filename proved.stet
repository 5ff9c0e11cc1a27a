// The package's laws. The claims in api/ say that each call does what `drawn` says, and these say
// that `drawn` is fair. It has no "pub module" line, so the package's users can't import it.
//
// The headings follow README.md's list of what's proved. An item that has no heading here is
// claimed by the calls themselves.

import ./core/draws { all_of_a_pool_is_a_shuffle, is_subset }
import ./core/rules { Count, DerangementSize, Natural, Request, drawn }
import ./core/series { Call, Reply, replies }
import ./core/tape { unpacked }
import ./fairdraw { Bits, Pool }
import ./proofs/bytes { a_byte_is_one_draw }
import ./proofs/costs { one_try_is_cheap, spent_after }
import ./proofs/counting { equal_runs_give_equal_odds, odds_after, odds_of_an_integer }
import ./proofs/dealing {
  a_choice_has_its_places, choices_have_equal_odds, deals, dealt, dealt_in_two_parts,
  dealt_is_drawn, places_in,
}
import ./proofs/independence { alike_replies_have_equal_odds, are_alike }
import ./proofs/outcomes { permits, runs_for_an_outcome }
import ./proofs/playing { Answer, ask, is_possible, play, reply_of }
import ./proofs/reaching {
  a_run_has_a_string, digits, digits_between, doublings_are_a_logarithm, fewest_are_digits,
}
import ./proofs/reading { draw_with_more_bits }
import ./proofs/restarts { three_tries_are_enough }
import ./proofs/rolls { scored, strings }
import ./proofs/shuffles { one_run_for_an_order }
import ./proofs/subsets { runs_for_a_subset }

// ---- Fairness: every permitted outcome is equally likely ----

// How many of the 2^length strings of bits give this outcome. Fair, independent bits make each
// string equally likely, so outcomes with equal odds are too.
pub spec fn odds(request: Request, length: Int, outcome: [Int]) -> Int {
  claim result == odds_after(request, [], length, outcome)

  strings(length).count(bits => drawn(request, bits) is some(found) and found.outcome == outcome)
}

// No string is missed or counted twice.
pub proof fn every_string_is_counted(bits: [Bool]) {
  claim strings(bits.size).count_of(bits) == 1

  if bits.size > 0 { every_string_is_counted(bits[1..]) }
}

// Each integer gets exactly its share of the strings, rounded down.
pub proof fn integers_are_fair(count: Count, length: Size, value: Int) {
  require 0 <= value < count
  claim odds(:integer(count), length, [value]) == (1 << length) / count

  odds_of_an_integer(count, length, value)
}

pub proof fn shuffles_are_fair(size: Size, length: Size, a: [Int], b: [Int]) {
  require is_permutation(a, range_list(0, size)), is_permutation(b, range_list(0, size))
  claim odds(:shuffle(size), length, a) == odds(:shuffle(size), length, b)

  one_run_for_an_order(:shuffle(size), a)
  one_run_for_an_order(:shuffle(size), b)  // So both have one run of picks.
  equal_runs_give_equal_odds(:shuffle(size), length, a, b)
}

pub proof fn derangements_are_fair(size: DerangementSize, length: Size, a: [Int], b: [Int]) {
  require is_permutation(a, range_list(0, size)), every position, source in a { source != position }
  require is_permutation(b, range_list(0, size)), every position, source in b { source != position }
  claim odds(:derangement(size), length, a) == odds(:derangement(size), length, b)

  one_run_for_an_order(:derangement(size), a)
  one_run_for_an_order(:derangement(size), b)  // So both have one run of picks.
  equal_runs_give_equal_odds(:derangement(size), length, a, b)
}

pub proof fn subsets_are_fair(
  population: Natural,
  count: Natural,
  length: Size,
  a: [Int],
  b: [Int],
) {
  require count <= population, is_subset(a, population, count), is_subset(b, population, count)
  claim odds(:subset(population, count), length, a) == odds(:subset(population, count), length, b)

  runs_for_a_subset(population, count, a)
  runs_for_a_subset(population, count, b)  // So both have as many runs of picks.
  equal_runs_give_equal_odds(:subset(population, count), length, a, b)
}

// This is about every pool, so it holds whatever was drawn, taken out or put back before.
pub proof fn pool_draws_are_fair(pool: Pool, length: Size, a: [Int], b: [Int]) {
  require pool.offers(a), pool.offers(b), a.size == b.size
  claim strings(length).count(bits => deals(pool.positions(), bits, a))
    == strings(length).count(bits => deals(pool.positions(), bits, b))

  pigeonhole(a, position => position, pool.positions())
  choices_have_equal_odds(pool.positions(), length, a, b)
}

// The laws about any request, and about a series of them, speak of the places in a pool's row. Each
// ordered choice from a pool comes out just when one permitted list of places does, so those laws
// hold of it too: it can come out, and it's fair after running out.
pub proof fn a_choice_is_one_outcome(pool: Pool, chosen: [Int], bits: [Bool]) {
  require pool.offers(chosen)

  spec request = Request.pool(pool.remaining(), min(chosen.size, pool.remaining()))
  spec places = places_in(pool.positions(), chosen)
  claim permits(request, places)
  claim deals(pool.positions(), bits, chosen)
    == (drawn(request, bits) is some(found) and found.outcome == places)

  pigeonhole(chosen, position => position, pool.positions())
  a_choice_has_its_places(pool.positions(), chosen, bits)
}

// ---- Fairness: every permitted outcome can come out ----

// The bits that a draw takes if nothing is rejected: log2(n), rounded up, for each pick below n.
pub spec fn fewest_bits(request: Request) -> Int {
  match request {
    :integer(count) => digits(count)
    :shuffle(size) => digits_between(0, size)
    :derangement(size) => digits_between(0, size)
    :subset(population, count) => digits_between(max(count, population - count), population)
    :pool(left, count) => digits_between(left - count, left)
  }
}

pub proof fn digits_are_a_logarithm(count: Count) {
  claim count <= 1 << digits(count) < 2 * count

  doublings_are_a_logarithm(1, count)
}

// Equal odds could all be 0. With that many bits or more, none is.
pub proof fn every_outcome_can_be_drawn(request: Request, length: Size, outcome: [Int]) {
  require permits(request, outcome), length >= fewest_bits(request)
  claim odds(request, length, outcome) > 0

  runs_for_an_outcome(request, outcome)
  fewest_are_digits(request, 0)
  a_run_has_a_string(request, [], length, outcome)
}

// ---- Fairness: draws are independent, and stay fair after running out ----

// In any series of calls, every way to fill in the outcomes has the same odds, given all else that
// the caller sees: which requests ran out, and how many bits remained. So draws are independent,
// and one that follows a run-out is fair, whether or not it repeats the request. A caller who
// chooses each call by the earlier replies still makes some such series.
pub proof fn a_series_is_fair(calls: [Call], length: Size, a: [Reply], b: [Reply]) {
  require are_alike(calls, a, b)
  claim strings(length).count(bits => replies(calls, 0, bits) == a)
    == strings(length).count(bits => replies(calls, 0, bits) == b)

  alike_replies_have_equal_odds(calls, 0, length, a, b)
}

// Those are the replies that a real supply gives. They're always ones that the law above covers, so
// if any bits give them, then as many give each other way to fill in the outcomes.
pub fn real_answers(calls: [Call], bits: [Bool]) -> List<Answer?> {
  proved require every call in calls { is_possible(call.request) }

  spec seen = replies(calls, 0, bits)
  claim result.map(answer => reply_of(answer)) == seen and are_alike(calls, seen, seen)

  play(calls, bits)
}

// ---- Fairness: fair bytes give fair bits ----

// The number that some bits spell, with the highest first.
pub spec fn spelled(bits: [Bool]) -> Int {
  last = bits.last() else return 0
  2 * spelled(bits[..bits.size - 1]) + if last { 1 } else { 0 }
}

// Each byte gives the eight bits that spell it. So no two lists of bytes give the same string, and
// fair bytes give fair bits.
pub proof fn bits_spell_their_bytes(bytes: [u8]) {
  claim unpacked(bytes).size == 8 * bytes.size
  claim every at, byte in bytes { spelled(unpacked(bytes)[8 * at..8 * at + 8]) == byte }
}

// ---- Results: drawing some and then more is the same as drawing them at once ----

// A real draw from a pool, whatever happened to the pool and the supply before, is the one that
// `dealt` makes a position at a time.
pub fn real_deal(edit supply: Bits, edit pool: Pool, count: Int) -> List<Int>? {
  proved require 0 <= count <= pool.positions().size

  spec row = (old pool).positions()
  spec bits = (old supply).supply_for(:pool(row.size, count))
  claim supply.has_drawn(old supply, :pool(row.size, count), result is not none)
  claim match dealt(row, count, bits) {
    some(hand) => result is some(positions)
      and positions == hand.positions
      and pool.positions() == hand.row
      and every next: Request { supply.supply_for(next) == hand.rest }
    none => result is none and identical(pool, old pool)
  }

  proof dealt_is_drawn(row, count, bits)
  supply.draw(edit pool, count) catch _ { none }
}

// Two real draws give the positions that one would, and leave the same row and the same bits. One
// of them runs out just if that one would.
pub fn some_and_then_more(edit supply: Bits, edit pool: Pool, first: Int, more: Int) -> List<Int>? {
  proved require first >= 0 and more >= 0 and first + more <= pool.positions().size

  spec row = (old pool).positions()
  spec bits = (old supply).supply_for(:pool(row.size, first))
  claim match dealt(row, first + more, bits) {
    some(hand) => result is some(positions)
      and positions == hand.positions
      and pool.positions() == hand.row
      and every next: Request { supply.supply_for(next) == hand.rest }
    none => result is none
  }

  proof dealt_in_two_parts(row, first, more, bits)
  earlier = try real_deal(edit supply, edit pool, first)
  later = try real_deal(edit supply, edit pool, more)
  earlier + later
}

// Drawing all of a fresh pool gives a shuffle's order, from as many bits.
pub proof fn a_fresh_pool_deals_a_shuffle(size: Size, bits: [Bool]) {
  claim match drawn(:shuffle(size), bits) {
    some(found) => dealt(range_list(0, size), size, bits) is some(hand)
      and hand.positions == found.outcome
      and hand.rest == found.rest
    none => dealt(range_list(0, size), size, bits) is none
  }

  all_of_a_pool_is_a_shuffle(size, [], bits)
  dealt_is_drawn(range_list(0, size), size, bits)
}

// ---- Results: a draw depends only on the request, the bits that it reads, and any pool's row ----

// A draw doesn't depend on the bits that it leaves, so they're still fair.
pub proof fn unused_bits_are_unread(request: Request, used: [Bool], rest: [Bool], other: [Bool]) {
  claim if drawn(request, used + rest) is some(found) and found.rest.size == rest.size {
    drawn(request, used + other) is some(again)
      and again.outcome == found.outcome
      and again.rest == other
  }

  draw_with_more_bits(request, [], used, rest)
  draw_with_more_bits(request, [], used, other)  // The draw ends within `used`.
}

// A draw that's repeated after running out uses all of the old bits again, so none is handed back.
pub proof fn a_repeat_reads_further(request: Request, bits: [Bool], more: [Bool]) {
  require drawn(request, bits) is none
  claim if drawn(request, bits + more) is some(found) { found.rest.size < more.size }

  draw_with_more_bits(request, [], bits, more)
}

// ---- Bits that are handed back: they had no part in any draw ----

// A real supply hands back just the bits that a draw left, and any that were added since. If the
// draw ran out, none of the bits that it had comes back.
pub fn handed_back(take supply: Bits, request: Request, added: [Bool]) -> List<Bool> {
  proved require is_possible(request)
  claim result == match drawn(request, (old supply).supply_for(request)) {
    some(found) => found.rest + added
    none => added
  }

  _ = ask(edit supply, request)
  supply.add_bools(added)
  supply.into_unused()
}

// ---- Bits that are handed back: `take_bytes` gives the next unused bits, in order ----

// No bit is lost or given out twice. The bytes, and then the bits that the supply ends with, are
// just those that it would have ended with before. There are never more bytes than the limit.
pub fn handed_back_as_bytes(
  take supply: Bits,
  take twin: Bits,
  limit: Int,
) -> (List<u8>, List<Bool>, List<Bool>) {
  proved require limit >= 0 and identical(supply, twin)
  claim succeeds and unpacked(result.0) + result.1 == result.2 and result.0.size <= limit

  bytes = supply.take_bytes(limit)
  (bytes, supply.into_unused(), twin.into_unused())
}

// ---- Bits that are handed back: those bytes are what draws would have read ----

// Asking for bytes is the same as drawing a number below 1, which only gives up on any draw that
// ran out, and then one below 256 for each byte. So the law about a series of draws holds with
// requests for bytes among them.
pub fn bytes_are_draws(edit supply: Bits, edit twin: Bits, limit: Int) -> (List<u8>, List<Int>) {
  proved require limit >= 0 and identical(supply, twin)
  claim succeeds and result.0.map(byte => Int(byte)) == result.1
  claim supply.remaining() == twin.remaining() and supply.used() == twin.used()
  claim every next: Request { supply.supply_for(next) == twin.supply_for(next) }

  bytes = supply.take_bytes(limit)
  _ = twin.below(1)
  var numbers = List<Int>()
  for at in 0..bytes.size {
    invariant every next: Request {
      twin.supply_for(next) == (unpacked(bytes) + supply.supply_for(next))[8 * at..]
    }

    proof a_byte_is_one_draw(bytes, at, supply.supply_for(:integer(256)))
    numbers.push(twin.below(256))
  }

  (bytes, numbers)
}

// ---- Cost: the expected cost is modest ----

// The bits that a request uses, which are all of them if it runs out.
pub spec fn cost(request: Request, bits: [Bool]) -> Int {
  if drawn(request, bits) is some(found) { bits.size - found.rest.size } else { bits.size }
}

// Whether a request uses at most this many bits, on average over the strings of this length. If
// that's so at every length, it's the expected cost with no limit on the bits.
pub spec fn averages_at_most(request: Request, length: Size, budget: Int) -> Bool {
  claim result == (spent_after(request, [], length) <= budget * (1 << length)) by {
    sum_bounds(
      strings(length),
      bits => cost(request, bits) + scored(request, [], bits, :bits_left),
      length,
      length,
    )
  }

  strings(length).sum(bits => cost(request, bits)) <= budget * strings(length).size
}

// Rejections add at most one bit to each pick, on average.
pub proof fn integers_are_cheap(count: Count, length: Size) {
  claim averages_at_most(:integer(count), length, digits(count) + 1)

  fewest_are_digits(:integer(count), 0)
  one_try_is_cheap(:integer(count), length)
}

pub proof fn shuffles_are_cheap(size: Size, length: Size) {
  claim averages_at_most(:shuffle(size), length, fewest_bits(:shuffle(size)) + size)

  fewest_are_digits(:shuffle(size), 0)
  one_try_is_cheap(:shuffle(size), length)
}

pub proof fn subsets_are_cheap(population: Natural, count: Natural, length: Size) {
  require count <= population

  spec picks = min(count, population - count)
  claim averages_at_most(
    :subset(population, count),
    length,
    fewest_bits(:subset(population, count)) + picks,
  )

  fewest_are_digits(:subset(population, count), 0)
  one_try_is_cheap(:subset(population, count), length)
}

pub proof fn pool_draws_are_cheap(left: Natural, count: Natural, length: Size) {
  require count <= left
  claim averages_at_most(:pool(left, count), length, fewest_bits(:pool(left, count)) + count)

  fewest_are_digits(:pool(left, count), 0)
  one_try_is_cheap(:pool(left, count), length)
}

// A derangement costs at most as much as three shuffles may.
pub proof fn derangements_are_cheap(size: DerangementSize, length: Size) {
  claim averages_at_most(:derangement(size), length, 3 * (fewest_bits(:shuffle(size)) + size))

  fewest_are_digits(:derangement(size), 0)
  three_tries_are_enough(size, length)
}
