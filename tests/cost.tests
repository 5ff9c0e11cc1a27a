// The figures that README.md gives for how many bits a draw takes, and draws of a million items.
import fairdraw { Bits, Problem }
import random
import ./helpers { numbers }

fn plenty(bytes: Size) -> Bits {
  var generator = random.new(1)
  Bits(generator.bytes(bytes))
}

fn average_bits(draw: fn(edit Bits) fails Problem) -> F64 {
  var bits = plenty(200_000)
  for _ in 0..2000 { draw(edit bits) }
  F64(bits.used()) / 2000.0
}

test "a number below n takes under log2(n) + 2 bits" {
  bound = each(2, 3, 5, 6, 9, 52, 1000, 1_000_000_000_000)
  expect average_bits((edit bits) => { _ = bits.below(bound) }) < F64(bound).log2() + 2.0
}

test "shuffling 52 cards takes about 278 bits, and deranging them about 510" {
  var deck = numbers(52)
  expect 277.0 < average_bits((edit bits) => bits.shuffle(edit deck)) < 279.0
  expect 490.0 < average_bits((edit bits) => bits.derange(edit deck)) < 530.0
}

test "drawing 5 of 52 cards takes about 33 bits, and so does drawing all but 5" {
  count = each(5, 47)
  deck = numbers(52)
  expect 32.5 < average_bits((edit bits) => { _ = bits.subset(deck, count) }) < 33.5
}

test "drawing 25 of a million takes about 506 bits" {
  expect 505.5 < average_bits((edit bits) => { _ = bits.subset_positions(1_000_000, 25) }) < 507.5
}

test "a million items can be deranged, and half of them drawn" {
  set_time_limit(120s)
  var bits = plenty(30_000_000), items = numbers(1_000_000)
  bits.derange(edit items)
  for position, item in items { expect item != position }
  expect Set.of(bits.subset(items, 500_001)).size == 500_001
}
