// Items can be of any type, even one that can't be copied, compared or dropped.
import fairdraw { Bits }
import random

// A generic function is checked against its signature, and every type is `Any`. So this stops
// compiling if one of these draws comes to ask anything at all of its items.
fn draw_each_way<T: Any>(edit bits: Bits, edit items: [T]) -> List<Int> {
  bits.shuffle(edit items)
  bits.derange(edit items)
  bits.subset_positions(items.size, 2)
}

unique type Chip { number: Int } must finish

fn three_chips() -> List<Chip> { [Chip { number: 1 }, Chip { number: 2 }, Chip { number: 3 }] }

fn cash_in(take chips: List<Chip>) -> List<Int> {
  var numbers = List<Int>()
  for chip in take chips {
    Chip { number } = take chip
    numbers.push(number)
  }

  numbers
}

test "items that mustn't be dropped can be shuffled and deranged" {
  // 10 0 only swaps the first and the last. Then 01 1 moves each one to the left.
  var bits = Bits([0b100_011_00]), chips = three_chips()
  bits.shuffle(edit chips) catch _ { panic("there are enough bits") }
  bits.derange(edit chips) catch _ { panic("there are enough bits") }
  expect cash_in(chips) == [2, 1, 3] and bits.used() == 6
}

test "the draws don't depend on the items' type" (seed: u32) {
  var generator = random.new(seed)
  bytes = generator.bytes(64)
  var for_numbers = Bits(bytes), numbers: List<Int> = [1, 2, 3]
  expected = draw_each_way(edit for_numbers, edit numbers)

  var for_chips = Bits(bytes), chips = three_chips()
  positions = draw_each_way(edit for_chips, edit chips) catch _ { panic("the numbers had enough") }
  expect cash_in(chips) == numbers and positions == expected
  expect for_chips.used() == for_numbers.used()
}
