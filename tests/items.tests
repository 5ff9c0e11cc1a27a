// Items can be of any type, even one that can't be copied, compared or dropped.
import fairdraw { Bits }

unique type Chip { number: Int } must finish

fn three_chips() -> List<Chip> { [Chip { number: 1 }, Chip { number: 2 }, Chip { number: 3 }] }

fn cash_in(take chips: List<Chip>) -> List<Int> {
  var numbers = List<Int>()
  for chip in take chips {
    Chip { number } = take chip
    numbers.push(number)
  }

  numbers
}

test "items that mustn't be dropped can be shuffled and deranged" {
  // 10 0 only swaps the first and the last. Then 01 1 moves each one to the left.
  var bits = Bits([0b100_011_00]), chips = three_chips()
  bits.shuffle(edit chips) catch _ { panic("there are enough bits") }
  bits.derange(edit chips) catch _ { panic("there are enough bits") }
  expect cash_in(chips) == [2, 1, 3] and bits.used() == 6
}
