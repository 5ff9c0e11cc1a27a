import ./tests/helpers { bools, supply_of }

test "a byte is read from its highest bit" {
  bits = Bits([0b1101_0000, 0b0000_0001])
  expect bits.used() == 0 and bits.remaining() == 16
  expect bits.into_unused() == bools("11010000 00000001")
}

type Addition = bytes(List<u8>) | bools(List<Bool>)

test "bits come back in the order that they were added" (additions: List<Addition>) {
  var bits = Bits([]), expected = List<Bool>()
  for addition in additions {
    match addition {
      :bytes(more) => {
        bits.add_bytes(more)
        for byte in more { expected.extend(bools(byte.to_radix(2, 8))) }
      }
      :bools(more) => {
        bits.add_bools(more)
        expected.extend(more)
      }
    }
  }

  expect bits.remaining() == expected.size
  expect bits.into_unused() == expected
}

test "a die roll, worked by hand" {
  // 100 is 4. 110 is 6, which is rejected and leaves 0 of 2, and then 11 makes that 3 of 8.
  var bits = supply_of("100 110 11 01")
  expect bits.below(6) == 4 and bits.used() == 3
  expect bits.between(1, 6) == 4 and bits.used() == 8
  expect bits.into_unused() == bools("01")
}

test "bits that are handed back give a new supply the draws that would have come next" {
  var bits = supply_of("100 110 11 01")
  expect bits.below(6) == 4
  var next = Bits.from_bools(bits.into_unused())
  expect next.used() == 0 and next.below(6) == 3 and next.remaining() == 2
}

test "a range can be negative, or cross zero" {
  var bits = Bits([0x9e, 0x37, 0x79])
  expect bits.between(-10, -5) == -6 and bits.used() == 3
  expect bits.between(-3, 3) == 1 and bits.used() == 9
  expect bits.between(-1000, 1000) == -113 and bits.used() == 20
}

test "a range of one number needs no bits" {
  var bits = Bits([])
  expect bits.below(1) == 0 and bits.between(-7, -7) == -7
}

test "both ends of the widest range can be drawn" {
  var bits = Bits(List.filled(8, u8(0)) + List.filled(8, u8(255)))
  expect bits.between(Int.min_value(), Int.max_value()) == Int.min_value()
  expect bits.between(Int.min_value(), Int.max_value()) == Int.max_value()
  expect bits.remaining() == 0
}

test "an empty range is refused, and uses no bits" {
  var bits = Bits([0x5a])
  expect bits.below(each(0, -1, Int.min_value())) fails :empty_range
  expect bits.between(3, 2) fails :empty_range
  expect bits.used() == 0
}

test "bits that are always rejected run out, and give no answer" {
  var bits = Bits(List.filled(100, u8(255)))
  expect bits.below(6) fails :out_of_bits
  expect bits.remaining() == 0
}

test "a shuffle, worked by hand" {
  // 10 is 2 of 4, which swaps a and c. 01 is 1 of 3, which swaps b and a, and 1 swaps b and d.
  var bits = supply_of("10 01 1"), letters = ["a", "b", "c", "d"]
  bits.shuffle(edit letters)
  expect letters == ["c", "a", "d", "b"] and bits.used() == 5
}

test "shuffling fewer than two items needs no bits" {
  var bits = Bits([]), items = List.filled(each(0, 1), 7)
  expect bits.shuffle(edit items) succeeds
}

test "a shuffle that runs out leaves the items as they were" {
  var bits = supply_of("10 01"), items = [1, 2, 3, 4]
  expect bits.shuffle(edit items) fails :out_of_bits
  expect items == [1, 2, 3, 4]
}

unique type Ticket { number: Int }

test "items needn't be copyable or comparable" {
  var bits = Bits([0x80]), tickets = [Ticket { number: 1 }, Ticket { number: 2 }]
  bits.shuffle(edit tickets)
  expect tickets.map(ticket => ticket.number) == [2, 1]
}

test "a derangement, worked by hand" {
  // 10 swaps a and c. Then 0 would leave b in place, so it starts again. 01 swaps a and b, and 1
  // swaps a and c.
  var bits = supply_of("10 0 01 1"), letters = ["a", "b", "c"]
  bits.derange(edit letters)
  expect letters == ["b", "c", "a"] and bits.used() == 6
}

test "equal items can be deranged, and so can none at all" {
  var bits = Bits([0x80]), twins = ["a", "a"], nobody = List<Text>()
  expect bits.derange(edit twins) succeeds
  expect bits.derange(edit nobody) succeeds
  expect bits.used() == 1
}

test "deranging a single item is refused, with or without bits" {
  var bits = Bits(List.filled(each(0, 4), u8(0x5a))), items = ["a"]
  expect bits.derange(edit items) fails :single_item
  expect bits.used() == 0
}

test "a derangement that runs out leaves the items as they were" {
  var bits = supply_of("10 0 01"), items = [1, 2, 3]
  expect bits.derange(edit items) fails :out_of_bits
  expect items == [1, 2, 3]
}

// Every try ends at its first pick, so this would take minutes if each one went over all the items.
test "bits that are all zeros don't hold up a large derangement" {
  var bits = Bits(List.filled(500_000, u8(0))), items = List.filled(1_000_000, u8(0))
  expect bits.derange(edit items) fails :out_of_bits
}

test "a subset, worked by hand" {
  // 01 is 1 of 4. 001 is 1 of 5, which is already taken, so 4 is taken instead.
  letters = ["a", "b", "c", "d", "e"]
  var pair = supply_of("01 001"), rest = supply_of("01 001")
  expect pair.subset(letters, 2) == ["b", "e"] and pair.used() == 5
  expect rest.subset(letters, 3) == ["a", "c", "d"] and rest.used() == 5
}

test "a subset of all the items or none needs no bits" {
  var bits = Bits([])
  expect bits.subset([7, 7, 8], 3) == [7, 7, 8] and bits.subset([7, 7, 8], 0).is_empty()
  expect bits.subset_positions(0, 0).is_empty()
}

test "a subset can come from the largest population" {
  var bits = Bits(List.filled(16, u8(0)))
  expect bits.subset_positions(Int.max_value(), 2) == [0, Int.max_value() - 1]
}

test "a subset of an impossible size is refused, and uses no bits" {
  var bits = Bits([0x5a])
  expect bits.subset(
    [1, 2, 3],
    each(4, -1, Int.min_value(), Int.max_value()),
  ) fails :impossible_size
  expect bits.subset_positions(-1, each(0, -1, -2)) fails :impossible_size
  expect bits.used() == 0
}

test "a subset that's far too large for its bits just runs out" {
  var bits = Bits([0x5a])
  expect bits.subset_positions(1 << 60, each(1 << 58, 3 << 58)) fails :out_of_bits
}

test "a draw that ran out carries on once there are more bits" {
  var bits = supply_of("110")
  expect bits.below(6) fails :out_of_bits
  expect bits.below(6) fails :out_of_bits
  expect bits.below(0) fails :empty_range
  bits.add_bools(bools("11 100"))
  expect bits.below(6) == 3 and bits.used() == 5
  expect bits.below(6) == 4 and bits.used() == 8
}

test "a derangement can be repeated on other items, after a refusal" {
  var bits = supply_of("01"), letters = ["a", "b", "c"], single = ["a"], others = ["x", "y", "z"]
  expect bits.derange(edit letters) fails :out_of_bits
  bits.add_bools(bools("101"))
  expect bits.derange(edit single) fails :single_item
  bits.derange(edit others)
  expect others == ["y", "z", "x"] and bits.used() == 3 and bits.remaining() == 2
}

test "any range as large repeats a draw, unless a request that needs no bits gave up on it" {
  var bits = supply_of("110"), single = ["a"]
  expect bits.below(6) fails :out_of_bits
  bits.add_bools(bools("11100"))
  is_repeated = each(true, false)
  if is_repeated {
    expect bits.between(11, 16) == 14 and bits.used() == 5
  } else {
    bits.shuffle(edit single)
    expect bits.below(6) == 4 and bits.used() == 8
  }
}

test "a subset of items repeats one of positions, but a subset of all the others doesn't" {
  var bits = supply_of("01")
  expect bits.subset_positions(5, 2) fails :out_of_bits
  bits.add_bools(bools("00011"))
  is_repeated = each(true, false)
  if is_repeated {
    expect bits.subset(["a", "b", "c", "d", "e"], 2) == ["a", "b"] and bits.used() == 5
  } else {
    expect bits.subset_positions(5, 3) == [1, 2, 4] and bits.used() == 7
  }
}

test "bits that a draw ran out on go to no other draw, and aren't handed back" {
  var bits = supply_of("11")
  expect bits.below(3) fails :out_of_bits
  expect bits.below(2) fails :out_of_bits
  bits.add_bools(bools("01 0"))
  expect bits.below(3) == 1
  expect bits.into_unused() == bools("0")
}

test "each problem's message says what went wrong" {
  problem = each(Problem.all)
  expect "{problem}" == match problem {
    :out_of_bits => "the random bits ran out before the draw was finished"
    :empty_range => "the range has no numbers to draw from"
    :single_item => "a single item can't be deranged"
    :impossible_size => "a size can't be negative, or more than the number of items to draw from"
    :wrong_position => "a position is named twice, isn't in the pool to be taken out, or hasn't left it to be put back"
  }
}
