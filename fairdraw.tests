// Turns text such as "0110" into bits. Spaces are only for the reader.
fn bools(digits: Str) -> List<Bool> {
  digits.bytes.filter(digit => digit != ' ').map(digit => digit == '1')
}

test "a byte is read from its highest bit" {
  bits = Bits([0b1101_0000, 0b0000_0001])
  expect bits.used() == 0 and bits.remaining() == 16
  expect bits.into_unused() == bools("11010000 00000001")
}

type Addition = bytes(List<u8>) | bools(List<Bool>)

test "bits come back in the order that they were added" (additions: List<Addition>) {
  var bits = Bits([]), expected = List<Bool>()
  for addition in additions {
    match addition {
      :bytes(more) => {
        bits.add_bytes(more)
        for byte in more { expected.extend(bools(byte.to_radix(2, 8))) }
      }
      :bools(more) => {
        bits.add_bools(more)
        expected.extend(more)
      }
    }
  }

  expect bits.remaining() == expected.size
  expect bits.into_unused() == expected
}

test "a die roll, worked by hand" {
  // 100 is 4. 110 is 6, which is rejected and leaves 0 of 2, and then 11 makes that 3 of 8.
  var bits = Bits.from_bools(bools("100 110 11 01"))
  expect bits.below(6) == 4 and bits.used() == 3
  expect bits.between(1, 6) == 4 and bits.used() == 8
  expect bits.into_unused() == bools("01")
}

test "a range of one number needs no bits" {
  var bits = Bits([])
  expect bits.below(1) == 0 and bits.between(-7, -7) == -7
}

test "both ends of the widest range can be drawn" {
  var bits = Bits(List.filled(8, u8(0)) + List.filled(8, u8(255)))
  expect bits.between(Int.min_value(), Int.max_value()) == Int.min_value()
  expect bits.between(Int.min_value(), Int.max_value()) == Int.max_value()
  expect bits.remaining() == 0
}

test "an empty range is refused, and uses no bits" {
  var bits = Bits([0x5a])
  expect bits.below(each(0, -1, Int.min_value())) fails :empty_range
  expect bits.between(3, 2) fails :empty_range
  expect bits.used() == 0
}

test "bits that are always rejected run out, and give no answer" {
  var bits = Bits(List.filled(100, u8(255)))
  expect bits.below(6) fails :out_of_bits
  expect bits.remaining() == 0
}
