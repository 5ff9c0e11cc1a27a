// Turns text such as "0110" into bits. Spaces are only for the reader.
fn bools(digits: Str) -> List<Bool> {
  digits.bytes.filter(digit => digit != ' ').map(digit => digit == '1')
}

test "a byte is read from its highest bit" {
  bits = Bits([0b1101_0000, 0b0000_0001])
  expect bits.used() == 0 and bits.remaining() == 16
  expect bits.into_unused() == bools("11010000 00000001")
}

type Addition = bytes(List<u8>) | bools(List<Bool>)

test "bits come back in the order that they were added" (additions: List<Addition>) {
  var bits = Bits([]), expected = List<Bool>()
  for addition in additions {
    match addition {
      :bytes(more) => {
        bits.add_bytes(more)
        for byte in more { expected.extend(bools(byte.to_radix(2, 8))) }
      }
      :bools(more) => {
        bits.add_bools(more)
        expected.extend(more)
      }
    }
  }

  expect bits.remaining() == expected.size
  expect bits.into_unused() == expected
}
