// Handing back unused bits as bytes, in cases that are worked by hand.
import fairdraw { Bits, Pool }
import ./helpers { bools, supply_of }

test "bytes come back up to the limit, or until there are no more" {
  var bits = Bits([0x9e, 0x37, 0x79, 0xb9])
  expect bits.take_bytes(2) == [0x9e, 0x37] and bits.used() == 16 and bits.remaining() == 16
  expect bits.take_bytes(5) == [0x79, 0xb9] and bits.used() == 32 and bits.remaining() == 0
  expect bits.take_bytes(1).is_empty()
}

test "bytes begin where the last draw stopped, and the next draw begins after them" {
  var bits = Bits([0x9e, 0x37, 0x79, 0xb9])
  expect bits.below(8) == 4 and bits.used() == 3
  expect bits.take_bytes(2) == [0xf1, 0xbb] and bits.used() == 19 and bits.remaining() == 13
  expect bits.below(16) == 12
  expect bits.into_unused() == bools("110111001")
}

test "the largest limit asks for everything, and the supply stays open" {
  var bits = supply_of("101 00001111 11110000")
  expect bits.between(1, 6) == 6
  expect bits.take_bytes(Int.max_value()) == [0x0f, 0xf0]
  expect bits.used() == 19 and bits.remaining() == 0
  bits.add_bytes([0xa5])
  expect bits.below(256) == 165 and bits.used() == 27
}

test "a limit of 0 gives no bytes, a negative one is refused, and neither uses a bit" {
  var bits = Bits([0x9e, 0x37])
  expect bits.take_bytes(0).is_empty()
  expect bits.take_bytes(each(-1, Int.min_value())) fails :impossible_size
  expect bits.used() == 0 and bits.below(8) == 4
}

test "it doesn't matter whether the bits were added as bytes or singly" {
  var bits = supply_of("101")
  bits.add_bytes([0xff, 0x00])
  bits.add_bools(bools("01101"))
  expect bits.take_bytes(3) == [0xbf, 0xe0, 0x0d] and bits.used() == 24
}

test "a table deals from its own share, and the supply from the rest" {
  var bits = Bits([0x9e, 0x37, 0x79, 0xb9, 0x7f, 0x4a, 0x7c, 0x15])
  share = bits.take_bytes(5)
  expect share == [0x9e, 0x37, 0x79, 0xb9, 0x7f]

  var own = Bits(share), deck = Pool(52), other_deck = Pool(52)
  expect own.draw(edit deck, 5) == [39, 36, 31, 37, 41]
  expect bits.draw(edit other_deck, 2) == [18, 40] and bits.used() == 52
}

test "bits that don't fill a byte stay in the supply, and aren't padded" {
  var bits = supply_of("10011110 1011011")
  expect bits.take_bytes(2) == [0x9e] and bits.remaining() == 7
  expect bits.take_bytes(1).is_empty() and bits.remaining() == 7
  bits.add_bools(bools("1 01"))
  expect bits.take_bytes(2) == [0xb7] and bits.into_unused() == bools("01")
}

test "bytes leave out the bits that a draw ran out on, and no later draw reads theirs" {
  var bits = supply_of("11")
  expect bits.below(3) fails :out_of_bits
  bits.add_bools(bools("01000000 10"))
  expect bits.take_bytes(1) == [0x40] and bits.used() == 10
  expect bits.below(3) == 2 and bits.used() == 12
}

test "bytes begin where a repeat stopped" {
  var bits = supply_of("111")
  expect bits.below(1000) fails :out_of_bits
  bits.add_bytes([0x9e, 0x37])
  expect bits.below(1000) == 975 and bits.used() == 10
  expect bits.take_bytes(5) == [0x1b] and bits.into_unused() == bools("1")
}

test "a request that gets no bytes still gives up on a draw that ran out, unless it's refused" {
  // 110 is rejected, and leaves 0 of 2. A repeat makes that 011, and a new draw reads 111 and 00.
  var bits = supply_of("110")
  expect bits.below(6) fails :out_of_bits
  bits.add_bools(bools("11 100"))
  limit = each(-1, 0, 1)
  if limit < 0 {
    expect bits.take_bytes(limit) fails :impossible_size
    expect bits.below(6) == 3 and bits.used() == 5
  } else {
    expect bits.take_bytes(limit).is_empty()
    expect bits.below(6) == 4 and bits.used() == 8
  }
}
