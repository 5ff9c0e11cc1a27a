// A number below 256 is never rejected, so it's just the next eight bits.

import ../core/rules { drawn, picked }
import ../core/tape { unpacked }

pub proof fn a_byte_is_one_draw(bytes: [u8], at: Int, rest: [Bool]) {
  require 0 <= at < bytes.size

  spec bits = unpacked(bytes) + rest
  claim drawn(:integer(256), bits[8 * at..]) is some(found)
    and found.outcome == [Int(bytes[at])]
    and found.rest == bits[8 * at + 8..]

  a_byte_is_one_pick(bytes[at], bits[8 * at..], 0)
}

// After some places have been read, the pick's value is that many of the byte's highest bits.
proof fn a_byte_is_one_pick(byte: u8, bits: [Bool], read: Int) {
  require bits.size >= 8, bits[..8] == unpacked([byte]), 0 <= read <= 8
  claim picked(256, 1 << read, Int(byte) >> (8 - read), bits[read..]) is some(pick)
    and pick.value == byte
    and pick.rest == bits[8..]
  decreases 8 - read

  if read == 8 { return }
  prove Int(byte) >> (7 - read) == 2 * (Int(byte) >> (8 - read)) + if bits[read] { 1 } else { 0 }
  a_byte_is_one_pick(byte, bits, read + 1)
}
