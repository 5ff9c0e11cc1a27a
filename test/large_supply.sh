#!/bin/sh
# The time to get bytes shouldn't depend on the supply's size, so a million requests to one of ten
# million bytes should take seconds at most. The limit here leaves room for a slow machine.
. test/caller

cat > src/main.stet <<'STET'
import local/fairdraw { Bits }

fn main() {
  var bits = Bits(List.filled(10_000_000, u8(0x9e)))
  if bits.below(8) != 4 { panic("the first three bits are 100") }
  for _ in 0..1_000_000 {
    if bits.take_bytes(1) != [0xf4] { panic("a single byte was wrong") }
  }

  if bits.take_bytes(8_999_999) != List.filled(8_999_999, u8(0xf4)) { panic("the rest was wrong") }
  if bits.remaining() != 5 { panic("five bits should be left") }

  // Nor should the time depend on the limit, or on how many bits have been used.
  for _ in 0..1_000_000 {
    bits.add_bytes([0x9e])
    if bits.take_bytes(Int.max_value()) != [0xf4] { panic("a byte that was added was wrong") }
  }
}
STET

quietly stet build src/main.stet --dev -o main
quietly timeout 30 ./main
