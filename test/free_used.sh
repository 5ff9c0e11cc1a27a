#!/bin/sh
# README.md's fourth example frees a supply's used bits, which has to work on every platform.
. test/caller

{
  echo 'import local/fairdraw { Bits }'
  example 4
  echo 'fn main() {}'
} > src/main.stet

cat > src/main.tests <<'STET'
test "the bits that don't fill a byte are kept too" {
  var bits = Bits([0x9e, 0x37, 0x79])
  expect bits.below(8) == 4
  free_used(edit bits)
  expect bits.used() == 0 and bits.remaining() == 21
  expect bits.below(256) == 241 and bits.take_bytes(1) == [0xbb]
  expect bits.into_unused() == [true, true, false, false, true]
}

test "35 million unused bytes are kept" {
  set_time_limit(120s)
  var bits = Bits(List.filled(35_000_000, u8(0x9e)))
  expect bits.below(8) == 4
  free_used(edit bits)
  expect bits.remaining() == 279_999_997 and bits.below(256) == 244
}
STET
quietly stet test
quietly stet test --js
quietly stet test --wasm
