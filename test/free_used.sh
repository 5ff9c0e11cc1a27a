#!/bin/sh
# README.md's `free_used` frees a supply's used bits, which has to work on every platform.
. test/caller

{
  echo 'import local/fairdraw { Bits }'
  example free_used
  echo 'fn main() {}'
} > src/main.stet

cat > src/main.tests <<'STET'
test "the bits that don't fill a byte are kept too" {
  var bits = Bits([0x9e, 0x37, 0x79])
  expect bits.below(8) == 4
  free_used(edit bits)
  expect bits.used() == 0 and bits.remaining() == 21
  expect bits.below(256) == 241 and bits.take_bytes(1) == [0xbb]
  expect bits.into_unused() == [true, true, false, false, true]
}

test "35 million unused bytes are kept" {
  set_time_limit(120s)
  var bits = Bits(List.filled(35_000_000, u8(0x9e)))
  expect bits.below(8) == 4
  free_used(edit bits)
  expect bits.remaining() == 279_999_997 and bits.below(256) == 244
}
STET
quietly stet test
quietly stet test --js
quietly stet test --wasm

# Only a native build enforces a limit on memory.
cat > src/main.tests <<'STET'
import random
import tasks

type Few = Int where 0 <= it < 24
type Kilobytes = Int where 0 <= it <= 300

fn supply(seed: u32, size: Size, drawn: Few, singles: [Bool]) -> Bits {
  var generator = random.new(seed)
  var bits = Bits(generator.bytes(3 + size))
  _ = bits.below(1 << drawn)
  bits.add_bools(singles)
  bits
}

test "any supply keeps its unused bits in order, within three times their bytes" (
  seed: u32,
  kilobytes: Kilobytes,
  drawn: Few,
  singles: List<Bool>,
) {
  size = 1000 * kilobytes
  var bits = supply(seed, size, drawn, singles)
  free_used(edit bits)
  expect bits.used() == 0
  expect bits.into_unused() == supply(seed, size, drawn, singles).into_unused()

  // The supply itself counts toward the limit.
  tasks.isolated(limits: tasks.Limits { memory: 3 * size + 100_000 }, () => {
    var limited = supply(seed, size, drawn, [])
    free_used(edit limited)
  })
}
STET
quietly stet test
