#!/bin/sh
# On the largest pool, a million single draws, put-backs or take-outs should take seconds at most.
# The limit here leaves room for a slow machine.
. test/caller

cat > src/main.stet <<'STET'
import local/fairdraw { Bits, Pool }
import random

const size = Int.max_value()
const calls = 1_000_000

fn main() {
  var generator = random.new(1)
  var bits = Bits(generator.bytes(8 * calls)), pool = Pool(size), drawn = List<Int>()
  for _ in 0..calls { drawn += bits.draw(edit pool, 1) }
  if Set.of(drawn).size != calls or drawn.any(position => pool.has(position)) {
    panic("a position that was drawn didn't leave the pool")
  }

  for position in drawn { pool.put_back([position]) }
  if pool.remaining() != size { panic("a position wasn't put back") }

  // These are spread through the million that were put back, so a search for them would be slow.
  for position in drawn { pool.take_out([position]) }
  if pool.remaining() != size - calls { panic("a position wasn't taken out") }

  // These only differ in their high bits, which a poor hash would lose.
  pool = Pool(size)
  for number in 0..calls { pool.take_out([number << 43]) }
}
STET

quietly stet build src/main.stet --dev -o main
quietly timeout 30 ./main
