#!/bin/sh
# No input and no bits may make one of README.md's examples panic. This also runs the two that have
# no script of their own.
. test/caller

{ echo 'must not panic'; example first_draws; } > src/main.stet
quietly stet prove
example first_draws > src/main.stet
example first_draws_output > expected.txt
stet run > printed.txt
quietly diff printed.txt expected.txt

{
  echo 'must not panic'
  echo 'import local/fairdraw { Bits, Pool }'
  example play_a_hand
  example deal
  example free_used
  cat <<'STET'
fn main() {
  var bits = Bits(Random.bytes(64)), deck = Pool(52)
  Console.print("{play_a_hand(edit bits, edit deck)} {deck.remaining()} {bits.used()}")
}
STET
} > src/main.stet
quietly stet prove
quietly stet run

{ echo 'must not panic'; example days_end; } > src/main.stet
quietly stet needs src/main.stet --fix
quietly stet prove
