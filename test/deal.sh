#!/bin/sh
# README.md's second example is `deal`, which has to cope with a long game and with a large deck.
. test/caller

{
  echo 'import local/fairdraw { Bits }'
  example 2
  cat <<'STET'
fn play(cards: Size, hands: Size) {
  var bits = Bits([]), deck = List.filled_by(cards, card => "{card}")
  for _ in 0..hands { deal(edit bits, edit deck) }
}

fn main() {
  play(52, 100_000)
  play(1_000_000, 1)
}
STET
} > src/main.stet
quietly stet build
quietly tmp/main
