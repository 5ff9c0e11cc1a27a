#!/bin/sh
# README.md's second example is `deal`, which has to cope with a long game and with a large deck.
. test/caller

{
  echo 'import local/fairdraw { Bits, Problem }'
  example 2
  cat <<'STET'
fn play(cards: Size, hands: Size) {
  var bits = Bits([]), deck = List.filled_by(cards, card => "{card}")
  for _ in 0..hands { deal(edit bits, edit deck) }
}

fn time_of(work: fn() fails Problem) -> Duration {
  start = Clock.monotonic()
  work()
  Clock.monotonic() - start
}

// A busy machine can slow either side, so this takes the best of a few times for each.
fn race_a_shuffle(cards: Size) {
  var deck = List.filled_by(cards, card => "{card}"), plenty = Bits([])
  for _ in 0..12 * cards / 1_000_000 { plenty.add_bytes(Random.bytes(1_000_000)) }

  var shuffling = 1h, dealing = 1h
  for _ in 0..3 {
    var empty = Bits([])
    shuffling = min(shuffling, time_of(() => plenty.shuffle(edit deck)))
    dealing = min(dealing, time_of(() => deal(edit empty, edit deck)))
  }

  Log.line("dealing took {dealing}, and a shuffle {shuffling}")
  if dealing > shuffling * 3 { panic("dealing was too slow") }
}

fn main() {
  play(52, 100_000)
  play(1_000_000, 1)
  race_a_shuffle(10_000_000)
}
STET
} > src/main.stet
quietly stet build
quietly tmp/main
