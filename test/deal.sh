#!/bin/sh
# README.md's `deal` has to cope with a long game and with a large deck.
. test/caller

{
  echo 'import local/fairdraw { Bits, Problem }'
  example deal
  cat <<'STET'
fn play(cards: Size, hands: Size) {
  var bits = Bits([]), deck = List.filled_by(cards, card => "{card}")
  for _ in 0..hands { deal(edit bits, edit deck) }
}

fn time_of(work: fn() fails Problem) -> Duration {
  start = Clock.monotonic()
  work()
  Clock.monotonic() - start
}

// A busy machine can slow either side, so this takes the best of a few times for each.
fn race_a_shuffle(cards: Size) {
  var deck = List.filled_by(cards, card => "{card}"), plenty = Bits([])
  for _ in 0..12 * cards / 1_000_000 { plenty.add_bytes(Random.bytes(1_000_000)) }

  var shuffling = 1h, dealing = 1h
  for _ in 0..3 {
    var empty = Bits([])
    shuffling = min(shuffling, time_of(() => plenty.shuffle(edit deck)))
    dealing = min(dealing, time_of(() => deal(edit empty, edit deck)))
  }

  Log.line("dealing took {dealing}, and a shuffle {shuffling}")
  if dealing > shuffling * 3 { panic("dealing was too slow") }
}

fn main() {
  play(52, 100_000)
  play(1_000_000, 1)
  race_a_shuffle(10_000_000)
}
STET
} > src/main.stet
quietly stet build
quietly tmp/main

# A clock is too rough for most sizes, so here `deal` gets a supply that counts its work.
{
  echo 'import local/fairdraw'
  example deal
  cat <<'STET'
// `read` counts a bit again whenever a repeat reads it. `start` is where the last shuffle ended.
type Bits { real: fairdraw.Bits = fairdraw.Bits([]), start: Int = 0, read: Int = 0 }

fn Bits.add_bytes(edit self, bytes: [u8]) { @real.add_bytes(bytes) }

fn Bits.shuffle(edit self, edit deck: [Text]) {
  @real.shuffle(edit deck) catch problem {
    @read += @real.used() - @start
    fail problem
  }

  @read += @real.used() - @start
  @start = @real.used()
}

fn main() {
  // The supply begins with anything from no bits to nearly enough.
  for cards in [2, 3, 10, 52, 312, 5000, 70_000, 1_000_000, 4_000_000] {
    for bytes_per_card in 0..=2 {
      var bits = Bits {}, deck = List.filled(cards, copy "")
      for _ in 0..bytes_per_card * cards / 100 { bits.add_bytes(Random.bytes(100)) }
      deal(edit bits, edit deck)
      Log.line("{cards} cards read {bits.read} bits, to use {bits.real.used()}")
      if bits.read > 3 * bits.real.used() { panic("that's more than three shuffles' work") }
      if bits.real.remaining() > 512 + 32 * cards { panic("it added far more than it needed") }
    }
  }

  // Adding 64 bytes at a time reads 27% more bits than it uses, so a long game mustn't do worse.
  var game = Bits {}, cards = List.filled(52, copy "")
  for _ in 0..100_000 { deal(edit game, edit cards) }
  Log.line("a long game read {game.read} bits, to use {game.real.used()}")
  if 100 * game.read > 128 * game.real.used() { panic("it repeated too many shuffles") }
}
STET
} > src/main.stet
quietly stet build
quietly tmp/main
