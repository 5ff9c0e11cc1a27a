// Replays that have all the bits from the start, and do just as README.md says.
import fairdraw { Bits, Pool }
import random
import ./helpers { shuffled, some_bools }

type Call = below(Int) | shuffle(Size) | deal(Int) | bytes(Int)
type Game { bits: Bits, deck: Pool }

fn Game.new(take bits: Bits) -> Game { Game { bits, deck: Pool(52) } }

fn Game.make(edit self, call: Call) -> List<Int> {
  match call {
    :below(bound) => [@bits.below(bound)]
    :shuffle(size) => shuffled(edit @bits, size)
    :deal(count) => {
      hand = @bits.draw(edit @deck, count)
      @deck.put_back(hand)
      hand
    }
    :bytes(limit) => @bits.take_bytes(limit).map(byte => Int(byte))
  }
}

// What README.md tells a replay to ask for, in place of a call that gave this result.
fn replayed(call: Call, result: [Int]) -> Call {
  if call is :bytes(_) { :bytes(result.size) } else { call }
}

test "a replay gets the same number after a request for bytes fell short" {
  var played = Game(Bits([0x9e]))
  expect played.make(:bytes(2)) == [0x9e]
  played.bits.add_bytes([0x37, 0x79])
  expect played.make(:below(256)) == [55] and played.bits.used() == 16

  var replay = Game(Bits([0x9e, 0x37, 0x79]))
  expect replay.make(replayed(:bytes(2), [0x9e])) == [0x9e]
  expect replay.make(replayed(:below(256), [55])) == [55] and replay.bits.used() == 16
}

// Bits arrive a few at a time, so that draws often run out and bytes often fall short.
test "any game that repeats its draws can be replayed" (seed: u32) {
  var generator = random.new(seed)
  var played = Game(Bits([])), added = List<Bool>(), record = List<(Call, List<Int>)>()
  for _ in 0..100 {
    size = generator.below(6)
    choices: List<Call> = [:below(1 + 60 * size), :shuffle(size), :deal(size), :bytes(size)]
    call = choices[generator.below(choices.size)]
    loop {
      more = some_bools(edit generator, 20)
      played.bits.add_bools(more)
      added.extend(more)
      result = played.make(call) catch :out_of_bits { continue }
      record.push((call, result))
      break
    }
  }

  var replay = Game(Bits.from_bools(added))
  for (call, result) in record { expect replay.make(replayed(call, result)) == result }
  expect replay.bits.used() == played.bits.used()
}
