// Replays that have all the bits from the start, and the conditions that README.md gives for them.
import fairdraw { Bits, Pool }
import random
import ./helpers { bools, numbers, shuffled, some_bools, supply_of }
import ./requests { Few, Hundreds, Request, answer, is_possible }

type Call = below(Int) | shuffle(Size) | deal(Int) | bytes(Int)
type Game { bits: Bits, deck: Pool }

fn Game.new(take bits: Bits) -> Game { Game { bits, deck: Pool(52) } }

fn Game.make(edit self, call: Call) -> List<Int> {
  match call {
    :below(bound) => [@bits.below(bound)]
    :shuffle(size) => shuffled(edit @bits, size)
    :deal(count) => {
      hand = @bits.draw(edit @deck, count)
      @deck.put_back(hand)
      hand
    }
    :bytes(limit) => @bits.take_bytes(limit).map(byte => Int(byte))
  }
}

// What README.md tells a replay to ask for, in place of a call that gave this result.
fn replayed(call: Call, result: [Int]) -> Call {
  if call is :bytes(_) { :bytes(result.size) } else { call }
}

test "after giving up on a draw, a replay has to add the bits at the same points" {
  var played = supply_of("11")
  expect played.below(3) fails :out_of_bits
  played.add_bools(bools("01 1"))
  expect played.below(2) == 0

  var all_at_once = supply_of("11 01 1")
  expect all_at_once.below(3) == 1 and all_at_once.below(2) == 1
}

test "after getting fewer bytes than the limit, a replay asks for as many as it got" {
  later = [u8(0x37), 0x79].first_items(each(1, 2))
  var played = Bits([0x9e])
  expect played.take_bytes(2) == [0x9e]
  played.add_bytes(later)
  expect played.below(256) == 55 and played.used() == 16

  var same_limit = Bits([0x9e] + later), same_count = Bits([0x9e] + later)
  expect same_limit.take_bytes(2) == [0x9e, 0x37]
  expect same_count.take_bytes(1) == [0x9e]
  expect same_count.below(256) == 55 and same_count.used() == 16
}

test "bits that arrive late give the same draws" (seed: u32, portion: Few, series: List<Request>) {
  var generator = random.new(seed)
  var late = Bits([])
  var bytes = List<u8>()
  var outcomes = List<List<Int>>()
  possible = series.filter(request => is_possible(request))
  while outcomes.size < possible.size {
    outcomes.push(answer(edit late, possible[outcomes.size]) catch :out_of_bits {
      more = generator.bytes(portion + 1)
      late.add_bytes(more)
      bytes.extend(more)
      continue
    })
  }

  var early = Bits(bytes)
  expect possible.map(request => answer(edit early, request)) == outcomes
  expect early.used() == late.used()
}

test "a pool that's emptied a few at a time deals a shuffle's order" (seed: u32, size: Hundreds) {
  var generator = random.new(seed)
  var pool = Pool(size), late = Bits([]), bytes = List<u8>(), dealt = List<Int>()
  while pool.remaining() > 0 {
    count = generator.below(min(pool.remaining(), 9) + 1)
    loop {
      dealt += late.draw(edit pool, count) catch :out_of_bits {
        more = generator.bytes(1)
        late.add_bytes(more)
        bytes.extend(more)
        continue
      }

      break
    }
  }

  var early = Bits(bytes), items = numbers(size)
  early.shuffle(edit items)
  expect dealt == items and late.used() == early.used()
}

// Bits arrive a few at a time, so that draws often run out and bytes often fall short.
test "any game that repeats its draws can be replayed" (seed: u32) {
  var generator = random.new(seed)
  var played = Game(Bits([])), added = List<Bool>(), record = List<(Call, List<Int>)>()
  for _ in 0..100 {
    size = generator.below(6)
    choices: List<Call> = [:below(1 + 60 * size), :shuffle(size), :deal(size), :bytes(size)]
    call = choices[generator.below(choices.size)]
    loop {
      more = some_bools(edit generator, 20)
      played.bits.add_bools(more)
      added.extend(more)
      result = played.make(call) catch :out_of_bits { continue }
      record.push((call, result))
      break
    }
  }

  var replay = Game(Bits.from_bools(added))
  for (call, result) in record { expect replay.make(replayed(call, result)) == result }
  expect replay.bits.used() == played.bits.used()
}
