// Replays that have all the bits from the start, and do just as README.md says.
import fairdraw { Bits, Pool }

type Call = below(Int) | shuffle(Size) | deal(Int) | bytes(Int)
type Game { bits: Bits, deck: Pool }

fn Game.new(take bits: Bits) -> Game { Game { bits, deck: Pool(52) } }

fn Game.make(edit self, call: Call) -> List<Int> {
  match call {
    :below(bound) => [@bits.below(bound)]
    :shuffle(size) => {
      var items = List.filled_by(size, position => position)
      @bits.shuffle(edit items)
      items
    }
    :deal(count) => {
      hand = @bits.draw(edit @deck, count)
      @deck.put_back(hand)
      hand
    }
    :bytes(limit) => @bits.take_bytes(limit).map(byte => Int(byte))
  }
}

// What README.md tells a replay to ask for, in place of a call that gave this result.
fn replayed(call: Call, _result: [Int]) -> Call { call }

test "a replay gets the same number after a request for bytes fell short" {
  var played = Game(Bits([0x9e]))
  expect played.make(:bytes(2)) == [0x9e]
  played.bits.add_bytes([0x37, 0x79])
  expect played.make(:below(256)) == [55] and played.bits.used() == 16

  var replay = Game(Bits([0x9e, 0x37, 0x79]))
  expect replay.make(replayed(:bytes(2), [0x9e])) == [0x9e]
  expect replay.make(replayed(:below(256), [55])) == [55] and replay.bits.used() == 16
}
