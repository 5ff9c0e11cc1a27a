// The row of positions that a pool holds, in memory that doesn't depend on how long it is.

must not panic

import ./orders { are_first_swaps, swapped_by }
import ./rules { Natural, taken_out, without_place }

// Each position from 0 to size - 1 has a slot. The row is the slots from `front` on, and the slots
// before it hold the positions that have left. A position begins in the slot of its own number, so
// the maps only have those that have been swapped.
pub type Row {
  pub readonly size: Natural,
  front: Natural = 0,
  position_by_slot: Map<Int, Int> = Map(),
  slot_by_position: Map<Int, Int> = Map(),
} where front <= size
  claim is_undone_by(@position_by_slot, @slot_by_position, @size)
  claim is_undone_by(@slot_by_position, @position_by_slot, @size)

fn moved(moves: Map<Int, Int>, number: Int) -> Int { moves.get(number) else number }

spec fn is_undone_by(there: Map<Int, Int>, back: Map<Int, Int>, size: Int) -> Bool {
  every number in 0..size {
    0 <= moved(there, number) < size and moved(back, moved(there, number)) == number
  }
}

pub fn Row.new(size: Natural) -> Row {
  claim result.size == size and result.positions() == range_list(0, size)

  Row { size }
}

// The row written out.
pub spec fn Row.positions(self) -> [Int] {
  claim result.size == @remaining()

  range_list(@front, @size).map(slot => @position_in(slot))
}

pub proof fn Row.is_well_formed(self) {
  claim @positions().all_distinct(position => position)
  claim every number: Int { @has(number) == @positions().has(number) }

  prove every number: Int {
    if @has(number) { @positions()[@slot_of(number) - @front] == number }
  }
}

pub fn Row.remaining(self) -> Natural { @size - @front }

pub fn Row.has(self, position: Int) -> Bool {
  0 <= position < @size and @slot_of(position) >= @front
}

pub fn Row.is_missing(self, position: Int) -> Bool { 0 <= position < @size and not @has(position) }

// Swaps a position with the first of the row, and removes it.
pub fn Row.remove(edit self, position: Int) {
  // As a `proved require`, this or push_front's would fail callers that have `must not panic`.
  require @has(position)

  spec before = (old self).positions()
  spec place = (old self).slot_of(position) - old @front
  claim @size == old @size and @front == old @front + 1
  claim before.find(position) == place and @positions() == without_place(before, place)
  claim every number: Int {
    @has(number) == ((old self).has(number) and number != position)
  }

  prove before[place] == position
  @move_to(@front, position)
  @front += 1
}

// Makes the first few swaps of a shuffle, and removes and returns the positions that they settle.
pub fn Row.deal(edit self, swaps: [Int]) -> List<Int> {
  proved require are_first_swaps(swaps, @size - @front)

  spec before = (old self).positions()
  claim @size == old @size and result.size == swaps.size
  claim result + @positions() == swapped_by(before, swaps)
  claim @positions() == taken_out(before, result)
  claim result.all_distinct(position => position)
    and every position in result { (old self).has(position) }
  claim every number: Int {
    @has(number) == ((old self).has(number) and not result.has(number))
  }

  first = @front
  var dealt = List<Int>()
  for done, other in swaps {
    invariant @size == old @size and @front == first + done and dealt.size == done
    invariant dealt + @positions() == swapped_by(before, swaps[..done])
    invariant every number: Int {
      @has(number) == ((old self).has(number) and not dealt.has(number))
    }

    position = @position_in(first + other)
    @remove(position)
    dealt.push(position)
  }

  dealt
}

pub fn Row.push_front(edit self, position: Int) {
  require @is_missing(position)
  claim @size == old @size and @positions() == [position] + (old self).positions()
  claim every number: Int {
    @has(number) == ((old self).has(number) or number == position)
  }

  @move_to(@front - 1, position)
  @front -= 1
}

fn Row.position_in(self, slot: Int) -> Int { moved(@position_by_slot, slot) }

fn Row.slot_of(self, position: Int) -> Int { moved(@slot_by_position, position) }

// Swaps a position with the one that's in a slot.
fn Row.move_to(edit self, slot: Int, position: Int) {
  proved require 0 <= slot < @size and 0 <= position < @size

  other = @position_in(slot)
  other_slot = @slot_of(position)
  @position_by_slot[other_slot] = other
  @slot_by_position[other] = other_slot
  @position_by_slot[slot] = position
  @slot_by_position[position] = slot
}
