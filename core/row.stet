// The row of positions that a pool holds, in memory that doesn't depend on how long it is.

must not panic

pub type Natural = Int where 0 <= it <= Int.max_value()

// Each position from 0 to size - 1 has a slot. The row is the slots from `front` on, and the slots
// before it hold the positions that have left. A position begins in the slot of its own number, so
// the maps only have those that have been swapped.
pub type Row {
  pub readonly size: Natural,
  front: Natural = 0,
  position_by_slot: Map<Int, Int> = Map(),
  slot_by_position: Map<Int, Int> = Map(),
} where front <= size

pub fn Row.new(size: Natural) -> Row { Row { size } }

pub fn Row.remaining(self) -> Natural { @size - @front }

pub fn Row.has(self, position: Int) -> Bool {
  0 <= position < @size and @slot_of(position) >= @front
}

pub fn Row.is_missing(self, position: Int) -> Bool { 0 <= position < @size and not @has(position) }

// Swaps a position with the first of the row, and removes it.
pub fn Row.remove(edit self, position: Int) {
  proved require @has(position)

  @move_to(@front, position)
  @front += 1
}

// Makes the first few swaps of a shuffle, and removes and returns the positions that they settle.
pub fn Row.deal(edit self, swaps: [Int]) -> List<Int> {
  first = @front
  var dealt = List<Int>()
  for other in swaps {
    position = @position_in(first + other)
    @remove(position)
    dealt.push(position)
  }

  dealt
}

pub fn Row.push_front(edit self, position: Int) {
  proved require @is_missing(position)

  @move_to(@front - 1, position)
  @front -= 1
}

fn Row.position_in(self, slot: Int) -> Int { @position_by_slot.get(slot) else slot }

fn Row.slot_of(self, position: Int) -> Int { @slot_by_position.get(position) else position }

// Swaps a position with the one that's in a slot.
fn Row.move_to(edit self, slot: Int, position: Int) {
  other = @position_in(slot)
  other_slot = @slot_of(position)
  @position_by_slot[other_slot] = other
  @slot_by_position[other] = other_slot
  @position_by_slot[slot] = position
  @slot_by_position[position] = slot
}
