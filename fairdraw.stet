// Turns random bits that the caller supplies into bounded integers, shuffles, derangements and
// subsets. If the bits are fair and independent, every outcome is exactly equally likely.

pub module

must not panic

import ./core/tape { Tape, unpacked }

// A supply of random bits, which draws use up from the front. It can't be copied, since a copy
// would put the same bits into two draws. To replay some draws, make another from the same bits.
pub unique type Bits { tape: Tape = Tape.new() }

// Makes a supply from bytes, each of which is read from its highest bit to its lowest.
pub fn Bits.new(bytes: [u8]) -> Bits {
  claim result.tape.bits() == unpacked(bytes) and result.used() == 0

  var bits = Bits {}
  bits.add_bytes(bytes)
  bits
}

// Makes a supply from single bits, such as coin tosses, where true stands for 1.
pub fn Bits.from_bools(bools: [Bool]) -> Bits {
  claim result.tape.bits() == bools and result.used() == 0

  var bits = Bits {}
  bits.add_bools(bools)
  bits
}

// Adds more bits after those that are already there.
pub fn Bits.add_bytes(edit self, bytes: [u8]) {
  claim @tape.bits() == (old self).tape.bits() + unpacked(bytes) and @used() == (old self).used()

  @tape.push_bytes(bytes)
}

// Adds more bits after those that are already there.
pub fn Bits.add_bools(edit self, bools: [Bool]) {
  claim @tape.bits() == (old self).tape.bits() + bools and @used() == (old self).used()

  for bit in bools { @tape.push(bit) }
}

// Returns how many bits the draws have used so far.
pub fn Bits.used(self) -> Size { @tape.position }

// Returns how many bits are left.
pub fn Bits.remaining(self) -> Size { @tape.size - @tape.position }

// Ends the supply, and hands back the bits that no draw has read. They're still fair, so they can
// be kept for `from_bools`.
pub fn Bits.into_unused(take self) -> List<Bool> {
  claim result == (old self).tape.bits()[(old self).used()..]

  @tape.unread()
}
