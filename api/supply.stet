// A supply of bits, and the calls that add to it, count it and hand it back.

part of fairdraw

// A supply of random bits, which draws use up from the front. It can't be copied, since a copy
// would put the same bits into two draws.
//
// A draw that fails with :out_of_bits has used all the bits. Add more and repeat it, and it gives
// the result that it would have given if they'd been added just before the first try.
//
// To replay some draws, make the same calls on another supply, with the same items and pools, and
// add the same bits at the same points. It can have them all from the start only if every draw that
// ran out was repeated until it succeeded, with no other request between. Then leave out the tries
// that ran out, have each `take_bytes` ask for as many bytes as it got, and don't let `remaining()`
// choose the calls.
pub unique type Bits { tape: Tape = Tape.new(), unfinished: UnfinishedRequest? = none }
  claim if @unfinished is some(earlier) { earlier.start <= @tape.position }
  // The law `bytes_are_draws` gives up on a draw by `below(1)`, so it needs to know that this never
  // goes back, even as a repeat. That's true because a number below 1 reads no bits.
  claim if @unfinished is some(earlier) and earlier.request == :integer(1) {
    earlier.start == @tape.position
  }

// A request that's under way or has run out, and the position of the first bit that it read.
type UnfinishedRequest { request: Request, start: Size }

// The bits that a request would be drawn from. They're the unused ones, but a repeat also gets
// those that its draw ran out on.
internal spec fn Bits.supply_for(self, request: Request) -> [Bool] {
  if @unfinished is some(earlier) and earlier.request == request {
    @tape.bits()[earlier.start..]
  } else {
    @tape.rest()
  }
}

// Makes a supply from bytes, each of which is read from its highest bit to its lowest.
pub fn Bits.new(bytes: [u8]) -> Bits {
  claim result.tape.bits() == unpacked(bytes) and result.used() == 0
  claim every request: Request { result.supply_for(request) == unpacked(bytes) }

  var bits = Bits {}
  bits.add_bytes(bytes)
  bits
}

// Makes a supply from single bits, such as coin tosses, where true stands for 1.
pub fn Bits.from_bools(bools: [Bool]) -> Bits {
  claim result.tape.bits() == bools and result.used() == 0
  claim every request: Request { result.supply_for(request) == bools }

  var bits = Bits {}
  bits.add_bools(bools)
  bits
}

// Adds more bits after those that are already there.
pub fn Bits.add_bytes(edit self, bytes: [u8]) {
  claim @tape.bits() == (old self).tape.bits() + unpacked(bytes) and @used() == (old self).used()
  claim every request: Request {
    @supply_for(request) == (old self).supply_for(request) + unpacked(bytes)
  }

  @tape.push_bytes(bytes)
}

// Adds more bits after those that are already there.
pub fn Bits.add_bools(edit self, bools: [Bool]) {
  claim @tape.bits() == (old self).tape.bits() + bools and @used() == (old self).used()
  claim every request: Request {
    @supply_for(request) == (old self).supply_for(request) + bools
  }

  for bit in bools { @tape.push(bit) }
}

// Returns how many bits have been used so far, by draws or by `take_bytes`.
pub fn Bits.used(self) -> Size {
  claim result + @remaining() == @tape.bits().size

  @tape.position
}

// Returns how many bits are left.
pub fn Bits.remaining(self) -> Size {
  claim result == @tape.rest().size

  @tape.size - @tape.position
}

// Hands back the next bits as at most limit bytes, with the first bit in the highest place. They
// count as used. If there are too few bits it gives fewer bytes, and up to seven bits stay behind.
// Like any other request, it gives up on a draw that ran out.
pub fn Bits.take_bytes(edit self, limit: Int) -> List<u8> fails Problem {
  claim if limit < 0 { fails :impossible_size and identical(self, old self) } else { succeeds }
  claim if succeeds { result.size == min(limit, (old self).remaining() / 8) }
  claim if succeeds { unpacked(result) + @tape.rest() == (old self).tape.rest() }
  claim if succeeds {
    @tape.bits() == (old self).tape.bits() and @used() == (old self).used() + 8 * result.size
  }

  claim if succeeds {
    every next: Request { @supply_for(next) == @tape.rest() }
  }

  claim terminates

  if limit < 0 { fail :impossible_size }

  // This gives up on any draw that ran out, whose repeat would go back and read these bits again.
  @unfinished = none
  @tape.next_bytes(min(limit, @remaining() / 8))
}

// Ends the supply, and hands back the bits that haven't been used. They're still fair, so they can
// be kept for `from_bools`. Each takes a byte or more, so if there are many, call `take_bytes`
// first.
pub fn Bits.into_unused(take self) -> List<Bool> {
  claim result == (old self).tape.bits()[(old self).used()..]

  @tape.unread()
}
