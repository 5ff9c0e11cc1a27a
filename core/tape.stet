// A sequence of bits that's read from the front and can grow at the back.

must not panic

// The bits are packed eight to a byte, with the first in the highest place.
pub type Tape { bytes: List<u8> = [], pub readonly size: Size = 0, pub readonly position: Size = 0 }
  where position <= size, bytes.size == (size + 7) / 8

pub fn Tape.new() -> Tape { Tape {} }

// All the bits, including those that have been read.
pub spec fn Tape.bits(self) -> [Bool] {
  claim result.size == @size

  range_list(0, @size).map(index => bit_of(@bytes[index / 8], index % 8))
}

// The bits that haven't been read.
pub spec fn Tape.rest(self) -> [Bool] { @bits()[@position..] }

// The bits that some bytes stand for.
pub spec fn unpacked(bytes: [u8]) -> [Bool] {
  range_list(0, 8 * bytes.size).map(index => bit_of(bytes[index / 8], index % 8))
}

type Place = Int where 0 <= it < 8

fn bit_of(byte: u8, place: Place) -> Bool { (byte >> (7 - place)) & 1 == 1 }

fn with_bit(byte: u8, place: Place, bit: Bool) -> u8 {
  claim every other in 0..8 {
    bit_of(result, other) == if other == place { bit } else { bit_of(byte, other) }
  } by bits

  mask = u8(1) << (7 - place)
  if bit { byte | mask } else { byte & ~mask }
}

// The eight bits that begin at a place in one byte, and run on into the next.
fn straddling(first: u8, second: u8, place: Place) -> u8 {
  claim every other in 0..8 {
    bit_of(result, other)
      == bit_of(if place + other < 8 { first } else { second }, (place + other) % 8)
  } by bits

  u8.wrap((u16(first) << 8 | u16(second)) >> (8 - place))
}

// Keeps a byte's bits before a place, and follows them with the first bits of another.
fn filled_from(byte: u8, place: Place, more: u8) -> u8 {
  claim every other in 0..8 {
    bit_of(result, other)
      == if other < place { bit_of(byte, other) } else { bit_of(more, other - place) }
  } by bits

  (byte & ~(u8(0xff) >> place)) | (more >> place)
}

pub fn Tape.push(edit self, bit: Bool) {
  claim @bits() == (old self).bits() + [bit] and @position == old @position

  if @size % 8 == 0 { @bytes.push(0) }
  @bytes[@size / 8] = with_bit(@bytes[@size / 8], @size % 8, bit)
  @size += 1
}

pub fn Tape.push_bytes(edit self, bytes: [u8]) {
  claim @bits() == (old self).bits() + unpacked(bytes) and @position == old @position

  if @size % 8 == 0 {
    @bytes.extend(bytes)
    @size += 8 * bytes.size
    return
  }

  for done, byte in bytes {
    invariant @size % 8 != 0 and @bits() == (old self).bits() + unpacked(bytes[..done])

    @push_straddling(byte)
  }
}

// Fills the last byte, and begins another with the bits that don't fit.
fn Tape.push_straddling(edit self, byte: u8) {
  require @size % 8 != 0
  claim @bits() == (old self).bits() + unpacked([byte]) and @position == old @position

  place = @size % 8
  @bytes[@size / 8] = filled_from(@bytes[@size / 8], place, byte)
  @bytes.push(straddling(byte, 0, 8 - place))
  @size += 8
}

// Reads a bit, or returns none if there are no more.
pub fn Tape.next(edit self) -> Bool? {
  claim result == (old self).rest().first() and @bits() == (old self).bits()
  claim @position == min(old @position + 1, @size)

  if @position == @size { return none }
  @position += 1
  @get(@position - 1)
}

// Reads eight bits for each of count bytes.
pub fn Tape.next_bytes(edit self, count: Size) -> List<u8> {
  require 8 * count <= @size - @position
  claim result.size == count and unpacked(result) == (old self).rest()[..8 * count]
  claim @bits() == (old self).bits() and @position == old @position + 8 * count

  start = @position
  @position += 8 * count
  List.filled_by(count, offset => @get_byte(start + 8 * offset))
}

// Goes back, so that the bits from an earlier position are read again.
pub fn Tape.rewind(edit self, position: Size) {
  require position <= @position
  claim @bits() == (old self).bits() and @position == position

  @position = position
}

// Returns the bits that haven't been read, without reading them.
pub fn Tape.unread(self) -> List<Bool> {
  claim result == @rest()

  List.filled_by(@size - @position, offset => @get(@position + offset))
}

fn Tape.get(self, index: Size) -> Bool {
  require index < @size
  claim result == @bits()[index]

  bit_of(@bytes[index / 8], index % 8)
}

// The eight bits from an index on, which all lie in one byte if it's a multiple of 8.
fn Tape.get_byte(self, index: Size) -> u8 {
  require index + 8 <= @size
  claim every place in 0..8 { bit_of(result, place) == @bits()[index + place] }

  straddling(@bytes[index / 8], @bytes[(index + 7) / 8], index % 8)
}
