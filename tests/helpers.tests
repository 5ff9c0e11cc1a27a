// Helpers that the test files share.
import fairdraw { Bits }
import random

// Turns text such as "0110" into bits. Spaces are only for the reader.
pub fn bools(digits: Str) -> List<Bool> {
  digits.bytes.filter(digit => digit != ' ').map(digit => digit == '1')
}

pub fn supply_of(digits: Str) -> Bits { Bits.from_bools(bools(digits)) }

// Returns random bits, of a random number that's below the limit.
pub fn some_bools(edit generator: random.Rng, limit: Int) -> List<Bool> {
  List.filled_by(generator.below(limit), _ => generator.below(2) == 1)
}

// The numbers from 0 to size - 1, in rising order.
pub fn numbers(size: Size) -> List<Int> { List.filled_by(size, position => position) }

pub fn shuffled(edit bits: Bits, size: Size) -> List<Int> {
  var items = numbers(size)
  bits.shuffle(edit items)
  items
}

pub fn deranged(edit bits: Bits, size: Size) -> List<Int> {
  var items = numbers(size)
  bits.derange(edit items)
  items
}
