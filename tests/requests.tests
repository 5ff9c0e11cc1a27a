// Requests of every kind as data, so that a test can generate them.
import fairdraw { Bits, Pool }
import ./helpers { deranged, numbers, shuffled }

pub type Few = Int where 0 <= it <= 20
pub type Hundreds = Int where 2 <= it <= 700

pub type Request =
  | below(Int)
  | between(Int, Int)
  | shuffle(Few)
  | derange(Few)
  | subset(Few, Few)
  | positions(Int, Few)
  | pool(Few, Few)

pub fn is_possible(request: Request) -> Bool {
  match request {
    :below(bound) => bound >= 1
    :between(low, high) => low <= high
    :shuffle(_) => true
    :derange(size) => size != 1
    :subset(size, count) => count <= size
    :positions(size, count) => count <= size
    :pool(size, count) => count <= size
  }
}

// Makes a request of a real supply. The items are numbers, and a pool is fresh.
pub fn answer(edit bits: Bits, request: Request) -> List<Int> {
  match request {
    :below(bound) => [bits.below(bound)]
    :between(low, high) => [bits.between(low, high)]
    :shuffle(size) => shuffled(edit bits, size)
    :derange(size) => deranged(edit bits, size)
    :subset(size, count) => bits.subset(numbers(size), count)
    :positions(size, count) => bits.subset_positions(size, count)
    :pool(size, count) => {
      var pool = Pool(size)
      bits.draw(edit pool, count)
    }
  }
}
