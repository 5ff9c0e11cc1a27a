// Tries every string of bits of some length, and counts how many give each outcome. The counts
// have to be exactly equal at every length, so that a short supply is as fair as a long one.
import fairdraw { Bits, Pool, Problem }
import ./helpers { deranged, numbers, shuffled }

// Counts the strings of this length that give each outcome, and leaves out those that run out.
fn tally(length: Size, draw: fn(edit Bits) -> List<Int> fails Problem) -> Map<List<Int>, Int> {
  var counts = Map<List<Int>, Int>()
  for number in 0..1 << length {
    var bits = Bits.from_bools(List.filled_by(length, place => (number >> place) & 1 == 1))
    outcome = draw(edit bits) catch :out_of_bits { continue }
    counts.increment(outcome)
  }

  counts
}

// Expects that no length up to the longest favors an outcome, and that the longest reaches them
// all.
fn expect_fair(outcomes: Int, longest: Size, draw: fn(edit Bits) -> List<Int> fails Problem) {
  for length in 0..=longest {
    counts = tally(length, draw).values()
    expect counts.size == outcomes or (counts.is_empty() and length < longest)
    expect counts.min() == counts.max()
  }
}

test "every number below a bound is equally likely" {
  for bound in 1..=33 { expect_fair(bound, 10, (edit bits) => [bits.below(bound)]) }
}

test "every order is equally likely" {
  for size, orders in [1, 1, 2, 6, 24, 120, 720] {
    expect_fair(orders, 13, (edit bits) => shuffled(edit bits, size))
  }
}

test "every derangement is equally likely" {
  for (size, derangements) in [(0, 1), (2, 1), (3, 2), (4, 9), (5, 44), (6, 265)] {
    expect_fair(derangements, 14, (edit bits) => {
      items = deranged(edit bits, size)
      expect numbers(size).all(position => items[position] != position)
      items
    })
  }
}

fn binomial(size: Int, count: Int) -> Int {
  if count == 0 { 1 } else { binomial(size - 1, count - 1) * size / count }
}

test "every subset is equally likely" {
  size = each(0..=8)
  for count in 0..=size {
    expect_fair(binomial(size, count), 12, (edit bits) => bits.subset(numbers(size), count))
  }
}

test "every ordered choice from a pool is equally likely, after some have left and come back" {
  for count, choices in [1, 5, 20, 60, 120, 120] {
    expect_fair(choices, 11, (edit bits) => {
      var pool = Pool(7)
      pool.take_out([4, 0, 6, 1])
      pool.put_back([6, 4])
      drawn = bits.draw(edit pool, count)
      expect Set.of(drawn).size == count and not drawn.has(0) and not drawn.has(1)
      drawn
    })
  }
}

test "a pool is still fair once part of a hand has been put back" {
  expect_fair(4 * 3 * 3 * 2, 12, (edit bits) => {
    var pool = Pool(4)
    hand = bits.draw(edit pool, 2)
    pool.put_back([hand[0]])
    hand + bits.draw(edit pool, 2)
  })
}

test "two draws are independent" {
  expect_fair(3 * 5, 11, (edit bits) => [bits.below(3), bits.below(5)])
}

test "a draw is fair after one that ran out, whether or not it's the same request" {
  bound = each(2, 3, 5, 6, 7)
  expect_fair(bound, 11, (edit all) => {
    // It's given six bits, and only gets the rest once it has run out.
    string = replace(edit all, Bits([])).into_unused()
    var bits = Bits.from_bools(string.first_items(6))
    loop {
      _ = bits.below(5) catch :out_of_bits { break }
    }

    bits.add_bools(string[min(6, string.size)..])
    [bits.below(bound)]
  })
}

// A small request of each kind, and how many outcomes it has.
table Kind    | outcomes: Int {
  integer     | 5
  shuffle     | 6
  derangement | 2
  subset      | 3
  pool        | 6
}

fn draw(edit bits: Bits, kind: Kind) -> List<Int> fails Problem {
  match kind {
    :integer => [bits.below(5)]
    :shuffle => shuffled(edit bits, 3)
    :derangement => deranged(edit bits, 3)
    :subset => bits.subset(numbers(3), 2)
    :pool => {
      var pool = Pool(3)
      bits.draw(edit pool, 2)
    }
  }
}

test "draws of any two kinds are independent" {
  first = each(Kind.all)
  second = each(Kind.all)
  expect_fair(first.outcomes * second.outcomes, 10, (edit bits) => {
    draw(edit bits, first) + draw(edit bits, second)
  })
}

test "a draw of any kind is fair after one of any kind ran out" {
  first = each(Kind.all)
  second = each(Kind.all)
  early = each(2, 4)
  expect_fair(second.outcomes, 10, (edit all) => {
    string = replace(edit all, Bits([])).into_unused()
    var bits = Bits.from_bools(string.first_items(early))
    has_run_out = {
      _ = draw(edit bits, first)
      false
    } catch :out_of_bits {
      true
    }

    // Only the strings on which the first draw ran out are counted.
    if not has_run_out { fail Problem.out_of_bits }
    bits.add_bools(string[min(early, string.size)..])
    draw(edit bits, second)
  })
}

// A request that gets no byte is left out of the count, like a draw that runs out.
fn one_byte(edit bits: Bits) -> List<Int> fails Problem {
  [Int(bits.take_bytes(1).first() else fail Problem.out_of_bits)]
}

test "a byte is independent of the draws before and after it" {
  expect_fair(3 * 256 * 3, 14, (edit bits) => {
    [bits.below(3)] + one_byte(edit bits) + [bits.below(3)]
  })
}

test "a byte is fair after a draw ran out, and so is the same request after that" {
  expect_fair(256 * 3, 14, (edit all) => {
    string = replace(edit all, Bits([])).into_unused()
    var bits = Bits.from_bools(string.first_items(2))
    loop {
      _ = bits.below(3) catch :out_of_bits { break }
    }

    bits.add_bools(string[min(2, string.size)..])
    one_byte(edit bits) + [bits.below(3)]
  })
}
