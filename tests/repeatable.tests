// These results must never change, or nobody could replay an old draw. They were worked out by a
// separate program, in Python with its unlimited integers, from README.md's account of each draw.
// recorded.py prints those of every test but the first.
import codec
import fairdraw { Bits, Pool }
import sha256
import ./helpers { deranged, shuffled }

const recorded = "6e340b9cffb37a989ca544e6bb780a2c78901d3fb33738768511a30617afa01d"
  + "4bf5122f344554c53bde2ebb8cd2b7e3d1600ad631c385a5d7cce23c77"

test "recorded bits still give the recorded draws" {
  var bits = Bits(codec.from_hex(recorded) else panic("it's hex"))
  expect bits.below(1_000_000_000_000_000_000) == 496311550743361449 and bits.used() == 60
  expect bits.between(Int.min_value(), Int.max_value() - 1) == 705468987428274338
  expect bits.between(Int.min_value(), 0) == -7051503076698632681 and bits.used() == 190

  expect shuffled(edit bits, 12) == [10, 2, 6, 7, 3, 4, 5, 11, 8, 0, 1, 9] and bits.used() == 223
  expect deranged(edit bits, 12) == [3, 11, 1, 10, 2, 7, 0, 9, 5, 8, 6, 4] and bits.used() == 282

  sample = bits.subset_positions(Int.max_value(), 3)
  expect sample == [4291036232220237834, 6802839697920343133, 7717166188377925233]
  expect bits.subset_positions(12, 9) == [0, 2, 4, 5, 6, 8, 9, 10, 11] and bits.used() == 488
}

// The bits of SHA-256("LABEL 0"), then those of SHA-256("LABEL 1"), and so on.
fn hashed_supply(label: Str, blocks: Size) -> Bits {
  var bits = Bits([])
  for block in 0..blocks { bits.add_bytes(sha256.sha256("{label} {block}")) }
  bits
}

// Stands for a list that's too long to write out.
fn digest(numbers: [Int]) -> Text {
  codec.hex(sha256.sha256(numbers.map(number => "{number}").join(" "))[..8])
}

test "52 cards are still shuffled and deranged as recorded" {
  var bits = hashed_supply("deck", 6)
  expect shuffled(edit bits, 52) == [
    44, 12, 11, 30, 41, 0, 13, 39, 49, 4, 24, 21, 7, 17, 45, 3, 5, 40, 46, 27, 42, 47, 33, 14, 32,
    25, 36, 1, 15, 38, 48, 22, 34, 51, 9, 8, 43, 18, 28, 29, 31, 35, 50, 37, 26, 10, 2, 16, 23, 19,
    6, 20,
  ]

  expect bits.used() == 293
  expect deranged(edit bits, 52) == [
    51, 0, 13, 33, 11, 35, 25, 2, 21, 20, 7, 36, 49, 28, 8, 17, 5, 38, 1, 12, 43, 4, 40, 9, 31, 50,
    47, 24, 48, 32, 29, 23, 30, 27, 37, 26, 6, 15, 34, 42, 19, 16, 44, 39, 18, 22, 14, 46, 10, 45,
    3, 41,
  ]

  expect bits.used() == 819
  expect deranged(edit bits, 52) == [
    41, 21, 49, 26, 33, 13, 10, 28, 25, 24, 22, 40, 17, 7, 1, 23, 5, 6, 27, 45, 47, 34, 44, 18, 8,
    48, 3, 37, 4, 19, 12, 29, 14, 35, 15, 31, 9, 20, 11, 46, 39, 50, 51, 36, 0, 30, 42, 16, 38, 32,
    43, 2,
  ]

  expect bits.used() == 1287
}

test "longer lists are still shuffled and deranged as recorded" {
  var bits = hashed_supply("orders", 10_000)
  expect digest(shuffled(edit bits, 312)) == "1612f15aba331d88" and bits.used() == 2480
  expect digest(shuffled(edit bits, 1000)) == "86d2f8fb4492db98" and bits.used() == 12_012
  expect digest(shuffled(edit bits, 70_000)) == "fd8f10c6e553fe55" and bits.used() == 1_112_205
  expect digest(deranged(edit bits, 312)) == "56c7c741ea5c4e16" and bits.used() == 1_116_895
  expect digest(deranged(edit bits, 1000)) == "932cbeb3f6c8fc2d" and bits.used() == 1_126_431
  expect digest(deranged(edit bits, 70_000)) == "18ae82a7e14e28f8" and bits.used() == 2_414_751
}

test "large samples are still drawn as recorded" {
  var bits = hashed_supply("samples", 6000)
  for (population, count, expected, used) in [
    (1_000_000, 500, "5374e21abc91d79e", 10_138),
    (Int.max_value(), 300, "5a3ca7c77d01bcf1", 29_038),
    (600, 300, "04110477b991615f", 31_997),
    (601, 301, "f52621d7554ed34b", 34_947),
    (1000, 900, "b666ed0eb25a9f77", 35_974),
    (200_000, 70_000, "72bc8530c548d1c1", 1_344_397),
  ] {
    expect digest(bits.subset_positions(population, count)) == expected and bits.used() == used
  }
}

test "pools still deal as recorded, and so do those that are rebuilt" {
  is_rebuilt = each(false, true)
  var bits = hashed_supply("pools", 500)
  for (size, expected, used) in [
    (1000, "f915f2708c841051", 12_608),
    (12_000, "f174019e0bbd20b4", 31_873),
    (Int.max_value(), "b9365492542ed16c", 113_773),
  ] {
    var pool = Pool(size)
    first = bits.draw(edit pool, 600)
    if is_rebuilt {
      pool = Pool(size)
      pool.take_out(first)
    }

    pool.put_back(first[..300])
    expect digest(first + bits.draw(edit pool, 700)) == expected and bits.used() == used
  }
}
