// These results must never change, or nobody could replay an old draw. They were worked out by a
// separate program, in Python with its unlimited integers, from README.md's account of each draw.
import codec
import fairdraw { Bits }

const recorded = "6e340b9cffb37a989ca544e6bb780a2c78901d3fb33738768511a30617afa01d"
  + "4bf5122f344554c53bde2ebb8cd2b7e3d1600ad631c385a5d7cce23c77"

test "recorded bits still give the recorded draws" {
  var bits = Bits(codec.from_hex(recorded) else panic("it's hex"))
  expect bits.below(1_000_000_000_000_000_000) == 496311550743361449 and bits.used() == 60
  expect bits.between(Int.min_value(), Int.max_value() - 1) == 705468987428274338
  expect bits.between(Int.min_value(), 0) == -7051503076698632681 and bits.used() == 190

  var shuffled = List.filled_by(12, i => i), deranged = List.filled_by(12, i => i)
  bits.shuffle(edit shuffled)
  expect shuffled == [10, 2, 6, 7, 3, 4, 5, 11, 8, 0, 1, 9] and bits.used() == 223
  bits.derange(edit deranged)
  expect deranged == [3, 11, 1, 10, 2, 7, 0, 9, 5, 8, 6, 4] and bits.used() == 282

  sample = bits.subset_positions(Int.max_value(), 3)
  expect sample == [4291036232220237834, 6802839697920343133, 7717166188377925233]
  expect bits.subset_positions(12, 9) == [0, 2, 4, 5, 6, 8, 9, 10, 11] and bits.used() == 488
}
