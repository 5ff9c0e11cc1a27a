// Compares the package with a slow version that's written from README.md's account of each draw.
import fairdraw { Bits }

type Model { digits: Text, used: Int = 0 }
type RanOut {}

fn Model.new(bytes: [u8]) -> Model {
  Model { digits: bytes.map(byte => byte.to_radix(2, 8)).join("") }
}

// Reads t bits as a number, for the least t that puts it below the largest multiple of count in
// 2^t. The number could outgrow an i128, so it's kept as its distance from 2^t.
fn Model.pick(edit self, count: i128) -> i128 {
  var distance: i128 = 1, power_remainder = 1 % count
  while distance <= power_remainder {
    digit = @digits.get(@used) else fail RanOut {}
    @used += 1
    distance = 2 * distance - i128(digit - '0')
    power_remainder = 2 * power_remainder % count
  }

  (power_remainder - distance + 2 * count) % count
}

test "integers agree with the model" (bytes: List<u8>, ends: List<(Int, Int)>) {
  var bits = Bits(bytes), model = Model.new(bytes)
  for (a, b) in ends {
    (low, high) = (min(a, b), max(a, b))
    offset = model.pick(i128(high) - i128(low) + 1) catch _ {
      expect bits.between(low, high) fails :out_of_bits
      return
    }

    expect i128(bits.between(low, high)) == i128(low) + offset
    expect bits.used() == model.used
  }
}
