// Turns random bits that the caller supplies into bounded integers, shuffles, derangements,
// subsets and draws from a pool. If the bits are fair and independent, every outcome is exactly
// equally likely.

pub module

must not panic

// Each part defines the terms that its claims use, and builds on those before it.
part api/supply   // Bits, with the calls that add, count and hand back bits.
part api/drawing  // Integers, shuffles, derangements and subsets.
part api/pool     // Pool, and draws from one.

import ./core/draws
import ./core/orders
import ./core/row { Row }
import ./core/rules { Request, drawn, taken_out }
import ./core/tape { Tape, unpacked }

// Why a call gave no result. All but the first are impossible requests, which change nothing.
pub type Problem = out_of_bits | empty_range | single_item | impossible_size | wrong_position

Problem is Shown {
  fn text(self) -> Text {
    match self {
      :out_of_bits => "the random bits ran out before the draw was finished"
      :empty_range => "the range has no numbers to draw from"
      :single_item => "a single item can't be deranged"
      :impossible_size => "a size can't be negative, or more than the number of items to draw from"
      :wrong_position => "a position is named twice, isn't in the pool to be taken out, or hasn't left it to be put back"
    }
  }
}
