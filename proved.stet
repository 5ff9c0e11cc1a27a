// The package's laws. fairdraw.stet proves that each call does what `drawn` says, and these say
// that `drawn` is fair. It has no "pub module" line, so the package's users can't import it.

import ./core/rules { Count, Request, drawn }
import ./proofs/counting { odds_after, odds_of_an_integer, strings }

// How many of the 2^length strings of bits give this outcome. Fair, independent bits make each
// string equally likely, so outcomes with equal odds are too.
pub spec fn odds(request: Request, length: Int, outcome: [Int]) -> Int {
  claim result == odds_after(request, [], length, outcome)

  strings(length).count(bits => drawn(request, bits) is some(found) and found.outcome == outcome)
}

// Each integer gets exactly its share of the strings, rounded down.
pub proof fn integers_are_fair(count: Count, length: Size, value: Int) {
  require 0 <= value < count
  claim odds(:integer(count), length, [value]) == (1 << length) / count

  odds_of_an_integer(count, length, value)
}
