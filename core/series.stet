// What a caller sees in a series of requests to one supply, for the claims to refer to.

import ./rules { Request, drawn }

// The caller adds some bits to the supply, and then makes a request.
pub data Call { added: Size, request: Request }

// A draw that succeeds shows its outcome, and how many bits remain.
pub spec type Reply = drew(List<Int>, Int) | ran_out

// The replies to some calls. The supply already holds the first few of these bits, and the calls
// add the others, for as long as there are any.
pub spec fn replies(calls: [Call], held: Int, bits: [Bool]) -> [Reply] {
  claim result.size == calls.size
  decreases calls.size

  call = calls.first() else return []
  size = (held + call.added).clamp(0, bits.size)
  if drawn(call.request, bits[..size]) is some(found) {
    left = found.rest.size
    [Reply.drew(found.outcome, left)] + replies(calls[1..], left, bits[max(size - left, 0)..])
  } else if is_repeated(calls) {
    [Reply.ran_out] + replies(calls[1..], size, bits)
  } else {
    [Reply.ran_out] + replies(calls[1..], 0, bits[size..])
  }
}

// Whether the second call repeats the first one's request.
pub spec fn is_repeated(calls: [Call]) -> Bool {
  calls.size >= 2 and calls[1].request == calls[0].request
}
