// A draw reads its bits in order, and never looks past the last one that it uses.

import ../core/rules {
  Request, drawn_after, options, picked, steps, steps_before_a_read, with_pick,
}

pub proof fn draw_with_more_bits(request: Request, choices: [Int], bits: [Bool], more: [Bool]) {
  spec longer = drawn_after(request, choices, bits + more)
  claim match drawn_after(request, choices, bits) {
    some(short) =>
      longer is some(long) and long.outcome == short.outcome and long.rest == short.rest + more
    none => if longer is some(long) { long.rest.size < more.size }
  }

  decreases (bits.size, steps_before_a_read(request, choices))

  if choices.size >= steps(request) { return }
  count = options(request, choices.size)
  pick_with_more_bits(count, 1, 0, bits, more)
  if picked(count, 1, 0, bits) is some(pick) {
    draw_with_more_bits(request, with_pick(request, choices, pick.value), pick.rest, more)
  } else if picked(count, 1, 0, bits + more) is some(pick) {
    rest_is_a_suffix(request, with_pick(request, choices, pick.value), pick.rest)
  }
}

proof fn pick_with_more_bits(count: Int, range: Int, value: Int, bits: [Bool], more: [Bool]) {
  require count >= 1

  spec longer = picked(count, range, value, bits + more)
  claim match picked(count, range, value, bits) {
    some(short) =>
      longer is some(long) and long.value == short.value and long.rest == short.rest + more
    none => if longer is some(long) { long.rest.size < more.size }
  }

  decreases (bits.size, max(range, 0))

  if range >= count {
    if value >= count {
      pick_with_more_bits(count, range - count, value - count, bits, more)
    }
  } else if bits.first() is some(bit) {
    pick_with_more_bits(count, 2 * range, 2 * value + if bit { 1 } else { 0 }, bits[1..], more)
  }
}

pub proof fn rest_is_a_suffix(request: Request, choices: [Int], bits: [Bool]) {
  claim if drawn_after(request, choices, bits) is some(found) {
    found.rest.size <= bits.size and found.rest == bits[bits.size - found.rest.size..]
  }

  decreases (bits.size, steps_before_a_read(request, choices))

  if choices.size >= steps(request) { return }
  pick_leaves_a_suffix(options(request, choices.size), 1, 0, bits)
  if picked(options(request, choices.size), 1, 0, bits) is some(pick) {
    rest_is_a_suffix(request, with_pick(request, choices, pick.value), pick.rest)
  }
}

proof fn pick_leaves_a_suffix(count: Int, range: Int, value: Int, bits: [Bool]) {
  require count >= 1
  claim if picked(count, range, value, bits) is some(pick) {
    pick.rest == bits[bits.size - pick.rest.size..]
  }
}
