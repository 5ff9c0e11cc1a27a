# Notes

## Open questions about the spec
- **What becomes of the bits when a draw runs out?** SPEC.md only says that it's reported. Handing
  them back would bias the next draw, since they're known to be bits that a draw couldn't finish on.
  So they count as used, and only a repeat of the same request reads them again.
- **Can no items be deranged?** Taken as yes, since no item keeps its position. Only a single item
  is refused.

## Rules that must always hold
1. With fair, independent bits, every permitted outcome is exactly as likely as every other,
   whatever I drew before. Each one can come out, and a draw's expected cost in bits is modest.
2. I only get a permitted outcome: a number in my range, all of my items once each, nobody in their
   old position after a derangement, and a subset of just the size that I asked for.
3. The same bits and requests give me the same results and use as many bits, on any machine. When
   I added the bits only matters if I gave up on a draw that ran out.
4. If the bits run out I'm told, my items are as they were, and whatever I draw next is still fair.
5. An impossible request is refused before any bits are used, and a possible one is never refused.
6. No bit goes into two results, and the bits that I get back are the ones that no draw has read.

## Other rules
- A request repeats one that ran out if it's the next possible request, and is of the same kind and
  sizes. The items may differ, `below(6)` repeats `between(1, 6)`, and `subset_positions` repeats
  `subset`.
- After a draw runs out, `used()` counts all the bits, and `remaining()` is 0.
- A range of one number, a shuffle of fewer than two items, a derangement of none, and a subset of
  all the items or none use no bits. Deranging two items does use bits, and can run out.
- A supply can't be copied. It keeps the bits that it has used, so to free them in a long-running
  program, make a new one from `into_unused()`.
- Only memory limits a subset's size. One that's too large for it ends the program.
