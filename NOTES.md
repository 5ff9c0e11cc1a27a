# Notes

## Open questions about the spec
- **What becomes of the bits when a draw runs out?** SPEC.md only says that it's reported. Handing
  them back would bias the next draw, since they're known to be bits that a draw couldn't finish on.
  So they count as used, and only a repeat of the same request reads them again.
- **Can no items be deranged?** Taken as yes, since no item keeps its position. Only a single item
  is refused.
- **Should a repeat carry on from where it ran out?** It begins its work again, so small additions
  are slow for a large draw: shuffling 100,000 items takes 16 s if bits come 32 bytes at a time, and
  0.01 s if they're all there. README.md's `deal` avoids that by doubling. Carrying on would give
  the same results, but a supply would have to hold a half-made draw.
- **Should a subset that can't fit in memory be refused?** It isn't, since SPEC.md sets no limit. So
  `subset_positions(1 << 40, 1 << 40)` needs no bits, and fills memory until the program ends. A
  caller that takes `count` from outside has to limit it.
- **Should a supply free the bits that it has used?** It keeps them, which is about 35 MB for a
  million shuffles of 52 cards. It could drop all but those of a draw that ran out.
- **Should `subset` take items that can't be copied?** SPEC.md says that items can be of any type.
  It returns copies, so those items are drawn by `subset_positions`. Another call could move them
  out of their list.

## Rules that must always hold
1. With fair, independent bits, every permitted outcome is exactly as likely as every other,
   whatever I drew before. Each one can come out, and a draw's expected cost in bits is modest.
2. I only get a permitted outcome: a number in my range, all of my items once each, nobody in their
   old position after a derangement, and a subset of just the size that I asked for.
3. The same bits and requests give me the same results and use as many bits, on any machine. As
   long as I repeat each draw that runs out, it doesn't matter when I added the bits.
4. If the bits run out I'm told, my items are as they were, and whatever I draw next is still fair.
5. An impossible request is refused before any bits are used, and a possible one is never refused.
6. No bit goes into two results, and the bits that I get back are the ones that no draw has read.

## Other rules
- A request repeats one that ran out if it's the next possible request, and is of the same kind and
  sizes. The items may differ, `below(6)` repeats `between(1, 6)`, and `subset_positions` repeats
  `subset`.
- After a draw runs out, `used()` counts all the bits, and `remaining()` is 0.
- A range of one number, a shuffle of fewer than two items, a derangement of none, and a subset of
  all the items or none use no bits. Deranging two items does use bits, and can run out.
- A supply can't be copied. To free the bits that it has used, make a new one from `into_unused()`.
  The new one knows nothing of a draw that ran out, so finish that first.
