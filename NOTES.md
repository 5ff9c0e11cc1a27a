# Notes

## Open questions about the spec
- **Does a generic call that copies its items count as asking for a copy, under rule 16?** As built
  it does, so `List.filled(4, pool)` gives four pools that can deal the same cards. Stet can only
  refuse that for a type that can't be copied at all, and `copy pool` has to keep working.
- **Is a needless warning a fair price for rule 16?** Stet's way to stop automatic copies also warns
  of a `lost-edit` wherever a function changes its own pool and then drops it. It stops no build.

## Rules that must always hold
1. With fair, independent bits, every permitted outcome is exactly as likely as every other,
   whatever I drew before. Each one can come out, and a draw's expected cost in bits is modest.
2. I only get a permitted outcome: a number in my range, all of my items once each, nobody in their
   old position after a derangement, and a subset of just the size that I asked for.
3. The same bits and requests give me the same results and use as many bits, on any machine. As
   long as I repeat each draw that runs out, it doesn't matter when I added the bits, unless a
   request for bytes fell short of its limit.
4. If the bits run out I'm told, my items or my pool are as they were, and whatever I draw next is
   still fair.
5. An impossible request is refused before any bits are used, and a possible one is never refused.
   A refusal changes neither my pool nor my supply.
6. No bit goes into two results, and the bits that I get back are the ones that no draw has read.
   That goes for bytes too: a bit that I got in a byte is never drawn or handed back again.
7. Every ordered choice from what's in a pool is exactly as likely as every other, whatever was
   drawn, taken out or put back before, and also after running out.
8. A position that has left a pool never comes out again until I put it back, and none is ever lost.
9. Drawing some from a pool and then more gives the same positions, from as many bits, as drawing
   them all at once, provided I repeat any draw that runs out.
10. A pool's time and memory don't depend on its size.
11. The bytes that I ask for keep the bits in the order that draws would have read them.
12. I never get more bytes than my limit.
13. A program that never asks for bytes gets the results that it always did, from as many bits.
14. The time to get bytes depends only on how many I get, and not on how large the supply is.
15. If I follow the documented examples, no bit goes into two results that anyone sees. That's so
    even if runs overlap, or one is killed or can't save.
16. A pool is copied only when I ask for a copy.

## Other rules
The owner has settled these nine:
- The bits of a draw that ran out go only to a repeat.
- Deranging an empty list succeeds.
- A repeat begins its work again.
- Items that can't be copied are drawn by position.
- A subset has no size limit.
- A supply keeps its used bits.
- A request for bytes that fell short would have got more from bits added sooner, so a replay asks
  for as many as it got.
- A request for bytes that gets none still gives up on a draw that ran out, unless it's refused.
- A large pool keeps growing, even if it's always refilled.

And these are as built:
- A request repeats one that ran out if it's the next possible request, and is of the same kind and
  sizes. The items may differ, `below(6)` repeats `between(1, 6)`, and `subset_positions` repeats
  `subset`. A pool draw is a kind of its own, whose sizes are its count and the number left, so the
  pool may differ too.
- A possible request that needs no bits, such as drawing 0 from a pool, still gives up on a draw
  that ran out. Taking out and putting back don't, since they have no supply.
- Only whole bytes are handed back. Up to seven bits may be left over, and they stay in the supply.
- After a draw runs out, `used()` counts all the bits, and `remaining()` is 0.
- A range of one number, a shuffle of fewer than two items, a derangement of none, a subset of all
  the items or none, and the last position in a pool use no bits. Deranging two items does use bits,
  and can run out.
- A supply can't be copied, even by `copy`.
- Every list that a pool refuses gives the same failure, which no other call gives. A number that
  was never in the pool hasn't left it, so it can't be put back.
