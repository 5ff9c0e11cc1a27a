# Notes

## Rules that must always hold
1. With fair, independent bits, every permitted outcome is exactly as likely as every other, and so
   is every ordered choice from what's in a pool. That's so whatever I drew, took out or put back
   before, and also after running out. Each one can come out, and a draw's expected cost in bits is
   modest.
2. I only get a permitted outcome: a number in my range, all of my items once each, nobody in their
   old position after a derangement, and a subset of just the size that I asked for.
3. The same bits and requests give me the same results and use as many bits, on any machine. As
   long as I repeat each draw that runs out, it doesn't matter when I added the bits, unless a
   request for bytes fell short of its limit.
4. If the bits run out I'm told, and my items or my pool are as they were.
5. An impossible request is refused before any bits are used, and a possible one is never refused.
   A refusal changes neither my pool nor my supply.
6. No bit goes into two results. The bits that I get back are the ones that no draw has read, and a
   bit that I got in a byte is never drawn or handed back again. If I follow the documented
   examples, nobody sees two results from the same bit, even if runs overlap, or one is killed or
   can't save.
7. The bytes that I ask for keep the bits in the order that draws would have read them, and there
   are never more than my limit.
8. A position that has left a pool never comes out again until I put it back, and none is ever lost.
9. Drawing some from a pool and then more gives the same positions, from as many bits, as drawing
   them all at once, provided I repeat any draw that runs out.
10. A pool is copied only when I ask for a copy, by `copy` or by a generic call that copies its
    items.
11. A pool's time and memory don't depend on its size. The time to get bytes depends only on how
    many I get, and not on how large the supply is.

## Other rules
- Deranging an empty list succeeds.
- `below` and `between` repeat each other if their ranges are as large, as `below(6)` and
  `between(1, 6)` are. So do `subset` and `subset_positions`, if their sizes are the same.
- Taking out and putting back don't give up on a draw that ran out, since they have no supply.
- After a draw runs out, `used()` counts all the bits, and `remaining()` is 0.
- A range of one number, a shuffle of fewer than two items, a derangement of none, a subset of all
  the items or none, and the last position in a pool use no bits. Deranging two items does use bits,
  and can run out.
- A number that was never in a pool hasn't left it, so it can't be put back.
- Only `take_out` and `put_back` fail with `:wrong_position`.
