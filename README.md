# fairdraw
This Stet package turns random bits that you supply into bounded integers, shuffles, derangements,
subsets and draws from a pool. If the bits are fair and independent, every outcome is exactly
equally likely. The same bits and calls give the same results on any machine, so a card game can
replay a hand, and anyone can check an auditor's sample. "Replaying" gives the conditions.

## A first program
Make a project, and add the package to it:

```sh
stet new game tool empty
cd game
stet add PATH/TO/THIS/FOLDER local/fairdraw
```

Put this in src/main.stet:

```stet name=first_draws
import local/fairdraw { Bits }

fn main() {
  var bits = Bits([0x9e, 0x37, 0x79, 0xb9, 0x7f, 0x4a, 0x7c, 0x15])
  Console.print("The die shows {bits.between(1, 6)}")

  var players = ["Ann", "Bo", "Cy", "Di"]
  bits.shuffle(edit players)
  Console.print("The order of play is {players.join(", ")}")

  Console.print("The invoices to audit are {bits.subset_positions(1000, 3)}")
  Console.print("That took {bits.used()} bits")
}
```

Then `stet run` prints:

```text name=first_draws_output
The die shows 5
The order of play is Di, Bo, Cy, Ann
The invoices to audit are [383, 622, 887]
That took 40 bits
```

Its bytes are fixed, so it always prints the same. For real draws, use fresh ones, such as
`Random.bytes(64)`. demo/main.stet is a longer program that does so, and it replays its draws if you
give it the bits that it printed.

That the draws are fair is proved. That machines agree, and how fast the draws are, is only tested.
"What's proved" and "What's only tested", at the end of this page, have the full lists.

## Calls on a supply
A `Bits` is a supply of bits, which draws use up from the front.

| Call | What it does |
|-|-|
| `Bits(bytes)`, `Bits.from_bools(bools)` | Makes a supply. A byte is read from its highest bit, and true is 1. |
| `below(bound)` | Draws a number from 0 to `bound - 1`. |
| `between(low, high)` | Draws a number from `low` to `high`, including both. Any Ints will do. |
| `shuffle(edit items)` | Puts items of any type in a random order. |
| `derange(edit items)` | Does the same, so that none keeps its position. Equal items may trade places. |
| `subset(items, count)` | Returns copies of `count` of the items, in their original order. If they can't be copied, use `subset_positions`. |
| `subset_positions(population, count)` | Returns the positions that `subset` would draw, from 0, in rising order. Its time and memory depend only on `count`. |
| `draw(edit pool, count)` | Removes `count` positions from a pool, and returns them in the order drawn. |
| `add_bytes(bytes)`, `add_bools(bools)` | Adds bits to the end of the supply. |
| `used()`, `remaining()` | Counts bits. |
| `take_bytes(limit)` | Hands back the next bits as at most `limit` bytes, and counts them as used. |
| `into_unused()` | Ends the supply, and hands back the bits that haven't been used. |

An impossible request fails with `:empty_range`, `:single_item` or `:impossible_size`, and uses no
bits. A draw that fails leaves your items as they were.

## Pools
A pool remembers what has left it, so you can deal a few cards at a time, or add to a sample with no
repeats. Drawing some and then more gives the same positions, from as many bits, as drawing them all
at once, provided you repeat any draw that runs out. A pool belongs to no supply, and only `draw`
uses bits. Import `Pool` along with `Bits`. This plays a hand from a new `Pool(52)`:

```stet name=play_a_hand
fn play_a_hand(edit bits: Bits, edit deck: Pool) -> List<Int> {
  deck.take_out([0, 13])  // These two are already on the table.
  hand = bits.draw(edit deck, 5)
  deck.put_back(hand.first_items(2))  // The discards can be drawn again.
  hand.last_items(3) + bits.draw(edit deck, 2)
}
```

| Call | What it does |
|-|-|
| `Pool(size)` | Makes a pool of the positions from 0 to `size - 1`, for any size from 0 to the largest Int. |
| `pool.remaining()` | Returns how many positions are left. |
| `pool.has(number)` | Returns whether a number is in the pool. |
| `pool.take_out(positions)` | Removes positions that you name, just as if they'd been drawn in that order. |
| `pool.put_back(positions)` | Puts back positions that have left, so that they can be drawn again. |

A negative size, or a count below 0 or above the number left, fails with `:impossible_size`. Taking
out a number that isn't in the pool, putting back one that hasn't left it, or naming one twice,
refuses the whole list with `:wrong_position`. A call that fails leaves the pool as it was, even if
there were bits for part of a draw.

Storing a pool, as in a record or a list, moves it, and a program that then uses its old name
doesn't compile. Write `copy pool` if you want a separate pool, which can deal the same positions.
- **Generic calls that copy their items copy pools too,** such as `List.filled`, `filter`, `extend`
  and `subset`, and so does editing a Frozen that's shared. Each counts as asking for a copy. For a
  pool at each table, make each one: `List.filled_by(4, _ => Pool(52))`.
- **`stet check` warns of a `lost-edit`** where a function changes a pool of its own, and doesn't
  store or return it. The warning is the price of stopping automatic copies, and it stops no build.
  If you're done with that pool, write `// allow(lost-edit): why` on the line.

To rebuild a pool without the old bits, make a new one of the same size. Then take out what was
drawn or taken out, and put back what was put back, all in the order that it happened. Another order
is just as fair, but the same bits may then draw other positions.

## Running out
No number of bits is always enough, since some tries have to be rejected. On average, a number below
n takes under log2(n) + 2 bits, a shuffle of 52 cards about 278, a derangement of them about 510,
and a hand of 5 of them about 33. A sample of 25 from a million takes about 506.

A draw that runs out fails with `:out_of_bits`. Add more and repeat it, and you get just what you'd
have got if you'd added them just before the first try. A repeat begins its work again, so add
enough for the whole draw each time, as this does:

```stet name=deal
fn deal(edit bits: Bits, edit deck: [Text]) {
  loop {
    bits.shuffle(edit deck) catch :out_of_bits {
      var wanted = max(64, 4 * deck.size)  // Four bytes a card are nearly always enough.
      while wanted > 0 {
        portion = min(wanted, 1 << 20)  // Random.bytes gives at most 1 MiB at a time.
        bits.add_bytes(Random.bytes(portion))
        wanted -= portion
      }

      continue
    }

    return
  }
}
```

A repeat has to be of the same kind and sizes, though its items may differ. A draw from a pool is
repeated by one with the same count and the same number left, from any pool, and by no other kind of
draw. So if drawing 5 runs out, drawing 2 and then 3 isn't a repeat, and may give other positions.

Any other possible request gives up on the draw, even one that needs no bits or gets no bytes. It
starts after the bits that ran out, and those are never handed back. They're known to be bits that a
draw couldn't finish on, so they're no longer fair. For the same reason, don't put them in a new
supply for a different request.

### Replaying
A supply doesn't give back the bits that it has used, so keep all that you add, in order. `deal`
doesn't keep those that it adds.

A replay always gets the same results if it makes the same calls in the same order, on the same
items and pools, and adds the same bits at the same points. That includes the calls that ran out.

It can instead have all the bits from the start, if all of these hold:
1. **You repeated every draw that ran out,** until it succeeded. In between, you made no other
   possible request to the supply, even for no bytes, and you didn't replace the supply.
2. **The replay leaves out the tries that ran out,** and makes just the one that succeeded.
3. **Each request for bytes asks for as many as it got.** One that fell short of its limit would
   otherwise get more, and change all that follows.
4. **All else is the same:** the calls and their order, the items and their order, and each pool's
   size and history. `remaining()` will be larger, so don't let it choose the calls.

If one doesn't hold, the replay's draws are still fair, but they may differ from yours.

## Handing back bytes
`take_bytes(limit)` gives the bits that come next, eight to a byte, with the first in the highest
place. They count as used, and the supply stays open. If it can't meet the limit you get fewer
bytes, or none, and that isn't running out. `Int.max_value()` asks for everything, and a negative
limit fails with `:impossible_size`. The time depends only on how many bytes you get.

**Up to seven bits stay behind,** since padding them to a byte wouldn't be fair. You can still draw
from them, add to them, or get them from `into_unused`.

### The day's end
This gives each card table its own share of a file of random bytes, and at the end of the day writes
back what's unused. Runs that overlap take turns, so each gets bits of its own. Nothing is shown
until its bits have left the file, so a run that's killed or can't save does no harm. Run
`stet needs src/main.stet --fix` first, so that it may write the file.

```stet name=days_end
import io
import local/fairdraw { Bits, Pool }

fn deal_a_hand(share: [u8]) -> List<Int> {
  var bits = Bits(share), deck = Pool(52)
  bits.draw(edit deck, 5)  // allow(lost-edit): the deck is only for this hand.
}

fn play(edit bits: Bits, edit report: List<Text>) {
  for number in 1..=3 {
    share = bits.take_bytes(16)  // A table can replay its hand by deal_a_hand(share).
    report.push("Table {number} is dealt {deal_a_hand(share)}")
  }

  report.push("The door prize goes to table {bits.between(1, 3)}")
}

fn main() {
  var report = List<Text>()

  // Other runs wait until this has saved the bytes that the closure returns.
  io.update("random.bin", contents => {
    var bits = Bits(contents else fail io.error("random.bin", :missing))
    report.clear()  // The closure is called again if something else changes the file meanwhile.

    // The file has to be written even if play fails, or tomorrow would use today's bits again.
    play(edit bits, edit report) catch problem { report.push("Play stopped early: {problem}") }

    unused = bits.take_bytes(Int.max_value())
    report.push("{bits.remaining()} bits didn't fill a byte, and weren't saved")
    unused
  })

  // Only now is it safe to show anything.
  for line in report { Console.print(line) }
}
```

If your players have to see results as you go, take the day's bytes out of the file in the closure,
and play from them afterward.

**It can't guard against old bytes that come back,** and will deal from them again with no warning.
That happens if the file is restored from a backup or a snapshot, or if there's a second copy of it,
as on another machine or by a hard link. So never restore or copy the file, and fill a new one with
fresh bytes. Only programs on the same machine that use `io.update` take turns, so refill it in that
way too. And anyone who can read the file can work out the hands.

## Memory
- **A subset has no size limit.** `subset_positions(1 << 40, 1 << 40)` needs no bits, and fills
  memory until the program ends. If `count` comes from outside, check it against a limit of your own.
- **A pool's time and memory don't depend on its size,** but it grows as its positions are moved,
  and putting them back doesn't shrink it. A million single draws from the largest pool take about
  half a second and 130 MB.
- **So a large pool keeps growing, even if it's always refilled.** If you keep one for long, keep a
  list of the positions that are out. Now and then, replace the pool with a new one of the same
  size, and `take_out` that list. It then holds the same positions and is just as fair, and its
  memory depends only on how many are out. The same bits may draw other positions from it, so a
  replay has to replace it at the same points, with the list in the same order.
- **`into_unused` takes a byte or more for each bit.** If many are left, call `take_bytes` first.
- **A supply keeps the bits that it has used,** which is about 35 MB for a million shuffles of 52
  cards. To free them, replace it now and then, as below. That keeps every unused bit in order, and
  needs room for up to twice their bytes beside the supply. The new supply counts `used()` from 0,
  and knows nothing of a draw that ran out, so finish that first.

```stet name=free_used
fn free_used(edit bits: Bits) {
  bytes = bits.take_bytes(Int.max_value())
  last_few = replace(edit bits, Bits([])).into_unused()  // These didn't fill a byte.
  bits.add_bytes(bytes)
  bits.add_bools(last_few)
}
```

## How each draw is made
This is enough to repeat a draw in another language, and it won't change. Positions count from 0.
- **A pick below n.** Read bits into a binary number x, highest first. With t bits read, starting
  from t = 0, stop if x < n × floor(2^t / n). The pick is x mod n. This is the Fast Dice Roller.
- **between** adds `low` to a pick below `high - low + 1`.
- **A shuffle of n items.** For each i from 0 to n - 1, swap the items at i and at i plus a pick
  below n - i.
- **A derangement** is a shuffle that starts again, from the original order, as soon as step i leaves
  at i the item that began there.
- **k positions of n.** For each j from n - k to n - 1, make a pick below j + 1, and take that
  position, or j if it's already taken. If k > n - k, draw n - k positions that way, and take all the
  others.
- **A pool** is a row, at first in rising order. For each position wanted, make a pick below the
  number left, swap the first of the row with the one at that place, and remove the new first. So a
  fresh pool deals the order that a shuffle would give from the same bits.
- **Taking out** moves the row in the same way for each position in turn: swap it with the first, and
  remove it. **Putting back** puts each in turn at the front of the row.

## What's proved
The claims in api/ prove that every call follows the rules in core/rules.stet. proved.stet has the
laws about those rules, in the order of this list. "Equally likely" means that, among all the
strings of bits of any one length, each outcome comes from as many as any other. So a short supply
is as fair as a long one.

### Fairness
- **Every permitted outcome is equally likely,** for integers, shuffles, derangements and subsets.
  So is every ordered choice from a pool, whatever was drawn, taken out or put back before.
- **Every permitted outcome can come out,** at every size, once there are ⌈log2(n)⌉ bits for each
  pick below n.
- **Draws are independent, and stay fair after running out.** In any series of requests to one
  supply, every combination of outcomes is equally likely, even if you know which requests ran out
  and how many bits each left. You may add bits between them, and repeat a draw or give up on it.
- **Fair bytes give fair bits.** Each byte gives its own eight bits, from the highest.

### Results
- **You only get a permitted outcome.** A number is in its range, a shuffle keeps each item once, a
  derangement also moves each one, and a subset has just the size that you asked for, with no
  position twice.
- **A pool repeats no position, and loses none.** A draw gives as many as you asked for, all from
  the pool and none twice. Just those leave it, and they stay out until you put them back. Taking
  out removes just the positions that you name, and putting back returns just those. Taking out what
  a draw gave leaves the pool as that draw did.
- **Drawing some and then more is the same as drawing them at once,** if there are enough bits. You
  get the same positions, and the same pool and bits are left. All of a fresh pool comes out in a
  shuffle's order.
- **A draw depends only on the request, the bits that it reads, and any pool's row.** If it runs out
  and you repeat it with more bits, you get what the first try would have given with those bits.
- **A request is refused just when it's impossible,** and then the supply and any pool are
  unchanged. A draw that runs out leaves the items or the pool alone, and only a repeat gets its bits.

### Bits that are handed back
- **They had no part in any draw,** even one that ran out. `remaining()` counts just those that
  `into_unused` would give.
- **`take_bytes` gives the next unused bits, in order.** You get all the whole bytes that there are,
  up to your limit. Just their bits count as used, and no later call gets them.
- **Those bytes are what draws would have read.** Each is what `below(256)` would have given, after
  giving up on any draw that ran out. So they're fair, and independent of your draws.

### Cost
- **The expected cost is modest.** An integer, a shuffle, a subset or a draw from a pool takes on
  average at most ⌈log2(n)⌉ + 1 bits for each pick below n, and a derangement at most three times a
  shuffle's bound. That counts the bits of draws that run out.
- **Every draw ends, and no call panics,** short of running out of memory.

### Where the proofs stop
- **Your bits have to be fair, independent and not used before.** The laws are about one supply and
  the pool that you pass. They don't stop two supplies from being given the same bytes, as when two
  programs read one file at once, or a copy of a pool from dealing the same positions.
- **Independence is proved directly for `between`, `shuffle`, `derange`, `subset_positions` and
  draws from a fresh pool,** with `add_bools` between them. The other ways to draw, add or take bits
  are each proved to match one of those.
- **The calls that take items are proved for the item types that this package uses.** They treat
  every type alike, since they never look at an item.

## What's only tested
- **That the rules are the ones in "How each draw is made".** Draws are compared with a plain model
  for hundreds of items, and with recorded draws from a separate program: 52 cards in full, and
  lists and samples of up to 70,000, and pools of up to the largest size, by their hashes.
- **That the conditions under "Replaying" are enough.** Generated games are replayed in that way.
- **That machines agree.** The recorded draws and bytes are made natively, as JavaScript and as Wasm.
- **The costs given for cards and samples** under "Running out". The proved bounds are higher: 301
  bits to shuffle 52 cards, and 903 to derange them. Time and memory aren't bounded by any proof.
- **That a pool's size doesn't slow it.** test/largest_pool.sh makes a million single draws,
  put-backs and take-outs on the largest one. Its memory was only measured by hand.
- **That a supply's size doesn't slow `take_bytes`.** test/large_supply.sh makes a million requests
  to a supply of ten million bytes, and then takes the rest at once.
- **That a supply can't be copied, rewound, or used after `into_unused`.** The compiler enforces it,
  and test/misuse.sh checks that such programs are refused.
- **That storing a pool doesn't copy it.** The compiler enforces that too, and test/pool_copies.sh
  checks it.
- **The wording of each failure's message.**
- **That the examples on this page work.** Scripts in test/ run them in projects of their own, and
  have the prover check that they can't panic.
- **That `deal` and `free_used` are cheap.** `deal` is timed on ten million items, and its work is
  counted at other sizes. `free_used` runs under a limit on memory natively, and on 35 MB as
  JavaScript and Wasm too.
- **That the day's end never shows results from the same bits twice.** It's run on a simulated
  machine, with another run, a kill, a power cut or a failing disk at each file operation, and as
  two real runs at once.

To check it all, run `stet prove --thorough` and `stet test --thorough --scripts`.
