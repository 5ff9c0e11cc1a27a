# Reviews

## 2027-01-06, of 0c77746
**No bug found.**

### What was tried
All of it ran from separate projects that add the package, as a caller would.
- **A new model,** in Python, written from README.md and NOTES.md. It agreed on every result, failure
  and count for a million mixed calls natively, 100,000 as JavaScript and 30,000 as Wasm. They had
  every kind of call, both ends of Int, sizes around 2^53, bits that were all 0 or all 1, two pools
  and their copies, and run-outs that were repeated or given up on, with refusals and bytes between.
- **Items:** NaN, equal texts, empty records, nested lists, values that can't be copied, and part of
  an array. That caller had `must not panic`, and could be released.
- **Large inputs,** each in under two seconds: deranging ten million items, drawing half of them,
  adding 100 MB off a byte boundary, taking out a million positions spaced by powers of two, and
  large draws on stuck bits. A million one-byte requests took 6 ms, from 10 MB or from 100 MB.
- **The demo,** with a replay and with bad or short hex, and **README's day's-end program,** with a
  file that was empty, cut short, behind a link, used by two runs at once, or couldn't be saved.

### For the owner to decide
These follow from what README.md or NOTES.md already says, but they could hurt a user.
1. **The day's-end example can deal from the same bits twice.** README says that the file holds the
   used bits until it's written, but only warns about being killed. Should the example itself claim
   its bytes from the file before it plays, since callers will copy it?
   - Two runs that were started together, on one random.bin of 1,000 bytes, dealt the same three
     hands and the same prize in 50 tries of 50, and neither gave a warning. README's advice to write
     back first would shorten that window, but wouldn't close it.
   - When the save failed, at a limit on file size, the run reported it only after dealing. The next
     run dealt the same hands.
2. **A replay can differ without warning after a request for bytes fell short.** From the byte 9e,
   `take_bytes(2)` gives 9e. Add 37 79, and `below(256)` is 55. With all three bytes there from the
   start, the same calls give 9e 37 and 121. This is NOTES.md's first open question. README gives
   the exception under "Handing back bytes", but "Running out" promises the replay without it.
3. **A request for no bytes changes a repeat.** On the bits 111111110, `below(1000)` runs out. Add
   37 79 and repeat it, and it's 615. With `take_bytes(0)` before the adding, it's 221. Both are fair.
   This is NOTES.md's second open question.

The owner has already settled that a subset has no size limit. All of 2^27 positions took 1 GB.

## 2027-01-06, of 79ec682
**One small bug, in an example in README.md.** No call gave a wrong or unfair answer.

### The bug
**README's `deal` takes minutes on a long list, where seconds would do.**
- **Input:** `deal`, copied from "Running out", with an empty supply and 30 million short texts, such
  as the lines of a large file. It was built natively, by `stet build`.
- **The right answer** is a shuffle in a few times what one try takes. README offers `deal` as the
  way to keep repeats cheap, and gives it no size limit. With enough bits already in the supply, the
  same program took 6 s, or 2 s for ten million texts.
- **What it did:** it took 148 s, and 170 s in another run. Ten million texts took 18 s, so the time
  grows with about the square of the size. A million, as in test/readme.sh, took 0.4 s.

### What was tried
This looked where the review above didn't, again from projects that add the package.
- **Large inputs as JavaScript and Wasm,** by `stet test`, against the native answers: a run-out and
  its repeat at bit 2^31 and at bit 2^32, a million draws, put-backs and take-outs on the largest pool,
  evenly spaced positions, samples and orders of a million, and a million requests for a byte. They
  all agreed, and the slowest took 16 s. Two larger cases ran out of memory, as below.
- **Eight tasks sharing a supply and a pool,** each adding a byte when it ran out. Together they drew
  the 400 positions that one draw gives, from as many bits.
- **A cheat** who reorders the pool or the items between a run-out and its repeat, on every string of
  16 bits, cut at nine places. Every outcome still came out equally often.
- **README's way to rebuild a pool,** on 20,000 histories with run-outs and refusals.
- **Eight small callers with `must not panic`,** each using only a few of the calls. All were proved.
- **README's figures.** A shuffle of 52 took 277.8 bits, a derangement 514, 5 from a pool of 52 took
  33.0, and 25 from a million 506.4. A million shuffles took 35 MB.

### For the owner to decide
The three points above are still open. These also follow from what README.md says.
1. **README's way to free used bits is costly if many are unused.** Should it warn of that, or give
   another way? With 35 MB unused, `Bits.from_bools(bits.into_unused())` peaked at 300 MB natively.
   As JavaScript, `into_unused` alone stopped with "Memory" at 15 MB, though 14 MB worked. There,
   `take_bytes` and then `into_unused` moved all 35 MB to a new supply.
2. **A large pool grows even if it's always refilled.** Is that acceptable for a pool that's kept for
   long? Drawing one from the largest pool and putting it back, four million times, took 250 MB. As
   JavaScript, taking 8.3 million out of a billion filled a 2 GB heap, and ended the process.
3. **A pool can be copied by accident.** Should README say that it takes no `copy`? After
   `var seat = Table { deck }`, with a pool of 5 and the bytes 9e 37 79 b9 7f 4a 7c 15, drawing 3 from
   `seat.deck` gave 4, 0, 2, and 3 from `deck` then gave 3, 2, 0. `stet check` gave no warning.
