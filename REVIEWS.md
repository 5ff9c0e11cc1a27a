# Reviews

## 2027-01-06, of 0c77746
**No bug found.**

### What was tried
All of it ran from separate projects that add the package, as a caller would.
- **A new model,** in Python, written from README.md and NOTES.md. It agreed on every result, failure
  and count for a million mixed calls natively, 100,000 as JavaScript and 30,000 as Wasm. They had
  every kind of call, both ends of Int, sizes around 2^53, bits that were all 0 or all 1, two pools
  and their copies, and run-outs that were repeated or given up on, with refusals and bytes between.
- **Items:** NaN, equal texts, empty records, nested lists, values that can't be copied, and part of
  an array. That caller had `must not panic`, and could be released.
- **Large inputs,** each in under two seconds: deranging ten million items, drawing half of them,
  adding 100 MB off a byte boundary, taking out a million positions spaced by powers of two, and
  large draws on stuck bits. A million one-byte requests took 6 ms, from 10 MB or from 100 MB.
- **The demo,** with a replay and with bad or short hex, and **README's day's-end program,** with a
  file that was empty, cut short, behind a link, used by two runs at once, or couldn't be saved.

### For the owner to decide
These follow from what README.md or NOTES.md already says, but they could hurt a user.
1. **The day's-end example can deal from the same bits twice.** README says that the file holds the
   used bits until it's written, but only warns about being killed. Should the example itself claim
   its bytes from the file before it plays, since callers will copy it?
   - Two runs that were started together, on one random.bin of 1,000 bytes, dealt the same three
     hands and the same prize in 50 tries of 50, and neither gave a warning. README's advice to write
     back first would shorten that window, but wouldn't close it.
   - When the save failed, at a limit on file size, the run reported it only after dealing. The next
     run dealt the same hands.
2. **A replay can differ without warning after a request for bytes fell short.** From the byte 9e,
   `take_bytes(2)` gives 9e. Add 37 79, and `below(256)` is 55. With all three bytes there from the
   start, the same calls give 9e 37 and 121. This is NOTES.md's first open question. README gives
   the exception under "Handing back bytes", but "Running out" promises the replay without it.
3. **A request for no bytes changes a repeat.** On the bits 111111110, `below(1000)` runs out. Add
   37 79 and repeat it, and it's 615. With `take_bytes(0)` before the adding, it's 221. Both are fair.
   This is NOTES.md's second open question.

The owner has already settled that a subset has no size limit. All of 2^27 positions took 1 GB.
