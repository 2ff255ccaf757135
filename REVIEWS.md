# Reviews

## 2027-01-09, at db4ccb3
**No bug was found.** The library was called from a separate program, added as README.md says.

### What was tried
- README.md's sample, which builds and releases, and the demo. Both print what they should.
- About 15 million random calls against an independent model, in tables for 1, 8, 21, 56 and 200.
  They had full tables, keys that all collide or wrap around, the largest keys and totals, and flips
  anywhere, from none to storms.
- A decoder written from README.md's layout. It agreed with `load` on every answer, refusal and
  report, for over 100,000 images, most of them damaged, and 11,000 with arbitrary slots.
- 45,000 resets with two images, as README.md advises, with copies and erasures cut short and flips
  in flash. No load gave a wrong value, mixed two saves or hid a key.
- The check, worked out separately: it catches any five flips, any unbroken run, any damage to two
  bytes or within 24 neighbouring bits, and any 16-bit fill.
- Tables of 87,000 slots, 75% and 100% full, with seven patterns of loss and 17 strides of key.
  Storing or removing every key, a patrol, a list and the quick recovery each took under 0.4 s.

Flips in the middle of a call weren't tried, since `flip_bit` can't make one.

### Gaps that could hurt a user, for the owner to decide
README.md or NOTES.md allows each of these, so none is counted as a bug. The worst come first.

1. **A flash page that wasn't written mixes two saves, with no warning.** In a table for 200, save
   keys 1 to 150 as number 6, add 1000 to each value, and save as number 8. Copy 8 over 6, but leave
   bytes 1024 to 1279 as they were. It loads as number 8 with 11 values from save 6, an empty report
   and a complete list. Likewise in memory, one whole group copied over another left 5 keys absent,
   with an empty report. Should that be noticed, or should README.md say to read each copy back?
2. **A reset during recovery leaves keys uncertain, with no loss to report.** Store 256 = 41, flip a
   bit of its slot and one of its parity, patrol, take the report, save and load. The loaded report
   is empty, and `add(256, 1)` is refused. README.md only says to recover after "a report that has
   losses", so a program that follows it never counts again. `forget_losses` succeeds, and the count
   then restarts at 1. Should README.md say to recover after a load whose list is incomplete?
3. **A counter can give the same total twice.** Count to 1 and save, count to 2 and save the other
   image, then flip a bit in bytes 40 and 60 of that one. `load_newer` takes the first, and the next
   total is 2 again. The report is empty, and only `is_other_refused` warns of it. That matters if a
   boot count is used as a unique number.
4. **A slip and one more flip in a group leave no loss to report.** Store 1 = 100 and 2 = 200, flip
   the seven bits that make key 1's slot a valid 101, and flip one bit of key 2. After the patrol
   they're 101 and 201, and the report has one repair. The same in the table's own group wiped an
   unreported loss: `forget_losses` succeeded, and the lost key was absent. This follows from the
   settled rule that a lone failing slot is always rebuilt.
5. **A slip to empty restarts a counter.** With 1 = 41, `add(1, 1)` then gave 1. The patrol
   afterwards reported seven losses, and made the key uncertain.
6. **The ordinary recovery is slow in a large table.** With every slot lost, looking up and storing
   65,000 keys took 110 s, against 9 ms for the quick recovery, which was settled as enough.
7. **README.md overstated what fits on the stack,** at sizes far beyond a satellite's. 3.4 million
   slots load, but loading and listing in one function only builds with `Box`. Without it, 2 million
   work. A caller that also made a second table stopped with `Depth` at 1.8 million.

## 2027-01-09, at 556bd53
**Two bugs were found.** This review looked where the one above didn't.

### Bugs, worst first
**1. A program that calls `list`, `load` or `load_newer` can't be released.**
- Input: make a program with `stet new app tool`, add the library as README.md says, and run
  `stet release` with this as src/main.stet, and the starter's other sources removed:
  ```stet
  import sat/paramtable { ParamTable }

  fn main() {
    var params = ParamTable<200>.new()
    params.put(1, 10)
    Console.print("{params.list().entries().size}")
  }
  ```
- Right answer: it's released, as README.md's sample is. SPEC.md asks for a package that other
  programs import, and README.md offers these calls to them.
- What it did: `deps/sat.paramtable/paramtable.stet:305:3: error: unproved`, with "Its author needs to
  fix it", and nothing was built. `load` and `load_newer` give the same at 353:19. So no released
  program can get its parameters back after a reset.
- `list` and `load` failed for 7, 56, 100 and 200. So did the demo as a separate program, and a C
  library. `stet prove deps`, `--thorough` and a claim in the caller didn't help. The other calls
  release. The caller's `stet build` and `stet prove` pass, and so does releasing the package or the
  demo inside this folder, so only a separate caller's release shows it.

**2. One flip during a call can give a wrong list, or hide a loss.** README.md says that the proofs
assume flips between calls. But SPEC.md and rules 1 to 5 in NOTES.md make no such exception, and
radiation doesn't wait for a call to end. Each case needs a flip within that call, so they're rare
unless a program lists often.

Each starts from a table for 200, in which keys 1 to 150 hold ten times the key. A C program called a
release build of a thin wrapper, made in a copy of this folder, and flipped a bit of the table's own
memory. It either single-stepped the call by the trap flag, or flipped from a timer's signal.

| Input | Right answer | What it did |
|-|-|-|
| Flip bit 20 of key 1's value during `list`. | 1 = 10, since one flip is repaired, and a failing slot is never empty or returned (rules 1 and 2). | It listed 1 = 1048586, or left key 1 out. Both lists were **complete**. One or the other happened at 81% of the instructions tried. |
| Call `list` at full speed, and flip a random bit of a stored value at a random moment. | The same. | Of 10,000 lists, 7,072 had a wrong value, 1,645 lacked a key, and none was incomplete. |
| Lose key 1, by a flip in its slot and one in its parity, and a `get`. Flip bit 0 of the count of losses during `take_report`. | One loss, in this report or the next (rule 5). | At 320 of 510 instructions, no report had the loss or was partial. `forget_losses` then succeeded, and key 1 was absent. |
| The same, but flip that bit near the end of `forget_losses`, with no report taken. | `UnreportedLoss` (rule 3). | It succeeded, and key 1 was absent, at 319 of 11,727 instructions. |
| With no loss, flip bit 20 of either count during `take_report`. | One repair, now or in the next report. | It reported 1048576 repairs, or as many losses. |
| Flip bit 3 of key 1's value, and then bit 20 during the `get` or `add(1, 1)` that repairs it. | 10 and 11, or uncertain (rules 2, 3 and 9). | `get` said **absent**, and `add` stored and gave **1**, each at 617 of about 1,000 instructions. The report had no loss. |

### A gap that could hurt a user, for the owner to decide
The seven above are still open.

8. **A stuck bit can make a stored key absent.** In that same table, hold bit 40 of key 146's value
   at 1. `get(146)` said absent, and `add(146, 1)` gave 1 where the count was 1460. Of the 150 keys, 3
   were absent like this, and the other 147 uncertain. README.md only says that the table "can't work
   around" a stuck bit. Should such a key always be uncertain?

### What else was tried, and held
- One flip after each instruction of `get`, `put`, `add`, `remove` and `patrol` in an undamaged table,
  in the value, key and check of each slot of the group in use. One flip of a value, likewise, in
  `save` and `forget_losses`. No value was wrong or lost. A flip that the call overwrote wasn't counted.
- Each of the 30,720 bits of a table for 200, flipped between calls in real memory and not by
  `flip_bit`. Every answer was right, and each flip was one exact repair.
- 600,000 random steps with flips, saves, loads and lists, in optimized, `--dev`, `--min`, JavaScript
  and wasm builds. A digest of the answers and image bytes was the same in all five. An aarch64 build
  compiled, but wasn't run.
- The calls under valgrind, with a full table, a loss and a short image: no allocation, and no error.
- 65,000 keys in 87,000 slots, as floats, four-letter names, subsystem numbers and ten strides.
  Storing, finding or removing them all took under 20 ms, except for a stride of 46,368, which was
  chosen to defeat the hash, and took up to 3.2 s.
