# Reviews

## 2027-01-09, at db4ccb3
**No bug was found.** The library was called from a separate program, added as README.md says.

### What was tried
- README.md's sample, which builds and releases, and the demo. Both print what they should.
- About 15 million random calls against an independent model, in tables for 1, 8, 21, 56 and 200.
  They had full tables, keys that all collide or wrap around, the largest keys and totals, and flips
  anywhere, from none to storms.
- A decoder written from README.md's layout. It agreed with `load` on every answer, refusal and
  report, for over 100,000 images, most of them damaged, and 11,000 with arbitrary slots.
- 45,000 resets with two images, as README.md advises, with copies and erasures cut short and flips
  in flash. No load gave a wrong value, mixed two saves or hid a key.
- The check, worked out separately: it catches any five flips, any unbroken run, any damage to two
  bytes or within 24 neighbouring bits, and any 16-bit fill.
- Tables of 87,000 slots, 75% and 100% full, with seven patterns of loss and 17 strides of key.
  Storing or removing every key, a patrol, a list and the quick recovery each took under 0.4 s.

Flips in the middle of a call weren't tried, since `flip_bit` can't make one.

### Gaps that could hurt a user, for the owner to decide
README.md or NOTES.md allows each of these, so none is counted as a bug. The worst come first.

1. **A flash page that wasn't written mixes two saves, with no warning.** In a table for 200, save
   keys 1 to 150 as number 6, add 1000 to each value, and save as number 8. Copy 8 over 6, but leave
   bytes 1024 to 1279 as they were. It loads as number 8 with 11 values from save 6, an empty report
   and a complete list. Likewise in memory, one whole group copied over another left 5 keys absent,
   with an empty report. Should that be noticed, or should README.md say to read each copy back?
2. **A reset during recovery leaves keys uncertain, with no loss to report.** Store 256 = 41, flip a
   bit of its slot and one of its parity, patrol, take the report, save and load. The loaded report
   is empty, and `add(256, 1)` is refused. README.md only says to recover after "a report that has
   losses", so a program that follows it never counts again. `forget_losses` succeeds, and the count
   then restarts at 1. Should README.md say to recover after a load whose list is incomplete?
3. **A counter can give the same total twice.** Count to 1 and save, count to 2 and save the other
   image, then flip a bit in bytes 40 and 60 of that one. `load_newer` takes the first, and the next
   total is 2 again. The report is empty, and only `is_other_refused` warns of it. That matters if a
   boot count is used as a unique number.
4. **A slip and one more flip in a group leave no loss to report.** Store 1 = 100 and 2 = 200, flip
   the seven bits that make key 1's slot a valid 101, and flip one bit of key 2. After the patrol
   they're 101 and 201, and the report has one repair. The same in the table's own group wiped an
   unreported loss: `forget_losses` succeeded, and the lost key was absent. This follows from the
   settled rule that a lone failing slot is always rebuilt.
5. **A slip to empty restarts a counter.** With 1 = 41, `add(1, 1)` then gave 1. The patrol
   afterwards reported seven losses, and made the key uncertain.
6. **The ordinary recovery is slow in a large table.** With every slot lost, looking up and storing
   65,000 keys took 110 s, against 9 ms for the quick recovery, which was settled as enough.
7. **README.md overstated what fits on the stack,** at sizes far beyond a satellite's. 3.4 million
   slots load, but loading and listing in one function only builds with `Box`. Without it, 2 million
   work. A caller that also made a second table stopped with `Depth` at 1.8 million.
