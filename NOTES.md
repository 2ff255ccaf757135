# Notes

## Open questions
SPEC.md and the tickets leave these open, so they were decided here.

- **What if a loss comes in the middle of `forget_losses`?** Its marks may have been cleared with the
  old ones. So the call fails, and every key that isn't in the table is uncertain until the next one
  succeeds. That's more doubt than the loss calls for, but keeps rule 3.
- **What is a parameter?** A 32-bit key with a 64-bit value. A float is stored as its bits.
- **How large is the table?** The program chooses when it's built, and the table never grows.
- **Does "any stored bit" include the table's own counters?** Yes. The patrol's position and the
  report are kept in a checked group too, so the table has no unprotected bit.
- **How long does uncertainty last?** Nothing can say which key a lost slot held. So a key that it
  could have held is uncertain whenever it isn't in the table, until the program says that it has
  stored all of its parameters again.

## Rules that must always hold
1. Any single flipped bit in a slot group is repaired exactly.
2. A slot that fails its check is never treated as empty, and its value is never returned.
3. If damage beyond repair could hide a key, a lookup says "uncertain" and never "absent", until the
   program forgets the loss. A loss that hasn't been reported can't be forgotten.
4. A lookup that finds a key gives the value that was last stored for it. A removed key doesn't come
   back.
5. No repair or loss goes unreported, and the patrol reaches every slot.
6. Whatever is in the table's memory, and whatever bytes it's given, no call crashes, hangs or uses
   the heap.
7. A loaded table never gives a value that its save didn't hold, never mixes two saves, and never
   calls absent a key that was found or uncertain in that save.
8. Saving and listing change no key's value, hide no key, and leave no repair or loss unreported.
9. A lookup straight after an addition finds the total that it gave. That's the key's value, or 0 if
   it's absent, plus the amount, and stops at the largest `u64`.
10. An addition changes no other key's value, and one that's refused changes no value at all.
11. One flip, whenever it comes, never gives a wrong value, hides a key, or hides or invents a loss.
    These rules hold at any moment of any call, but a flip that the call overwrites isn't counted.
12. A slot that fails its check, even straight after a repair, never makes a stored key absent or
    restarts its count.
13. A separate program that uses every call can be released.

Rules 3 to 5, 7 and 10 to 12 can't be kept once damage slips past a slot's check, which takes at
least six flipped bits in one slot. README.md has the cases. Rule 7 also needs each image to be
copied in order, over erased bytes or an image with another number, and to be erased if it doesn't
read back as it was saved.

## Other rules that a user would notice
- A loss counts slots and not keys. A lost slot may have been empty, or one of the table's own. A
  parity slot that's damaged along with others is rewritten, and isn't counted.
- If the patrol's position is lost, it starts again from the first group.
- A key that a loss could have taken is uncertain after it's removed, even if it was found before.
- A report's counts stop at the largest `u64`.
- A lone slot that fails its check is always rebuilt, however many bits that changes.
- `get`, `put`, `add` and `remove` check only the slots that they pass, and needn't check parity.
- If a counter is uncertain and the table is full, an addition is refused as uncertain.
- An addition that's refused still repairs and counts the damage that it passed.
- An image whose counts are beyond repair still loads. Its report has that loss, and is partial.
- An image whose first frame is for another capacity is refused as that, even if the rest is missing
  or torn. If two images are both refused, the refusal is "another capacity" if either's is.
- A copy that's cut short can load with a repair, if just one slot of a frame is unlike a whole
  save's.
- A save that's refused for its buffer checks and changes nothing.
- Saving and listing don't move the patrol on, and a loaded table's patrol goes on from where it was.
- A repair or loss that's unreported at a save is reported by the table that was saved, and again by
  each table that's loaded from that image.
- A list is incomplete while any loss among the parameters hasn't been forgotten, even if they've all
  been stored again, since other keys are still uncertain.
