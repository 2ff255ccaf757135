# Notes

## Open questions
SPEC.md is a short brief, so these were decided here.

- **What of damage that passes a slot's check?** That takes at least six flipped bits in one slot.
  Rules 3 to 5 can't be kept then, since the memory can be bit for bit that of another table, with
  one damaged slot or none. A repair can even copy the error to a second slot (README.md has the
  cases). Refusing a repair that changes many bits would catch some of them, but would turn exact
  repairs, such as that of a wiped slot, into losses. So a lone slot that fails is always rebuilt.
  The owner may prefer the other trade, or a narrower one: refuse a repair only if the failing slot
  is one flip away from a different valid slot.
- **Should every call check parity?** A call checks only the slots that it passes. So until the patrol
  comes, it can call a key absent in a group whose parity disagrees, or make a slip last (README.md
  has the cases). Checking parity would stop a lone slip from doing that, but would add the cost of a
  patrol step for each group that a call touches.
- **Does a large table have to recover quickly while it's still uncertain?** Probes cross lost slots
  until they're forgotten, so storing everything again after a wide loss takes quadratic time. That
  doesn't matter at a small satellite's size, and README.md gives a quick way for larger tables.
  Avoiding it altogether would take a fifth state for a slot, which is doubted but ends a probe.
- **What is a parameter?** A 32-bit key with a 64-bit value. A float is stored as its bits.
- **How large is the table?** The program chooses when it's built, and the table never grows.
- **Does "any stored bit" include the table's own counters?** Yes. The patrol's position and the
  report are kept in a checked group too, so the table has no unprotected bit.
- **How long does uncertainty last?** Nothing can say which key a lost slot held. So a key that it
  could have held is uncertain whenever it isn't in the table, until the program says that it has
  stored all of its parameters again.

## Rules that must always hold
1. Any single flipped bit in a slot group is repaired exactly.
2. A slot that fails its check is never treated as empty, and its value is never returned.
3. If damage beyond repair could hide a key, a lookup says "uncertain" and never "absent", until the
   program forgets the loss. A loss that hasn't been reported can't be forgotten.
4. A lookup that finds a key gives the value that was last stored for it. A removed key doesn't come
   back.
5. No repair or loss goes unreported, and the patrol reaches every slot.
6. Whatever is in the table's memory, no call crashes, hangs or uses the heap.

## Other rules that a user would notice
- A loss counts slots and not keys. A lost slot may have been empty, or one of the table's own. A
  parity slot that's damaged along with others is rewritten, and isn't counted.
- If the patrol's position is lost, it starts again from the first group.
- A key that a loss could have taken is uncertain after it's removed, even if it was found before.
- A report's counts stop at the largest `u64`.
