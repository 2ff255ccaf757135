# Notes

## Rules that must always hold
These hold at any moment of any call.

1. Any single flipped bit in a slot group is repaired exactly, even in the table's own group. So one
   flip never gives a wrong value, hides a key, or hides or invents a loss.
2. A slot that fails its check, even straight after a repair, is never treated as empty, and its
   value is never returned. So it never makes a stored key absent or restarts its count.
3. If damage beyond repair could hide a key, a lookup says "uncertain" and never "absent", until the
   program forgets the loss. A loss that hasn't been reported can't be forgotten, so one that comes
   in the middle of `forget_losses` may fail the call and leave every missing key uncertain.
4. A lookup that finds a key gives the value that was last stored for it, and a removed key doesn't
   come back. So an addition changes no other key's value, and none at all if it's refused.
5. No repair or loss goes unreported, and the patrol reaches every slot. A flip that a call
   overwrites isn't counted.
6. A loaded table never gives a value that its save didn't hold, never mixes two saves, and never
   calls absent a key that was found or uncertain in that save.
7. Saving and listing change no key's value, hide no key, and report whatever they mend.
8. A lookup straight after an addition finds the total that it gave. That's the key's value, or 0 if
   it's absent, plus the amount, and stops at the largest `u64`.
9. Whatever is in the table's memory, and whatever bytes it's given, no call crashes, hangs or uses
   the heap.
10. A separate program that uses every call can be released.

Rules 3 to 6, and the second sentences of rules 1 and 2, can't be kept once damage slips past a
slot's check, which takes at least six flipped bits in one slot. README.md has the cases. Rule 6 also
needs each image to be copied to flash as README.md says.

## Other rules that a user would notice
- A lost slot counts as a loss even if it was empty, or one of the table's own. A parity slot that's
  damaged along with others is rewritten, and isn't counted.
- If the patrol's position is lost, it starts again from the first group.
- Saving and listing don't move the patrol on, and a loaded table's patrol goes on from where it was.
- If a counter is uncertain and the table is full, an addition is refused as uncertain.
- An image whose counts are beyond repair still loads. Its report has that loss, and is partial.
- An image whose first frame is for another capacity is refused as that, even if the rest is missing
  or torn. If two images are both refused, the refusal is "another capacity" if either's is.
- A copy that's cut short can load with a repair, if just one slot of a frame is unlike a whole
  save's.
