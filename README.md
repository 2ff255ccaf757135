# paramtable
This package keeps a small satellite's parameters in a hash table that repairs itself when radiation
flips a bit. In an ordinary table, one flip can change a value, or make a slot look empty and hide
every key beyond it. Here each slot has a check, and each group of seven has a parity slot from which
any one of them can be rebuilt. Worse damage is a *loss*, and a key that it could have taken is
`:uncertain` and never `:absent`.

Keys are `u32` and values are `u64`, so store a float as its bits. You choose the table's size when
you build your program. It never grows, and never uses the heap.

## How to use it
Add it to your program with `stet add PATH/TO/THIS/FOLDER sat/paramtable`. Then there are five jobs:
1. **Store and look up** parameters with `put` and `get`. A lookup repairs the slots that it passes.
2. **Patrol** on every tick of your main loop, so that damage is repaired before more can join it.
3. **Recover** when a report has a loss. Store each missing parameter again, and forget the loss.
4. **Save** an *image* of the table to two places in flash, in turn.
5. **Start again** after a reset. Load the newer image, and recover, since it may hold a loss too.

This program does all five:

```stet
import sat/paramtable { ParamTable, group_bits, slot_bits }

type Params = ParamTable<200>  // There's room for at least 200 parameters.

const radio_hz: u32 = 0x300
const beacon_seconds: u32 = 0x100
const defaults: List<(u32, u64)> = [(radio_hz, 437_425_000), (beacon_seconds, 30)]

// This stands in for two places in flash, which outlast a reset.
const image_size = 4096  // That's what Params.image_size() returns.
type Flash = [[u8; image_size]; 2]

type Satellite { params: Params, last_save: u64 }

fn start(flash: Flash) -> Satellite {
  var satellite = {
    chosen = Params.load_newer(flash[0], flash[1])
    Satellite { params: chosen.params, last_save: chosen.number }
  } catch _ {
    Satellite { params: Params.new(), last_save: 0 }  // Neither image can be used.
  }

  _ = satellite.params.take_report()
  satellite.recover()
  satellite
}

fn Satellite.tick(edit self) {
  @params.patrol()
  report = @params.take_report()
  if report.repairs > 0 { Console.print("repaired {report.repairs}") }
  if report.losses > 0 {
    Console.print("lost {report.losses}")
    @recover()
  }
}

// Call this after taking a report.
fn Satellite.recover(edit self) {
  for (key, value) in defaults {
    if @params.get(key) is not :found(_) { @params.put(key, value) }
  }

  // This only fails if there's been another loss, which the next tick will recover from.
  @params.forget_losses() catch _ { return }
}

fn Satellite.save(edit self, edit flash: Flash) {
  number = @last_save + 1
  var buffer = [u8(0); image_size]
  @params.save(edit buffer, number)

  // Erase the older image, copy the new one from its first byte to its last, and read it back.
  edit place = flash[Int(number % 2)]
  place.fill(0xff)
  place.copy_from(buffer)
  if place == buffer { @last_save = number } else { place.fill(0xff) }
}

fn Satellite.show(edit self, name: Str, key: u32) {
  match @params.get(key) {
    :found(value) => Console.print("{name} is {value}")
    :absent => Console.print("{name} isn't set")
    :uncertain => Console.print("{name} may have been lost")
  }
}

fn main() {
  var flash: Flash = [[0xff; image_size]; 2]
  var satellite = start(flash)
  satellite.params.put(radio_hz, 437_500_000)
  satellite.params.put(beacon_seconds, 60)

  // One flipped bit is repaired.
  radio_bit = satellite.params.first_bit_of(radio_hz) else panic("it was just stored")
  satellite.params.flip_bit(radio_bit)
  satellite.show("radio_hz", radio_hz)
  satellite.tick()

  // A flip in a slot and another in its group's parity are a loss.
  beacon_bit = satellite.params.first_bit_of(beacon_seconds) else panic("it was just stored")
  satellite.params.flip_bit(beacon_bit)
  satellite.params.flip_bit(beacon_bit - beacon_bit % group_bits + 7 * slot_bits)
  satellite.show("beacon_seconds", beacon_seconds)
  satellite.tick()

  satellite.save(edit flash)
  var after_reset = start(flash)
  after_reset.show("radio_hz", radio_hz)
  after_reset.show("beacon_seconds", beacon_seconds)
}
```

It prints:

```text
radio_hz is 437500000
repaired 1
beacon_seconds may have been lost
lost 1
radio_hz is 437500000
beacon_seconds is 30
```

demo/main.stet also counts its boots, and loses power in the middle of a save. Build it with
`stet build demo/main.stet -o tmp/demo`.

## The calls
| Call | What it does |
|-|-|
| `get(key)` | Returns `:found(value)`, `:absent` or `:uncertain`. |
| `put(key, value)` | Stores or replaces a value. It fails with `Full` if all `capacity()` slots hold other keys. |
| `add(key, amount)` | Adds to a [counter](#counters), and stores and returns the total. It fails with `Full` if a new counter has no room, and with `Uncertain` if `get` would say `:uncertain`. |
| `remove(key)` | Removes a key, and returns what `get` would have. |
| `patrol()` | Checks and mends the next eight slots. `patrol_steps()` calls cover the whole table. |
| `take_report()` | Returns how many slots were repaired and lost since the last report. `is_partial` is true if those counts were themselves lost. |
| `forget_losses()` | Ends all uncertainty. It fails with `UnreportedLoss` if there's been a loss since the last report. |
| `list()` | Checks and mends the whole table. The result's `entries()` have each `key` that `get` would find, with its `value`, once and in any order. Its `is_complete` is true if no key is uncertain. |
| `save(edit buffer, number)` | Checks and mends the whole table, and writes an image of `ParamTable<n>.image_size()` bytes. It fails with `ShortBuffer` if that doesn't fit. |
| `ParamTable<n>.load(bytes)` | Returns the image's table as `params`, and its `number`. It fails with the `Refusal` `:other_capacity` or `:not_whole`. |
| `ParamTable<n>.load_newer(first, second)` | Loads one of two images. It also returns the `source`, which is `:first` or `:second`, and `is_other_refused`. |
| `flip_bit(bit)` | For tests: flips any one of the `bit_count()` stored bits. Aim it with `first_bit_of(key)`, `slot_bits` and `group_bits`. |

## Counters
A counter is an ordinary parameter, and `boots = params.add(boot_count, 1)` counts with it. A key
that's absent, because it was never stored or was removed, starts from 0, and an amount of 0 creates
it like any other. The total stops at 18446744073709551615, which isn't a refusal. An addition probes
once, and repairs and counts the damage that it passes as a lookup does, even if it's refused.

A key that's [uncertain](#damage) doesn't start again from 0, since its count may have been lost.
Adding to it fails with `Uncertain`, even if it's really new or was removed, until you `put` a value
to go on from, or call `forget_losses`. After that call, a counter that was lost starts from 0.

**A counter can give the same total twice.** If the newer of two images is refused, `load_newer`
falls back to the older one, and the counter goes on from there. The report is empty, and only
`is_other_refused` warns of it. So don't use a total as a number that has to be unique.

## Damage
| In one group | What happens |
|-|-|
| One slot is damaged and fails its check, however many of its bits flipped | It's rebuilt exactly. That goes for the parity slot too. |
| Two or more slots fail | Their contents are lost. The other slots are kept, and protected again. |
| Every slot passes, but the parity disagrees | The patrol can't tell which is wrong, so all seven are lost. |

Nothing says which key a lost slot held. So any key whose probe could have reached that slot is
`:uncertain` while it isn't in the table, even if it was never stored or you removed it. Other keys
are unaffected, and the slot can be used again. A list stays incomplete until the loss is forgotten,
even if you've stored every parameter again. To recover from a report that has losses, or after a load whose list is
incomplete, `put` each of your parameters that's uncertain, and then call `forget_losses`. If that
fails, there's been another loss, so take the report and go through your parameters again before you
retry.

The table guards only its own memory, which includes its counts and the patrol's position. It
doesn't guard code, the stack, registers or your own bytes, such as a list or a buffer.

### Damage during a call
A bit of the table can flip at any moment of any call. Each call checks a copy of what it reads, and
uses only that copy. So the flip is repaired and counted like any other, by that call or a later
one, or else the call overwrites it, and it isn't counted. One during `save` can reach the image,
and is repaired when that's loaded.

A **stuck bit** never makes a stored key absent, restarts a count or drops a key from a complete
list, but the table doesn't work around it. It keeps using that slot, and rebuilds it from parity
whenever it's read, which counts as a repair each time. That uses up the group's protection, in
memory and in each image, so one flip in another of its slots is a loss. Stuck bits in two slots of a
group can be a new loss whenever it's checked, so that `forget_losses` never succeeds.

If a loss comes in the middle of `forget_losses`, as a flip beside a stuck bit can, the call may
fail and leave every key uncertain that isn't in the table. Recover as from any other loss.

### Damage that slips past the check
The check catches up to five flipped bits in a slot, any unbroken run of flipped bits, and a slot
that's wiped to zeros or ones. It misses about one random overwrite in a billion, and a copy of
another valid slot. Lookups don't check parity, so they trust such a slot, and can give a wrong value
or call a stored key absent. What happens next depends on the rest of its group, when that's next mended:

| The rest of the group | What happens |
|-|-|
| It's undamaged | The patrol finds that the parity disagrees, and all seven slots are lost. |
| One slot fails its check | That slot is rebuilt from the wrong one, so **both are wrong for good**. The report has one repair and no loss. |
| Two or more slots fail | Those are lost, and the wrong slot is kept for good. |
| Another slot slipped, by the same bits | The parity agrees, so neither is ever noticed. |

Calls that come before the patrol can also make a slip last. A `remove` can move the wrong slot to
another group, where it's trusted for good. And if a slot slips to look empty, a `put`, `add` or
`remove` of a key beyond it misses that key, whose old value comes back once the group is given up.
Both report a loss, but the key isn't uncertain.

Frequent patrols shorten the time in which any of this can happen. If a wrong value would be
dangerous, check its range as well, and after a loss store every parameter again.

## Saving and loading
An image keeps the table's protection and its uncertainty, so each key of a loaded table answers as
it did just after the save. Saving takes no report and forgets no loss. Bytes beyond the image are
left alone by saving, and ignored by loading.

Loading checks the whole image, and repairs or loses its slots [just as in memory](#damage). The
loaded table's next report has that, and whatever was unreported at the save. If the framing at either
end is beyond repair, the image is refused as `:not_whole`, and so is blank flash.

**Recover after any load whose list is incomplete,** even if its report is empty. A loss that was
reported before the save isn't reported again, but its keys stay uncertain, and adding to them is
refused, until you finish [recovering](#damage): take the report, `put` each parameter that's
uncertain, and call `forget_losses`. The demo's start-up does that.

Copy an image to flash **from its first byte to its last**, over erased bytes or an image with
**another number**. If the power fails partway, the result is then refused, or loads as exactly the
old save or the new one, with that save's number. Reused numbers and writes in another order aren't
covered, and can load as a mix of two saves.

**Read each copy back, compare it with the buffer, and erase it if it differs.** If a page wasn't
written, and still has an older save's bytes, nothing in the image shows that. It loads as a mix of
two saves, with the new number, an empty report and a complete list. A reset before the comparison
can still leave such a copy, unless you erased the flash first, which makes that page a loss.

Keep two images, and overwrite them in turn. Of those that aren't refused, `load_newer` takes the
one with the higher number, or the first on a tie, even if it has losses. It takes nothing from the
other, and fails only if both are refused. Write the next save over the one that it didn't take,
with a higher number. If that one was refused, **erase it first**, since it may be a damaged save
that has the very number you're about to use.

## The image's layout
An image of a table with capacity C has C / 7 + 3 groups of 128 bytes, so that of `ParamTable<200>`
is 4,096 bytes. Every number is little-endian, on any machine.

| Groups, in order | What their seven data slots hold |
|-|-|
| A frame | Slot 0 has the save's number as its value, and slot 1 has C. Both are used, with the key `0x31495450` ("PTI1"). The other five are empty. |
| C / 7 groups of parameters | Positions 0 to C - 1 of the hash table. |
| The table's own group | The values of slots 0 and 1 are the repairs and losses that were unreported, and the report is partial if either slot is doubted. Slot 2's value, modulo C / 7, is the next group to patrol. |
| The frame again | The same bytes as the first. |

A group is seven data slots and then their XOR, which is the parity slot. A slot is 16 bytes: a `u64`
value, a `u32` key and a `u32` check. With `low` and `high` as the halves of the value, and `rotl` as
a 32-bit rotation to the left:

```text
spread(word, r, s) = word ^ rotl(word, r) ^ (word >> s)
mixed = spread(key, 29, 8) ^ spread(low, 10, 4) ^ spread(high, 17, 6)
code  = check ^ mixed ^ rotl(mixed, 11) ^ rotl(mixed, 24)
```

| `code` | The slot |
|-|-|
| `0x95e761d1` | is empty. Its key and value are 0. |
| `0x7981c656` | is used: it holds its key and value. |
| `0xe1e485e1` | is vacant and doubted. Its key and value are 0. |
| `0x0d822266` | is used and doubted. |
| anything else | fails its check. |

To decode an image:
1. Mend each group as [Damage](#damage) says. A lone slot that fails is the XOR of the other seven.
2. Refuse the image unless both frames could be mended, are as above, and are the same.
3. Each lost slot becomes vacant and doubted. Among the parameters, so that no key is wrongly absent,
   also doubt each slot before it, back to the nearest empty one. Position C - 1 comes before 0.
4. A key's home is the high 64 bits of `(key * 0x9e3779b97f4a7c15 mod 2^64) * C`. Its value is in the
   first slot that holds it, from its home up to the next empty slot, wrapping around. If none does,
   it's uncertain if its home is doubted, and otherwise absent.

## Size and speed
A group takes 128 bytes, and the table's own state takes one more, so `ParamTable<200>` is 3,840
bytes. bench/main.stet measured these on a Xeon, with random keys in a table that's 75% full:

| Keys | `get`, found | `get`, absent | `put`, replacing | `remove` and `put` | `patrol` | `save` | `load_newer` | `list` |
|-|-|-|-|-|-|-|-|-|
| 256 | 16 ns | 40 ns | 22 ns | 114 ns | 47 ns | 1 µs | 2 µs | 12 µs |
| 65,536 | 23 ns | 56 ns | 33 ns | 172 ns | 69 ns | 0.5 ms | 0.6 ms | 9 ms |

`add` takes about 2 ns more than a `put` that replaces, and about a quarter less time than a `get`
and then a `put`.

Saving, loading and listing take time in proportion to the table's size, however full or damaged it
is. A loaded table is returned on the stack, and so is a list, which takes 16 bytes for each slot.
Stet's usual stack has room for one table of about 3.5 million slots, or for a table and its list of
about 2 million. `--stack` allows more.

It uses linear probing, so leave about a quarter of it free. A call that finds a loss may go on to
check and mend the whole table, as `forget_losses` always does.

Until a loss is forgotten, probes have to cross its slots. If most of a large table is lost, that
makes recovery slow: 0.2 ms for 150 keys, but up to two minutes for 65,000. It takes 5 ms if you call
`forget_losses` first, and then `put` each parameter that isn't found. Lost keys are `:absent` in
between, so let nothing else read the table or add to a counter until you're done.

## What's proved
To *mend* a group is to rebuild its damaged slot, or to give up as lost what can't be rebuilt. A loss
*marks* the keys that it could have taken, and a marked key is uncertain while it isn't in the table.

**Over a table's whole life,** from `new` through any flips, lookups, stores, additions, removals,
patrols, reports and `forget_losses`. Saving, loading and listing have their own rules below.
- If no group of parameters is hit again before it's mended, `get` gives each key's last stored
  value or total, says `:absent` of a key that was removed or never stored, and is never uncertain.
- With any number of flips, so long as each leaves its slot failing its check:
  - `get` never gives a wrong or stale value, and a removed key never comes back.
  - Each total from `add` is the last value plus the amount, up to the largest `u64`, and a stored
    key is never called absent. The one exception is a key that's lost and then forgotten: once a
    report has shown a loss and you've called `forget_losses`, it's absent, and counts from 0.

**Of each call,** until damage slips past the check, and however many slots fail it:
- No key is held twice. `get` finds every key whose slot is intact or can be rebuilt.
- `put` sets its key's value, and `remove` takes its key out. They change no other key's value, and
  `get`, `patrol`, `take_report`, `forget_losses`, `save`, `list` and a `put` that fails change none
  at all.
- `add` gives its key's value, or 0 if it has none, plus the amount, up to the largest `u64`. A `get`
  straight after finds that total. It changes no other key's value, and none at all if it fails. It
  never fails for a key that has a value.
- `list` gives each key's value.
- A flip never changes a value. If it takes one away, there's a loss to report.

**Whatever is in memory,** taking each slot that passes its check at its word:
- A key is never called absent if it's marked, or if its lookup would come to it, or to a slot that
  fails its check and can't be rebuilt. No call changes that, except a `remove` of that key, a
  `forget_losses` that succeeds, or `flip_bit`.
- `add` never starts such a key from 0. It adds to a value that a slot has for that key, or it fails
  with `Uncertain`.
- A value that `get` returns comes from a slot that has that key, and passed its check or was rebuilt.
- While parity can repair every group, no more keys are marked.
- After a `put` or an `add` succeeds, the key is in the table. They only fail with `Full` if every
  slot holds another key.
- `add` only fails with `Uncertain` if the key is marked. That a loss marks no key which it couldn't
  have taken is only tested.
- `forget_losses` fails just if there's a loss that hasn't been reported, even one that no call has
  met yet, or one in the table's own group. If it succeeds, no key is uncertain, and every key that
  could be found still can.
- If no bit flips meanwhile, `patrol_steps()` calls of `patrol` mend every group, whatever lookups,
  stores, additions, removals and reports come between them. No call but `flip_bit` adds damage.
- Every repair and loss is counted once, whichever call meets it, and is in the next report. The
  counts stop at the largest `u64`. If one is itself lost, that's a loss, and the report is partial.
- Flip any one bit of an undamaged table, and a round of the patrol restores its groups of
  parameters bit for bit, and adds just one repair to the report.
- `list` has just the keys that `get` would then find, once each. It's complete just if the table has
  no mark of a loss, and then no key is uncertain.
- No call panics, whatever bytes it's given, unless you give `flip_bit` a bit that's out of range.
  `get`, `put`, `add`, `remove`, `patrol`, `take_report`, `forget_losses`, `list`, `save`, `load`
  and `load_newer` always end, and never allocate.

**Of a flip during a call,** there's just one proof, and the rest is [tested](#whats-only-tested):
- If any one bit of an undamaged group flips between a slot's check and a write over that slot, the
  group ends up exactly as it would have, once it's mended, and nothing is lost.

**Of images:**
- `save` fails just if the buffer is too short, and then changes nothing. Otherwise it mends the
  whole table, and leaves the bytes beyond the image alone.
- An image loads with its number, every bit of its parameters and its unreported counts. That holds
  with any one bit of it flipped, which adds just one repair.
- Copy an image in order, and stop after any byte. The result is refused, or loads as exactly the old
  save or the new one, with that save's number. Only repairs of the frames are added to its report.
  That's proved for a copy over erased bytes, which are all 00 or all FF, and for one over an
  undamaged image with the same capacity and another number.
- Blank flash is refused.
- With any damage to an image, so long as none has slipped past a check there or before the save, the
  loaded table gives no value that the save didn't hold, and calls no key absent that was found or
  uncertain. If a value is gone, its report has a loss.
- `load` accepts just the bytes whose two frames can be mended, agree, and have its capacity. The
  report then has the image's counts, and each repair and loss in it.
- `load_newer` fails just if `load` would refuse both images. Otherwise it loads the one with the
  higher number, or the first on a tie, and says which, and whether the other was refused.

**Where the proofs stop:**
- One flip is proved to make an intact slot fail its check. That more flips in it do is only tested.
- Damage that [slips past the check](#damage-that-slips-past-the-check) is believed. It can change a
  value, hide a key, or wipe a mark or the count of losses, and the report may show no loss.
- Valid slots in the wrong place are a slip too. If a page in the middle of an image is left over from
  an older save, the image can load as a mix of the two, with an empty report.
- Apart from that one proof, they all assume that bits only flip between calls, and that none is
  stuck. They assume that the stack is [large enough](#size-and-speed).
- The probing, repair, counting, listing and image code is proved for every size, and the methods of
  `ParamTable` that call it for only a few. The rules about several calls, such as a whole life, a
  round of the patrol or a save and a load, are in proved.stet, and are proved for `ParamTable<100>`.

## What's only tested
- That the rules hold for a flip in the middle of a call, and for a stuck bit. test/radiation.sh
  stops a call before each access to the table, and flips a bit of each of its words in turn. It
  also sticks those bits, and tries some stuck bits with a flip beside them. That covers `get`, `put`,
  `add`, `remove`, `patrol`, `take_report`, `forget_losses`, `list` and `save`, in a table for 21
  with no damage, with repairs due and with a loss, and some examples in one for 200.
  - It depends on the compiler reading each word once, and is only tested in releases for x86-64,
    with and without `--min`.
  - `load` mends its table with the same code, but isn't tested like this. Nor are two stuck bits.
- That a separate program can be released with every call, at six sizes, with or without
  `must not panic`. test/release.sh does that.
- That the check catches two to five flipped bits, an unbroken run of them, a 16-bit pattern of them
  that repeats across words, and a wiped slot. The tests cover every such case. They also wipe just
  the value, for values from -100,000 to 100,000.
- That a loss makes no more keys uncertain than it has to.
- That a lookup writes its repairs back to the slots that it passes, and doesn't leave them to the
  patrol.
- That `add` leaves the table just as a `get` and then a `put` would, repairs and all, and that a `get`
  finds its total even after damage has slipped past the check. Its speed is only measured.
- That each call, and a round of the patrol, stays fast after a wide loss.
- That all is well after a second flip undoes the first.
- What happens to damage that slips past the check, with one example for each case above.
- That `ParamTable<n>` has room for n keys.
- That an image's bytes are laid out as this page says, and which of the two refusals is given.
- That saving, loading and listing stay fast in a crowded or badly damaged table.
- That an incomplete list means that some key is uncertain. That would only be false if every marked
  key were stored, which takes a table of over 65,000.
- That a key which is held in two slots is listed with the value that `get` gives.
- A copy that's cut short over an image with another capacity, cut short twice, or has a flip too.
- `first_bit_of`, and that `flip_bit` numbers the bits as this page says.

The table is also compared with a Map, at four sizes and with keys from the whole range, both
undamaged and under storms of flips. Some runs damage the table's own group, check the exact report,
and go on to `forget_losses`. Others list, save and load it, and check that flips in an image have the
same effect as in memory.
