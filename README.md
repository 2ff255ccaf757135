# paramtable
This package keeps a small satellite's parameters in a hash table that repairs itself when radiation
flips a bit. In an ordinary table, one flip can change a value, or make a slot look empty and hide
every key beyond it. Here each slot has a check, and each group of seven has a parity slot from which
any one of them can be rebuilt. Worse damage is a *loss*, and a key that it could have taken is
`:uncertain` and never `:absent`.

Keys are `u32` and values are `u64`, so store a float as its bits. You choose the table's size when
you build your program. It never grows, and never uses the heap.

## How to use it
Add it to your program with `stet add PATH/TO/THIS/FOLDER sat/paramtable`. Then there are five jobs:
1. **Store and look up** parameters with `put` and `get`. A lookup repairs the slots that it passes.
2. **Patrol** on every tick of your main loop, so that damage is repaired before more can join it.
3. **Recover** when a report has a loss. Store each missing parameter again, and forget the loss.
4. **Save** an *image* of the table to two places in flash, in turn.
5. **Start again** after a reset. Load the newer image, and recover, since it may hold a loss too.

This program does all five:

```stet
import sat/paramtable { ParamTable, group_bits, slot_bits }

type Params = ParamTable<200>  // There's room for at least 200 parameters.

const radio_hz: u32 = 0x300
const beacon_seconds: u32 = 0x100
const defaults: List<(u32, u64)> = [(radio_hz, 437_425_000), (beacon_seconds, 30)]

// This stands in for two places in flash, which outlast a reset.
const image_size = 4096  // That's what Params.image_size() returns.
type Flash = [[u8; image_size]; 2]

type Satellite { params: Params, last_save: u64 }

fn start(flash: Flash) -> Satellite {
  var satellite = {
    chosen = Params.load_newer(flash[0], flash[1])
    Satellite { params: chosen.params, last_save: chosen.number }
  } catch _ {
    Satellite { params: Params.new(), last_save: 0 }  // Neither image can be used.
  }

  // The image may hold a loss, even one that its report doesn't show.
  _ = satellite.params.take_report()
  satellite.recover()
  satellite
}

fn Satellite.tick(edit self) {
  @params.patrol()
  report = @params.take_report()
  if report.repairs > 0 { Console.print("repaired {report.repairs}") }
  if report.losses > 0 {
    Console.print("lost {report.losses}")
    @recover()
  }
}

// Call this after taking a report.
fn Satellite.recover(edit self) {
  for (key, value) in defaults {
    if @params.get(key) is not :found(_) { @params.put(key, value) }
  }

  // This only fails if there's been another loss, which the next tick will recover from.
  @params.forget_losses() catch _ { return }
}

fn Satellite.save(edit self, edit flash: Flash) {
  number = @last_save + 1
  var buffer = [u8(0); image_size]
  @params.save(edit buffer, number)

  // Erase the older image, copy the new one from its first byte to its last, and read it back.
  edit place = flash[Int(number % 2)]
  place.fill(0xff)
  place.copy_from(buffer)
  if place == buffer { @last_save = number } else { place.fill(0xff) }
}

fn Satellite.show(edit self, name: Str, key: u32) {
  match @params.get(key) {
    :found(value) => Console.print("{name} is {value}")
    :absent => Console.print("{name} isn't set")
    :uncertain => Console.print("{name} may have been lost")
  }
}

fn main() {
  var flash: Flash = [[0xff; image_size]; 2]
  var satellite = start(flash)
  satellite.params.put(radio_hz, 437_500_000)
  satellite.params.put(beacon_seconds, 60)

  // One flipped bit is repaired.
  radio_bit = satellite.params.first_bit_of(radio_hz) else panic("it was just stored")
  satellite.params.flip_bit(radio_bit)
  satellite.show("radio_hz", radio_hz)
  satellite.tick()

  // A flip in a slot and another in its group's parity are a loss.
  beacon_bit = satellite.params.first_bit_of(beacon_seconds) else panic("it was just stored")
  satellite.params.flip_bit(beacon_bit)
  satellite.params.flip_bit(beacon_bit - beacon_bit % group_bits + 7 * slot_bits)
  satellite.show("beacon_seconds", beacon_seconds)
  satellite.tick()

  satellite.save(edit flash)
  var after_reset = start(flash)
  after_reset.show("radio_hz", radio_hz)
  after_reset.show("beacon_seconds", beacon_seconds)
}
```

It prints:

```text
radio_hz is 437500000
repaired 1
beacon_seconds may have been lost
lost 1
radio_hz is 437500000
beacon_seconds is 30
```

demo/main.stet also counts its boots, and loses power in the middle of a save. Build it with
`stet build demo/main.stet -o tmp/demo`.

## What's proved
These rules hold for any number of flips between calls, so long as each damaged slot fails its check:
- A lookup never gives a wrong or stale value, and a removed key never comes back.
- A stored key is never called absent, and its counter never starts again, until a report has shown
  a loss and you've forgotten it. You can't forget a loss before it's reported.
- If no group of parameters is hit again before it's repaired, no key is lost or uncertain.
- One flip in an undamaged table is repaired by a round of the patrol, and is reported as one repair.
- Every repair and loss is counted once, and is in the next report. If the counts are themselves
  lost, the report says that it's partial.
- `put` sets its key's value, `add` adds to it, and `remove` takes it out. They change no other key's
  value, and no other call changes any. A key is only refused as `Full` if every slot holds another.
- A list has just the keys that lookups would find, once each, with their values. If it's complete,
  no key is uncertain.
- An image loads with its number, parameters and counts, even with one bit flipped. If it loads with
  worse damage, it gives no wrong value, calls no saved key absent, and reports a loss if one is gone.
- If you [copy an image as advised](#saving-and-loading) and the power fails partway, the copy is
  refused, or loads as exactly the old save or the new one. Blank flash is refused.
- `load_newer` takes the image with the higher number, and only fails if both are refused.

Whatever is in the table's memory or an image, no call panics, unless you give `flip_bit` a bit
that's out of range. The calls that look up, store, add, remove, patrol, report, forget, list, save
and load always end, and never allocate. The proofs have [limits](#where-the-proofs-stop).

## What's only tested
- The rules also hold for a flip in the middle of a call, and for a stuck bit. Just one case of that
  is proved, which is a flip between a slot's check and a write over it.
- A slot's check catches two to five flips, and some wider damage. Only one flip is proved to be
  caught. Damage that [slips past it](#damage-that-slips-past-the-check) has a test for each case.
- A loss makes no more keys uncertain than it has to, and a lookup writes back what it repairs.
- `add` leaves the table just as a `get` and then a `put` would.
- `ParamTable<n>` has room for n keys, and an image is laid out and refused as this page says.
- Each call stays fast after a wide loss, and so do saving, loading and listing in a crowded table.
- A separate program that makes every call can be released, with or without `must not panic`.
- `first_bit_of` and `flip_bit` number the bits as memory does.

The table is also compared with a plain Map, at four sizes, through storms of flips and resets.

## The calls
| Call | What it does |
|-|-|
| `get(key)` | Returns `:found(value)`, `:absent` or `:uncertain`. |
| `put(key, value)` | Stores or replaces a value. It fails with `Full` if all `capacity()` slots hold other keys. |
| `add(key, amount)` | Adds to a [counter](#counters), and stores and returns the total. It fails with `Full` if a new counter has no room, and with `Uncertain` if `get` would say `:uncertain`. |
| `remove(key)` | Removes a key, and returns what `get` would have. |
| `patrol()` | Checks and mends the next eight slots. `patrol_steps()` calls cover the whole table. |
| `take_report()` | Returns how many slots were repaired and lost since the last report. The counts stop at the largest `u64`, and `is_partial` is true if those counts were themselves lost. |
| `forget_losses()` | Ends all uncertainty. It fails with `UnreportedLoss` if there's been a loss since the last report. |
| `list()` | Checks and mends the whole table. The result's `entries()` have each `key` that `get` would find, with its `value`, once and in any order. Its `is_complete` is true if no key is uncertain. |
| `save(edit buffer, number)` | Checks and mends the whole table, and writes an image of `ParamTable<n>.image_size()` bytes. It fails with `ShortBuffer`, and changes nothing, if that doesn't fit. |
| `ParamTable<n>.load(bytes)` | Returns the image's table as `params`, and its `number`. It fails with the `Refusal` `:other_capacity` or `:not_whole`. |
| `ParamTable<n>.load_newer(first, second)` | Loads one of two images. It also returns the `source`, which is `:first` or `:second`, and `is_other_refused`. |
| `flip_bit(bit)` | For tests: flips any one of the `bit_count()` stored bits. Aim it with `first_bit_of(key)`, `slot_bits` and `group_bits`. |

To *mend* a group is to rebuild its damaged slot, or to give up as lost what can't be rebuilt.

## Counters
A counter is an ordinary parameter, and `boots = params.add(boot_count, 1)` counts with it. An absent
key starts from 0, and even an amount of 0 creates it. The total stops at the largest `u64`, which
isn't a refusal. An addition repairs and counts the damage that it passes, even if it's refused.

A key that's [uncertain](#damage) doesn't start again from 0, since its count may have been lost.
Adding to it fails with `Uncertain`, even if it's really new or was removed, until you `put` a value
to go on from, or call `forget_losses`. After that call, a counter that was lost starts from 0.

**A counter can give the same total twice.** If the newer of two images is refused, `load_newer`
falls back to the older one, and the counter goes on from there. The report is empty, and only
`is_other_refused` warns of it. So don't use a total as a number that has to be unique.

## Damage
| In one group | What happens |
|-|-|
| One slot is damaged and fails its check, however many of its bits flipped | It's rebuilt exactly. That goes for the parity slot too. |
| Two or more slots fail | Their contents are lost. The other slots are kept, and protected again. |
| Every slot passes, but the parity disagrees | The patrol can't tell which is wrong, so all seven are lost. |

Nothing says which key a lost slot held. So any key whose probe could have reached that slot is
`:uncertain` while it isn't in the table, even if it was never stored or you removed it. Other keys
are unaffected, and the slot can be used again. That lasts until you forget the loss, and until then
a list is incomplete, even if you've stored every parameter again.

To recover, take the report, `put` each of your parameters that's uncertain, and call
`forget_losses`. If that fails, there's been another loss, so do all three again.

The table guards only its own memory, which includes its counts and the patrol's position. It
doesn't guard code, the stack, registers or your own bytes, such as a list or a buffer.

### Damage during a call
A bit of the table can flip at any moment of any call. Each call checks a copy of what it reads, and
uses only that copy. So the flip is repaired and counted like any other, by that call or a later
one, or else the call overwrites it, and it isn't counted. One during `save` can reach the image,
and is repaired when that's loaded.

A **stuck bit** never makes a stored key absent, restarts a count or drops a key from a complete
list, but the table doesn't work around it. It keeps using that slot, and rebuilds it from parity
whenever it's read, which counts as a repair each time. That uses up the group's protection, in
memory and in each image, so one flip in another of its slots is a loss. Stuck bits in two slots of a
group can be a new loss whenever it's checked, so that `forget_losses` never succeeds.

If a loss comes in the middle of `forget_losses`, as a flip beside a stuck bit can, the call may
fail and leave every key uncertain that isn't in the table. Recover as from any other loss.

### Damage that slips past the check
The check catches up to five flipped bits in a slot, any unbroken run of flipped bits, and a slot
that's wiped to zeros or ones. It misses about one random overwrite in a billion, and a copy of
another valid slot. Lookups don't check parity, so they trust such a slot. It can change a value,
hide a key, or wipe out uncertainty or the count of losses. What happens next depends on the rest of
its group, when that's next mended:

| The rest of the group | What happens |
|-|-|
| It's undamaged | The patrol finds that the parity disagrees, and all seven slots are lost. |
| One slot fails its check | That slot is rebuilt from the wrong one, so **both are wrong for good**. The report has one repair and no loss. |
| Two or more slots fail | Those are lost, and the wrong slot is kept for good. |
| Another slot slipped, by the same bits | The parity agrees, so neither is ever noticed. |

Calls that come before the patrol can also make a slip last. A `remove` can move the wrong slot to
another group, where it's trusted for good. And if a slot slips to look empty, a `put`, `add` or
`remove` of a key beyond it misses that key, whose old value comes back once the group is given up.
Both report a loss, but the key isn't uncertain.

Frequent patrols shorten the time in which any of this can happen. If a wrong value would be
dangerous, check its range as well, and after a loss store every parameter again.

## Saving and loading
An image keeps the table's protection and its uncertainty, so each key of a loaded table answers as
it did just after the save. Saving takes no report and forgets no loss. Bytes beyond the image are
left alone by saving, and ignored by loading.

Loading checks the whole image, and repairs or loses its slots [just as in memory](#damage). The
loaded table's next report has that, and whatever was unreported at the save. If the framing at either
end is beyond repair, the image is refused as `:not_whole`, and so is blank flash.

**Recover after any load whose list is incomplete,** even if its report is empty. A loss that was
reported before the save isn't reported again, but its keys stay uncertain, and adding to them is
refused, until you [recover](#damage). It's safe to recover after every load, as the example does.

Copy an image to flash **from its first byte to its last**, over erased bytes or an image with
**another number**. If the power fails partway, the result is then refused, or loads as exactly the
old save or the new one, with that save's number. Reused numbers and writes in another order aren't
covered, and can load as a mix of two saves.

**Read each copy back, compare it with the buffer, and erase it if it differs.** If a page wasn't
written, and still has an older save's bytes, nothing in the image shows that. It loads as a mix of
two saves, with the new number, an empty report and a complete list. A reset before the comparison
can still leave such a copy, unless you erased the flash first, which makes that page a loss.

Keep two images, and overwrite them in turn. Of those that aren't refused, `load_newer` takes the
one with the higher number, or the first on a tie, even if it has losses. It takes nothing from the
other, and fails only if both are refused. Write the next save over the one that it didn't take,
with a higher number. If that one was refused, **erase it first**, since it may be a damaged save
that has the very number you're about to use.

## The image's layout
An image of a table with capacity C has C / 7 + 3 groups of 128 bytes, so that of `ParamTable<200>`
is 4,096 bytes. Every number is little-endian, on any machine.

| Groups, in order | What their seven data slots hold |
|-|-|
| A frame | Slot 0 has the save's number as its value, and slot 1 has C. Both are used, with the key `0x31495450` ("PTI1"). The other five are empty. |
| C / 7 groups of parameters | Positions 0 to C - 1 of the hash table. |
| The table's own group | The values of slots 0 and 1 are the repairs and losses that were unreported, and the report is partial if either slot is doubted. Slot 2's value, modulo C / 7, is the next group to patrol. |
| The frame again | The same bytes as the first. |

A group is seven data slots and then their XOR, which is the parity slot. A slot is 16 bytes: a `u64`
value, a `u32` key and a `u32` check. With `low` and `high` as the halves of the value, and `rotl` as
a 32-bit rotation to the left:

```text
spread(word, r, s) = word ^ rotl(word, r) ^ (word >> s)
mixed = spread(key, 29, 8) ^ spread(low, 10, 4) ^ spread(high, 17, 6)
code  = check ^ mixed ^ rotl(mixed, 11) ^ rotl(mixed, 24)
```

| `code` | The slot |
|-|-|
| `0x95e761d1` | is empty. Its key and value are 0. |
| `0x7981c656` | is used: it holds its key and value. |
| `0xe1e485e1` | is vacant and doubted. Its key and value are 0. |
| `0x0d822266` | is used and doubted. |
| anything else | fails its check. |

To decode an image:
1. Mend each group as [Damage](#damage) says. A lone slot that fails is the XOR of the other seven.
2. Refuse the image unless both frames could be mended, are as above, and are the same.
3. Each lost slot becomes vacant and doubted. Among the parameters, so that no key is wrongly absent,
   also doubt each slot before it, back to the nearest empty one. Position C - 1 comes before 0.
4. A key's home is the high 64 bits of `(key * 0x9e3779b97f4a7c15 mod 2^64) * C`. Its value is in the
   first slot that holds it, from its home up to the next empty slot, wrapping around. If none does,
   it's uncertain if its home is doubted, and otherwise absent.

## Size and speed
A group takes 128 bytes, and the table's own state takes one more, so `ParamTable<200>` is 3,840
bytes. bench/main.stet measured these on a Xeon, with random keys in a table that's 75% full:

| Keys | `get`, found | `get`, absent | `put`, replacing | `remove` and `put` | `patrol` | `save` | `load_newer` | `list` |
|-|-|-|-|-|-|-|-|-|
| 256 | 16 ns | 40 ns | 22 ns | 114 ns | 47 ns | 1 µs | 2 µs | 12 µs |
| 65,536 | 23 ns | 56 ns | 33 ns | 172 ns | 69 ns | 0.5 ms | 0.6 ms | 9 ms |

`add` takes about 2 ns more than a `put` that replaces, and about a quarter less time than a `get`
and then a `put`.

Saving, loading and listing take time in proportion to the table's size, however full or damaged it
is. A loaded table is returned on the stack, and so is a list, which takes 16 bytes for each slot.
Stet's usual stack has room for one table of about 3.5 million slots, or for a table and its list of
about 2 million. `--stack` allows more.

It uses linear probing, so leave about a quarter of it free. A call that finds a loss may go on to
check and mend the whole table, as `forget_losses` always does.

Until a loss is forgotten, probes have to cross its slots. If most of a large table is lost, that
makes recovery slow: 0.2 ms for 150 keys, but up to two minutes for 65,000. It takes 5 ms if you call
`forget_losses` first, and then `put` each parameter that isn't found. Lost keys are `:absent` in
between, so let nothing else read the table or add to a counter until you're done.

## Where the proofs stop
- They take a slot that [slips past its check](#damage-that-slips-past-the-check) at its word. That
  includes valid slots in the wrong place, such as a page that's left over from an older save.
- They assume that bits only flip between calls, that none is stuck, and that the stack is
  [large enough](#size-and-speed).
- The code for probing, repair, counting, listing and images is proved for every size, and the
  methods of `ParamTable` for only a few. The rules about several calls are in proved.stet, and are
  proved for `ParamTable<100>`.
- The [first three rules](#whats-proved) are proved over any series of calls and flips from a new
  table, apart from saving, loading and listing, which are proved by themselves.
- A copy that's cut short is proved over erased bytes, which are all 00 or all FF, and over an
  undamaged image with the same capacity and another number. It's only tested over an image with
  another capacity, when it's cut twice, or with a flip too.
- It's only tested that a key which a slip left in two slots is listed with the value that `get`
  gives, that `get` finds an addition's total after a slip, and that all is well when a second flip
  undoes the first.
- It's only tested that an incomplete list means that some key is uncertain. That would be false if
  every key that a loss could have taken were stored, which takes a table of over 65,000.

test/radiation.sh tests damage during a call. It stops each call before every access to the table,
and flips or sticks a bit of each word, in a table for 21. That depends on the compiler reading each
word once, and is only tested in releases for x86-64, with and without `--min`. Neither `load` nor
two stuck bits are tested like this.
