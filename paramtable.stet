// A fixed-size hash table of parameters that checks each slot it reads, repairs damage from parity,
// and says so when it can't be sure that a key is absent.

pub module

// Whatever is in the table's memory, every index and sum has to be proved safe.
must not panic

import ./books {
  health_of, health_shows_soundness, is_no_worse, keeps_books, no_losses_means_repairable,
  sound_groups_owe_nothing, unreported,
}
import ./group { Group, data_slots }
import ./image
import ./layout {
  damage_changes_no_value, damage_hides_no_key, held_is_stored, is_consistent, layout,
  reached_is_stored, shows_its_damage, value_of,
}
import ./ledger { Ledger }
import ./listing
import ./memory
import ./probe
import ./slot
import ./view { has_same_doubts, holds, is_repairable, is_stored, may_have, view }

// The claims below are written in the terms of terms.stet.
part terms, proofs/paramtable

pub type Lookup = probe.Lookup
pub type Full = probe.Full
pub type Uncertain = probe.Uncertain
pub type Report = ledger.Report
pub type Refusal = image.Refusal
pub type Source = image.Source
pub type Entry = listing.Entry

// A report as the claims see it. Code can't use this.
pub type Counts = ledger.Counts

// There's a loss that take_report hasn't returned yet, so it's too soon to forget it.
pub data UnreportedLoss {}

UnreportedLoss is Shown {
  fn text(self) -> Text { "the parameter table has a loss that hasn't been reported" }
}

// The buffer is shorter than image_size().
pub data ShortBuffer {}

ShortBuffer is Shown {
  fn text(self) -> Text { "the buffer is too short for the parameter table's image" }
}

// How the stored bits are laid out, for tests that aim their flips. A group is seven data slots and
// then their parity. A slot is 64 bits of value, 32 of key and 32 of check.
pub const slot_bits = slot.slot_bits
pub const group_bits = group.group_bits

// How many groups it takes to hold n parameters.
fn group_count_for(n: Size) -> Size { n.ceil_div(data_slots) }

// Those groups, and room to list all of their slots. An array's size can't call a function.
type Groups<n> = [Group; (n + data_slots - 1) / data_slots]
type Room<n> = [Entry; (n + data_slots - 1) / data_slots * data_slots]

// An array of whatever size is expected.
inline fn filled<Item: Plain, size>(item: Item) -> [Item; size] { [item; size] }

// Holds n parameters, rounded up to whole groups of seven. It has no pointer, length or padding, so
// every bit of it is in some group.
pub type ParamTable<n> { groups: Groups<n>, ledger: Ledger } where n > 0
  // Nothing but a flip damages a group, and nothing but the patrol moves the patrol on.
  claim every pub method except [flip_bit] { @is_no_worse_than(old self) }
  claim every pub method except [flip_bit, patrol] {
    @next_to_patrol() == (old self).next_to_patrol()
  }
  // No call holds a key twice, or puts one out of its probe's reach.
  claim every pub method except [flip_bit] {
    if (old self).is_consistent() { @is_consistent() }
  }
  // Whatever a call mends is counted, and only a report takes anything off the counts.
  claim every pub method except [flip_bit, take_report] { @unreported() == (old self).unreported() }

pub fn ParamTable.new<n>() -> ParamTable<n> {
  require n > 0

  claim never allocates
  claim result.is_repairable() and result.is_undamaged() and result.unreported() == Counts {}
  claim result.is_consistent()
      and every key: u32 { result.value_of(key) is none and not result.is_doubted(key) } by {
    memory.new_groups_are_empty(result.groups)
  }

  ParamTable { groups: filled(Group.new()), ledger: Ledger.new() }
}

// How many parameters fit.
pub fn ParamTable.capacity<n>(self) -> Size { memory.capacity_of(@groups) }

// Looks a key up, and repairs any damaged slot that's on the way.
pub fn ParamTable.get<n>(edit self, key: u32) -> Lookup {
  claim never allocates
  claim terminates
  claim if (old self).is_consistent() { result.value() == (old self).value_of(key) }
  claim if (old self).may_have(key) { result != :absent }
  claim if result is :found(value) { (old self).has_entry(key, value) }
  claim if (old self).is_repairable() { (result is :found(_)) == (old self).is_stored(key) }
  claim if (old self).is_repairable() and result is :uncertain { (old self).is_doubted(key) }
  claim @keeps_all_of(old self)

  answer = probe.get(edit @groups, edit @ledger, key)
  proof probe.mending_hides_no_key(view(old @groups), view(@groups))
  answer
}

// Stores a parameter, or replaces its value. A slot that was lost can be used again.
pub fn ParamTable.put<n>(edit self, key: u32, value: u64) fails Full {
  claim never allocates
  claim terminates
  claim if succeeds { @is_stored(key) and @may_have(key) }
  claim if fails {
    every cell in view(old @groups) { cell.state.is_used() and cell.key != key }
  }

  claim every other: u32 {
    if (old self).may_have(other) { @may_have(other) }
  }

  claim if (old self).is_repairable() { @is_repairable() and @has_the_doubts_of(old self) }
  claim if (old self).is_consistent() {
    @is_consistent() and every other: u32 {
      @value_of(other) == if other == key and succeeds { value } else { (old self).value_of(other) }
    }
  }

  probe.put(edit @groups, edit @ledger, key, value)
}

// Adds to a counter, and returns the total that it stored, which stops at the largest u64. A key
// that's absent starts from 0. One that's uncertain is refused, since its count may have been lost.
pub fn ParamTable.add<n>(edit self, key: u32, amount: u64) -> u64 fails Full | Uncertain {
  claim never allocates
  claim terminates
  claim if succeeds { @is_stored(key) and @may_have(key) }
  claim if fails Full(_) {
    not (old self).may_have(key)
      and every cell in view(old @groups) { cell.state.is_used() and cell.key != key }
  }

  claim if fails Uncertain(_) { @is_doubted(key) }
  claim if fails and (old self).is_repairable() { not (old self).is_stored(key) }

  // A count that damage could be hiding never starts again from 0.
  claim if succeeds and (old self).may_have(key) {
    any cell in view(old @groups) {
      holds(cell, key) and result == probe.total_of(cell.value, amount)
    }
  }

  claim every other: u32 {
    if (old self).may_have(other) { @may_have(other) }
  }

  claim if (old self).is_repairable() { @is_repairable() and @has_the_doubts_of(old self) }
  claim if (old self).is_consistent() {
    if succeeds {
      result == probe.total_of((old self).value_of(key) else 0, amount)
    } else {
      (old self).value_of(key) is none
    }
  }

  claim if (old self).is_consistent() {
    @is_consistent() and every other: u32 {
      @value_of(other)
        == if other == key and succeeds { result } else { (old self).value_of(other) }
    }
  }

  probe.add(edit @groups, edit @ledger, key, amount)
}

// Removes a parameter, and returns what get would have.
pub fn ParamTable.remove<n>(edit self, key: u32) -> Lookup {
  claim never allocates
  claim terminates
  claim if (old self).may_have(key) { result != :absent }
  claim if (old self).is_repairable() { (result is :found(_)) == (old self).is_stored(key) }
  claim if (old self).is_repairable() and result is :uncertain { (old self).is_doubted(key) }
  claim every other: u32 {
    if other != key and (old self).may_have(other) { @may_have(other) }
  }

  claim if (old self).is_repairable() { @is_repairable() and @has_the_doubts_of(old self) }
  claim if (old self).is_consistent() {
    @is_consistent() and result.value() == (old self).value_of(key) and every other: u32 {
      @value_of(other) == if other == key { none } else { (old self).value_of(other) }
    }
  }

  probe.remove(edit @groups, edit @ledger, key)
}

// How many calls of patrol it takes to check every slot.
pub fn ParamTable.patrol_steps<n>(self) -> Size { @groups.size }

// One background step. It checks and mends the next group of eight slots, and the table's own
// state, so that damage which no lookup meets is repaired before more can join it. If it finds a
// loss, it may go on to mend the whole table.
pub fn ParamTable.patrol<n>(edit self) {
  claim never allocates
  claim terminates
  claim @keeps_all_of(old self)
  claim @is_sound_group((old self).next_to_patrol()) and @is_sound_group(@own_group())
  claim @next_to_patrol() == ((old self).next_to_patrol() + 1) % @groups.size

  index = @ledger.advance_patrol(@groups.size)
  memory.mend_and_walk_if_damaged(edit @groups, edit @ledger, index)
  proof probe.mending_hides_no_key(view(old @groups), view(@groups))
}

// Returns the repairs and losses since the last report, and starts the counts again.
pub fn ParamTable.take_report<n>(edit self) -> Report {
  claim never allocates
  claim terminates
  claim @groups == old @groups
  claim result.counts() == (old self).counted() and @counted() == Counts {}

  @ledger.take_report()
}

// Ends all uncertainty, so that a key which isn't in the table is absent again. Call it once you've
// stored every parameter again, after the last report that had a loss. It first checks the whole
// table, and forgets nothing if there's been a loss since the last report.
pub fn ParamTable.forget_losses<n>(edit self) fails UnreportedLoss {
  claim never allocates
  claim terminates
  claim fails == ((old self).unreported().losses > 0)
  claim @is_undamaged()
  claim @is_repairable() by { health_shows_soundness(@groups) }
  claim if fails { @keeps_all_of(old self) }
  claim if succeeds {
    every key: u32 {
      not @is_doubted(key) and if (old self).is_stored(key) { @is_stored(key) }
    }
  }

  claim if (old self).is_consistent() {
    every key: u32 { @value_of(key) == (old self).value_of(key) }
  }

  @mend_all()
  proof sound_groups_owe_nothing(health_of(@groups))
  if @ledger.has_unreported_losses() { fail UnreportedLoss {} }
  proof no_losses_means_repairable(health_of(old @groups))
  prove (old self).is_repairable()
  proof reached_is_stored(@groups)
  probe.clear_doubts(edit @groups, edit @ledger)
  proof reached_is_stored(@groups)

  // A loss now is from damage during this call, such as a flip beside a stuck bit. The doubt that
  // it cast may have been cleared with the rest, and nothing says where that was.
  prove @counted().losses == 0
  if @ledger.has_unreported_losses() {
    probe.doubt_all(edit @groups, edit @ledger)
    fail UnreportedLoss {}
  }
}

// Checks and mends every group, as a round of the patrol would, but leaves the patrol where it is.
fn ParamTable.mend_all<n>(edit self) {
  claim @is_undamaged() and @keeps_all_of(old self)
  claim keeps_books(old @groups, old @ledger, @groups, @ledger)

  for index in 0..@groups.size {
    // Mending a group keeps what the earlier ones kept.
    invariant keeps_books(old @groups, old @ledger, @groups, @ledger) and @keeps_all_of(old self)
    invariant every mended in 0..index { @is_sound_group(mended) }

    spec before = view(@groups)
    memory.mend_and_walk_if_damaged(edit @groups, edit @ledger, index)
    proof probe.mending_hides_no_key(before, view(@groups))
  }

  @ledger.mend()
}

// What a table held when it was listed. It's complete if no key was uncertain.
pub type Listing<n> { room: Room<n>, count: Size, pub readonly is_complete: Bool }
  where count <= room.size

// Each key that a lookup would have found, with its value, once and in any order.
pub fn Listing.entries<n>(self) -> [Entry] { @room[..@count] }

// Checks and mends the whole table, and lists what it holds.
pub fn ParamTable.list<n>(edit self) -> Listing<n> {
  claim never allocates
  claim terminates
  claim @is_undamaged() and @keeps_all_of(old self)
  claim every key: u32 {
    result.entries().any(entry => entry.key == key) == @is_stored(key)
  }

  claim every entry in result.entries() {
    @has_entry(entry.key, entry.value)
      and if (old self).is_consistent() { (old self).value_of(entry.key) == entry.value }
  }

  claim every at in 0..result.entries().size {
    every other in 0..at { result.entries()[other].key != result.entries()[at].key }
  }

  claim result.is_complete == every cell in view(@groups) { not cell.state.is_doubted() }
  claim if result.is_complete {
    every key: u32 { not @is_doubted(key) }
  }

  @mend_all()
  var room: Room<n> = filled(Entry { key: 0, value: 0 })
  count = listing.list(edit @groups, edit @ledger, edit room)
  proof listing.list_has_what_is_stored(room[..count], @groups)
  Listing { room, count, is_complete: not listing.has_doubt(edit @groups, edit @ledger) }
}

// How many bytes an image takes. It depends only on the capacity.
pub fn ParamTable.image_size<n>() -> Size {
  require n > 0

  image.size_for(group_count_for(n))
}

// Checks and mends the whole table, and writes an image of it at the start of the buffer. Give each
// save a number that's higher than the last.
pub fn ParamTable.save<n>(edit self, edit buffer: [u8], number: u64) fails ShortBuffer {
  claim never allocates
  claim terminates
  claim fails == (buffer.size < (@groups.size + 3) * 128)
  claim if fails { buffer == old buffer and self == old self }
  claim @keeps_all_of(old self)
  claim if succeeds {
    @is_undamaged()
      and @is_saved_in(buffer, number)
      and buffer[ParamTable<n>.image_size()..] == (old buffer)[ParamTable<n>.image_size()..]
  }

  if buffer.size < ParamTable<n>.image_size() { fail ShortBuffer {} }
  @mend_all()
  image.write(edit buffer, @groups, @ledger, number)
}

// A table, and the number that it was saved with.
pub data Loaded<n> { params: ParamTable<n>, number: u64 } where n > 0

// Loads the image at the start of the bytes, and checks and mends all of it. The table's next
// report has what was unreported at the save, and what loading repaired or lost.
pub fn ParamTable.load<n>(bytes: [u8]) -> Loaded<n> fails Refusal {
  require n > 0

  claim never allocates
  claim terminates
  claim ParamTable<n>.number_in(bytes) == if succeeds { result.number } else { none }
  claim if succeeds { result.params.is_loaded_from(bytes) }

  number = match image.examine(bytes, group_count_for(n)) {
    :whole(saved) => saved
    :refused(why) => fail why
  }

  var params = ParamTable<n>.new()
  params.ledger = image.read(bytes, edit params.groups)
  spec stored = ParamTable<n>.in_image(bytes)
  prove params.groups == stored.groups
  prove params.unreported()
    == stored.unreported().plus(image.frame_repairs(bytes, params.groups.size), 0)
  params.mend_all()
  Loaded { params, number }
}

// Which of two images was loaded, and whether the other was refused.
pub data Chosen<n> { params: ParamTable<n>, number: u64, source: Source, is_other_refused: Bool }
  where n > 0

// Of the images that aren't refused, loads the one with the higher number, or the first on a tie,
// even if it has losses. It takes nothing from the other.
pub fn ParamTable.load_newer<n>(first: [u8], second: [u8]) -> Chosen<n> fails Refusal {
  require n > 0

  claim never allocates
  claim terminates

  spec in_first = ParamTable<n>.number_in(first)
  spec in_second = ParamTable<n>.number_in(second)

  claim fails == (in_first is none and in_second is none)
  claim if succeeds {
    result.is_other_refused == (in_first is none or in_second is none)
  }

  claim if succeeds and result.source is :first {
    in_first == result.number
      and result.params.is_loaded_from(first)
      and if in_second is some(other) { other <= result.number }
  }

  claim if succeeds and result.source is :second {
    in_second == result.number
      and result.params.is_loaded_from(second)
      and if in_first is some(other) { other < result.number }
  }

  (source, is_other_refused) = image.choose(first, second, group_count_for(n))
  Loaded { params, number } = ParamTable<n>.load(if source is :first { first } else { second })
  Chosen { params, number, source, is_other_refused }
}

// How many bits the table stores. The last group has its own state, and no parameters.
pub fn ParamTable.bit_count<n>(self) -> Size { (@groups.size + 1) * group_bits }

// Flips one stored bit, as radiation would.
pub fn ParamTable.flip_bit<n>(edit self, bit: Size) {
  require bit < @bit_count()

  claim if (old self).is_sound_at(bit) { @keeps_all_of(old self) }
  claim if (old self).is_sound_group(bit / group_bits) {
    @unreported() == (old self).unreported().plus(1, 0)
  }

  // However many bits have flipped, so long as none has slipped past a check: no key is hidden, no
  // loss is covered up, and a value can't change, or go without a loss to report.
  claim if (old self).passes_check_at(bit) { not @passes_check_at(bit) }
  claim if (old self).shows_its_damage() and not @passes_check_at(bit) {
    @shows_its_damage()
      and (every key: u32 {
        if (old self).may_have(key) { @may_have(key) }
      })
      and if (old self).unreported().losses > 0 { @unreported().losses > 0 }
  } by {
    if bit / group_bits < @groups.size { damage_hides_no_key(old @groups, @groups) }
  }

  claim if (old self).is_consistent() and not @passes_check_at(bit) {
    @is_consistent() and every key: u32 {
      @value_of(key) == (old self).value_of(key)
        or (@value_of(key) is none and @unreported().losses > 0)
    }
  } by {
    if bit / group_bits < @groups.size { damage_changes_no_value(old @groups, @groups) }
  }

  // Only a second hit on the table's own group can move the patrol.
  claim if bit / group_bits < @groups.size or (old self).is_sound_group(@own_group()) {
    @next_to_patrol() == (old self).next_to_patrol()
  }

  if bit / group_bits < @groups.size {
    memory.flip(edit @groups, bit / group_bits, bit % group_bits)
  } else {
    @ledger.flip(bit % group_bits)
  }
}

// The first bit of the intact slot that holds a key, for aiming flip_bit. It repairs nothing.
pub fn ParamTable.first_bit_of<n>(self, key: u32) -> Size? {
  for index, each_group in @groups {
    found =
      each_group.slots[..data_slots].find_where(held => held.key == key and held.state().is_used())
    if found is some(at) { return index * group_bits + at * slot_bits }
  }

  none
}
