// Lists what lookups would find in a table that has just been mended.
//
// That's nearly always every used slot. But damage that slips past a check can leave a key out of
// its probe's reach, or held twice, and an image can hold anything. Looking each key up would sort
// that out, but takes quadratic time in a crowded table. So this finds the slots that are in reach
// in one pass, and sorts them to bring the copies of a key together.
//
// Every read is checked all the same, since a bit may be stuck, or flip while the list is made. The
// claims only cover a table that stays sound, which these reads leave as it is.

import ./books { is_all_sound }
import ./group { Group, data_slots }
import ./layout { is_consistent, layout, value_of }
import ./ledger { Ledger }
import ./memory { capacity_of, read_checked }
import ./probe { distance, home_of }
import ./view { Cell, cell_of, holds, is_stored, reaches, view }

part proofs/listing

pub data Entry { key: u32, value: u64 }

// A key, and the position of a slot that holds it and that its probe would reach.
data Sighting { key: u32, at: u64 }

// Sightings wait in the list's own room, since an array for them would double the stack that a list
// takes. A packed one has its key where an entry does, so that it can be sorted as it is.
type Packed = Entry

fn pack(sighting: Sighting) -> Packed { Packed { key: sighting.key, value: sighting.at } }

fn unpack(packed: Packed) -> Sighting { Sighting { key: packed.key, at: packed.value } }

// Puts the entries at the start of `room`, and returns how many there are.
pub fn list(edit groups: [Group], edit ledger: Ledger, edit room: [Entry]) -> Size {
  require groups.size > 0, room.size == capacity_of(groups)
  proved require is_all_sound(groups)

  claim groups == old groups and ledger == old ledger
  claim result <= room.size
  claim is_list_of(room[..result], view(groups))

  count = gather_sightings(edit groups, edit ledger, edit room)
  spec gathered = room[..count]
  sort_by_key(edit room[..count])
  spec sorted = room[..count]
  proof reordering_keeps_sightings(gathered, sorted, view(groups))
  take_nearest_values(edit groups, edit ledger, edit room[..count])
}

// Whether some key would be uncertain. Ask after listing, so that it covers a loss on the way.
pub fn has_doubt(edit groups: [Group], edit ledger: Ledger) -> Bool {
  proved require is_all_sound(groups)

  claim groups == old groups and ledger == old ledger
  claim result == any at in 0..view(groups).size { view(groups)[at].state.is_doubted() }

  for at in 0..capacity_of(groups) {
    (_, state) = read_checked(edit groups, edit ledger, at)
    if state.is_doubted() { return true }
  }

  false
}

// Puts every sighting at the start of `room`, and returns how many there are.
fn gather_sightings(edit groups: [Group], edit ledger: Ledger, edit room: [Packed]) -> Size {
  require groups.size > 0, room.size == capacity_of(groups)
  proved require is_all_sound(groups)

  spec cells = view(old groups)

  claim groups == old groups and ledger == old ledger
  claim result <= room.size
  claim every i in 0..result { unpack(room[i]).at < room.size }
  claim has_sightings(room[..result], cells, cells.size)

  // A probe can wrap around, so the nearest empty slot before the first position is the last one.
  capacity = room.size
  var last_empty: Size? = none
  for at in 0..capacity {
    invariant groups == old groups and ledger == old ledger
    invariant if last_empty is some(empty) { empty < at and cells[empty].state is :empty }
    invariant every other in 0..at {
      if cells[other].state is :empty { last_empty is some(empty) and other <= empty }
    }

    (_, state) = read_checked(edit groups, edit ledger, at)
    if state is :empty { last_empty = at }
  }

  var count = 0
  for at in 0..capacity {
    invariant groups == old groups and ledger == old ledger
    invariant has_sightings(room[..count], cells, at)
    invariant is_last_empty(cells, last_empty, at)

    (slot, state) = read_checked(edit groups, edit ledger, at)
    if state is :empty { last_empty = at }
    if not state.is_used() { continue }
    steps = distance(home_of(slot.key, capacity), at, capacity)
    if last_empty is some(empty) and distance(empty, at, capacity) <= steps { continue }
    room[count] = pack(Sighting { key: slot.key, at: u64(at) })
    count += 1
  }

  count
}

// A radix sort, which takes linear time and no memory. Each pass orders one more bit of the keys.
fn sort_by_key(edit sightings: [Packed]) {
  // A permutation implies this, but a separate program's release needs it said, to prove that each
  // position is still in the table.
  claim every packed in sightings { (old sightings).has(packed) }

  claim is_permutation(sightings, old sightings) and is_sorted_down_to(sightings, 0)

  for bit in reverse 0..32 { sort_one_more_bit(edit sightings, bit) }
}

// The sightings are in order by their higher bits, so one that's too small is only just too small,
// and belongs right before the largest so far.
fn sort_one_more_bit(edit sightings: [Packed], bit: Size) {
  require bit < 32
  proved require is_sorted_down_to(sightings, bit + 1)

  claim every packed in sightings { (old sightings).has(packed) }
  claim is_permutation(sightings, old sightings) and is_sorted_down_to(sightings, bit)

  // Of the sightings so far, those from `top` on are the largest, and are equal down to this bit.
  var top = 0
  proof prefixes_halve(bit)
  for at in 0..sightings.size {
    invariant 0 <= top <= at and (top < at or at == 0) and is_permutation(sightings, old sightings)
    invariant every other in 0..sightings.size {
      prefix(sightings[other].key, bit + 1) == prefix((old sightings)[other].key, bit + 1)
    }

    invariant is_sorted_down_to(sightings[..at], bit)
    invariant every other in 0..at {
      (other >= top) == (prefix(sightings[other].key, bit) == prefix(sightings[top].key, bit))
    }

    if prefix(sightings[at].key, bit) > prefix(sightings[top].key, bit) {
      top = at
    } else if prefix(sightings[at].key, bit) < prefix(sightings[top].key, bit) {
      sightings.swap(top, at)
      top += 1
    }
  }
}

// A key without the bits below this one.
fn prefix(key: u32, bit: Size) -> u64 {
  require bit <= 32

  u64(key) >> bit
}

// Replaces the sorted sightings with one entry for each key, which has the value that its probe
// comes to first. Returns how many.
fn take_nearest_values(edit groups: [Group], edit ledger: Ledger, edit room: [Packed]) -> Size {
  require groups.size > 0
  require room.all(packed => unpack(packed).at < u64(capacity_of(groups)))
  proved require is_all_sound(groups), is_sorted_down_to(room, 0)
  proved require has_sightings(room, view(groups), view(groups).size)

  claim groups == old groups and ledger == old ledger
  claim result <= room.size
  claim is_list_of(room[..result], view(groups))

  capacity = capacity_of(groups)
  var count = 0, fewest_steps = 0
  for index in 0..room.size {
    invariant groups == old groups and ledger == old ledger
    invariant 0 <= count <= index
    invariant every later in index..room.size { room[later] == (old room)[later] }
    invariant if count > 0 { room[count - 1].key == (old room)[index - 1].key }

    // Each key that's been passed has an entry.
    invariant every done in 0..index {
      any i in 0..count { room[i].key == (old room)[done].key }
    }

    sighting = unpack(room[index])
    key = sighting.key
    at = Size(sighting.at)
    (slot, state) = read_checked(edit groups, edit ledger, at)

    // The slot may have been lost since it was gathered.
    if not state.is_used() { continue }
    steps = distance(home_of(key, capacity), at, capacity)
    is_new = count == 0 or room[count - 1].key != key
    if is_new { count += 1 }
    if is_new or steps < fewest_steps {
      room[count - 1] = Entry { key, value: slot.value }
      fewest_steps = steps
    }
  }

  count
}

// This cell is used, and its key's probe would come to it.
spec fn is_in_reach(cells: [Cell], at: Int) -> Bool {
  opaque

  0 <= at < cells.size <= 1 << 56
    and cells[at].state.is_used()
    and reaches(cells, home_of(cells[at].key, cells.size), at)
}

spec fn is_found(cells: [Cell], entry: Entry) -> Bool {
  any at in 0..cells.size {
    is_in_reach(cells, at) and cells[at].key == entry.key and cells[at].value == entry.value
  }
}

// Each entry is in a cell that its probe reaches, each such cell's key is listed, and none twice.
pub spec fn is_list_of(entries: [Entry], cells: [Cell]) -> Bool {
  (every i in 0..entries.size { is_found(cells, entries[i]) })
    and (every at in 0..cells.size {
      if is_in_reach(cells, at) {
        any i in 0..entries.size { entries[i].key == cells[at].key }
      }
    })
    and every j in 0..entries.size {
      every i in 0..j { entries[i].key < entries[j].key }
    }
}
