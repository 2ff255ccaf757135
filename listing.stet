// Lists what lookups would find in a table that has just been mended.
//
// That's nearly always every used slot. But damage that slips past a check can leave a key out of
// its probe's reach, or held twice, and an image can hold anything. Looking each key up would sort
// that out, but takes quadratic time in a crowded table. So this finds the slots that are in reach
// in one pass, and sorts them to bring the copies of a key together.
//
// Every read is checked all the same, since a bit may be stuck, or flip while the list is made. The
// claims only cover a table that stays sound, which these reads leave as it is.

import ./books { is_all_sound }
import ./group { Group, data_slots }
import ./layout { is_consistent, layout, value_of }
import ./ledger { Ledger }
import ./memory { capacity_of, read_checked }
import ./probe { distance, home_of }
import ./view { Cell, cell_of, holds, is_stored, reaches, view }

part proofs/listing

pub data Entry { key: u32, value: u64 }

// Puts the entries at the start of `room`, and returns how many there are.
pub fn list(edit groups: [Group], edit ledger: Ledger, edit room: [Entry]) -> Size {
  require groups.size > 0, room.size == capacity_of(groups)
  proved require is_all_sound(groups)

  claim groups == old groups and ledger == old ledger
  claim result <= room.size
  claim is_list_of(room[..result], view(groups))

  count = gather_positions(edit groups, edit ledger, edit room)
  spec gathered = room[..count]
  sort_by_key(edit room[..count], capacity_of(groups))
  spec sorted = room[..count]
  proof reordering_keeps_positions(gathered, sorted, view(groups))
  take_nearest_values(edit groups, edit ledger, edit room[..count])
}

// Whether some key would be uncertain. Ask after listing, so that it covers a loss on the way.
pub fn has_doubt(edit groups: [Group], edit ledger: Ledger) -> Bool {
  proved require is_all_sound(groups)

  claim groups == old groups and ledger == old ledger
  claim result == any at in 0..view(groups).size { view(groups)[at].state.is_doubted() }

  for at in 0..capacity_of(groups) {
    (_, state) = read_checked(edit groups, edit ledger, at)
    if state.is_doubted() { return true }
  }

  false
}

// Makes an entry for each slot that its key's probe would reach, and returns how many there are. To
// save memory, an entry's value is the slot's position until take_nearest_values replaces it.
fn gather_positions(edit groups: [Group], edit ledger: Ledger, edit room: [Entry]) -> Size {
  require groups.size > 0, room.size == capacity_of(groups)
  proved require is_all_sound(groups)

  spec cells = view(old groups)

  claim groups == old groups and ledger == old ledger
  claim result <= room.size
  claim every i in 0..result { room[i].value < room.size }
  claim has_positions(room[..result], cells, cells.size)

  // A probe can wrap around, so the nearest empty slot before the first position is the last one.
  capacity = room.size
  var last_empty: Size? = none
  for at in 0..capacity {
    invariant groups == old groups and ledger == old ledger
    invariant if last_empty is some(empty) { empty < at and cells[empty].state is :empty }
    invariant every other in 0..at {
      if cells[other].state is :empty { last_empty is some(empty) and other <= empty }
    }

    (_, state) = read_checked(edit groups, edit ledger, at)
    if state is :empty { last_empty = at }
  }

  var count = 0
  for at in 0..capacity {
    invariant groups == old groups and ledger == old ledger
    invariant has_positions(room[..count], cells, at)
    invariant is_last_empty(cells, last_empty, at)

    (slot, state) = read_checked(edit groups, edit ledger, at)
    if state is :empty { last_empty = at }
    if not state.is_used() { continue }
    steps = distance(home_of(slot.key, capacity), at, capacity)
    if last_empty is some(empty) and distance(empty, at, capacity) <= steps { continue }
    room[count] = Entry { key: slot.key, value: u64(at) }
    count += 1
  }

  count
}

// has_positions says this too, but is too long for a caller's release to prove a guard by.
fn are_in_table(entries: [Entry], capacity: Size) -> Bool {
  entries.all(entry => entry.value < u64(capacity))
}

// A radix sort, which takes linear time and no memory. Each pass orders one more bit of the keys.
fn sort_by_key(edit entries: [Entry], capacity: Size) {
  require are_in_table(entries, capacity)

  claim are_in_table(entries, capacity)
  claim is_permutation(entries, old entries) and is_sorted_down_to(entries, 0)

  for bit in reverse 0..32 { sort_one_more_bit(edit entries, bit, capacity) }
}

// The entries are in order by their higher bits, so one that's too small is only just too small,
// and belongs right before the largest so far.
fn sort_one_more_bit(edit entries: [Entry], bit: Size, capacity: Size) {
  require bit < 32, are_in_table(entries, capacity)
  proved require is_sorted_down_to(entries, bit + 1)

  claim are_in_table(entries, capacity)
  claim is_permutation(entries, old entries) and is_sorted_down_to(entries, bit)

  // Of the entries so far, those from `top` on are the largest, and are equal down to this bit.
  var top = 0
  proof prefixes_halve(bit)
  for at in 0..entries.size {
    invariant 0 <= top <= at and (top < at or at == 0) and is_permutation(entries, old entries)
    invariant every other in 0..entries.size {
      prefix(entries[other].key, bit + 1) == prefix((old entries)[other].key, bit + 1)
    }

    invariant is_sorted_down_to(entries[..at], bit)
    invariant every other in 0..at {
      (other >= top) == (prefix(entries[other].key, bit) == prefix(entries[top].key, bit))
    }

    if prefix(entries[at].key, bit) > prefix(entries[top].key, bit) {
      top = at
    } else if prefix(entries[at].key, bit) < prefix(entries[top].key, bit) {
      entries.swap(top, at)
      top += 1
    }
  }
}

// A key without the bits below this one.
fn prefix(key: u32, bit: Size) -> u64 {
  require bit <= 32

  u64(key) >> bit
}

// Leaves one entry for each key, with the value that its probe comes to first. Returns how many.
fn take_nearest_values(edit groups: [Group], edit ledger: Ledger, edit entries: [Entry]) -> Size {
  require groups.size > 0
  require are_in_table(entries, capacity_of(groups))
  proved require is_all_sound(groups), is_sorted_down_to(entries, 0)
  proved require has_positions(entries, view(groups), view(groups).size)

  claim groups == old groups and ledger == old ledger
  claim result <= entries.size
  claim is_list_of(entries[..result], view(groups))

  capacity = capacity_of(groups)
  var count = 0, fewest_steps = 0
  for index in 0..entries.size {
    invariant groups == old groups and ledger == old ledger
    invariant 0 <= count <= index
    invariant every later in index..entries.size { entries[later] == (old entries)[later] }
    invariant if count > 0 { entries[count - 1].key == (old entries)[index - 1].key }

    // Each key that's been passed has an entry.
    invariant every done in 0..index {
      any i in 0..count { entries[i].key == (old entries)[done].key }
    }

    key = entries[index].key
    at = Size(entries[index].value)
    (slot, state) = read_checked(edit groups, edit ledger, at)

    // The slot may have been lost since it was gathered.
    if not state.is_used() { continue }
    steps = distance(home_of(key, capacity), at, capacity)
    is_new = count == 0 or entries[count - 1].key != key
    if is_new { count += 1 }
    if is_new or steps < fewest_steps {
      entries[count - 1] = Entry { key, value: slot.value }
      fewest_steps = steps
    }
  }

  count
}

// This cell is used, and its key's probe would come to it.
spec fn is_in_reach(cells: [Cell], at: Int) -> Bool {
  opaque

  0 <= at < cells.size <= 1 << 56
    and cells[at].state.is_used()
    and reaches(cells, home_of(cells[at].key, cells.size), at)
}

spec fn is_found(cells: [Cell], entry: Entry) -> Bool {
  any at in 0..cells.size {
    is_in_reach(cells, at) and cells[at].key == entry.key and cells[at].value == entry.value
  }
}

// Each entry is in a cell that its probe reaches, each such cell's key is listed, and none twice.
pub spec fn is_list_of(entries: [Entry], cells: [Cell]) -> Bool {
  (every i in 0..entries.size { is_found(cells, entries[i]) })
    and (every at in 0..cells.size {
      if is_in_reach(cells, at) {
        any i in 0..entries.size { entries[i].key == cells[at].key }
      }
    })
    and every j in 0..entries.size {
      every i in 0..j { entries[i].key < entries[j].key }
    }
}
