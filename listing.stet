// Lists what lookups would find in a table that has just been mended.
//
// That's nearly always every used slot. But damage that slips past a check can leave a key out of
// its probe's reach, or held twice, and an image can hold anything. Looking each key up would sort
// that out, but takes quadratic time in a crowded table. So this finds the slots that are in reach
// in one pass, and sorts them to bring the copies of a key together.

import ./group { Group, data_slots }
import ./probe { distance, home_of }
import ./slot { Slot }

pub data Entry { key: u32, value: u64 }

// Puts the entries at the start of `room`, and returns how many there are.
pub fn list(groups: [Group], edit room: [Entry]) -> Size {
  require room.size == groups.size * data_slots

  count = gather_positions(groups, edit room)
  sort_by_key(edit room[..count])
  take_nearest_values(groups, edit room[..count])
}

// Whether some key would be uncertain.
pub fn has_doubt(groups: [Group]) -> Bool {
  for at in 0..groups.size * data_slots {
    if slot_at(groups, at).state().is_doubted() { return true }
  }

  false
}

// Makes an entry for each slot that its key's probe would reach, and returns how many there are. To
// save memory, an entry's value is the slot's position until take_nearest_values replaces it.
fn gather_positions(groups: [Group], edit room: [Entry]) -> Size {
  require room.size == groups.size * data_slots

  // A probe can wrap around, so the nearest empty slot before the first position is the last one.
  capacity = room.size
  var last_empty: Size? = none
  for at in 0..capacity {
    if slot_at(groups, at).state() is :empty { last_empty = at }
  }

  var count = 0
  for at in 0..capacity {
    slot = slot_at(groups, at)
    if slot.state() is :empty { last_empty = at }
    if not slot.state().is_used() { continue }
    steps = distance(home_of(slot.key, capacity), at, capacity)
    if last_empty is some(empty) and distance(empty, at, capacity) <= steps { continue }
    room[count] = Entry { key: slot.key, value: u64(at) }
    count += 1
  }

  count
}

// A radix sort, which takes linear time and no memory. Each pass orders one more bit of the keys.
fn sort_by_key(edit entries: [Entry]) {
  for bit in reverse 0..32 {
    // Of the entries so far, those from `top` on are the largest, and are equal down to this bit.
    var top = 0
    for at in 0..entries.size {
      if entries[at].key >> bit > entries[top].key >> bit {
        top = at
      } else if entries[at].key >> bit < entries[top].key >> bit {
        entries.swap(top, at)
        top += 1
      }
    }
  }
}

// Leaves one entry for each key, with the value that its probe comes to first. Returns how many.
fn take_nearest_values(groups: [Group], edit entries: [Entry]) -> Size {
  capacity = groups.size * data_slots
  var count = 0, fewest_steps = 0
  for index in 0..entries.size {
    key = entries[index].key
    at = Size(entries[index].value)
    steps = distance(home_of(key, capacity), at, capacity)
    is_new = count == 0 or entries[count - 1].key != key
    if is_new { count += 1 }
    if is_new or steps < fewest_steps {
      entries[count - 1] = Entry { key, value: slot_at(groups, at).value }
      fewest_steps = steps
    }
  }

  count
}

fn slot_at(groups: [Group], at: Size) -> Slot {
  require at < groups.size * data_slots

  groups[at / data_slots].slots[at % data_slots]
}
