// Linear probing over checked slots. These functions take the groups as a slice, so that tables of
// every size share one copy of them.

import ./group { Group, data_slots }
import ./ledger { Ledger }
import ./memory { read_checked, write }
import ./slot { Slot }

// `uncertain` means that the key isn't in the table now, but may have been in a slot that was lost.
pub type Lookup = found(u64) | absent | uncertain

// Every slot holds another key.
pub data Full {}

Full is Shown {
  fn text(self) -> Text { "the parameter table is full" }
}

// Where a probe ended: at its key, or else with the first vacant slot that it saw, if any.
type Search = hit(Size, Slot) | miss(Size?)

// 2^64 divided by the golden ratio, which spreads consecutive keys almost evenly.
const hash_multiplier: u64 = 0x9e37_79b9_7f4a_7c15

// The position at which a key's probe starts.
pub fn home_of(key: u32, capacity: Size) -> Size {
  require capacity > 0

  Size((u64(key) *% hash_multiplier).mul_high(u64(capacity)))
}

fn next_position(at: Size, capacity: Size) -> Size {
  if at + 1 < capacity { at + 1 } else { 0 }
}

inline fn search(edit groups: [Group], edit ledger: Ledger, key: u32) -> Search {
  require groups.size > 0

  capacity = groups.size * data_slots
  var at = home_of(key, capacity), vacancy: Size? = none
  for _ in 0..capacity {
    (slot, state) = read_checked(edit groups, edit ledger, at)
    if state.is_used() {
      if slot.key == key { return :hit(at, slot) }
    } else {
      vacancy = vacancy else at
      if state is :empty { break }
    }

    at = next_position(at, capacity)
  }

  :miss(vacancy)
}

// What to say of a key that a search didn't find. This has to come after the search, since a loss
// that the search met is what casts the doubt.
fn verdict_on_missing(edit groups: [Group], edit ledger: Ledger, key: u32) -> Lookup {
  require groups.size > 0

  (_, state) = read_checked(edit groups, edit ledger, home_of(key, groups.size * data_slots))
  if state is :empty | :used { :absent } else { :uncertain }
}

pub fn get(edit groups: [Group], edit ledger: Ledger, key: u32) -> Lookup {
  require groups.size > 0

  match search(edit groups, edit ledger, key) {
    :hit(_, slot) => :found(slot.value)
    :miss(_) => verdict_on_missing(edit groups, edit ledger, key)
  }
}

pub fn put(edit groups: [Group], edit ledger: Ledger, key: u32, value: u64) fails Full {
  require groups.size > 0

  at = match search(edit groups, edit ledger, key) {
    :hit(position, _) => position
    :miss(vacancy) => vacancy else fail Full {}
  }

  // The doubt belongs to the position, so it stays whatever is stored there.
  (_, state) = read_checked(edit groups, edit ledger, at)
  write(edit groups, at, Slot.holding(key, value, state.is_doubted()))
}
