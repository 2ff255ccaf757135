// The table as a plain hash table, for the claims about values. Mending and doubt don't show here.

import ./books { health_of, losses_in }
import ./group { Group, data_slots }
import ./probe { home_of }
import ./view { Cell, is_between, is_stored, may_have, view }

part proofs/layout

// A probe goes on past a slot that's `lost`, whether or not any call has met the loss yet.
pub spec type Spot = empty | lost | entry(u32, u64)

pub spec fn spot_of(cell: Cell) -> Spot {
  match cell.state {
    :empty => :empty
    :damaged | :doubted_vacant => :lost
    :used | :doubted_used => :entry(cell.key, cell.value)
  }
}

pub spec fn layout(groups: [Group]) -> [Spot] {
  opaque

  claim result.size == groups.size * data_slots

  view(groups).map(cell => spot_of(cell))
}

pub spec fn has_key(spot: Spot, key: u32) -> Bool { spot is :entry(held, _) and held == key }

// The value that's held for a key, wherever that is. It doesn't depend on the hash.
pub spec fn value_of(spots: [Spot], key: u32) -> u64? {
  opaque

  claim if result is some(value) {
    any at in 0..spots.size { spots[at] == :entry(key, value) }
  } else {
    every at in 0..spots.size { not has_key(spots[at], key) }
  }

  at = try spots.find_where(spot => has_key(spot, key))
  if spots[at] is :entry(_, value) { value } else { none }
}

// No empty slot stops a probe from one position before it comes to another.
pub spec fn is_open(spots: [Spot], from: Int, to: Int) -> Bool {
  every at in 0..spots.size {
    if is_between(from, at, to) { spots[at] is not :empty }
  }
}

pub spec fn has_no_key_twice(spots: [Spot]) -> Bool {
  every at in 0..spots.size {
    every other in 0..spots.size {
      if spots[at] is :entry(key, _) and has_key(spots[other], key) { other == at }
    }
  }
}

pub spec fn is_each_key_reached(spots: [Spot], capacity: Size) -> Bool {
  capacity > 0 and every at in 0..spots.size {
    if spots[at] is :entry(key, _) { is_open(spots, home_of(key, capacity), at) }
  }
}

pub spec fn is_well_formed(spots: [Spot], capacity: Size) -> Bool {
  opaque

  spots.size == capacity and has_no_key_twice(spots) and is_each_key_reached(spots, capacity)
}

// No group has damage that only its parity shows.
pub spec fn shows_its_damage(groups: [Group]) -> Bool {
  every index in 0..groups.size { health_of(groups)[index] is not :unbalanced }
}

// Each key is held once, where its probe will find it. Any number of slots may fail their checks.
pub spec fn is_consistent(groups: [Group]) -> Bool {
  shows_its_damage(groups) and is_well_formed(layout(groups), groups.size * data_slots)
}

// One key has this value, or none, and every other has the value that it had.
pub spec fn is_updated(before: [Spot], after: [Spot], key: u32, value: u64?) -> Bool {
  every other: u32 {
    value_of(after, other) == if other == key { value } else { value_of(before, other) }
  }
}

pub spec fn has_same_values(before: [Spot], after: [Spot]) -> Bool {
  every key: u32 { value_of(after, key) == value_of(before, key) }
}

// The table as a removal sees it. What's in the gap is stale, but probes still cross it.
pub spec fn with_gap(spots: [Spot], gap: Int) -> [Spot] {
  if 0 <= gap < spots.size { spots.with_item_at(gap, :lost) } else { spots }
}

pub spec fn is_reached(spots: [Spot], key: u32, home: Int) -> Bool {
  any at in 0..spots.size { has_key(spots[at], key) and is_open(spots, home, at) }
}

// Each key that its probe led to, it still does. This needs no consistency.
pub spec fn keeps_each_key(before: [Spot], after: [Spot], capacity: Size) -> Bool {
  capacity > 0 and every key: u32 {
    if is_reached(before, key, home_of(key, capacity)) {
      is_reached(after, key, home_of(key, capacity))
    }
  }
}

// What rearranging a table has to keep: its keys in reach, and if it's well formed, its values.
pub spec fn is_rearranged(before: [Spot], after: [Spot], capacity: Size) -> Bool {
  keeps_each_key(before, after, capacity)
    and if is_well_formed(before, capacity) {
      is_well_formed(after, capacity) and has_same_values(before, after)
    }
}

// All that damage can do to a table, if it doesn't slip past the check. Each cell is as it was or
// beyond repair, and if any has changed, there's a loss to report.
pub spec fn is_only_damaged(before: [Group], after: [Group]) -> Bool {
  after.size == before.size
    and shows_its_damage(after)
    and (every at in 0..before.size * data_slots {
      view(after)[at] == view(before)[at] or view(after)[at].state is :damaged
    })
    and (losses_in(health_of(after)) > 0
      or (losses_in(health_of(before)) == 0 and view(after) == view(before)))
}
