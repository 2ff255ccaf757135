// Lemmas about a plain table with linear probing.

part of layout

pub proof fn layout_follows_view(groups: [Group]) {
  claim every at in 0..groups.size * data_slots { layout(groups)[at] == spot_of(view(groups)[at]) }
}

pub proof fn each_entry_is_the_value(spots: [Spot], capacity: Size) {
  require is_well_formed(spots, capacity)

  claim every at in 0..spots.size {
    if spots[at] is :entry(key, value) { value_of(spots, key) == value }
  }
}

pub proof fn storing_updates(spots: [Spot], capacity: Size, at: Int, key: u32, value: u64) {
  require is_well_formed(spots, capacity), 0 <= at < capacity, spots.size == capacity
  require has_key(spots[at], key)
    or (spots[at] is not :entry(_, _) and value_of(spots, key) is none)
  require is_open(spots, home_of(key, capacity), at)

  spec after = spots.with_item_at(at, :entry(key, value))

  claim is_well_formed(after, capacity) and is_updated(spots, after, key, value)
}

pub proof fn opening_a_gap_removes(spots: [Spot], capacity: Size, gap: Int, key: u32) {
  require is_well_formed(spots, capacity), 0 <= gap < spots.size, has_key(spots[gap], key)

  spec after = with_gap(spots, gap)

  claim is_well_formed(after, capacity) and is_updated(spots, after, key, none)
}

pub proof fn moving_rearranges(
  spots: [Spot],
  capacity: Size,
  gap: Int,
  from: Int,
  key: u32,
  value: u64,
) {
  require spots.size == capacity, 0 <= gap < capacity, 0 <= from < capacity, from != gap
  require spots[from] == :entry(key, value), is_between(home_of(key, capacity), gap, from)

  spec before = with_gap(spots, gap)
  spec after = with_gap(spots.with_item_at(gap, :entry(key, value)), from)

  claim is_rearranged(before, after, capacity)

  if is_well_formed(before, capacity) {
    spec removed = with_gap(before, from)

    // Moving an entry back into the gap is a removal and then a store.
    opening_a_gap_removes(before, capacity, from, key)
    storing_updates(removed, capacity, gap, key, value)
  }
}

// The gap can be emptied once no probe has to cross it.
pub proof fn closing_rearranges(spots: [Spot], capacity: Size, gap: Int, end: Int) {
  require spots.size == capacity, 0 <= gap < capacity, 0 <= end < capacity
  require end == gap or spots[end] is :empty
  require every at in 0..capacity {
    if at != gap and (end == gap or is_between(gap, at, end)) and spots[at] is :entry(key, _) {
      not is_between(home_of(key, capacity), gap, at)
    }
  }

  spec before = with_gap(spots, gap)
  spec after = spots.with_item_at(gap, :empty)

  claim is_rearranged(before, after, capacity)
}

pub proof fn reached_is_stored(groups: [Group]) {
  claim every key: u32 {
    every home in 0..groups.size * data_slots {
      is_reached(layout(groups), key, home) == is_stored(view(groups), key, home)
    }
  }
}

pub proof fn damage_hides_no_key(before: [Group], after: [Group]) {
  require is_only_damaged(before, after)

  claim every key: u32 {
    every home in 0..before.size * data_slots {
      if may_have(view(before), key, home) { may_have(view(after), key, home) }
    }
  }
}

pub proof fn damage_changes_no_value(before: [Group], after: [Group]) {
  require is_only_damaged(before, after), is_consistent(before)

  spec capacity = before.size * data_slots

  claim is_consistent(after)
  claim every key: u32 {
    value_of(layout(after), key) == value_of(layout(before), key)
      or (value_of(layout(after), key) is none and losses_in(health_of(after)) > 0)
  }

  // Damage adds no entry and no empty slot, so the keys that are left are distinct and in reach.
  layout_follows_view(before)
  prove every at in 0..capacity {
    layout(after)[at] == layout(before)[at] or layout(after)[at] is :lost
  }
}

pub proof fn held_is_stored(groups: [Group], key: u32) {
  require groups.size > 0, is_consistent(groups)

  spec capacity = groups.size * data_slots

  claim (value_of(layout(groups), key) is not none)
    == is_stored(view(groups), key, home_of(key, capacity))

  // Every entry is in reach, so a key has a value just if its probe leads to one.
  prove (value_of(layout(groups), key) is not none)
    == is_reached(layout(groups), key, home_of(key, capacity))

  reached_is_stored(groups)
}
