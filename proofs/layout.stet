// Lemmas about a plain table with linear probing.

part of layout

pub proof fn layout_follows_view(groups: [Group]) {
  claim every at in 0..groups.size * data_slots { layout(groups)[at] == spot_of(view(groups)[at]) }
}

pub proof fn each_entry_is_the_value(spots: [Spot], capacity: Size) {
  require is_well_formed(spots, capacity)

  claim every at in 0..spots.size {
    if spots[at] is :entry(key, value) { value_of(spots, key) == value }
  }
}

pub proof fn storing_updates(spots: [Spot], capacity: Size, at: Int, key: u32, value: u64) {
  require is_well_formed(spots, capacity), 0 <= at < capacity, spots.size == capacity
  require has_key(spots[at], key)
    or (spots[at] is not :entry(_, _) and value_of(spots, key) is none)
  require is_open(spots, home_of(key, capacity), at)

  spec after = spots.with_item_at(at, :entry(key, value))

  claim is_well_formed(after, capacity) and is_updated(spots, after, key, value)

  unfold is_well_formed(spots, capacity)
  prove has_no_key_twice(after)
  prove is_each_key_reached(after, capacity)
  each_entry_is_the_value(spots, capacity)
  each_entry_is_the_value(after, capacity)
}
