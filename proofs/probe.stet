// Lemmas for probe.stet's claims.

part of probe

spec fn steps_between(from: Int, to: Int, capacity: Int) -> Int {
  if from <= to { to - from } else { capacity - from + to }
}

// A search for the key was right to go on past this cell.
spec fn is_passed(cell: Cell, key: u32) -> Bool {
  cell.state is not :empty and cell.state is not :damaged and not holds(cell, key)
}

spec fn is_free(cells: [Cell], at: Int) -> Bool {
  0 <= at < cells.size and cells[at].state is :empty | :doubted_vacant
}

// What a search's result means in a consistent table.
proof fn search_is_right(groups: [Group], key: u32, found: Search) {
  require groups.size > 0

  spec cells = view(groups)
  spec spots = layout(groups)
  spec capacity = capacity_of(groups)
  spec home = home_of(key, capacity)

  require if found is :hit(at, slot) {
    at < cells.size
      and cells[at] == cell_of(slot)
      and holds(cell_of(slot), key)
      and reaches(cells, home, at)
  }

  require if found is :miss(_) {
    every at in 0..cells.size { not could_be_at(cells, key, home, at) }
  }

  require if found is :miss(some(at)) { is_free(cells, at) and reaches(cells, home, at) }

  claim if is_well_formed(spots, capacity) {
    match found {
      :hit(at, slot) =>
        has_key(spots[at], key) and is_open(spots, home, at) and value_of(spots, key) == slot.value
      :miss(vacancy) => value_of(spots, key) is none
        and if vacancy is some(at) { spots[at] is not :entry(_, _) and is_open(spots, home, at) }
    }
  }

  layout_follows_view(groups)
  if is_well_formed(spots, capacity) {
    // Each key is in reach, so one that the search missed is nowhere.
    unfold is_well_formed(spots, capacity)
    each_entry_is_the_value(spots, capacity)
  }
}

pub proof fn mending_hides_no_key(before: [Cell], after: [Cell]) {
  require is_mended_from(before, after)

  claim every key: u32 {
    every home in 0..before.size {
      if may_have(before, key, home) { may_have(after, key, home) }
    }
  }
}

proof fn mending_keeps_each_cell(before: [Cell], after: [Cell]) {
  require is_mended_from(before, after)

  claim every key: u32 {
    every home in 0..before.size {
      every at in 0..before.size {
        if could_be_at(before, key, home, at) {
          after[home].state.is_doubted() or could_be_at(after, key, home, at)
        }
      }
    }
  }
}

// All that put_at may do: fill one cell, and mend the others.
spec fn is_stored_over(before: [Cell], after: [Cell], target: Int) -> Bool {
  after.size == before.size
    and 0 <= target < before.size
    and after[target].state.is_used()
    and (if before[target].state.is_doubted() { after[target].state.is_doubted() })
    and (every at in 0..before.size { at == target or is_kept_or_doubted(before[at], after[at]) })
    and doubts_each_loss(before, after)
}

proof fn storing_keeps_other_cells(before: [Cell], after: [Cell], target: Int) {
  require is_stored_over(before, after, target)

  claim every home in 0..before.size {
    every at in 0..before.size {
      if reaches(before, home, at) { reaches(after, home, at) }
    }
  }

  claim every key: u32 {
    every home in 0..before.size {
      every at in 0..before.size {
        if at != target and could_be_at(before, key, home, at) {
          after[home].state.is_doubted() or could_be_at(after, key, home, at)
        }
      }
    }
  }
}

proof fn storing_hides_no_key(before: [Cell], after: [Cell], target: Int, key: u32, home: Int) {
  require is_stored_over(before, after, target), holds(after[target], key)
  require is_free(before, target) or holds(before[target], key)
  require 0 <= home < before.size, reaches(before, home, target)

  claim is_stored(after, key, home)
  claim every other: u32 {
    every other_home in 0..before.size { is_not_hidden(before, after, other, other_home) }
  }
}

// This is may_have, without relying on what's in the gap.
spec fn may_have_elsewhere(cells: [Cell], key: u32, home: Int, gap: Int) -> Bool {
  0 <= home < cells.size
    and (cells[home].state.is_doubted()
      or any at in 0..cells.size { at != gap and could_be_at(cells, key, home, at) })
}

spec fn is_carried_over(
  original: [Cell],
  start: Int,
  cells: [Cell],
  gap: Int,
  capacity: Size,
) -> Bool {
  capacity > 0 and every key: u32 {
    if may_have_elsewhere(original, key, home_of(key, capacity), start) {
      may_have_elsewhere(cells, key, home_of(key, capacity), gap)
    }
  }
}

// No entry that's after the gap and before `end` has a probe that crosses the gap.
spec fn is_scanned(cells: [Cell], gap: Int, end: Int, capacity: Size) -> Bool {
  capacity > 0 and every at in 0..cells.size {
    if at != gap and (end == gap or is_between(gap, at, end)) {
      cells[at].state is not :damaged
        and if cells[at].state.is_used() {
          not is_between(home_of(cells[at].key, capacity), gap, at)
        }
    }
  }
}

// How far an entry is from its home.
spec fn offset_of(cells: [Cell], capacity: Size, gap: Int, at: Int) -> Int {
  claim result >= 0

  if at == gap or not (0 <= at < cells.size and at < capacity and cells[at].state.is_used()) {
    return 0
  }

  steps_between(home_of(cells[at].key, capacity), at, capacity)
}

// The total of those offsets, for the cells before `end`.
spec fn displacement(cells: [Cell], capacity: Size, gap: Int, end: Int) -> Int {
  claim result >= 0

  if end <= 0 {
    0
  } else {
    displacement(cells, capacity, gap, end - 1) + offset_of(cells, capacity, gap, end - 1)
  }
}

// If no offset grows, apart from the one at `filled`, the total changes by at most that one and the
// one at `emptied`.
proof fn displacement_shrinks(
  before: [Cell],
  after: [Cell],
  capacity: Size,
  filled: Int,
  emptied: Int,
  end: Int,
) {
  require 0 <= filled, 0 <= emptied
  require every at in 0..end {
    at == filled
      or offset_of(after, capacity, emptied, at) <= offset_of(before, capacity, filled, at)
  }

  claim displacement(after, capacity, emptied, end)
    <= displacement(before, capacity, filled, end)
      + (if filled < end { offset_of(after, capacity, emptied, filled) } else { 0 })
      - (if emptied < end { offset_of(before, capacity, filled, emptied) } else { 0 })

  if end > 0 {
    displacement_shrinks(before, after, capacity, filled, emptied, end - 1)
  }
}

proof fn mending_keeps_the_scan(
  original: [Cell],
  start: Int,
  before: [Cell],
  after: [Cell],
  gap: Int,
  end: Int,
  capacity: Size,
) {
  require before.size == capacity, 0 <= gap < capacity, is_mended_from(before, after)
  require is_carried_over(original, start, before, gap, capacity),
    is_scanned(before, gap, end, capacity)

  claim is_carried_over(original, start, after, gap, capacity)
    and is_scanned(after, gap, end, capacity)
  claim displacement(after, capacity, gap, capacity)
    <= displacement(before, capacity, gap, capacity)

  mending_keeps_each_cell(before, after)
}

proof fn moving_carries_over(
  original: [Cell],
  start: Int,
  before: [Cell],
  after: [Cell],
  gap: Int,
  from: Int,
  capacity: Size,
) {
  require before.size == capacity, 0 <= from < capacity, is_stored_over(before, after, gap)
  require before[from].state.is_used(), holds(after[gap], before[from].key)
  require is_between(home_of(before[from].key, capacity), gap, from)
  require is_carried_over(original, start, before, gap, capacity)

  spec moved = before[from].key
  spec home = home_of(moved, capacity)

  claim is_carried_over(original, start, after, from, capacity)
  claim displacement(after, capacity, from, capacity)
    < displacement(before, capacity, gap, capacity)

  storing_keeps_other_cells(before, after, gap)
  prove if reaches(before, home, from) {
    reaches(before, home, gap) and could_be_at(after, moved, home, gap)
  }

  displacement_shrinks(before, after, capacity, gap, from, capacity)
}

proof fn clearing_hides_no_key(
  scanned: [Cell],
  mended: [Cell],
  after: [Cell],
  gap: Int,
  end: Int,
  capacity: Size,
) {
  require scanned.size == capacity, after.size == capacity, 0 <= gap < capacity, 0 <= end < capacity
  require is_scanned(scanned, gap, end, capacity), end == gap or scanned[end].state is :empty
  require is_mended_from(scanned, mended)
  require every at in 0..capacity { at == gap or after[at] == mended[at] }
  require after[gap].state.is_doubted() == mended[gap].state.is_doubted()

  claim every key: u32 {
    if may_have_elsewhere(scanned, key, home_of(key, capacity), gap) {
      may_have(after, key, home_of(key, capacity))
    }
  }
}
