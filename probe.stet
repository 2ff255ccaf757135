// Linear probing over checked slots. These functions take the groups as a slice, so that tables of
// every size share one copy of them.

import ./books { keeps_books }
import ./group { Group }
import ./layout {
  closing_rearranges, each_entry_is_the_value, has_key, is_consistent, is_open, is_rearranged,
  is_updated, is_well_formed, layout, layout_follows_view, moving_rearranges, opening_a_gap_removes,
  shows_its_damage, storing_updates, value_of, with_gap,
}
import ./ledger { Ledger }
import ./memory { capacity_of, is_only_mended, read_checked, write }
import ./slot { Slot }
import ./view {
  Cell, cell_of, could_be_at, doubts_each_loss, has_same_doubts, holds, is_between,
  is_kept_or_doubted, is_mended_from, is_not_hidden, is_repairable, is_stored, may_have, reaches,
  view,
}

part proofs/probe

// `uncertain` means that the key isn't in the table now, but may have been in a slot that was lost.
pub type Lookup = found(u64) | absent | uncertain

// Every slot holds another key.
pub data Full {}

Full is Shown {
  fn text(self) -> Text { "the parameter table is full" }
}

// The key isn't in the table, but may have been in a slot that was lost, so its value is unknown.
pub data Uncertain {}

Uncertain is Shown {
  fn text(self) -> Text { "the parameter table may have lost the counter's value" }
}

// Where a probe ended: at its key, or else with the first vacant slot that it saw, if any.
type Search = hit(Size, Slot) | miss(Size?)

// 2^64 divided by the golden ratio, which spreads consecutive keys almost evenly.
const hash_multiplier: u64 = 0x9e37_79b9_7f4a_7c15

// The position at which a key's probe starts.
pub fn home_of(key: u32, capacity: Size) -> Size {
  require capacity > 0

  claim result < capacity

  Size((u64(key) *% hash_multiplier).mul_high(u64(capacity)))
}

fn next_position(at: Size, capacity: Size) -> Size {
  if at + 1 < capacity { at + 1 } else { 0 }
}

inline fn search(edit groups: [Group], edit ledger: Ledger, key: u32) -> Search {
  require groups.size > 0

  spec home = home_of(key, capacity_of(old groups))

  claim is_only_mended(old groups, old ledger, groups, ledger)
  claim if result is :hit(at, slot) {
    at < view(groups).size
      and view(groups)[at] == cell_of(slot)
      and holds(cell_of(slot), key)
      and reaches(view(groups), home, at)
  }

  claim if result is :miss(_) {
    every at in 0..view(groups).size { not could_be_at(view(groups), key, home, at) }
  }

  claim if result is :miss(some(at)) {
    is_free(view(groups), at) and reaches(view(groups), home, at)
  }

  claim if result is :miss(none) {
    every cell in view(old groups) { cell.state.is_used() and cell.key != key }
  }

  capacity = capacity_of(groups)
  var at = home_of(key, capacity), vacancy: Size? = none
  for step in 0..capacity {
    invariant at < capacity and (home + step == at or home + step == at + capacity)
    invariant is_only_mended(old groups, old ledger, groups, ledger)

    invariant every passed in 0..capacity {
      if steps_between(home, passed, capacity) < step {
        is_passed(view(groups)[passed], key)
          and if vacancy is none {
            view(old groups)[passed].state.is_used() and view(old groups)[passed].key != key
          }
      }
    }

    // A vacancy that was passed stays free, whatever is mended after it.
    invariant if vacancy is some(free) {
      is_free(view(groups), free) and steps_between(home, free, capacity) < step
    }

    (slot, state) = read_checked(edit groups, edit ledger, at)
    if state.is_used() {
      if slot.key == key { return :hit(at, slot) }
    } else {
      vacancy = vacancy else at
      if state is :empty { break }
    }

    at = next_position(at, capacity)
  }

  :miss(vacancy)
}

// What to say of a key that a search didn't find. This has to come after the search, since a loss
// that the search met is what casts the doubt.
fn verdict_on_missing(edit groups: [Group], edit ledger: Ledger, key: u32) -> Lookup {
  require groups.size > 0

  spec home = home_of(key, capacity_of(old groups))

  claim is_only_mended(old groups, old ledger, groups, ledger)
  claim result
    == if view(groups)[home].state.is_doubted() { Lookup.uncertain } else { Lookup.absent }

  (_, state) = read_checked(edit groups, edit ledger, home_of(key, capacity_of(groups)))
  if state is :empty | :used { :absent } else { :uncertain }
}

pub fn get(edit groups: [Group], edit ledger: Ledger, key: u32) -> Lookup {
  require groups.size > 0

  spec home = home_of(key, capacity_of(old groups))

  claim is_only_mended(old groups, old ledger, groups, ledger)
  claim if is_consistent(old groups) { result.value() == value_of(layout(old groups), key) }
  claim is_honest(result, view(old groups), key, home)
  claim if is_repairable(old groups) { is_exact(result, view(old groups), key, home) }

  found = search(edit groups, edit ledger, key)
  spec searched = view(groups)
  proof search_is_right(groups, key, found)
  answer: Lookup = match found {
    :hit(_, slot) => :found(slot.value)
    :miss(_) => verdict_on_missing(edit groups, edit ledger, key)
  }

  proof mending_hides_no_key(view(old groups), searched)

  answer
}

pub fn put(edit groups: [Group], edit ledger: Ledger, key: u32, value: u64) fails Full {
  require groups.size > 0

  spec capacity = capacity_of(old groups)

  claim keeps_books(old groups, old ledger, groups, ledger)
  claim if fails {
    every cell in view(old groups) { cell.state.is_used() and cell.key != key }
  }

  claim if succeeds { is_stored(view(groups), key, home_of(key, capacity)) }
  claim every other: u32 {
    is_not_hidden(view(old groups), view(groups), other, home_of(other, capacity))
  }

  claim if is_repairable(old groups) {
    is_repairable(groups) and has_same_doubts(view(old groups), view(groups))
  }

  claim if is_consistent(old groups) {
    is_consistent(groups)
      and if succeeds {
        is_updated(layout(old groups), layout(groups), key, value)
      } else {
        layout(groups) == layout(old groups)
      }
  }

  found = search(edit groups, edit ledger, key)
  spec searched = view(groups)
  proof search_is_right(groups, key, found)
  proof mending_hides_no_key(view(old groups), searched)
  at = match found {
    :hit(position, _) => position
    :miss(vacancy) => vacancy else fail Full {}
  }

  put_at(edit groups, edit ledger, at, key, value)
  proof {
    storing_hides_no_key(searched, view(groups), at, key, home_of(key, capacity))
    if is_consistent(old groups) {
      storing_updates(layout(old groups), capacity, at, key, value)
    }
  }
}

// A get and a put that share one search.
pub fn add(edit groups: [Group], edit ledger: Ledger, key: u32, amount: u64) -> u64
    fails Full | Uncertain {
  require groups.size > 0

  spec capacity = capacity_of(old groups)
  spec home = home_of(key, capacity)

  claim keeps_books(old groups, old ledger, groups, ledger)
  claim if fails Full(_) {
    every cell in view(old groups) { cell.state.is_used() and cell.key != key }
  }

  claim if fails Uncertain(_) { view(groups)[home].state.is_doubted() }
  claim if fails { is_mended_from(view(old groups), view(groups)) }
  claim if fails and is_repairable(old groups) { not is_stored(view(old groups), key, home) }
  claim if fails Full(_) { not may_have(view(old groups), key, home) }
  claim if succeeds { is_stored(view(groups), key, home) }
  claim if succeeds and may_have(view(old groups), key, home) {
    any cell in view(old groups) { holds(cell, key) and result == total_of(cell.value, amount) }
  }

  claim every other: u32 {
    is_not_hidden(view(old groups), view(groups), other, home_of(other, capacity))
  }

  claim if is_repairable(old groups) {
    is_repairable(groups) and has_same_doubts(view(old groups), view(groups))
  }

  claim if is_consistent(old groups) {
    is_consistent(groups)
      and if succeeds {
        result == total_of(value_of(layout(old groups), key) else 0, amount)
          and is_updated(layout(old groups), layout(groups), key, result)
      } else {
        value_of(layout(old groups), key) is none and layout(groups) == layout(old groups)
      }
  }

  found = search(edit groups, edit ledger, key)
  spec searched = view(groups)
  proof search_is_right(groups, key, found)
  proof mending_hides_no_key(view(old groups), searched)
  (at, total) = match found {
    :hit(position, slot) => (position, slot.value.saturating_add(amount))
    :miss(vacancy) => {
      verdict = verdict_on_missing(edit groups, edit ledger, key)
      proof mending_hides_no_key(searched, view(groups))
      if verdict is :uncertain { fail Uncertain {} }
      (vacancy else fail Full {}, amount)
    }
  }

  spec before = view(groups)
  put_at(edit groups, edit ledger, at, key, total)
  proof {
    storing_hides_no_key(before, view(groups), at, key, home)
    if is_consistent(old groups) {
      storing_updates(layout(old groups), capacity, at, key, total)
    }
  }

  total
}

// Stores a key at a position. The doubt belongs to the position, so it stays whatever is there.
fn put_at(edit groups: [Group], edit ledger: Ledger, at: Size, key: u32, value: u64) {
  require at < capacity_of(groups)

  claim keeps_books(old groups, old ledger, groups, ledger)
  claim holds(view(groups)[at], key) and view(groups)[at].value == value
  claim is_stored_over(view(old groups), view(groups), at)
  claim if is_repairable(old groups) {
    is_repairable(groups) and has_same_doubts(view(old groups), view(groups))
  }

  claim if shows_its_damage(old groups) {
    layout(groups) == layout(old groups).with_item_at(at, :entry(key, value))
  }

  (checked, state) = read_checked(edit groups, edit ledger, at)
  write(edit groups, at, checked, Slot.holding(key, value, state.is_doubted()))
}

pub fn remove(edit groups: [Group], edit ledger: Ledger, key: u32) -> Lookup {
  require groups.size > 0

  spec capacity = capacity_of(old groups)

  claim keeps_books(old groups, old ledger, groups, ledger)
  claim is_honest(result, view(old groups), key, home_of(key, capacity))
  claim if is_repairable(old groups) {
    is_exact(result, view(old groups), key, home_of(key, capacity))
  }

  claim every other: u32 {
    other == key or is_not_hidden(view(old groups), view(groups), other, home_of(other, capacity))
  }

  claim if is_repairable(old groups) {
    is_repairable(groups) and has_same_doubts(view(old groups), view(groups))
  }

  claim if is_consistent(old groups) {
    is_consistent(groups)
      and result.value() == value_of(layout(old groups), key)
      and is_updated(layout(old groups), layout(groups), key, none)
  }

  found = search(edit groups, edit ledger, key)
  spec searched = view(groups)
  proof search_is_right(groups, key, found)
  proof mending_hides_no_key(view(old groups), searched)
  match found {
    :hit(at, slot) => {
      proof if is_consistent(old groups) {
        opening_a_gap_removes(layout(groups), capacity, at, key)
      }

      vacate(edit groups, edit ledger, at)
      :found(slot.value)
    }
    :miss(_) => {
      verdict = verdict_on_missing(edit groups, edit ledger, key)
      proof mending_hides_no_key(searched, view(groups))
      verdict
    }
  }
}

// Frees a slot, and moves later entries back so that no probe has to cross the gap. This leaves no
// tombstone, so probes don't get longer as a mission goes on.
fn vacate(edit groups: [Group], edit ledger: Ledger, start: Size) {
  require start < capacity_of(groups)

  spec opened = with_gap(layout(old groups), start)

  claim keeps_books(old groups, old ledger, groups, ledger)
  claim every key: u32 {
    if may_have_elsewhere(view(old groups), key, home_of(key, capacity_of(groups)), start) {
      may_have(view(groups), key, home_of(key, capacity_of(groups)))
    }
  }

  claim if is_repairable(old groups) {
    is_repairable(groups) and has_same_doubts(view(old groups), view(groups))
  }

  claim if shows_its_damage(old groups) {
    is_rearranged(opened, layout(groups), capacity_of(groups))
  }

  // The gap is only cleared at the end. A loss that's met before then must see the run unbroken,
  // or its doubt would stop short.
  capacity = capacity_of(groups)
  var gap = start, at = next_position(start, capacity)
  while at != gap {
    // Each move brings an entry nearer its home.
    decreases (
      displacement(view(groups), capacity, gap, capacity),
      steps_between(at, gap, capacity),
    )

    // No other key depends on what's in the gap.
    invariant is_carried_over(view(old groups), start, view(groups), gap, capacity)

    // No entry that's been passed has to cross the gap.
    invariant is_scanned(view(groups), gap, at, capacity)
    invariant keeps_books(old groups, old ledger, groups, ledger)
    invariant if shows_its_damage(old groups) {
      is_rearranged(opened, with_gap(layout(groups), gap), capacity)
    }

    spec before = view(groups)
    (slot, state) = read_checked(edit groups, edit ledger, at)
    spec mended = view(groups)
    proof mending_keeps_the_scan(view(old groups), start, before, mended, gap, at, capacity)
    if state is :empty { break }
    home = home_of(slot.key, capacity)
    if state.is_used() and distance(home, gap, capacity) < distance(home, at, capacity) {
      proof if shows_its_damage(old groups) {
        moving_rearranges(layout(groups), capacity, gap, at, slot.key, slot.value)
      }

      put_at(edit groups, edit ledger, gap, slot.key, slot.value)
      proof moving_carries_over(view(old groups), start, mended, view(groups), gap, at, capacity)
      gap = at
    }

    at = next_position(at, capacity)
  }

  spec scanned = view(groups)
  proof if shows_its_damage(old groups) {
    layout_follows_view(groups)
    closing_rearranges(layout(groups), capacity, gap, at)
  }

  (checked, state) = read_checked(edit groups, edit ledger, gap)
  spec mended = view(groups)
  write(edit groups, gap, checked, Slot.vacant(state.is_doubted()))
  proof clearing_hides_no_key(scanned, mended, view(groups), gap, at, capacity)
}

// Clears every doubt. A vacant slot then ends a probe, so it has to be closed like any other gap.
pub fn clear_doubts(edit groups: [Group], edit ledger: Ledger) {
  claim keeps_books(old groups, old ledger, groups, ledger)
  claim if groups.size > 0 and is_repairable(old groups) {
    is_rearranged(layout(old groups), layout(groups), capacity_of(groups))
      and every at in 0..capacity_of(groups) { not view(groups)[at].state.is_doubted() }
  }

  // Going backward, each gap soon meets one that was just closed. Going forward through a badly
  // damaged table, each would search all the rest for an empty slot.
  capacity = capacity_of(groups)
  for at in reverse 0..capacity {
    invariant if capacity > 0 and is_repairable(old groups) {
      is_repairable(groups)
        and shows_its_damage(groups)
        and is_rearranged(layout(old groups), layout(groups), capacity)
    }

    // Doubt stays with a position, so closing a gap brings none back to those that were cleared.
    invariant if is_repairable(old groups) {
      every cleared in at..capacity { not view(groups)[cleared].state.is_doubted() }
    }

    (slot, state) = read_checked(edit groups, edit ledger, at)
    proof layout_follows_view(groups)
    if state is :doubted_used {
      write(edit groups, at, slot, Slot.holding(slot.key, slot.value, false))
    } else if state is :doubted_vacant {
      write(edit groups, at, slot, Slot.vacant(false))
      vacate(edit groups, edit ledger, at)
    }
  }
}

// Makes every key that isn't in the table uncertain.
pub fn doubt_all(edit groups: [Group], edit ledger: Ledger) {
  for at in 0..capacity_of(groups) {
    (slot, state) = read_checked(edit groups, edit ledger, at)
    doubted = if state.is_used() {
      Slot.holding(slot.key, slot.value, true)
    } else {
      Slot.vacant(true)
    }

    write(edit groups, at, slot, doubted)
  }
}

// How many steps a probe takes from one position to another.
pub fn distance(from: Size, to: Size, capacity: Size) -> Int {
  if from <= to { to - from } else { capacity - from + to }
}

pub spec fn Lookup.value(self) -> u64? {
  if self is :found(value) { value } else { none }
}

// The exact sum, or the largest u64 if that's less.
pub spec fn total_of(count: u64, amount: u64) -> u64 {
  u64(min(count + amount, 18_446_744_073_709_551_615))
}

// A lookup's answer is no lie, whatever the damage.
pub spec fn is_honest(answer: Lookup, cells: [Cell], key: u32, home: Int) -> Bool {
  match answer {
    :found(value) => any cell in cells { holds(cell, key) and cell.value == value }
    :absent => not may_have(cells, key, home)
    :uncertain => true
  }
}

// A stored key is found, and any other is only uncertain if an earlier loss cast doubt on it.
pub spec fn is_exact(answer: Lookup, cells: [Cell], key: u32, home: Int) -> Bool {
  (answer is :found(_)) == is_stored(cells, key, home)
    and if answer is :uncertain { 0 <= home < cells.size and cells[home].state.is_doubted() }
}
