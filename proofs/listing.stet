// Lemmas for listing.stet's claims.

part of listing

// These are the sightings of just the cells before `end` that are in reach.
spec fn has_sightings(sightings: [Packed], cells: [Cell], end: Int) -> Bool {
  end <= cells.size
    and (every i in 0..sightings.size {
      unpack(sightings[i]).at < end
        and is_in_reach(cells, unpack(sightings[i]).at)
        and cells[Int(unpack(sightings[i]).at)].key == sightings[i].key
    })
    and every at in 0..end {
      if is_in_reach(cells, at) {
        any i in 0..sightings.size { unpack(sightings[i]).at == at }
      }
    }
}

proof fn reordering_keeps_sightings(before: [Packed], after: [Packed], cells: [Cell]) {
  require has_sightings(before, cells, cells.size), is_permutation(after, before)

  claim has_sightings(after, cells, cells.size)
}

// Going back from `end`, and around the table if need be, this is the first empty cell.
spec fn is_last_empty(cells: [Cell], last: Size?, end: Int) -> Bool {
  if last is some(empty) {
    empty < cells.size and cells[empty].state is :empty and every at in 0..cells.size {
      if (if empty < end { empty < at < end } else { empty < at or at < end }) {
        cells[at].state is not :empty
      }
    }
  } else {
    every at in 0..cells.size { cells[at].state is not :empty }
  }
}

spec fn is_sorted_down_to(sightings: [Packed], bit: Int) -> Bool {
  0 <= bit <= 32 and every j in 0..sightings.size {
    every i in 0..j {
      prefix(sightings[i].key, bit) <= prefix(sightings[j].key, bit)
    }
  }
}

proof fn prefixes_halve(bit: Size) {
  require bit < 32

  claim every key: u32 { prefix(key, bit + 1) == prefix(key, bit) / 2 }
}

pub proof fn list_has_what_is_stored(entries: [Entry], groups: [Group]) {
  require 0 < groups.size <= 1 << 48, is_list_of(entries, view(groups))

  spec cells = view(groups)
  spec capacity = groups.size * data_slots

  claim every key: u32 {
    entries.any(entry => entry.key == key) == is_stored(cells, key, home_of(key, capacity))
  }

  claim every entry in entries {
    (any cell in cells { holds(cell, entry.key) and cell.value == entry.value })
      and if is_consistent(groups) { value_of(layout(groups), entry.key) == entry.value }
  }
}
