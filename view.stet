// What the table's memory means, damage and all. Only claims use these, so they're never compiled.

import ./group { Group, data_slots }
import ./slot { Slot, State }

// A slot's contents, without the bits of its check.
pub spec data Cell { state: State, key: u32, value: u64 }

pub spec fn cell_of(slot: Slot) -> Cell {
  Cell { state: slot.state(), key: slot.key, value: slot.value }
}

// A group's data slots, as its parity would restore them. So a cell is only damaged if it's beyond
// repair.
pub spec fn cells_of(group: Group) -> [Cell] {
  opaque

  claim result.size == data_slots

  range_list(0, data_slots).map(index => cell_of(group.best_reading(index)))
}

// The cells of the whole table, by position.
pub spec fn view(groups: [Group]) -> [Cell] {
  opaque

  claim result.size == groups.size * data_slots

  range_list(0, groups.size * data_slots)
    .map(at => cells_of(groups[at / data_slots])[at % data_slots])
}

// No group has more damage than its parity can repair.
pub spec fn is_repairable(groups: [Group]) -> Bool {
  every group in groups { group.is_sound() or group.has_one_damaged() }
}

// Whether a probe from one position passes `at` before it comes to another. It may wrap around.
pub spec fn is_between(from: Int, at: Int, to: Int) -> Bool {
  if from <= to { from <= at < to } else { from <= at or at < to }
}

// Whether a probe from one position would come to another, with no empty slot to stop it.
pub spec fn reaches(cells: [Cell], from: Int, to: Int) -> Bool {
  every at in 0..cells.size {
    if is_between(from, at, to) { cells[at].state is not :empty }
  }
}

pub spec fn holds(cell: Cell, key: u32) -> Bool { cell.state.is_used() and cell.key == key }

pub spec fn is_given_up(before: Cell, after: Cell) -> Bool {
  before.state is not :doubted_vacant and after.state is :doubted_vacant
}

// Mending can doubt a cell or give it up, and can't change it in any other way.
pub spec fn is_kept_or_doubted(before: Cell, after: Cell) -> Bool {
  after == before
    or after.state is :doubted_vacant
    or (before.state is :used and after == Cell { ..before, state: :doubted_used })
}

// If a cell has been given up, each one that led there is doubted.
pub spec fn doubts_each_loss(before: [Cell], after: [Cell]) -> Bool {
  after.size == before.size and every lost in 0..before.size {
    every home in 0..before.size {
      if is_given_up(before[lost], after[lost]) and reaches(before, home, lost) {
        after[home].state.is_doubted()
      }
    }
  }
}

// All that mending may do to a table's cells.
pub spec fn is_mended_from(before: [Cell], after: [Cell]) -> Bool {
  after.size == before.size
    and (every at in 0..before.size { is_kept_or_doubted(before[at], after[at]) })
    and doubts_each_loss(before, after)
}

// Whether a probe from `home` would come to a cell that holds the key, or is too damaged to tell.
pub spec fn could_be_at(cells: [Cell], key: u32, home: Int, at: Int) -> Bool {
  0 <= at < cells.size
    and (holds(cells[at], key) or cells[at].state is :damaged)
    and reaches(cells, home, at)
}

// The key is stored, or damage beyond repair could be hiding it, or an earlier loss could have
// taken it. It would be a lie to call such a key absent.
pub spec fn may_have(cells: [Cell], key: u32, home: Int) -> Bool {
  0 <= home < cells.size
    and (cells[home].state.is_doubted()
      or any at in 0..cells.size { could_be_at(cells, key, home, at) })
}

// Whether a probe from `home` would come to a cell that holds the key.
pub spec fn is_stored(cells: [Cell], key: u32, home: Int) -> Bool {
  any at in 0..cells.size { holds(cells[at], key) and reaches(cells, home, at) }
}

// A key that a lookup couldn't call absent before a change can't be called absent after it.
pub spec fn is_not_hidden(before: [Cell], after: [Cell], key: u32, home: Int) -> Bool {
  if may_have(before, key, home) { may_have(after, key, home) }
}

// Just the same positions are doubted.
pub spec fn has_same_doubts(before: [Cell], after: [Cell]) -> Bool {
  after.size == before.size and every at in 0..before.size {
    after[at].state.is_doubted() == before[at].state.is_doubted()
  }
}
