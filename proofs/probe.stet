// Lemmas for probe.stet's claims.

part of probe

spec fn steps_between(from: Int, to: Int, capacity: Int) -> Int {
  if from <= to { to - from } else { capacity - from + to }
}

// A search for the key was right to go on past this cell.
spec fn is_passed(cell: Cell, key: u32) -> Bool {
  cell.state is not :empty and cell.state is not :damaged and not holds(cell, key)
}

spec fn is_free(cells: [Cell], at: Int) -> Bool {
  0 <= at < cells.size and cells[at].state is :empty | :doubted_vacant
}

proof fn mending_adds_up(first: [Cell], second: [Cell], third: [Cell]) {
  require is_mended_from(first, second), is_mended_from(second, third)

  claim is_mended_from(first, third)
}

pub proof fn mending_hides_no_key(before: [Cell], after: [Cell]) {
  require is_mended_from(before, after)

  claim every key: u32 {
    every home in 0..before.size {
      if may_have(before, key, home) { may_have(after, key, home) }
    }
  }

  prove every key: u32 {
    every home in 0..before.size {
      every at in 0..before.size {
        if could_be_at(before, key, home, at) {
          after[home].state.is_doubted() or could_be_at(after, key, home, at)
        }
      }
    }
  }
}
