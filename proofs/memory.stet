// Lemmas for memory.stet's claims.

part of memory

proof fn cells_are_readings(group: Group) {
  claim every at in 0..data_slots { cells_of(group)[at] == cell_of(group.best_reading(at)) }
}

proof fn sound_cells_are_slots(group: Group) {
  require group.is_sound()

  claim every at in 0..data_slots {
    cells_of(group)[at] == cell_of(group.slots[at]) and cells_of(group)[at].state is not :damaged
  }

  cells_are_readings(group)
}

proof fn intact_slot_is_its_cell(groups: [Group], at: Int) {
  require 0 <= at < groups.size * data_slots

  spec slot = groups[at / data_slots].slots[at % data_slots]

  claim if slot.is_intact() { view(groups)[at] == cell_of(slot) }
}

proof fn write_changes_one_cell(before: Group, after: Group, index: Int) {
  require 0 <= index < data_slots, after.imbalance() == before.imbalance()
  require before.slots[index].is_intact(), after.slots[index].is_intact()
  require after.slots[data_slots].is_intact() == before.slots[data_slots].is_intact()
  require every other in 0..data_slots {
    other == index or after.slots[other] == before.slots[other]
  }

  claim cells_of(after) == cells_of(before).with_item_at(index, cell_of(after.slots[index]))
  claim after.is_sound() == before.is_sound()
    and after.has_one_damaged() == before.has_one_damaged()
  claim after.health() == before.health()

  prove after.has_one_damaged() == before.has_one_damaged()

  cells_are_readings(before)
  cells_are_readings(after)
}

proof fn view_follows_group(before: [Group], after: [Group], index: Int) {
  require after.size == before.size, 0 <= index < before.size
  require every other in 0..before.size { other == index or after[other] == before[other] }

  spec start = index * data_slots

  claim every at in 0..before.size * data_slots {
    if start <= at < start + data_slots {
      view(before)[at] == cells_of(before[index])[at - start]
        and view(after)[at] == cells_of(after[index])[at - start]
    } else {
      view(after)[at] == view(before)[at]
    }
  }
}

spec fn has_same_spots(before: Group, after: Group) -> Bool {
  every at in 0..data_slots {
    spot_of(cells_of(after)[at]) == spot_of(cells_of(before)[at])
  }
}

proof fn layout_follows_group(before: [Group], after: [Group], index: Int) {
  require after.size == before.size, 0 <= index < before.size
  require every other in 0..before.size { other == index or after[other] == before[other] }

  claim health_of(before)[index] == before[index].health()
  claim if has_same_spots(before[index], after[index]) { layout(after) == layout(before) }

  view_follows_group(before, after, index)
  layout_follows_view(before)
  layout_follows_view(after)
}

proof fn damage_shows_in_view(before: [Group], after: [Group], index: Int) {
  require after.size == before.size, 0 <= index < before.size, shows_its_damage(before)
  require every other in 0..before.size { other == index or after[other] == before[other] }
  require after[index].is_damaged_from(before[index])

  claim is_only_damaged(before, after)

  cells_are_readings(before[index])
  cells_are_readings(after[index])
  view_follows_group(before, after, index)
  totals_follow_group(before, after, index)
  total_has_each_loss(health_of(after), index)
}

pub proof fn failing_slots_show_in_view(before: [Group], after: [Group]) {
  require after.size == before.size
  require every index in 0..before.size {
    health_of(before)[index] is :sound and after[index].has_no_slip_from(before[index])
  }

  claim is_only_damaged(before, after)

  prove every index in 0..before.size {
    before[index].is_sound() and health_of(after)[index] == after[index].health()
  }

  prove every index in 0..before.size {
    after[index] == before[index] or after[index].is_damaged_from(before[index])
  } by {
    failing_slots_are_only_damage(before[index], after[index])
  }

  no_losses_means_repairable(health_of(after))
  prove every at in 0..before.size * data_slots {
    view(after)[at] == view(before)[at]
      or (view(after)[at].state is :damaged and losses_in(health_of(after)) > 0)
  } by {
    cells_are_readings(before[at / data_slots])
    cells_are_readings(after[at / data_slots])
  }
}

pub proof fn flipped_group_is_repairable(
  before: [Group],
  after: [Group],
  index: Int,
  bit: GroupBit,
) {
  require after.size == before.size, 0 <= index < before.size
  require every other in 0..before.size {
    before[other].is_sound()
      and after[other] == if other == index { before[other].flipped(bit) } else { before[other] }
  }

  claim is_repairable(after) and view(after) == view(before)
  claim repairs_in(health_of(after)) == repairs_in(health_of(before)) + 1
  claim losses_in(health_of(after)) == losses_in(health_of(before))

  cells_are_readings(before[index])
  cells_are_readings(after[index])
  totals_follow_group(before, after, index)
  view_follows_group(before, after, index)
}

pub proof fn new_groups_are_empty(groups: [Group]) {
  require groups.size > 0, every group in groups { group == Group.new() }

  claim is_consistent(groups)
  claim every at in 0..groups.size * data_slots {
    view(groups)[at].state is :empty and layout(groups)[at] is :empty
  }

  prove every at in 0..groups.size * data_slots { view(groups)[at].state is :empty } by {
    intact_slot_is_its_cell(groups, at)
  }
}

pub proof fn view_decides_the_bits(a: [Group], b: [Group]) {
  require a.size == b.size, view(a) == view(b)
  require every index in 0..a.size { a[index].is_sound() and b[index].is_sound() }

  claim a == b

  prove every index in 0..a.size { a[index] == b[index] } by {
    prove every at in 0..data_slots {
      cell_of(a[index].slots[at]) == cell_of(b[index].slots[at])
    } by {
      intact_slot_is_its_cell(a, index * data_slots + at)
      intact_slot_is_its_cell(b, index * data_slots + at)
    }

    contents_decide_the_group(a[index], b[index])
  }
}

// No cell in this range is empty.
spec fn is_clear(cells: [Cell], from: Int, to: Int) -> Bool {
  every at in 0..cells.size {
    if from <= at < to { cells[at].state is not :empty }
  }
}

spec fn comes_to_loss(
  cells: [Cell],
  lost: [Bool; data_slots],
  from: Int,
  is_loss_beyond: Bool,
) -> Bool {
  (is_loss_beyond and is_clear(cells, from, data_slots))
    or any at in 0..data_slots { from <= at and lost[at] and is_clear(cells, from, at) }
}

// What mend_one_group does to the group whose cells begin at `start`.
spec fn is_turn(
  before: [Cell],
  after: [Cell],
  start: Int,
  is_loss_beyond: Bool,
  leads_to_loss: Bool,
) -> Bool {
  end = start + data_slots
  0 <= start
    and end <= before.size
    and after.size == before.size
    and (every at in 0..before.size {
      if start <= at < end {
        is_kept_or_doubted(before[at], after[at])
      } else {
        after[at] == before[at]
      }
    })
    and (every home in start..end {
      if is_loss_beyond and is_clear(before, home, end) { after[home].state.is_doubted() }
    })
    and (if is_loss_beyond and is_clear(before, start, end) { leads_to_loss })
    and (every lost in start..end {
      if is_given_up(before[lost], after[lost]) and is_clear(before, start, lost) { leads_to_loss }
    })
    and every lost in start..end {
      every home in start..lost + 1 {
        if is_given_up(before[lost], after[lost]) and is_clear(before, home, lost) {
          after[home].state.is_doubted()
        }
      }
    }
}

proof fn turn_in_view(
  before: [Cell],
  after: [Cell],
  cells: [Cell],
  mended: [Cell],
  index: Int,
  is_loss_beyond: Bool,
  leads_to_loss: Bool,
) {
  spec start = index * data_slots

  require cells.size == data_slots, is_turn(cells, mended, 0, is_loss_beyond, leads_to_loss)
  require 0 <= start, start + data_slots <= before.size, after.size == before.size
  require every at in 0..before.size {
    if start <= at < start + data_slots {
      before[at] == cells[at - start] and after[at] == mended[at - start]
    } else {
      after[at] == before[at]
    }
  }

  claim is_turn(before, after, start, is_loss_beyond, leads_to_loss)
}

// How many turns it takes to get from one group back to another.
spec fn groups_back(from: Int, to: Int, count: Int) -> Int {
  if to <= from { from - to } else { from - to + count }
}

// The walk is still on its way back to this home, and has the turns to get there.
spec fn is_pending(original: [Cell], count: Int, index: Int, home: Int, turns_left: Int) -> Bool {
  last = index * data_slots + data_slots - 1
  0 <= last < original.size
    and reaches(original, home, last)
    and original[last].state is not :empty
    and groups_back(index, home / data_slots, count) < turns_left
}

// This is is_mended_from, but for the doubts that the walk hasn't got to yet.
spec fn is_under_way(
  original: [Cell],
  now: [Cell],
  count: Int,
  index: Int,
  leads_to_loss: Bool,
  turns_left: Int,
) -> Bool {
  now.size == original.size
    and (every at in 0..now.size { is_kept_or_doubted(original[at], now[at]) })
    and every lost in 0..now.size {
      every home in 0..now.size {
        if is_given_up(original[lost], now[lost]) and reaches(original, home, lost) {
          now[home].state.is_doubted()
            or (leads_to_loss and is_pending(original, count, index, home, turns_left))
        }
      }
    }
}

proof fn turn_makes_progress(
  original: [Cell],
  before: [Cell],
  after: [Cell],
  count: Int,
  index: Int,
  is_loss_beyond: Bool,
  leads_to_loss: Bool,
  turns_left: Int,
) {
  spec previous = if index == 0 { count - 1 } else { index - 1 }

  require 0 <= index < count, original.size == count * data_slots
  require is_under_way(original, before, count, index, is_loss_beyond, turns_left)
  require is_turn(before, after, index * data_slots, is_loss_beyond, leads_to_loss)
  require turns_left > count
    or every at in 0..before.size { not is_given_up(before[at], after[at]) }

  claim is_under_way(original, after, count, previous, leads_to_loss, turns_left - 1)
}
