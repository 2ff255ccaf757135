// Reads and writes the table's data slots, and deals with the damage that a read meets.
//
// A position counts data slots across all the groups, and leaves out their parity slots.

import ./books {
  health_of, keeps_books, losses_in, no_losses_means_repairable, repairs_in, total_has_each_loss,
  totals_follow_group,
}
import ./group {
  Group, GroupBit, contents_decide_the_group, data_slots, failing_slots_are_only_damage,
}
import ./layout {
  is_consistent, is_only_damaged, layout, layout_follows_view, shows_its_damage, spot_of,
}
import ./ledger { Ledger }
import ./slot { Slot, State }
import ./view {
  Cell, cell_of, cells_of, is_given_up, is_kept_or_doubted, is_mended_from, is_repairable, reaches,
  view,
}

part proofs/memory

// How many positions there are.
pub fn capacity_of(groups: [Group]) -> Size { groups.size * data_slots }

// Returns a copy of a slot that has passed its check, after mending its group if need be. It
// doesn't read the slot back after that, since it may have been hit again, or have a bit that's
// stuck.
pub inline fn read_checked(edit groups: [Group], edit ledger: Ledger, at: Size) -> (Slot, State) {
  require at < capacity_of(groups)

  claim result.1 is not :damaged and result.1 == result.0.state()
  claim result.0 == groups[at / data_slots].slots[at % data_slots]
  claim if (old groups)[at / data_slots].is_sound() {
    groups == old groups and ledger == old ledger
  }

  claim view(groups)[at] == cell_of(result.0) by { intact_slot_is_its_cell(groups, at) }
  claim is_only_mended(old groups, old ledger, groups, ledger)

  slot = groups[at / data_slots].slots[at % data_slots].snapshot()
  state = slot.state()
  if state is not :damaged { return (slot, state) }

  mended = mend_and_walk_table(edit groups, edit ledger, at / data_slots).slots[at % data_slots]
  (mended, mended.state())
}

// Replaces the slot that read_checked returned as `checked`.
pub fn write(edit groups: [Group], at: Size, checked: Slot, slot: Slot) {
  require at < capacity_of(groups)
  proved require slot.is_intact(), checked.is_intact()
  proved require checked == groups[at / data_slots].slots[at % data_slots]

  claim view(groups) == view(old groups).with_item_at(at, cell_of(slot))
  claim layout(groups) == layout(old groups).with_item_at(at, spot_of(cell_of(slot)))
  claim if is_repairable(old groups) { is_repairable(groups) }
  claim health_of(groups) == health_of(old groups)

  groups[at / data_slots].write(at % data_slots, checked, slot)
  proof {
    write_changes_one_cell((old groups)[at / data_slots], groups[at / data_slots], at % data_slots)
  }
}

pub fn flip(edit groups: [Group], index: Size, bit: GroupBit) {
  require index < groups.size

  claim if (old groups)[index].is_sound() {
    view(groups) == view(old groups) and if is_repairable(old groups) { is_repairable(groups) }
  }

  claim if (old groups)[index].is_sound() {
    repairs_in(health_of(groups)) == repairs_in(health_of(old groups)) + 1
      and losses_in(health_of(groups)) == losses_in(health_of(old groups))
  }

  claim if (old groups)[index].is_sound() and shows_its_damage(old groups) {
    shows_its_damage(groups) and layout(groups) == layout(old groups)
  }

  claim if (old groups)[index].passes_check_at(bit) { not groups[index].passes_check_at(bit) }
  claim if shows_its_damage(old groups) and not groups[index].passes_check_at(bit) {
    is_only_damaged(old groups, groups)
  } by {
    damage_shows_in_view(old groups, groups, index)
  }

  groups[index].flip(bit)
  proof {
    cells_are_readings((old groups)[index])
    cells_are_readings(groups[index])
    totals_follow_group(old groups, groups, index)
    view_follows_group(old groups, groups, index)
  }
}

// Checks a whole group, and if it's damaged, calls mend_and_walk_table. Nothing that's read here is
// used, so a group that's undamaged needs no snapshot.
pub fn mend_and_walk_if_damaged(edit groups: [Group], edit ledger: Ledger, index: Size) {
  require index < groups.size

  claim groups[index].is_sound()
  claim is_only_mended(old groups, old ledger, groups, ledger)

  if groups[index].needs_mending() { _ = mend_and_walk_table(edit groups, edit ledger, index) }
}

// Mends a group. If a slot is lost, nobody knows which key it held, but that key's probe began
// somewhere in the unbroken run of slots that leads up to it. So this doubts all of that run.
// If the run reaches back past this group, it walks the whole table, up to twice, and mends every
// other group too. Stopping where the run starts would leave each later loss in that run to walk
// back through all of it again.
// Returns the group as it was stored.
fn mend_and_walk_table(edit groups: [Group], edit ledger: Ledger, first: Size) -> Group {
  require first < groups.size

  claim result == groups[first] and groups[first].is_sound()
  claim is_only_mended(old groups, old ledger, groups, ledger)

  // A walk that changes any other group leaves no loss that could start a second one.
  claim is_repairable(groups)
    or every other in 0..groups.size { other == first or groups[other] == (old groups)[other] }

  // A run can go all the way around a full table. The first lap meets every loss, and the second
  // finishes the run that leads to the last of them.
  var index = first, leads_to_loss = false, mended = Group.new()
  for turn in 0..2 * groups.size {
    invariant first - index == turn
      or first - index + groups.size == turn
      or first - index + 2 * groups.size == turn
    invariant every other in 0..groups.size {
      if groups_back(first, other, groups.size) < turn { groups[other].is_sound() }
    }

    invariant if turn == 0 { groups == old groups } else { not is_repairable(old groups) }
    invariant turn == 0 or mended == groups[first]
    invariant keeps_books(old groups, old ledger, groups, ledger)

    // The prover can find this by itself, but only in its longer search.
    invariant if shows_its_damage(old groups) { layout(groups) == layout(old groups) }

    // Each slot that leads to a loss is doubted, or the walk has the turns left to get to it.
    invariant is_under_way(
      view(old groups),
      view(groups),
      groups.size,
      index,
      leads_to_loss,
      2 * groups.size - turn,
    )

    spec before = groups
    spec was_leading = leads_to_loss
    var group = groups[index].snapshot()
    leads_to_loss = mend_one_group(edit group, edit ledger, leads_to_loss)
    groups[index].copy_from(group)
    if index == first { mended = group }
    proof {
      totals_follow_group(before, groups, index)
      view_follows_group(before, groups, index)
      layout_follows_group(before, groups, index)
      turn_in_view(
        view(before),
        view(groups),
        cells_of(before[index]),
        cells_of(groups[index]),
        index,
        was_leading,
        leads_to_loss,
      )
      turn_makes_progress(
        view(old groups),
        view(before),
        view(groups),
        groups.size,
        index,
        was_leading,
        leads_to_loss,
        2 * groups.size - turn,
      )
    }

    // Once the walk has left its first group, it does at least one whole lap.
    if not leads_to_loss and (turn == 0 or turn + 1 >= groups.size) { break }

    // The walk only goes on if the first group was beyond repair.
    prove if turn == 0 {
      not (old groups)[first].is_sound() and not (old groups)[first].has_one_damaged()
    }

    index = if index == 0 { groups.size - 1 } else { index - 1 }
  }

  mended
}

// Mends one group, and doubts each of its slots from which a probe would reach a loss, whether
// that's in this group or beyond it. Returns whether a probe from the group before would reach one.
fn mend_one_group(edit group: Group, edit ledger: Ledger, is_loss_beyond: Bool) -> Bool {
  claim group.is_sound()
  claim is_turn(cells_of(old group), cells_of(group), 0, is_loss_beyond, result)
  claim if (old group).is_sound() or (old group).has_one_damaged() {
    (every at in 0..data_slots {
      not is_given_up(cells_of(old group)[at], cells_of(group)[at])
    }) and if not is_loss_beyond { not result and cells_of(group) == cells_of(old group) }
  }

  claim if (old group).health() is not :unbalanced { has_same_spots(old group, group) }
  claim ledger.counts()
    == (old ledger).counts().plus((old group).health().repairs(), (old group).health().losses())
  claim ledger.position() == (old ledger).position()
  claim ledger.is_sound() or ledger == old ledger

  outcome = group.mend()
  ledger.record(outcome)
  lost = if outcome is :lost(slots) { slots } else { [false; data_slots] }
  spec before = cells_of(old group)
  spec mended = cells_of(group)
  proof {
    cells_are_readings(old group)
    cells_are_readings(group)
  }

  prove every at in 0..data_slots {
    if lost[at] { mended[at].state is :doubted_vacant } else { mended[at] == before[at] }
  }

  if not is_loss_beyond and outcome is not :lost(_) { return false }
  doubt_runs(edit group, lost, is_loss_beyond)
}

// The doubting part of mend_one_group. It goes backward, since a loss affects the slots before it.
fn doubt_runs(edit group: Group, lost: [Bool; data_slots], is_loss_beyond: Bool) -> Bool {
  proved require group.is_sound()
  proved require every at in 0..data_slots {
    if lost[at] { cells_of(group)[at].state is :doubted_vacant }
  }

  spec before = cells_of(old group)

  claim group.is_sound()
  claim every at in 0..data_slots {
    cells_of(group)[at] == before[at]
      or (before[at].state is :used
        and cells_of(group)[at] == Cell { ..before[at], state: :doubted_used })
  }

  claim every at in 0..data_slots {
    if comes_to_loss(before, lost, at, is_loss_beyond) { cells_of(group)[at].state.is_doubted() }
  }

  claim if comes_to_loss(before, lost, 0, is_loss_beyond) { result }

  var leads_to_loss = is_loss_beyond
  for index in reverse 0..data_slots {
    invariant every at in 0..data_slots {
      cells_of(group)[at] == before[at]
        or (at >= index
          and before[at].state is :used
          and cells_of(group)[at] == Cell { ..before[at], state: :doubted_used })
    }

    invariant every at in index..data_slots {
      if comes_to_loss(before, lost, at, is_loss_beyond) { cells_of(group)[at].state.is_doubted() }
    }

    invariant if comes_to_loss(before, lost, index, is_loss_beyond) { leads_to_loss }

    proof sound_cells_are_slots(group)
    slot = group.slots[index]
    leads_to_loss = lost[index] or (leads_to_loss and slot.state() is not :empty)
    if leads_to_loss and slot.state() is :used {
      spec unwritten = group
      group.write_in_snapshot(index, Slot.holding(slot.key, slot.value, true))
      proof write_changes_one_cell(unwritten, group, index)
    }
  }

  leads_to_loss
}

// All that a call may do if it only mends the table. It hides no key, changes none that can be
// repaired, moves no entry, and counts what it mends.
pub spec fn is_only_mended(
  groups_before: [Group],
  ledger_before: Ledger,
  groups: [Group],
  ledger: Ledger,
) -> Bool {
  is_mended_from(view(groups_before), view(groups))
    and (if is_repairable(groups_before) {
      is_repairable(groups) and view(groups) == view(groups_before)
    })
    and (if shows_its_damage(groups_before) { layout(groups) == layout(groups_before) })
    and keeps_books(groups_before, ledger_before, groups, ledger)
}
