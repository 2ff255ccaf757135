// Reads and writes the table's data slots, and deals with the damage that a read meets.
//
// A position counts data slots across all the groups, and leaves out their parity slots.

import hint
import ./group { Group, data_slots }
import ./ledger { Ledger }
import ./slot { Slot, State }

// Returns a slot that has passed its check, after mending its group if need be.
pub inline fn read_checked(edit groups: [Group], edit ledger: Ledger, at: Size) -> (Slot, State) {
  require at < groups.size * data_slots

  slot = groups[at / data_slots].slots[at % data_slots]
  state = slot.state()
  if state is not :damaged { return (slot, state) }

  hint.cold_path()
  mend(edit groups, edit ledger, at / data_slots)
  mended = groups[at / data_slots].slots[at % data_slots]
  (mended, mended.state())
}

// Replaces a slot that has passed its check.
pub fn write(edit groups: [Group], at: Size, slot: Slot) {
  require at < groups.size * data_slots

  groups[at / data_slots].write(at % data_slots, slot)
}

// Mends a group. If a slot is lost, nobody knows which key it held, but that key's probe began
// somewhere in the unbroken run of slots that leads up to it. So this doubts all of that run,
// and mends the other groups that it has to look at to find where the run starts.
pub fn mend(edit groups: [Group], edit ledger: Ledger, first: Size) {
  require first < groups.size

  hint.no_inline()

  // A run can go all the way around a full table. The first lap meets every loss, and the second
  // finishes the run that leads to the last of them.
  var index = first, leads_to_loss = false
  for _ in 0..2 * groups.size {
    outcome = groups[index].mend()
    ledger.record(outcome)
    lost = if outcome is :lost(slots) { slots } else { [false; data_slots] }
    if leads_to_loss or outcome is :lost(_) {
      leads_to_loss = doubt_runs(edit groups[index], lost, leads_to_loss)
    }

    if not leads_to_loss { return }
    index = if index == 0 { groups.size - 1 } else { index - 1 }
  }
}

// Doubts each slot of a sound group from which a probe would reach a loss, whether that's in this
// group or beyond it. Returns whether a probe that comes from the group before would reach one.
fn doubt_runs(edit group: Group, lost: [Bool; data_slots], is_loss_beyond: Bool) -> Bool {
  var leads_to_loss = is_loss_beyond
  for index in reverse 0..data_slots {
    slot = group.slots[index]
    leads_to_loss = lost[index] or (leads_to_loss and slot.state() is not :empty)
    if leads_to_loss and slot.state() is :used {
      group.write(index, Slot.holding(slot.key, slot.value, true))
    }
  }

  leads_to_loss
}
