// A group of seven checked slots and their parity, which is an eighth slot that holds their XOR.

import ./slot { Slot, slot_bits }

pub const data_slots = 7
pub const group_slots = 8
pub const group_bits = group_slots * slot_bits

const parity = 7

pub type DataIndex = Int where 0 <= it < data_slots
pub type GroupBit = Int where 0 <= it < group_bits

pub data Group { slots: [Slot; group_slots] }

// What mending a group came to. `lost` says which data slots were beyond repair.
pub type Outcome = sound | repaired | lost([Bool; data_slots])

// Seven equal slots XOR to that same slot, so the parity is an empty slot too.
pub fn Group.new() -> Group { Group { slots: [Slot.vacant(false); group_slots] } }

// Replaces an intact slot. The parity takes only the difference, so damage elsewhere in the group
// stays exactly as repairable as it was.
pub fn Group.write(edit self, index: DataIndex, slot: Slot) {
  @slots[parity] = @slots[parity].xor(@slots[index]).xor(slot)
  @slots[index] = slot
}

// Checks every slot, and leaves the group sound. One damaged slot is rebuilt from the other seven.
// Slots that can't be rebuilt become vacant and doubted, so the parity protects the rest again.
pub fn Group.mend(edit self) -> Outcome {
  var damaged_count = 0, damaged = 0
  for index, slot in @slots {
    if not slot.is_intact() {
      damaged_count += 1
      damaged = index
    }
  }

  expected = @xor_of_data()
  if damaged_count == 0 and expected == @slots[parity] { return :sound }
  if damaged_count == 1 {
    @slots[damaged] = @slots[damaged].xor(expected).xor(@slots[parity])
    return :repaired
  }

  // If every slot passes its check and the parity still disagrees, one of them is wrong, and
  // nothing says which. Then none can be trusted.
  var lost = [false; data_slots]
  for index in 0..data_slots {
    lost[index] = damaged_count == 0 or not @slots[index].is_intact()
    if lost[index] { @slots[index] = Slot.vacant(true) }
  }

  @slots[parity] = @xor_of_data()
  :lost(lost)
}

fn Group.xor_of_data(self) -> Slot {
  var total = @slots[0]
  for index in 1..data_slots { total = total.xor(@slots[index]) }
  total
}

pub fn Group.flip(edit self, bit: GroupBit) {
  @slots[bit / slot_bits] = @slots[bit / slot_bits].flipped(bit % slot_bits)
}
