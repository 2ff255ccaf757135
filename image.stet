// A table as bytes: a frame, the groups of parameters, the ledger's group, and that frame again.
// README.md gives the layout.
//
// Each group keeps its checks and parity, so an image is protected just as memory is. A frame is a
// group too, and holds the save's number. A copy that's cut short has the new number in its first
// frame and not in its last, so it shows without a checksum over everything, which one lost
// parameter would spoil.

import ./group { Group, data_slots, group_slots }
import ./ledger { Ledger }
import ./slot { Slot, slot_bits }

const slot_bytes = slot_bits / 8
pub const group_bytes = group_slots * slot_bytes

// "PTI1" in ASCII. The 1 is the layout's version.
const frame_key: u32 = 0x3149_5450
const number_slot = 0
const capacity_slot = 1

// The length of an image that has this many groups of parameters.
pub fn size_for(group_count: Size) -> Int { (group_count + 3) * group_bytes }

pub fn write(edit bytes: [u8], groups: [Group], ledger: Ledger, number: u64) {
  require bytes.size >= size_for(groups.size)

  frame = frame_for(number, u64(groups.size * data_slots))
  write_group(edit bytes, 0, frame)
  for index, group in groups { write_group(edit bytes, index + 1, group) }
  write_group(edit bytes, groups.size + 1, ledger.group)
  write_group(edit bytes, groups.size + 2, frame)
}

// Both slots have the same key, which no table holds twice. So the parameters of a larger image
// can't be taken for the last frame of a smaller one that was being copied over it.
fn frame_for(number: u64, capacity: u64) -> Group {
  var frame = Group.new()
  frame.write(number_slot, Slot.holding(frame_key, number, false))
  frame.write(capacity_slot, Slot.holding(frame_key, capacity, false))
  frame
}

fn write_group(edit bytes: [u8], index: Size, group: Group) {
  require (index + 1) * group_bytes <= bytes.size

  for at, slot in group.slots {
    start = index * group_bytes + at * slot_bytes
    bytes.store_le64(start, slot.value)
    bytes.store_le32(start + 8, slot.key)
    bytes.store_le32(start + 12, slot.check)
  }
}
