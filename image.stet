// A table as bytes: a frame, the groups of parameters, the ledger's group, and that frame again.
// README.md gives the layout.
//
// Each group keeps its checks and parity, so an image is protected just as memory is. A frame is a
// group too, and holds the save's number. A copy that's cut short has the new number in its first
// frame and not in its last, so it shows without a checksum over everything, which one lost
// parameter would spoil.

import ./group { Group, data_slots, group_slots }
import ./ledger { Ledger }
import ./slot { Slot, slot_bits }

const slot_bytes = slot_bits / 8
pub const group_bytes = group_slots * slot_bytes

// "PTI1" in ASCII. The 1 is the layout's version.
const frame_key: u32 = 0x3149_5450
const number_slot = 0
const capacity_slot = 1

// No slice is longer than this, so these limits only tell the prover that offsets fit.
pub type GroupCount = Int where 0 <= it <= 1 << 48
type GroupIndex = Int where 0 <= it <= (1 << 48) + 2

// Why bytes can't be loaded. `not_whole` covers blank flash, an image that's cut short or was only
// partly copied, and framing that's beyond repair.
pub type Refusal = other_capacity | not_whole

Refusal is Shown {
  fn text(self) -> Text {
    match self {
      :other_capacity => "the image is of a parameter table with another capacity"
      :not_whole => "the bytes aren't a whole image of a parameter table"
    }
  }
}

// A whole image has its save's number.
pub type Verdict = whole(u64) | refused(Refusal)

pub type Source = first | second

data Frame { number: u64, capacity: u64 }

// The length of an image that has this many groups of parameters.
pub fn size_for(group_count: GroupCount) -> Int { (group_count + 3) * group_bytes }

pub fn write(edit bytes: [u8], groups: [Group], ledger: Ledger, number: u64) {
  require bytes.size >= size_for(groups.size)

  frame = Frame { number, capacity: u64(groups.size * data_slots) }.group()
  write_group(edit bytes, 0, frame)
  for index, group in groups { write_group(edit bytes, index + 1, group) }
  write_group(edit bytes, groups.size + 1, ledger.group)
  write_group(edit bytes, groups.size + 2, frame)
}

// Whether the bytes start with a whole image of this many groups. Only the frames decide that.
pub fn examine(bytes: [u8], group_count: GroupCount) -> Verdict {
  first = read_frame(bytes, 0) else return :refused(:not_whole)
  if first.capacity != u64(group_count * data_slots) { return :refused(:other_capacity) }
  if read_frame(bytes, group_count + 2) != first { return :refused(:not_whole) }
  :whole(first.number)
}

// Which of two images to load, and whether the other is refused.
pub fn choose(first: [u8], second: [u8], group_count: GroupCount) -> (Source, Bool) fails Refusal {
  match (examine(first, group_count), examine(second, group_count)) {
    (:whole(a), :whole(b)) => (if a >= b { :first } else { :second }, false)
    (:whole(_), :refused(_)) => (:first, true)
    (:refused(_), :whole(_)) => (:second, true)
    (:refused(a), :refused(b)) => fail if a is :other_capacity { a } else { b }
  }
}

// Copies a whole image's groups as they are, damage and all. Returns its ledger, which also counts
// any repairs of the frames.
pub fn read(bytes: [u8], edit groups: [Group]) -> Ledger {
  require bytes.size >= size_for(groups.size)

  for index in 0..groups.size { groups[index] = read_group(bytes, index + 1) }
  var ledger = Ledger.of(read_group(bytes, groups.size + 1))
  for index in [0, groups.size + 2] {
    var frame = read_group(bytes, index)
    ledger.record(frame.mend())
  }

  ledger
}

// Returns none if the group is missing, beyond repair or not a frame.
fn read_frame(bytes: [u8], index: GroupIndex) -> Frame? {
  if bytes.size < (index + 1) * group_bytes { return none }
  var group = read_group(bytes, index)
  if group.mend() is :lost(_) { return none }
  frame = Frame {
    number: group.slots[number_slot].value,
    capacity: group.slots[capacity_slot].value,
  }

  if group == frame.group() { frame } else { none }
}

// Both slots have the same key, which no table holds twice. So the parameters of a larger image
// can't be taken for the last frame of a smaller one that was being copied over it.
fn Frame.group(self) -> Group {
  var group = Group.new()
  group.write(number_slot, Slot.holding(frame_key, @number, false))
  group.write(capacity_slot, Slot.holding(frame_key, @capacity, false))
  group
}

fn write_group(edit bytes: [u8], index: GroupIndex, group: Group) {
  require (index + 1) * group_bytes <= bytes.size

  for at, slot in group.slots {
    start = index * group_bytes + at * slot_bytes
    bytes.store_le64(start, slot.value)
    bytes.store_le32(start + 8, slot.key)
    bytes.store_le32(start + 12, slot.check)
  }
}

fn read_group(bytes: [u8], index: GroupIndex) -> Group {
  require (index + 1) * group_bytes <= bytes.size

  var group = Group.new()
  for at in 0..group_slots {
    start = index * group_bytes + at * slot_bytes
    group.slots[at] = Slot {
      value: bytes.load_le64(start),
      key: bytes.load_le32(start + 8),
      check: bytes.load_le32(start + 12),
    }
  }

  group
}
