// A table as bytes: a frame, the groups of parameters, the ledger's group, and that frame again.
// README.md gives the layout.
//
// Each group keeps its checks and parity, so an image is protected just as memory is. A frame is a
// group too, and holds the save's number. A copy that's cut short has the new number in its first
// frame and not in its last, so it shows without a checksum over everything, which one lost
// parameter would spoil.

import ./group { Group, data_slots, group_bits, group_slots }
import ./ledger { Ledger }
import ./slot { Slot, slot_bits }

part proofs/image

const slot_bytes = slot_bits / 8
pub const group_bytes = group_slots * slot_bytes

// "PTI1" in ASCII. The 1 is the layout's version.
const frame_key: u32 = 0x3149_5450
const number_slot = 0
const capacity_slot = 1

// No slice is longer than this, so these limits only tell the prover that offsets fit.
pub type GroupCount = Int where 0 <= it <= 1 << 48
type GroupIndex = Int where 0 <= it <= (1 << 48) + 2

// Why bytes can't be loaded. `not_whole` covers blank flash, an image that's cut short or was only
// partly copied, and framing that's beyond repair.
pub type Refusal = other_capacity | not_whole

Refusal is Shown {
  fn text(self) -> Text {
    match self {
      :other_capacity => "the image is of a parameter table with another capacity"
      :not_whole => "the bytes aren't a whole image of a parameter table"
    }
  }
}

// A whole image has its save's number.
pub type Verdict = whole(u64) | refused(Refusal)

pub type Source = first | second

data Frame { number: u64, capacity: u64 }

// The length of an image that has this many groups of parameters.
pub fn size_for(group_count: GroupCount) -> Int { (group_count + 3) * group_bytes }

pub fn write(edit bytes: [u8], groups: [Group], ledger: Ledger, number: u64) {
  require bytes.size >= size_for(groups.size)

  claim is_image_of(bytes, groups, ledger, number)
  claim bytes[size_for(groups.size)..] == (old bytes)[size_for(groups.size)..]

  frame = Frame { number, capacity: u64(groups.size * data_slots) }.group()
  write_group(edit bytes, 0, frame)
  for index, group in groups {
    invariant group_in(bytes, 0) == frame
    invariant every done in 0..index { group_in(bytes, done + 1) == groups[done] }
    invariant every at in size_for(groups.size)..bytes.size { bytes[at] == (old bytes)[at] }

    write_group(edit bytes, index + 1, group)
  }

  write_group(edit bytes, groups.size + 1, ledger.group)
  write_group(edit bytes, groups.size + 2, frame)
}

// Whether the bytes start with a whole image of this many groups. Only the frames decide that.
pub fn examine(bytes: [u8], group_count: GroupCount) -> Verdict {
  claim if result is :whole(_) { bytes.size >= size_for(group_count) }
  claim number_in(bytes, group_count) == if result is :whole(number) { number } else { none }
  claim (result == :refused(:other_capacity))
    == (frame_in(bytes, 0) is some(frame) and frame.capacity != group_count * data_slots)

  first = read_frame(bytes, 0) else return :refused(:not_whole)
  if first.capacity != u64(group_count * data_slots) { return :refused(:other_capacity) }
  if read_frame(bytes, group_count + 2) != first { return :refused(:not_whole) }
  :whole(first.number)
}

// Which of two images to load, and whether the other is refused.
pub fn choose(first: [u8], second: [u8], group_count: GroupCount) -> (Source, Bool) fails Refusal {
  match (examine(first, group_count), examine(second, group_count)) {
    (:whole(a), :whole(b)) => (if a >= b { :first } else { :second }, false)
    (:whole(_), :refused(_)) => (:first, true)
    (:refused(_), :whole(_)) => (:second, true)
    (:refused(a), :refused(b)) => fail if a is :other_capacity { a } else { b }
  }
}

// Copies a whole image's groups as they are, damage and all. Returns its ledger, which also counts
// any repairs of the frames.
pub fn read(bytes: [u8], edit groups: [Group]) -> Ledger {
  require bytes.size >= size_for(groups.size)

  spec stored = Ledger.of(group_in(bytes, groups.size + 1))

  claim groups == groups_in(bytes, groups.size)
  claim if number_in(bytes, groups.size) is not none {
    result.counts() == stored.counts().plus(frame_repairs(bytes, groups.size), 0)
  }

  claim result.position() == stored.position()

  for index in 0..groups.size { groups[index] = read_group(bytes, index + 1) }

  var ledger = Ledger.of(read_group(bytes, groups.size + 1))
  var first_frame = read_group(bytes, 0), last_frame = read_group(bytes, groups.size + 2)
  ledger.record(first_frame.mend())
  ledger.record(last_frame.mend())
  ledger
}

// Returns none if the group is missing, beyond repair or not a frame.
fn read_frame(bytes: [u8], index: GroupIndex) -> Frame? {
  claim if result is not none { bytes.size >= (index + 1) * group_bytes }
  claim result == frame_in(bytes, index)

  if bytes.size < (index + 1) * group_bytes { return none }
  var group = read_group(bytes, index)
  if group.mend() is :lost(_) { return none }
  frame = Frame {
    number: group.slots[number_slot].value,
    capacity: group.slots[capacity_slot].value,
  }

  if group == frame.group() { frame } else { none }
}

// Both slots have the same key, which no table holds twice. So the parameters of a larger image
// can't be taken for the last frame of a smaller one that was being copied over it.
fn Frame.group(self) -> Group {
  claim result.is_sound()
  claim result.slots[number_slot].value == @number
    and result.slots[capacity_slot].value == @capacity

  var group = Group.new()
  group.write_in_snapshot(number_slot, Slot.holding(frame_key, @number, false))
  group.write_in_snapshot(capacity_slot, Slot.holding(frame_key, @capacity, false))
  group
}

fn write_group(edit bytes: [u8], index: GroupIndex, group: Group) {
  require (index + 1) * group_bytes <= bytes.size

  claim group_in(bytes, index) == group
  claim every other in 0..index { group_in(bytes, other) == group_in(old bytes, other) } by {
    same_bytes_same_group(bytes, old bytes, other)
  }

  claim every at in (index + 1) * group_bytes..bytes.size { bytes[at] == (old bytes)[at] }

  for at, slot in group.slots {
    invariant every done in 0..at {
      slot_in(bytes, index * group_bytes + done * slot_bytes) == group.slots[done]
    }

    invariant every other in 0..bytes.size {
      index * group_bytes <= other < (index + 1) * group_bytes or bytes[other] == (old bytes)[other]
    }

    start = index * group_bytes + at * slot_bytes
    spec before = bytes[..]
    bytes.store_le64(start, slot.value)
    bytes.store_le32(start + 8, slot.key)
    bytes.store_le32(start + 12, slot.check)
    prove every done in 0..at {
      slot_in(bytes, index * group_bytes + done * slot_bytes) == group.slots[done]
    } by {
      same_bytes_same_slot(bytes, before, index * group_bytes + done * slot_bytes)
    }
  }
}

fn read_group(bytes: [u8], index: GroupIndex) -> Group {
  require (index + 1) * group_bytes <= bytes.size

  claim result == group_in(bytes, index)

  var group = Group.new()
  for at in 0..group_slots {
    invariant every done in 0..at {
      group.slots[done] == slot_in(bytes, index * group_bytes + done * slot_bytes)
    }

    start = index * group_bytes + at * slot_bytes
    group.slots[at] = Slot {
      value: bytes.load_le64(start),
      key: bytes.load_le32(start + 8),
      check: bytes.load_le32(start + 12),
    }
  }

  group
}

// The slot whose bytes start here. It's all zeros if they're out of range.
spec fn slot_in(bytes: [u8], start: Int) -> Slot {
  opaque

  if start < 0 or start + slot_bytes > bytes.size { return Slot { value: 0, key: 0, check: 0 } }
  Slot {
    value: bytes.load_le64(start),
    key: bytes.load_le32(start + 8),
    check: bytes.load_le32(start + 12),
  }
}

// The group at this index of an image, damage and all.
pub spec fn group_in(bytes: [u8], index: Int) -> Group {
  opaque

  claim every at in 0..group_slots {
    result.slots[at] == slot_in(bytes, index * group_bytes + at * slot_bytes)
  }

  start = index * group_bytes
  Group {
    slots: [
      slot_in(bytes, start),
      slot_in(bytes, start + 16),
      slot_in(bytes, start + 32),
      slot_in(bytes, start + 48),
      slot_in(bytes, start + 64),
      slot_in(bytes, start + 80),
      slot_in(bytes, start + 96),
      slot_in(bytes, start + 112),
    ],
  }
}

// An image's groups of parameters.
pub spec fn groups_in(bytes: [u8], count: Size) -> [Group] {
  opaque

  claim result.size == count
  claim every index in 0..count { result[index] == group_in(bytes, index + 1) }

  range_list(0, count).map(index => group_in(bytes, index + 1))
}

// The bytes start with an undamaged image of just this table and number.
pub spec fn is_image_of(bytes: [u8], groups: [Group], ledger: Ledger, number: u64) -> Bool {
  groups.size <= 1 << 48
    and bytes.size >= (groups.size + 3) * group_bytes
    and group_in(bytes, 0) == Frame { number, capacity: u64(groups.size * data_slots) }.group()
    and groups_in(bytes, groups.size) == groups
    and group_in(bytes, groups.size + 1) == ledger.group
    and group_in(bytes, groups.size + 2) == group_in(bytes, 0)
}

// The frame that this group is, or is repaired to.
spec fn frame_of(group: Group) -> Frame? {
  opaque

  frame = Frame {
    number: group.restored(number_slot).value,
    capacity: group.restored(capacity_slot).value,
  }

  is_frame = (group.is_sound() or group.has_one_damaged())
    and every at in 0..group_slots { group.restored(at) == frame.group().slots[at] }
  if is_frame { frame } else { none }
}

spec fn frame_in(bytes: [u8], index: Int) -> Frame? {
  if bytes.size >= (index + 1) * group_bytes { frame_of(group_in(bytes, index)) } else { none }
}

// The number that the frames at both ends have, if they agree and are for this many groups.
pub spec fn number_in(bytes: [u8], group_count: Size) -> u64? {
  opaque

  claim if result is not none {
    bytes.size >= (group_count + 3) * group_bytes
      and group_in(bytes, 0).health() is :sound | :repairable
      and group_in(bytes, group_count + 2).health() is :sound | :repairable
  }

  frame = try frame_in(bytes, 0)
  is_whole =
    frame.capacity == group_count * data_slots and frame_in(bytes, group_count + 2) == frame
  if is_whole { frame.number } else { none }
}

pub spec fn frame_repairs(bytes: [u8], group_count: Size) -> Int {
  group_in(bytes, 0).health().repairs() + group_in(bytes, group_count + 2).health().repairs()
}
