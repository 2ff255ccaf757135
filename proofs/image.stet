// Lemmas for image.stet's claims.

part of image

proof fn same_bytes_same_slot(a: [u8], b: [u8], start: Int) {
  require 0 <= start, start + slot_bytes <= a.size, start + slot_bytes <= b.size
  require every at in start..start + slot_bytes { a[at] == b[at] }

  claim slot_in(a, start) == slot_in(b, start)
}

pub proof fn same_bytes_same_group(a: [u8], b: [u8], index: Int) {
  spec start = index * group_bytes

  require 0 <= index, start + group_bytes <= a.size, start + group_bytes <= b.size
  require every at in start..start + group_bytes { a[at] == b[at] }

  claim group_in(a, index) == group_in(b, index)

  prove every at in 0..group_slots {
    group_in(a, index).slots[at] == group_in(b, index).slots[at]
  } by {
    same_bytes_same_slot(a, b, start + at * slot_bytes)
  }
}

pub proof fn image_is_whole(bytes: [u8], groups: [Group], ledger: Ledger, number: u64) {
  require is_image_of(bytes, groups, ledger, number)

  claim number_in(bytes, groups.size) == number and frame_repairs(bytes, groups.size) == 0
  claim ends_with_number(bytes, groups.size) == number

  spec frame = Frame { number, capacity: u64(groups.size * data_slots) }

  prove frame_of(frame.group()) == frame
}

// The number in the place of an image's last frame, if there's a frame there.
pub spec fn ends_with_number(bytes: [u8], group_count: Size) -> u64? {
  frame_in(bytes, group_count + 2)?.number
}

pub proof fn erased_bytes_have_no_frame(bytes: [u8], group_count: Size, fill: u8) {
  require fill is 0x00 | 0xff, every byte in bytes { byte == fill }

  claim ends_with_number(bytes, group_count) is none

  spec start = (group_count + 2) * group_bytes
  if start + group_bytes <= bytes.size {
    filled_slot_fails(bytes, start, fill)
    filled_slot_fails(bytes, start + slot_bytes, fill)
    prove not group_in(bytes, group_count + 2).slots[0].is_intact()
    prove not group_in(bytes, group_count + 2).slots[1].is_intact()
  }
}

proof fn filled_slot_fails(bytes: [u8], start: Int, fill: u8) {
  require fill is 0x00 | 0xff, 0 <= start, start + slot_bytes <= bytes.size
  require every at in start..start + slot_bytes { bytes[at] == fill }

  claim not slot_in(bytes, start).is_intact()

  spec word = if fill == 0 { 0 } else { u32.max_value() }
  spec value = if fill == 0 { 0 } else { u64.max_value() }
  prove slot_in(bytes, start) == Slot { value, key: word, check: word }
  prove not Slot { value: 0, key: 0, check: 0 }.is_intact()
  prove not Slot {
    value: u64.max_value(),
    key: u32.max_value(),
    check: u32.max_value(),
  }.is_intact()
}

// All that's between the frames is the same.
pub spec fn has_same_table(a: [u8], b: [u8], group_count: Size) -> Bool {
  groups_in(a, group_count) == groups_in(b, group_count)
    and group_in(a, group_count + 1) == group_in(b, group_count + 1)
}

proof fn same_bytes_same_groups(a: [u8], b: [u8], from: Int, to: Int) {
  require 0 <= from, to * group_bytes <= a.size, to * group_bytes <= b.size
  require every at in from * group_bytes..to * group_bytes { a[at] == b[at] }

  claim every index in from..to { group_in(a, index) == group_in(b, index) } by {
    same_bytes_same_group(a, b, index)
  }
}

// Wherever a cut falls, one end of the flash has a whole frame and all that's between the frames
// from one side of the cut, or else the two frames disagree.
pub proof fn cut_shows_in_frames(flash: [u8], image: [u8], behind: [u8], count: Size, cut: Int) {
  require flash.size == behind.size, 0 <= cut <= image.size, image.size <= flash.size
  require every at in 0..flash.size {
    flash[at] == if at < cut { image[at] } else { behind[at] }
  }

  require number_in(image, count) is not none,
    ends_with_number(behind, count) != number_in(image, count)

  claim if number_in(flash, count) is some(number) {
    (number_in(image, count) == number and has_same_table(flash, image, count))
      or (ends_with_number(behind, count) == number and has_same_table(flash, behind, count))
  }

  if cut < group_bytes {
    same_bytes_same_groups(flash, behind, 1, count + 3)
    prove has_same_table(flash, behind, count)
  } else if cut >= (count + 2) * group_bytes {
    same_bytes_same_groups(flash, image, 0, count + 2)
    prove has_same_table(flash, image, count)
  } else {
    same_bytes_same_group(flash, image, 0)
    same_bytes_same_group(flash, behind, count + 2)
    prove number_in(flash, count) is none
  }
}
