// Lemmas for image.stet's claims.

part of image

proof fn same_bytes_same_slot(a: [u8], b: [u8], start: Int) {
  require 0 <= start, start + slot_bytes <= a.size, start + slot_bytes <= b.size
  require every at in start..start + slot_bytes { a[at] == b[at] }

  claim slot_in(a, start) == slot_in(b, start)
}

pub proof fn same_bytes_same_group(a: [u8], b: [u8], index: Int) {
  spec start = index * group_bytes

  require 0 <= index, start + group_bytes <= a.size, start + group_bytes <= b.size
  require every at in start..start + group_bytes { a[at] == b[at] }

  claim group_in(a, index) == group_in(b, index)
}

pub proof fn image_is_whole(bytes: [u8], groups: [Group], ledger: Ledger, number: u64) {
  require is_image_of(bytes, groups, ledger, number)

  claim number_in(bytes, groups.size) == number and frame_repairs(bytes, groups.size) == 0
  claim ends_with_number(bytes, groups.size) == number

  spec frame = Frame { number, capacity: u64(groups.size * data_slots) }

  prove frame_of(frame.group()) == frame
}

// The number in the place of an image's last frame, if there's a frame there.
pub spec fn ends_with_number(bytes: [u8], group_count: Size) -> u64? {
  frame_in(bytes, group_count + 2)?.number
}

pub proof fn erased_bytes_have_no_frame(bytes: [u8], group_count: Size, fill: u8) {
  require fill is 0x00 | 0xff, every byte in bytes { byte == fill }

  claim ends_with_number(bytes, group_count) is none

  spec start = (group_count + 2) * group_bytes
  if start + group_bytes <= bytes.size {
    filled_slot_fails(bytes, start, fill)
    filled_slot_fails(bytes, start + slot_bytes, fill)
  }
}

proof fn filled_slot_fails(bytes: [u8], start: Int, fill: u8) {
  require fill is 0x00 | 0xff, 0 <= start, start + slot_bytes <= bytes.size
  require every at in start..start + slot_bytes { bytes[at] == fill }

  claim not slot_in(bytes, start).is_intact()

  spec word = if fill == 0 { 0 } else { u32.max_value() }
  spec value = if fill == 0 { 0 } else { u64.max_value() }
  prove slot_in(bytes, start) == Slot { value, key: word, check: word }
}

// All that's between the frames is the same.
pub spec fn has_same_table(a: [u8], b: [u8], group_count: Size) -> Bool {
  groups_in(a, group_count) == groups_in(b, group_count)
    and group_in(a, group_count + 1) == group_in(b, group_count + 1)
}

proof fn same_bytes_same_groups(a: [u8], b: [u8], from: Int, to: Int) {
  require 0 <= from, to * group_bytes <= a.size, to * group_bytes <= b.size
  require every at in from * group_bytes..to * group_bytes { a[at] == b[at] }

  claim every index in from..to { group_in(a, index) == group_in(b, index) }
}

// A cut in one frame leaves the rest of the flash all old or all new. A cut anywhere else leaves
// frames that disagree.
pub proof fn cut_shows_in_frames(flash: [u8], image: [u8], behind: [u8], count: Size, cut: Int) {
  require flash.size == behind.size, 0 <= cut <= image.size, image.size <= flash.size
  require every at in 0..flash.size {
    flash[at] == if at < cut { image[at] } else { behind[at] }
  }

  require number_in(image, count) is not none,
    ends_with_number(behind, count) != number_in(image, count)

  claim if number_in(flash, count) is some(number) {
    (number_in(image, count) == number and has_same_table(flash, image, count))
      or (ends_with_number(behind, count) == number and has_same_table(flash, behind, count))
  }

  if cut < group_bytes {
    same_bytes_same_groups(flash, behind, 1, count + 3)
  } else if cut >= (count + 2) * group_bytes {
    same_bytes_same_groups(flash, image, 0, count + 2)
  } else {
    same_bytes_same_group(flash, image, 0)
    same_bytes_same_group(flash, behind, count + 2)
  }
}

// Just this bit differs, counting from the lowest bit of the first byte.
pub spec fn is_flipped(before: [u8], after: [u8], bit: Int) -> Bool {
  0 <= bit < before.size * 8
    and after == before.with_item_at(bit / 8, before[bit / 8] ^ (u8(1) << (bit % 8)))
}

proof fn flip_shows_in_word(before: [u8], after: [u8], bit: Int, start: Int) {
  require is_flipped(before, after, bit), 0 <= start, start + 4 <= before.size

  spec offset = bit - start * 8

  claim after.load_le32(start)
      == before.load_le32(start) ^ (if 0 <= offset < 32 { u32(1) << offset } else { 0 }) by {
    if 0 <= offset < 32 {
      prove after.load_le32(start) == before.load_le32(start) ^ (u32(1) << offset) by {
        cases offset
      }
    }
  }
}

proof fn flip_shows_in_long_word(before: [u8], after: [u8], bit: Int, start: Int) {
  require is_flipped(before, after, bit), 0 <= start, start + 8 <= before.size

  spec offset = bit - start * 8

  claim after.load_le64(start)
    == before.load_le64(start) ^ (if 0 <= offset < 64 { u64(1) << offset } else { 0 })
}

proof fn flip_shows_in_slot(before: [u8], after: [u8], bit: Int) {
  spec start = bit / slot_bits * slot_bytes

  require is_flipped(before, after, bit), start + slot_bytes <= before.size

  claim slot_in(after, start) == slot_in(before, start).flipped(bit % slot_bits)

  // The flip may be in the value.
  flip_shows_in_long_word(before, after, bit, start)

  // Or it may be in the key.
  flip_shows_in_word(before, after, bit, start + 8)

  // Or it may be in the check.
  flip_shows_in_word(before, after, bit, start + 12)
}

// A flip in the bytes is a flip in one group, just as it would be in memory.
pub proof fn flip_shows_in_group(before: [u8], after: [u8], bit: Int, group_count: Size) {
  require is_flipped(before, after, bit), bit < (group_count + 3) * group_bits
  require before.size >= (group_count + 3) * group_bytes

  spec hit = bit / group_bits

  claim every index in 0..group_count + 3 {
    if index != hit { group_in(after, index) == group_in(before, index) }
  } by {
    same_bytes_same_group(after, before, index)
  }

  claim group_in(after, hit) == group_in(before, hit).flipped(bit % group_bits)

  flip_shows_in_slot(before, after, bit)
  prove every at in 0..group_slots {
    if at != bit % group_bits / slot_bits {
      group_in(after, hit).slots[at] == group_in(before, hit).slots[at]
    }
  } by {
    same_bytes_same_slot(after, before, hit * group_bytes + at * slot_bytes)
  }
}

pub proof fn flip_keeps_the_frames(before: [u8], after: [u8], bit: Int, group_count: Size) {
  require is_flipped(before, after, bit), bit < (group_count + 3) * group_bits
  require number_in(before, group_count) is not none, frame_repairs(before, group_count) == 0

  spec hit = bit / group_bits

  claim number_in(after, group_count) == number_in(before, group_count)
  claim frame_repairs(after, group_count) == if hit == 0 or hit == group_count + 2 { 1 } else { 0 }

  flip_shows_in_group(before, after, bit, group_count)
  if hit == 0 or hit == group_count + 2 {
    prove group_in(before, hit).is_sound()
    prove frame_of(group_in(after, hit)) == frame_of(group_in(before, hit))
  }
}
