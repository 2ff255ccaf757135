// Lemmas for image.stet's claims.

part of image

proof fn same_bytes_same_slot(a: [u8], b: [u8], start: Int) {
  require 0 <= start, start + slot_bytes <= a.size, start + slot_bytes <= b.size
  require every at in start..start + slot_bytes { a[at] == b[at] }

  claim slot_in(a, start) == slot_in(b, start)
}

pub proof fn same_bytes_same_group(a: [u8], b: [u8], index: Int) {
  spec start = index * group_bytes

  require 0 <= index, start + group_bytes <= a.size, start + group_bytes <= b.size
  require every at in start..start + group_bytes { a[at] == b[at] }

  claim group_in(a, index) == group_in(b, index)

  prove every at in 0..group_slots {
    group_in(a, index).slots[at] == group_in(b, index).slots[at]
  } by {
    same_bytes_same_slot(a, b, start + at * slot_bytes)
  }
}
