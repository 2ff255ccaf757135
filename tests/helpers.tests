// What the tests of saving, loading and listing share.

import paramtable { ParamTable, group_bits, slot_bits }

pub fn table_of<n>(entries: [(u32, u64)]) -> ParamTable<n> {
  require n > 0

  var params = ParamTable<n>.new()
  for (key, value) in entries {
    params.put(key, value) catch _ { panic("the keys should fit") }
  }

  params
}

pub fn three_keys() -> ParamTable<7> { table_of<7>([(1, 10), (2, 20), (3, 30)]) }

pub fn image_of<n>(edit params: ParamTable<n>, number: u64) -> List<u8> {
  var bytes = List.filled(ParamTable<n>.image_size(), u8(0))
  params.save(edit bytes, number) catch _ { panic("the image should fit") }
  bytes
}

pub fn bit_of<n>(params: ParamTable<n>, key: u32) -> Size {
  params.first_bit_of(key) else panic("the key should be stored")
}

// Flips a bit in a key's slot, and one in its group's parity, which is beyond repair.
pub fn destroy<n>(edit params: ParamTable<n>, key: u32) {
  bit = bit_of(params, key)
  params.flip_bit(bit)
  params.flip_bit(bit - bit % group_bits + 7 * slot_bits)
}
