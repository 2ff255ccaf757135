// What the tests share. These use only the public calls.

import paramtable { Lookup, ParamTable, Report, group_bits, slot_bits }

pub fn table_of<n>(entries: [(u32, u64)]) -> ParamTable<n> {
  require n > 0

  var params = ParamTable<n>.new()
  for (key, value) in entries {
    params.put(key, value) catch _ { panic("the keys should fit") }
  }

  params
}

pub fn value_for(key: u32) -> u64 { u64(key) *% 0x0123_4567_89ab_cdef +% 1 }

// A table of three groups, in which each of these keys has its value_for.
pub fn table_of_keys(keys: [u32]) -> ParamTable<21> {
  table_of<21>(keys.map(key => (key, value_for(key))))
}

pub fn three_keys() -> ParamTable<7> { table_of<7>([(1, 10), (2, 20), (3, 30)]) }

pub fn image_of<n>(edit params: ParamTable<n>, number: u64) -> List<u8> {
  var bytes = List.filled(ParamTable<n>.image_size(), u8(0))
  params.save(edit bytes, number) catch _ { panic("the image should fit") }
  bytes
}

pub fn bit_of<n>(params: ParamTable<n>, key: u32) -> Size {
  params.first_bit_of(key) else panic("the key should be stored")
}

// Flips a bit in a key's slot, and one in its group's parity, which is beyond repair.
pub fn destroy<n>(edit params: ParamTable<n>, key: u32) {
  bit = bit_of(params, key)
  params.flip_bit(bit)
  params.flip_bit(bit - bit % group_bits + 7 * slot_bits)
}

// A whole round of the patrol.
pub fn patrol_all<n>(edit params: ParamTable<n>) {
  for _ in 0..params.patrol_steps() { params.patrol() }
}

pub fn patrol_and_report<n>(edit params: ParamTable<n>) -> Report {
  patrol_all(edit params)
  params.take_report()
}

pub fn flip(edit bytes: [u8], bit: Size) { bytes[bit / 8] ^= u8(1) << (bit % 8) }

// An image has one frame before the groups of parameters.
pub fn flip_value<n>(edit image: [u8], saved: ParamTable<n>, key: u32) {
  flip(edit image, group_bits + bit_of(saved, key) + 3)
}

// What a lookup says of each key from 0 to 255, as a list that starts with key 0.
pub fn answers<n>(params: ParamTable<n>) -> List<Lookup> {
  var looked_in = copy params
  List.filled_by(256, key => looked_in.get(u32(key)))
}

pub fn report_of<n>(params: ParamTable<n>) -> Report {
  var reporting = copy params
  reporting.take_report()
}

pub fn extremes<n>() -> ParamTable<n> {
  require n > 0

  var params = table_of<n>([(0, 0), (768, 437_500_000), (u32.max_value(), u64.max_value()), (9, 1)])
  _ = params.remove(9)
  params
}

// A list's entries in order of key, and whether it's complete.
pub fn listed<n>(edit params: ParamTable<n>) -> (List<(u32, u64)>, Bool) {
  listing = params.list()
  (listing.entries().map(entry => (entry.key, entry.value)).sorted(), listing.is_complete)
}
