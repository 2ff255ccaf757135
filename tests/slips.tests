// What README.md says of damage that slips past the check.

import ../paramtable { Entry, ParamTable, Report, group_at, group_bits, keys_at_home, slot_bits }
import ../slot { Slot }
import ./helpers { bit_of, destroy, patrol_all, table_of, table_of_keys, value_for }

// Flips just the bits that make a key's slot a valid one with another value. Returns how many.
fn forge<n>(edit params: ParamTable<n>, key: u32, value: u64) -> Int {
  first = bit_of(params, key)
  held = group_at(params, first / group_bits).slots[first % group_bits / slot_bits]
  change = held.xor(Slot.holding(key, value, false))
  words = [change.value, u64(change.key) | (u64(change.check) << 32)]
  var count = 0
  for bit in 0..slot_bits {
    if (words[bit / 64] >> (bit % 64)) & 1 == 1 {
      params.flip_bit(first + bit)
      count += 1
    }
  }

  count
}

test "a slot that slips past its check is trusted until the patrol gives up its group" {
  var params = table_of<7>([(1, 100), (2, 200)])
  expect forge(edit params, 1, 101) == 7
  expect params.get(1) == :found(101)
  patrol_all(edit params)
  expect params.get(each(1, 2)) == :uncertain
  expect params.take_report() == Report { losses: 7 }
}

test "a slip and a flip in one group can't be told from damage to one slot" {
  var params = table_of<7>([(1, 100), (2, 200)])
  _ = forge(edit params, 1, 101)
  params.flip_bit(bit_of(params, 2) + 5)

  // This table really has 101 and 201, and only key 2's slot is damaged, so it has to be rebuilt.
  var twin = table_of<7>([(1, 101), (2, 201)])
  bit = bit_of(twin, 2)
  _ = forge(edit twin, 2, 200)
  twin.flip_bit(bit + 5)
  expect params == twin

  for _ in 0..2 { patrol_all(edit params) }
  expect params.get(1) == :found(101) and params.get(2) == :found(201)
  expect params.take_report() == Report { repairs: 1 }
}

test "a slip outlasts a loss in its group" {
  var params = table_of<7>([(1, 100), (2, 200)])
  _ = forge(edit params, 1, 101)
  destroy(edit params, 2)
  for _ in 0..2 { patrol_all(edit params) }
  expect params.get(1) == :found(101) and params.get(2) == :uncertain
  expect params.take_report() == Report { losses: 1 }
}

test "two slips that cancel in the parity are never noticed" {
  var params = table_of<7>([(1, 100), (2, 200)])
  _ = forge(edit params, 1, 101)
  _ = forge(edit params, 2, 201)
  expect params == table_of<7>([(1, 101), (2, 201)])
}

// In these two, the first key is in the last slot of one group, and the second is in the next.
test "a removal can move a slip out of its group, where the patrol would have caught it" {
  keys = keys_at_home(6, 21, 2)
  var params = table_of_keys(keys)
  _ = forge(edit params, keys[1], 666)
  _ = params.remove(keys[0])
  patrol_all(edit params)
  expect params.take_report() == Report { losses: 7 }
  expect params.get(keys[1]) == :found(666)
}

test "a slot that slips to empty can undo a put, an add or a remove of a key beyond it" {
  keys = keys_at_home(6, 21, 2)
  var params = table_of_keys(keys)
  group_at(edit params, 0).slots[6] = group_at(params, 0).slots[0]
  match each("put", "add", "remove") {
    "put" => params.put(keys[1], 9)
    "add" => expect params.add(keys[1], 9) == 9
    else => expect params.remove(keys[1]) == :absent
  }

  patrol_all(edit params)
  expect params.take_report() == Report { losses: 7 }
  expect params.get(keys[1]) == :found(value_for(keys[1]))
}

test "a key that a slip left in two slots is listed once, with the value that a lookup finds" {
  keys = keys_at_home(each(6, 20), 21, 3)
  var params = table_of_keys(keys)
  first = bit_of(params, keys[0])
  group_at(edit params, first / group_bits).slots[6] = Slot.vacant(false)
  params.put(keys[1], 9)
  patrol_all(edit params)
  params.put(keys[1], 10)
  expect params.list().entries().sorted_by(entry => entry.key)
    == [Entry { key: keys[1], value: 10 }, Entry { key: keys[2], value: value_for(keys[2]) }]
}
