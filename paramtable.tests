// The everyday calls, with flips and losses in a small table. The other topics are in tests/.

import ./tests/helpers { bit_of, destroy, patrol_all, table_of_keys, three_keys, value_for }

// The first few keys whose probes start at one position, so that they collide.
pub fn keys_at_home(home: Size, capacity: Size, count: Size) -> List<u32> {
  var keys = List<u32>(), key: u32 = 0
  while keys.size < count {
    if probe.home_of(key, capacity) == home { keys.push(key) }
    key += 1
  }

  keys
}

// Lets a test in another file arrange the table's memory, which is private.
pub fn group_at<n>(params: ParamTable<n>, index: Size) -> edit Group { params.groups[index] }

test "it stores and replaces parameters, including zeros and the largest" {
  var params = ParamTable<10>.new()
  expect params.capacity() == 14 and params.get(0) == :absent
  params.put(0, 0)
  params.put(u32.max_value(), 1)
  params.put(u32.max_value(), u64.max_value())
  expect params.get(0) == :found(0)
  expect params.get(u32.max_value()) == :found(u64.max_value())
  expect params.get(1) == :absent
  expect params.take_report() == Report {}
}

test "a full table refuses a new key, and still answers" {
  var params = ParamTable<1>.new()
  for key in 0..7 { params.put(u32(key), 1) }
  before = copy params
  expect params.put(7, 1) fails Full {}
  expect params == before
  params.put(3, 2)
  expect params.get(3) == :found(2) and params.get(7) == :absent
}

test "a table for 200 is rounded up to 29 groups, and fills every slot of them" {
  var params = ParamTable<200>.new()
  expect params.capacity() == 203 and params.bit_count() == 30_720 and params.patrol_steps() == 29
  for key in 1..=203 { expect params.put(u32(key), 1) succeeds }
  expect params.put(204, 1) fails Full {}
  expect params.add(204, 1) fails Full {}
  expect params.get(204) == :absent
}

test "each failure says what went wrong" {
  expect "{Full {}}" == "the parameter table is full"
  expect "{Uncertain {}}" == "the parameter table may have lost the counter's value"
  expect "{UnreportedLoss {}}" == "the parameter table has a loss that hasn't been reported"
  expect "{ShortBuffer {}}" == "the buffer is too short for the parameter table's image"
  expect "{Refusal.other_capacity}" == "the image is of a parameter table with another capacity"
  expect "{Refusal.not_whole}" == "the bytes aren't a whole image of a parameter table"
}

test "first_bit_of only sees an intact slot, and repairs nothing" {
  var params = three_keys()
  bit = bit_of(params, 2)
  params.flip_bit(bit)
  expect params.first_bit_of(2) is none
  expect params.take_report() == Report {}
  expect params.get(2) == :found(20)
  expect params.first_bit_of(2) == bit
  expect params.take_report() == Report { repairs: 1 }
}

test "no single flip hides a key, or changes an answer" {
  // This run wraps around the table, and crosses two groups. The last key isn't stored.
  keys = keys_at_home(18, 21, 13)
  original = table_of_keys(keys[..12])
  for bit in 0..original.bit_count() {
    var params = copy original
    params.flip_bit(bit)
    for key in reverse keys[..12] { expect params.get(key) == :found(value_for(key)) }
    expect params.get(keys[12]) == :absent
  }
}

test "a lookup repairs the slots that it passes" {
  keys = keys_at_home(5, 21, 4)
  var params = table_of_keys(keys)
  for key in [keys[0], keys[2]] { params.flip_bit(bit_of(params, key)) }
  expect params.get(keys[3]) == :found(value_for(keys[3]))
  expect params == ParamTable { ..table_of_keys(keys), ledger: params.ledger }
  expect params.take_report() == Report { repairs: 2 }
}

test "a value of 0 that's wiped to ones is repaired" {
  var params = ParamTable<21>.new()
  params.put(5, 0)
  first = bit_of(params, 5)
  for bit in 0..64 { params.flip_bit(first + bit) }
  expect params.get(5) == :found(0)
  expect params.take_report() == Report { repairs: 1 }
}

test "a lost key is uncertain, and the keys beyond it are still found" {
  keys = keys_at_home(5, 21, 4)
  var params = table_of_keys(keys)
  destroy(edit params, keys[1])
  expect params.get(keys[3]) == :found(value_for(keys[3]))
  expect params.get(keys[0]) == :found(value_for(keys[0]))
  expect params.get(keys[1]) == :uncertain
  expect params.take_report() == Report { losses: 1 }

  // A key that starts before the run, or after the loss, can't have been there.
  expect params.get(keys_at_home(each(4, 7), 21, 1)[0]) == :absent
}

test "a flip that's undone before anything meets it costs nothing, whatever was written beside it" {
  keys = keys_at_home(0, 21, 3)
  var params = table_of_keys(keys)
  bit = bit_of(params, keys[2])
  destroy(edit params, keys[2])
  params.put(keys[0], 9)
  params.flip_bit(each(bit, 7 * slot_bits))
  patrol_all(edit params)
  expect params.get(keys[0]) == :found(9) and params.get(keys[2]) == :found(value_for(keys[2]))
  expect params.take_report() == Report { repairs: 1 }
}

test "a lost key stays uncertain when another takes its slot" {
  keys = keys_at_home(5, 21, 3)
  var params = table_of_keys(keys[..2])
  bit = params.first_bit_of(keys[0])
  destroy(edit params, keys[0])
  params.put(keys[2], 9)
  expect params.first_bit_of(keys[2]) == bit
  expect params.get(keys[0]) == :uncertain
}

test "a full table has room to store what it lost" {
  var params = table_of_keys(List.filled_by(21, key => u32(key)))
  destroy(edit params, 8)
  expect params.get(8) == :uncertain
  params.put(8, 80)
  expect params.get(8) == :found(80)
}

test "one round of the patrol repairs any stored bit exactly, and reports it" {
  var original = table_of_keys(keys_at_home(18, 21, 12))
  original.patrol()
  _ = original.take_report()
  for bit in 0..original.bit_count() {
    var params = copy original
    params.flip_bit(bit)
    expect params != original
    patrol_all(edit params)
    expect params.take_report() == Report { repairs: 1 }
    expect params == original
  }
}

test "each step of the patrol mends one more group" {
  var params = table_of_keys([1, 2, 3])
  for index in 0..3 { params.flip_bit(index * group_bits + 500) }
  for repairs in [u64(1), 1, 1, 0] {
    params.patrol()
    expect params.take_report() == Report { repairs }
  }
}

test "a loss that the patrol finds is uncertain too, and the group is protected again" {
  keys = keys_at_home(0, 21, 3)
  var params = table_of_keys(keys)
  destroy(edit params, keys[1])
  patrol_all(edit params)
  expect params.take_report() == Report { losses: 1 }
  expect params.get(keys[1]) == :uncertain

  params.flip_bit(each(0..group_bits))
  expect params.get(keys[2]) == :found(value_for(keys[2]))
  expect params.get(keys[1]) == :uncertain
}

test "removing any key of a run keeps the others, even in a full table" {
  keys = keys_at_home(18, 21, each(5, 21))
  for gone in keys {
    var params = table_of_keys(keys)
    expect params.remove(gone) == :found(value_for(gone))
    expect params.remove(gone) == :absent
    expect params == table_of_keys(keys.filter(key => key != gone))
  }
}

test "a removal doesn't cut off a loss that nothing has met yet" {
  keys = keys_at_home(4, 21, 6)
  var params = table_of_keys(keys)
  destroy(edit params, keys[4])
  for key in keys[..4] { expect params.remove(key) == :found(value_for(key)) }
  expect params.get(keys[4]) == :uncertain and params.remove(keys[4]) == :uncertain
  expect params.get(keys[5]) == :found(value_for(keys[5]))
}

test "doubt doesn't spread as keys come and go" {
  [lost] = keys_at_home(10, 21, 1) else panic("one key")
  var params = table_of_keys([lost])
  destroy(edit params, lost)
  expect params.get(lost) == :uncertain
  for key in 1000..1500 {
    params.put(u32(key), 1)
    _ = params.remove(u32(key - 15))
  }

  for home in 0..21 {
    expect params.get(keys_at_home(home, 21, 1)[0]) == if home == 10 { :uncertain } else { :absent }
  }
}

test "forgetting a loss ends the uncertainty, and hides no key" {
  keys = keys_at_home(18, 21, each(6, 21))
  var params = table_of_keys(keys)
  destroy(edit params, keys[1])
  destroy(edit params, keys[4])
  patrol_all(edit params)
  expect params.take_report() == Report { losses: 2 }
  params.forget_losses()
  expect params.groups
    == table_of_keys(keys.filter(key => key != keys[1] and key != keys[4])).groups
  expect params.get(keys[1]) == :absent
}

test "a loss can't be forgotten until it's been reported" {
  var params = table_of_keys([1, 2, 3])
  destroy(edit params, 2)
  expect params.forget_losses() fails UnreportedLoss {}
  expect params.forget_losses() fails UnreportedLoss {}
  expect params.get(2) == :uncertain
  expect params.take_report() == Report { losses: 1 }
  expect params.forget_losses() succeeds
}

test "a loss can't be forgotten just because its count was lost too" {
  for first in 0..8 {
    for second in 0..first {
      var params = table_of_keys([1, 2, 3])
      destroy(edit params, 2)
      expect params.get(2) == :uncertain
      for index in [first, second] { params.flip_bit(3 * group_bits + index * slot_bits) }
      expect params.forget_losses() fails UnreportedLoss {}
      expect params.get(2) == :uncertain
      expect params.take_report().losses > 0
      expect params.forget_losses() succeeds
      expect params.get(2) == :absent and params.get(3) == :found(value_for(3))
    }
  }
}

// That's what forget_losses falls back on, which only test/radiation.sh can make it do.
test "doubting everything keeps each value, and can be forgotten" {
  keys = keys_at_home(18, 21, 6)
  var params = table_of_keys(keys[..5])
  probe.doubt_all(edit params.groups, edit params.ledger)
  for key in keys[..5] { expect params.get(key) == :found(value_for(key)) }
  for home in 0..21 {
    expect params.get(keys_at_home(home, 21, 6)[5]) == :uncertain
  }

  params.forget_losses()
  expect params == table_of_keys(keys[..5])
}
