import random
import ./tests/helpers { bit_of, destroy, patrol_all, table_of, table_of_keys, value_for }

// The first few keys whose probes start at one position, so that they collide.
fn keys_at_home(home: Size, capacity: Size, count: Size) -> List<u32> {
  var keys = List<u32>(), key: u32 = 0
  while keys.size < count {
    if probe.home_of(key, capacity) == home { keys.push(key) }
    key += 1
  }

  keys
}

test "it stores and replaces parameters, including zeros and the largest" {
  var params = ParamTable<10>.new()
  expect params.capacity() == 14 and params.get(0) == :absent
  params.put(0, 0)
  params.put(u32.max_value(), 1)
  params.put(u32.max_value(), u64.max_value())
  expect params.get(0) == :found(0)
  expect params.get(u32.max_value()) == :found(u64.max_value())
  expect params.get(1) == :absent
  expect params.take_report() == Report {}
}

test "a full table refuses a new key, and still answers" {
  var params = ParamTable<1>.new()
  for key in 0..7 { params.put(u32(key), 1) }
  before = copy params
  expect params.put(7, 1) fails Full {}
  expect params == before
  params.put(3, 2)
  expect params.get(3) == :found(2) and params.get(7) == :absent
}

test "no single flip hides a key, or changes an answer" {
  // This run wraps around the table, and crosses two groups. The last key isn't stored.
  keys = keys_at_home(18, 21, 13)
  original = table_of_keys(keys[..12])
  for bit in 0..original.bit_count() {
    var params = copy original
    params.flip_bit(bit)
    for key in reverse keys[..12] { expect params.get(key) == :found(value_for(key)) }
    expect params.get(keys[12]) == :absent
  }
}

test "a lookup repairs the slots that it passes" {
  keys = keys_at_home(5, 21, 4)
  var params = table_of_keys(keys)
  for key in [keys[0], keys[2]] { params.flip_bit(bit_of(params, key)) }
  expect params.get(keys[3]) == :found(value_for(keys[3]))
  expect params == ParamTable { ..table_of_keys(keys), ledger: params.ledger }
  expect params.take_report() == Report { repairs: 2 }
}

test "a value of 0 that's wiped to ones is repaired" {
  var params = ParamTable<21>.new()
  params.put(5, 0)
  first = bit_of(params, 5)
  for bit in 0..64 { params.flip_bit(first + bit) }
  expect params.get(5) == :found(0)
  expect params.take_report() == Report { repairs: 1 }
}

test "a lost key is uncertain, and the keys beyond it are still found" {
  keys = keys_at_home(5, 21, 4)
  var params = table_of_keys(keys)
  destroy(edit params, keys[1])
  expect params.get(keys[3]) == :found(value_for(keys[3]))
  expect params.get(keys[0]) == :found(value_for(keys[0]))
  expect params.get(keys[1]) == :uncertain
  expect params.take_report() == Report { losses: 1 }

  // A key that starts before the run, or after the loss, can't have been there.
  expect params.get(keys_at_home(each(4, 7), 21, 1)[0]) == :absent
}

test "a flip that's undone before anything meets it costs nothing, whatever was written beside it" {
  keys = keys_at_home(0, 21, 3)
  var params = table_of_keys(keys)
  bit = bit_of(params, keys[2])
  destroy(edit params, keys[2])
  params.put(keys[0], 9)
  params.flip_bit(each(bit, 7 * slot_bits))
  patrol_all(edit params)
  expect params.get(keys[0]) == :found(9) and params.get(keys[2]) == :found(value_for(keys[2]))
  expect params.take_report() == Report { repairs: 1 }
}

test "a lost key stays uncertain when another takes its slot" {
  keys = keys_at_home(5, 21, 3)
  var params = table_of_keys(keys[..2])
  bit = params.first_bit_of(keys[0])
  destroy(edit params, keys[0])
  params.put(keys[2], 9)
  expect params.first_bit_of(keys[2]) == bit
  expect params.get(keys[0]) == :uncertain
}

test "a full table has room to store what it lost" {
  var params = table_of_keys(List.filled_by(21, key => u32(key)))
  destroy(edit params, 8)
  expect params.get(8) == :uncertain
  params.put(8, 80)
  expect params.get(8) == :found(80)
}

test "one round of the patrol repairs any stored bit exactly, and reports it" {
  var original = table_of_keys(keys_at_home(18, 21, 12))
  original.patrol()
  _ = original.take_report()
  for bit in 0..original.bit_count() {
    var params = copy original
    params.flip_bit(bit)
    expect params != original
    patrol_all(edit params)
    expect params.take_report() == Report { repairs: 1 }
    expect params == original
  }
}

test "each step of the patrol mends one more group" {
  var params = table_of_keys([1, 2, 3])
  for index in 0..3 { params.flip_bit(index * group_bits + 500) }
  for repairs in [u64(1), 1, 1, 0] {
    params.patrol()
    expect params.take_report() == Report { repairs }
  }
}

test "a loss that the patrol finds is uncertain too, and the group is protected again" {
  keys = keys_at_home(0, 21, 3)
  var params = table_of_keys(keys)
  destroy(edit params, keys[1])
  patrol_all(edit params)
  expect params.take_report() == Report { losses: 1 }
  expect params.get(keys[1]) == :uncertain

  params.flip_bit(each(0..group_bits))
  expect params.get(keys[2]) == :found(value_for(keys[2]))
  expect params.get(keys[1]) == :uncertain
}

test "removing any key of a run keeps the others, even in a full table" {
  keys = keys_at_home(18, 21, each(5, 21))
  for gone in keys {
    var params = table_of_keys(keys)
    expect params.remove(gone) == :found(value_for(gone))
    expect params.remove(gone) == :absent
    expect params == table_of_keys(keys.filter(key => key != gone))
  }
}

test "a removal doesn't cut off a loss that nothing has met yet" {
  keys = keys_at_home(4, 21, 6)
  var params = table_of_keys(keys)
  destroy(edit params, keys[4])
  for key in keys[..4] { expect params.remove(key) == :found(value_for(key)) }
  expect params.get(keys[4]) == :uncertain and params.remove(keys[4]) == :uncertain
  expect params.get(keys[5]) == :found(value_for(keys[5]))
}

test "doubt doesn't spread as keys come and go" {
  [lost] = keys_at_home(10, 21, 1) else panic("one key")
  var params = table_of_keys([lost])
  destroy(edit params, lost)
  expect params.get(lost) == :uncertain
  for key in 1000..1500 {
    params.put(u32(key), 1)
    _ = params.remove(u32(key - 15))
  }

  for home in 0..21 {
    expect params.get(keys_at_home(home, 21, 1)[0]) == if home == 10 { :uncertain } else { :absent }
  }
}

test "forgetting a loss ends the uncertainty, and hides no key" {
  keys = keys_at_home(18, 21, each(6, 21))
  var params = table_of_keys(keys)
  destroy(edit params, keys[1])
  destroy(edit params, keys[4])
  patrol_all(edit params)
  expect params.take_report() == Report { losses: 2 }
  params.forget_losses()
  expect params.groups
    == table_of_keys(keys.filter(key => key != keys[1] and key != keys[4])).groups
  expect params.get(keys[1]) == :absent
}

test "a loss can't be forgotten until it's been reported" {
  var params = table_of_keys([1, 2, 3])
  destroy(edit params, 2)
  expect params.forget_losses() fails UnreportedLoss {}
  expect params.forget_losses() fails UnreportedLoss {}
  expect params.get(2) == :uncertain
  expect params.take_report() == Report { losses: 1 }
  expect params.forget_losses() succeeds
}

test "a loss can't be forgotten just because its count was lost too" {
  for first in 0..8 {
    for second in 0..first {
      var params = table_of_keys([1, 2, 3])
      destroy(edit params, 2)
      expect params.get(2) == :uncertain
      for index in [first, second] { params.flip_bit(3 * group_bits + index * slot_bits) }
      expect params.forget_losses() fails UnreportedLoss {}
      expect params.get(2) == :uncertain
      expect params.take_report().losses > 0
      expect params.forget_losses() succeeds
      expect params.get(2) == :absent and params.get(3) == :found(value_for(3))
    }
  }
}

// That's what forget_losses falls back on, which only test/radiation.sh can make it do.
test "doubting everything keeps each value, and can be forgotten" {
  keys = keys_at_home(18, 21, 6)
  var params = table_of_keys(keys[..5])
  probe.doubt_all(edit params.groups, edit params.ledger)
  for key in keys[..5] { expect params.get(key) == :found(value_for(key)) }
  for home in 0..21 {
    expect params.get(keys_at_home(home, 21, 6)[5]) == :uncertain
  }

  params.forget_losses()
  expect params == table_of_keys(keys[..5])
}

// This would run out of time if any of these calls took quadratic time.
test "a large, full table recovers from the loss of every slot" {
  var params = Box.of(ParamTable<70_000>.new())
  for key in 0..70_000 { params.put(u32(key), 1) }
  for bit in 0..10_000 * group_bits by slot_bits { params.flip_bit(bit) }
  expect params.get(5) == :uncertain
  expect params.take_report() == Report { losses: 70_000 }
  params.forget_losses()
  expect params.get(5) == :absent and params.first_bit_of(5) is none
}

test "a lookup crosses a long stretch of lost slots without running out of time" {
  var params = Box.of(ParamTable<280_000>.new())
  for bit in group_bits..40_000 * group_bits by slot_bits { params.flip_bit(bit) }
  expect params.get(keys_at_home(7, 280_000, 1)[0]) == :uncertain
  expect params.take_report() == Report { losses: 279_993 }
}

test "no call, nor a round of the patrol, takes quadratic time after a wide loss" {
  (key_count, groups_apart) = each((0, 1), (210_000, 1), (279_999, 2))
  var damaged = Box.of(ParamTable<280_000>.new())
  for key in 0..key_count { damaged.put(u32(key), 1) }
  var losses: u64 = 0
  for index in 1..40_000 by groups_apart {
    for at in 0..data_slots { damaged.flip_bit(index * group_bits + at * slot_bits) }
    losses += 7
  }

  key = keys_at_home(7, 280_000, 1)[0]
  for call in ["get", "put", "add", "remove", "forget_losses", "only the patrol"] {
    var params = copy damaged
    match call {
      "get" => expect params.get(key) == :uncertain
      "put" => expect params.put(key, 2) succeeds
      "add" => expect params.add(key, 2) fails Uncertain {}
      "remove" => expect params.remove(key) == :uncertain
      "forget_losses" => expect params.forget_losses() fails UnreportedLoss {}
      else => {}
    }

    patrol_all(edit params)
    expect params.take_report() == Report { losses }
    expect params.forget_losses() succeeds
  }
}

test "after a wide loss, it's quick to forget first and then store what's missing" {
  var params = Box.of(ParamTable<280_000>.new())
  for key in 0..210_000 { params.put(u32(key), 1) }
  for bit in 10_000 * group_bits..40_000 * group_bits by slot_bits { params.flip_bit(bit) }
  patrol_all(edit params)
  expect params.take_report() == Report { losses: 210_000 }
  params.forget_losses()
  for key in 0..210_000 {
    if params.get(u32(key)) is not :found(_) { params.put(u32(key), 1) }
  }

  for key in 0..210_000 { expect params.get(u32(key)) == :found(1) }
}

// Each key's probe crosses half of this table on average, so a lookup of each would run out of
// time.
test "saving, loading and listing don't take quadratic time in a crowded or badly damaged table" {
  var params = Box.of(ParamTable<280_000>.new())
  for at in 0..280_000 {
    params.groups[at / 7].write(at % 7, slot.Slot.holding(u32(at), u64(at), false))
  }

  var image = List.filled(ParamTable<280_000>.image_size(), u8(0))
  params.save(edit image, 1)
  lost = each(0, 279_993)
  image[2 * 128..(2 + lost / 7) * 128].fill(0xff)
  var loaded = Box.of(ParamTable<280_000>.load_newer([], image))
  expect loaded.params.take_report() == Report { losses: u64(lost) }
  listing = Box.of(loaded.params.list())
  expect listing.entries().size == 280_000 - lost and listing.is_complete == (lost == 0)
  expect listing.entries().all(entry => entry.value == u64(entry.key))

  for bit in group_bits..40_000 * group_bits by slot_bits { params.flip_bit(bit) }
  params.save(edit image, 2)
  expect params.take_report() == Report { losses: 279_993 }
}

// Flips just the bits that make a key's slot a valid one with another value. Returns how many.
fn ParamTable.forge<n>(edit self, key: u32, value: u64) -> Int {
  first = bit_of(self, key)
  held = @groups[first / group_bits].slots[first % group_bits / slot_bits]
  change = held.xor(slot.Slot.holding(key, value, false))
  words = [change.value, u64(change.key) | (u64(change.check) << 32)]
  var count = 0
  for bit in 0..slot_bits {
    if (words[bit / 64] >> (bit % 64)) & 1 == 1 {
      @flip_bit(first + bit)
      count += 1
    }
  }

  count
}

// The rest of these tests pin down what README.md says of damage that slips past the check.
test "a slot that slips past its check is trusted until the patrol gives up its group" {
  var params = table_of<7>([(1, 100), (2, 200)])
  expect params.forge(1, 101) == 7
  expect params.get(1) == :found(101)
  patrol_all(edit params)
  expect params.get(each(1, 2)) == :uncertain
  expect params.take_report() == Report { losses: 7 }
}

test "a slip and a flip in one group can't be told from damage to one slot" {
  var params = table_of<7>([(1, 100), (2, 200)])
  _ = params.forge(1, 101)
  params.flip_bit(bit_of(params, 2) + 5)

  // This table really has 101 and 201, and only key 2's slot is damaged, so it has to be rebuilt.
  var twin = table_of<7>([(1, 101), (2, 201)])
  bit = bit_of(twin, 2)
  _ = twin.forge(2, 200)
  twin.flip_bit(bit + 5)
  expect params == twin

  for _ in 0..2 { patrol_all(edit params) }
  expect params.get(1) == :found(101) and params.get(2) == :found(201)
  expect params.take_report() == Report { repairs: 1 }
}

test "a slip outlasts a loss in its group" {
  var params = table_of<7>([(1, 100), (2, 200)])
  _ = params.forge(1, 101)
  destroy(edit params, 2)
  for _ in 0..2 { patrol_all(edit params) }
  expect params.get(1) == :found(101) and params.get(2) == :uncertain
  expect params.take_report() == Report { losses: 1 }
}

test "two slips that cancel in the parity are never noticed" {
  var params = table_of<7>([(1, 100), (2, 200)])
  _ = params.forge(1, 101)
  _ = params.forge(2, 201)
  expect params == table_of<7>([(1, 101), (2, 201)])
}

// In these two, the first key is in the last slot of one group, and the second is in the next.
test "a removal can move a slip out of its group, where the patrol would have caught it" {
  keys = keys_at_home(6, 21, 2)
  var params = table_of_keys(keys)
  _ = params.forge(keys[1], 666)
  _ = params.remove(keys[0])
  patrol_all(edit params)
  expect params.take_report() == Report { losses: 7 }
  expect params.get(keys[1]) == :found(666)
}

test "a slot that slips to empty can undo a put, an add or a remove of a key beyond it" {
  keys = keys_at_home(6, 21, 2)
  var params = table_of_keys(keys)
  params.groups[0].slots[6] = params.groups[0].slots[0]
  match each("put", "add", "remove") {
    "put" => params.put(keys[1], 9)
    "add" => expect params.add(keys[1], 9) == 9
    else => expect params.remove(keys[1]) == :absent
  }

  patrol_all(edit params)
  expect params.take_report() == Report { losses: 7 }
  expect params.get(keys[1]) == :found(value_for(keys[1]))
}

test "a key that a slip left in two slots is listed once, with the value that a lookup finds" {
  keys = keys_at_home(each(6, 20), 21, 3)
  var params = table_of_keys(keys)
  first = bit_of(params, keys[0])
  params.groups[first / group_bits].slots[6] = slot.Slot.vacant(false)
  params.put(keys[1], 9)
  patrol_all(edit params)
  params.put(keys[1], 10)
  expect params.list().entries().sorted_by(entry => entry.key)
    == [Entry { key: keys[1], value: 10 }, Entry { key: keys[2], value: value_for(keys[2]) }]
}

// Slots that pass their checks can be in any arrangement at all, in an image or after slips.
fn jumbled_table(edit rng: random.Rng) -> (ParamTable<21>, List<u32>) {
  var params = ParamTable<21>.new()
  keys = List.filled_by(1 + rng.below(30), _ => u32(rng.below(4) << rng.below(31)))
  empty_percent = rng.below(4) * 10
  doubt_percent = rng.below(2) * 10
  for at in 0..21 {
    if rng.below(100) < empty_percent { continue }
    is_doubted = rng.below(100) < doubt_percent
    held = slot.Slot.holding(keys[rng.below(keys.size)], u64(at), is_doubted)
    params.groups[at / 7].write(at % 7, held)
  }

  for _ in 0..rng.below(3) { params.flip_bit(rng.below(params.bit_count())) }
  (params, keys)
}

test "whatever the slots hold, the list has just what lookups find" (seed: u32) {
  var rng = random.new(seed)
  for _ in 0..50 {
    (jumbled, keys) = jumbled_table(edit rng)
    var params = copy jumbled
    entries = params.list().entries().sorted_by(entry => entry.key)
    expect entries == Set.of(keys).keys().sorted().filter_map(key => {
      if params.get(key) is :found(value) { Entry { key, value } } else { none }
    })
  }
}

test "whatever the slots hold, a lookup finds an addition's total, and no other value changes" (
  seed: u32,
) {
  var rng = random.new(seed)
  for _ in 0..50 {
    (jumbled, keys) = jumbled_table(edit rng)
    var params = copy jumbled

    // A slot is sometimes overwritten, so that only its group's parity shows the damage.
    has_slip = rng.below(2) == 0
    if has_slip {
      params.groups[rng.below(3)].slots[rng.below(7)] = slot.Slot.holding(keys[0], 99, false)
    }

    key = keys[rng.below(keys.size)]
    var looked_in = copy params
    before = looked_in.get(key)
    total = params.add(key, 1000) catch _ {
      expect before is not :found(_) and params == looked_in
      continue
    }

    expect before == :found(total - 1000) or (before == :absent and total == 1000)
    for at in 0..21 {
      was = looked_in.groups[at / 7].slots[at % 7]
      now = params.groups[at / 7].slots[at % 7]
      expect now == was or (now.key == key and (was.key == key or not was.state().is_used()))
    }

    var stored_in = copy looked_in
    stored_in.put(key, total)
    expect params == stored_in
    expect params.get(key) == :found(total)

    // The lookup of another key may itself meet a loss, and go on to give up a group with a slip.
    if has_slip { continue }
    for other in keys {
      var added_to = copy params, untouched = copy looked_in
      if other != key and untouched.get(other) is :found(value) {
        expect added_to.get(other) == :found(value)
      }
    }
  }
}
