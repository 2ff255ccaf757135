// Huge tables. Each of these tests would run out of time if a call took quadratic time.

import ../group { data_slots }
import ../paramtable {
  ParamTable, Report, Uncertain, UnreportedLoss, group_at, group_bits, keys_at_home, slot_bits,
}
import ../slot { Slot }
import ./helpers { patrol_all }

test "a large, full table recovers from the loss of every slot" {
  var params = Box.of(ParamTable<70_000>.new())
  for key in 0..70_000 { params.put(u32(key), 1) }
  for bit in 0..10_000 * group_bits by slot_bits { params.flip_bit(bit) }
  expect params.get(5) == :uncertain
  expect params.take_report() == Report { losses: 70_000 }
  params.forget_losses()
  expect params.get(5) == :absent and params.first_bit_of(5) is none
}

test "a lookup crosses a long stretch of lost slots without running out of time" {
  var params = Box.of(ParamTable<280_000>.new())
  for bit in group_bits..40_000 * group_bits by slot_bits { params.flip_bit(bit) }
  expect params.get(keys_at_home(7, 280_000, 1)[0]) == :uncertain
  expect params.take_report() == Report { losses: 279_993 }
}

test "no call, nor a round of the patrol, takes quadratic time after a wide loss" {
  (key_count, groups_apart) = each((0, 1), (210_000, 1), (279_999, 2))
  var damaged = Box.of(ParamTable<280_000>.new())
  for key in 0..key_count { damaged.put(u32(key), 1) }
  var losses: u64 = 0
  for index in 1..40_000 by groups_apart {
    for at in 0..data_slots { damaged.flip_bit(index * group_bits + at * slot_bits) }
    losses += 7
  }

  key = keys_at_home(7, 280_000, 1)[0]
  for call in ["get", "put", "add", "remove", "forget_losses", "only the patrol"] {
    var params = copy damaged
    match call {
      "get" => expect params.get(key) == :uncertain
      "put" => expect params.put(key, 2) succeeds
      "add" => expect params.add(key, 2) fails Uncertain {}
      "remove" => expect params.remove(key) == :uncertain
      "forget_losses" => expect params.forget_losses() fails UnreportedLoss {}
      else => {}
    }

    patrol_all(edit params)
    expect params.take_report() == Report { losses }
    expect params.forget_losses() succeeds
  }
}

test "after a wide loss, it's quick to forget first and then store what's missing" {
  var params = Box.of(ParamTable<280_000>.new())
  for key in 0..210_000 { params.put(u32(key), 1) }
  for bit in 10_000 * group_bits..40_000 * group_bits by slot_bits { params.flip_bit(bit) }
  patrol_all(edit params)
  expect params.take_report() == Report { losses: 210_000 }
  params.forget_losses()
  for key in 0..210_000 {
    if params.get(u32(key)) is not :found(_) { params.put(u32(key), 1) }
  }

  for key in 0..210_000 { expect params.get(u32(key)) == :found(1) }
}

// Each key's probe crosses half of this table on average, so a lookup of each would run out of
// time.
test "saving, loading and listing don't take quadratic time in a crowded or badly damaged table" {
  var params = Box.of(ParamTable<280_000>.new())
  for at in 0..280_000 {
    group_at(edit params, at / 7).write_in_snapshot(at % 7, Slot.holding(u32(at), u64(at), false))
  }

  var image = List.filled(ParamTable<280_000>.image_size(), u8(0))
  params.save(edit image, 1)
  lost = each(0, 279_993)
  image[2 * 128..(2 + lost / 7) * 128].fill(0xff)
  var loaded = Box.of(ParamTable<280_000>.load_newer([], image))
  expect loaded.params.take_report() == Report { losses: u64(lost) }
  listing = Box.of(loaded.params.list())
  expect listing.entries().size == 280_000 - lost and listing.is_complete == (lost == 0)
  expect listing.entries().all(entry => entry.value == u64(entry.key))

  for bit in group_bits..40_000 * group_bits by slot_bits { params.flip_bit(bit) }
  params.save(edit image, 2)
  expect params.take_report() == Report { losses: 279_993 }
}
