import paramtable { Full, ParamTable, Report, Uncertain, slot_bits }
import ./helpers {
  answers, bit_of, destroy, flip, image_of, listed, report_of, table_of, three_keys,
}

const largest: u64 = 18_446_744_073_709_551_615

fn full_table() -> ParamTable<7> { table_of<7>(List.filled_by(7, at => (u32(at + 1), u64(10)))) }

test "a new counter starts from 0" {
  var params = ParamTable<200>.new()
  for total in [u64(1), 2, 3] { expect params.add(256, 1) == total }
  expect listed(edit params) == ([(256, 3)], true)
  expect params.take_report() == Report {}
}

test "a counter can be stored and removed, and an amount of 0 creates one" {
  var params = table_of<200>([(7, 100)])
  expect params.add(7, 25) == 125
  expect params.add(7, 0) == 125
  _ = params.remove(7)
  expect params.add(7, 4) == 4
  expect params.add(8, 0) == 0
  expect params.get(8) == :found(0)
}

test "a total stops at the largest u64, and not at the largest u32" {
  var params = table_of<200>([(4_294_967_295, 18_446_744_073_709_551_610), (0, 4_294_967_295)])
  expect params.add(4_294_967_295, 4) == 18_446_744_073_709_551_614
  for amount in [u64(1), 1, largest] { expect params.add(4_294_967_295, amount) == largest }
  expect params.get(4_294_967_295) == :found(largest)
  expect params.add(0, 1) == 4_294_967_296
}

test "a full table refuses a new counter, and still adds to one that it has" {
  var params = full_table()
  expect params.add(8, each(1, 0)) fails Full {}
  expect params == full_table() and params.get(8) == :absent
  expect params.add(7, 1) == 11
  for key in 1..=6 { expect params.get(u32(key)) == :found(10) }
  _ = params.remove(3)
  expect params.add(8, 1) == 1
}

test "an addition repairs any flipped bit in its counter's slot" {
  var params = table_of<7>([(1, 41)])
  params.flip_bit(bit_of(params, 1) + each(0..slot_bits))
  expect params.add(1, 1) == 42
  expect params.take_report() == Report { repairs: 1 }
}

test "a counter goes on from the image that's loaded" {
  var params = ParamTable<200>.new()
  expect params.add(256, 1) == 1
  first = image_of(edit params, 1)
  var loaded = ParamTable<200>.load(first)
  expect loaded.params.add(256, 1) == 2
  second = image_of(edit loaded.params, 2)
  var newer = ParamTable<200>.load_newer(first, second), older = ParamTable<200>.load(first)
  expect newer.params.add(256, 1) == 3
  expect older.params.add(256, 1) == 2
}

test "falling back to the older image gives the same total twice" {
  var params = ParamTable<200>.new()
  expect params.add(256, 1) == 1
  first = image_of(edit params, 1)
  expect params.add(256, 1) == 2
  var second = image_of(edit params, 2)
  for byte in [40, 60] { flip(edit second, byte * 8) }

  var chosen = ParamTable<200>.load_newer(first, second)
  expect chosen.source == :first and chosen.number == 1 and chosen.is_other_refused
  expect chosen.params.take_report() == Report {}
  expect listed(edit chosen.params) == ([(256, 1)], true)
  expect chosen.params.add(256, 1) == 2
}

test "a lost counter is refused until it's stored again, or the loss is forgotten" {
  var params = three_keys()
  destroy(edit params, 2)
  before = answers(params)

  // The first addition meets the loss, and the second only the doubt that it left.
  for amount in [u64(1), 0] { expect params.add(2, amount) fails Uncertain {} }
  expect answers(params) == before and before[2] == :uncertain
  expect params.take_report() == Report { losses: 1 }
  expect params.add(2, 1) fails Uncertain {}
  expect params.add(3, 1) == 31

  if each(true, false) {
    params.put(2, 20)
    expect params.add(2, 1) == 21
  } else {
    params.forget_losses()
    expect params.add(2, 1) == 1
  }
}

test "a lost counter is still refused after a reset" {
  var params = three_keys()
  destroy(edit params, 2)
  var loaded = ParamTable<7>.load(image_of(edit params, 1))
  expect loaded.params.add(2, 1) fails Uncertain {}
}

test "a new or removed counter is refused just where a loss could have taken it" {
  var params = three_keys()
  destroy(edit params, 2)
  params.put(2, 20)
  _ = params.remove(2)
  expected = answers(params)
  expect expected[2] == :uncertain and expected[4..].has(:uncertain) and expected[4..].has(:absent)
  for key, answer in expected {
    var tried = copy params
    match answer {
      :found(value) => expect tried.add(u32(key), 5) == value + 5
      :absent => expect tried.add(u32(key), 5) == 5
      :uncertain => expect tried.add(u32(key), 5) fails Uncertain {}
    }
  }
}

test "a lost counter is refused as uncertain, even if the table is full again" {
  var params = full_table()
  destroy(edit params, 2)
  params.put(8, 10)
  expect params.put(2, 10) fails Full {}
  expect params.add(2, 1) fails Uncertain {}
}

test "an addition that's refused still repairs what it passes" {
  var params = full_table()
  params.flip_bit(bit_of(params, u32(each(1..=7))))
  expect params.add(8, 1) fails Full {}
  expect report_of(params) == Report { repairs: 1 }
  expect answers(params) == answers(full_table())
}
