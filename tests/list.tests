import paramtable { ParamTable, Report, UnreportedLoss, group_bits, slot_bits }
import ./helpers { bit_of, extremes, image_of, listed, table_of, three_keys }

test "a new table's list is empty and complete, and so is that of its image" {
  var params = ParamTable<200>.new()
  if each(false, true) {
    params = ParamTable<200>.load(image_of(edit params, 0)).params
  }

  expect listed(edit params) == ([], true)
}

test "a list has what's stored, and nothing that was removed" {
  var params = extremes<200>()
  if each(false, true) {
    params = ParamTable<200>.load(image_of(edit params, 41)).params
  }

  expect listed(edit params)
    == ([(0, 0), (768, 437_500_000), (u32.max_value(), u64.max_value())], true)
}

test "listing repairs any flipped bit first, and counts it" {
  entries = List.filled_by(21, index => (u32(index * index), u64(index)))
  original = table_of<21>(entries)
  for bit in 0..original.bit_count() {
    var params = copy original
    params.flip_bit(bit)
    expect listed(edit params) == (entries, true)
    expect params.take_report() == Report { repairs: 1 }
    expect params == original
  }
}

test "a list is incomplete until its loss is forgotten" {
  var params = three_keys()
  for bit in [bit_of(params, 1), bit_of(params, 2)] { params.flip_bit(bit) }
  if each(false, true) {
    loaded = ParamTable<7>.load(image_of(edit params, 1))
    if each(false, true) { params = copy loaded.params }
  }

  expect listed(edit params) == ([(3, 30)], false)
  expect params.forget_losses() fails UnreportedLoss {}
  expect params.take_report() == Report { losses: 2 }
  params.put(1, 10)
  params.put(2, 20)
  expect listed(edit params) == ([(1, 10), (2, 20), (3, 30)], false)
  params.forget_losses()
  expect listed(edit params) == ([(1, 10), (2, 20), (3, 30)], true)
}

test "a loss in the table's own group leaves the list complete" {
  var params = three_keys()
  for slot in [0, 1] { params.flip_bit(group_bits + slot * slot_bits) }
  expect listed(edit params) == ([(1, 10), (2, 20), (3, 30)], true)
  expect params.take_report() == Report { losses: 2, is_partial: true }
}

test "a loss of the table's spare slots has to be reported, but leaves the counts whole" {
  var params = three_keys()
  for bit in [1408, 1536] { params.flip_bit(bit) }
  expect listed(edit params) == ([(1, 10), (2, 20), (3, 30)], true)
  expect params.forget_losses() fails UnreportedLoss {}
  expect params.take_report() == Report { losses: 2 }
  expect params.forget_losses() succeeds
}
