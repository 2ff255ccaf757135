import paramtable { Loaded, ParamTable, Report, Uncertain, UnreportedLoss, group_bits, slot_bits }
import ./helpers {
  answers, bit_of, destroy, extremes, flip, flip_value, image_of, patrol_all, report_of, table_of,
  three_keys,
}

fn expect_extremes(take loaded: Loaded<200>, report: Report) {
  expect loaded.number == 41
  expect loaded.params.take_report() == report
  expect loaded.params.get(0) == :found(0) and loaded.params.get(768) == :found(437_500_000)
  expect loaded.params.get(u32.max_value()) == :found(u64.max_value())
  expect loaded.params.get(9) == :absent
}

test "a table loads as it was saved, whatever follows its image" {
  var params = extremes<200>()
  loaded = ParamTable<200>.load(image_of(edit params, 41) + List.filled(each(0, 10), u8(0xa5)))
  expect loaded.params == params
  expect_extremes(loaded, Report {})
}

test "any number can be saved" (number: u64) {
  var params = three_keys()
  expect ParamTable<7>.load(image_of(edit params, number)).number == number
}

test "any one flipped bit in an image is repaired, and counts as one repair" {
  var params = extremes<200>(), image = image_of(edit params, 41)
  for bit in 0..image.size * 8 {
    flip(edit image, bit)
    expect_extremes(ParamTable<200>.load(image), Report { repairs: 1 })
    flip(edit image, bit)
  }
}

test "a flip in every group of an image is repaired, frames and all" {
  var params = extremes<200>(), image = image_of(edit params, 41)
  for start in 0..image.size * 8 by group_bits { flip(edit image, start + 5) }
  expect_extremes(ParamTable<200>.load(image), Report { repairs: 32 })
}

test "a loss is saved, and each table has to report it before it can forget it" {
  var saved = three_keys()
  for bit in [bit_of(saved, 1), bit_of(saved, 2)] { saved.flip_bit(bit) }
  loaded = ParamTable<7>.load(image_of(edit saved, 1))
  var params = if each(true, false) { copy saved } else { copy loaded.params }
  expect answers(params)[1..4] == [:uncertain, :uncertain, :found(30)]
  expect params.forget_losses() fails UnreportedLoss {}
  expect params.take_report() == Report { losses: 2 }
  params.put(1, 10)
  params.put(2, 20)
  params.forget_losses()
  expect answers(params) == answers(three_keys())
}

test "a loss that was reported before the save is still uncertain, and isn't reported again" {
  var params = three_keys()
  destroy(edit params, 1)
  params.patrol()
  expect params.take_report() == Report { losses: 1 }
  loaded = ParamTable<7>.load(image_of(edit params, 1)).params
  expect answers(loaded)[1] == :uncertain and report_of(loaded) == Report {}
}

test "a loss in the image can't be forgotten until it's reported" {
  var saved = three_keys(), image = image_of(edit saved, 1)
  for key in [u32(1), 2] { flip_value(edit image, saved, key) }
  var params = ParamTable<7>.load(image).params
  expect report_of(params) == Report { losses: 2 }
  expect params.forget_losses() fails UnreportedLoss {}
  expect answers(params)[1..4] == [:uncertain, :uncertain, :found(30)]
  _ = params.take_report()
  expect params.forget_losses() succeeds
}

test "a flip before the save and one after it are both repaired" {
  var saved = three_keys()
  saved.flip_bit(bit_of(saved, 1))
  var image = image_of(edit saved, 1)
  flip_value(edit image, saved, 2)
  loaded = ParamTable<7>.load(image).params
  expect report_of(loaded) == Report { repairs: 2 }
  expect answers(loaded)[1..4] == [:found(10), :found(20), :found(30)]
  expect saved.take_report() == Report { repairs: 1 }
}

test "an image whose counts are beyond repair loads, with a partial report" {
  var saved = three_keys(), image = image_of(edit saved, 1)
  for slot in [0, 1] { flip(edit image, 2 * group_bits + slot * slot_bits) }
  loaded = ParamTable<7>.load(image).params
  expect report_of(loaded) == Report { losses: 2, is_partial: true }
  expect answers(loaded) == answers(saved)
}

test "an image with a frame that's beyond repair is refused" {
  var params = three_keys()
  frame = each(0, 3) * group_bits
  for first in 0..8 {
    for second in 0..first {
      var image = image_of(edit params, 1)
      for slot in [first, second] { flip(edit image, frame + slot * slot_bits) }
      expect ParamTable<7>.load(image) fails :not_whole
    }
  }
}

test "blank flash isn't an image, and nor is part of one" {
  expect ParamTable<200>.load(List.filled(4096, u8(each(0x00, 0xff)))) fails :not_whole
  var params = extremes<200>()
  image = image_of(edit params, 41)
  for size in 0..image.size { expect ParamTable<200>.load(image[..size]) fails :not_whole }
}

test "sound groups that aren't frames aren't an image" {
  var params = ParamTable<7>.new()
  empty_group = image_of(edit params, 0)[128..256]
  expect ParamTable<7>.load(empty_group.repeat(4)) fails :not_whole
}

test "an image only loads into a table with the same capacity" {
  var smaller = extremes<21>(), same = extremes<203>(), larger = extremes<204>()
  small_image = image_of(edit smaller, 41)
  padded = small_image + List.filled(4096 - small_image.size, u8(each(0x00, 0xff)))
  large_image = image_of(edit larger, 41)
  for image in [padded[..], small_image[..], large_image[..], large_image[..4096]] {
    expect ParamTable<200>.load(image) fails :other_capacity
  }

  expect_extremes(ParamTable<200>.load(image_of(edit same, 41)), Report {})
}

test "after a reset during recovery, only the list shows that it has to be finished" {
  var saved = table_of<200>([(256, 41)])
  destroy(edit saved, 256)
  patrol_all(edit saved)
  expect saved.take_report() == Report { losses: 1 }

  var params = ParamTable<200>.load(image_of(edit saved, 1)).params
  expect params.take_report() == Report {}
  expect not params.list().is_complete
  expect params.add(256, 1) fails Uncertain {}

  params.put(256, 41)
  expect params.forget_losses() succeeds
  expect params.add(256, 1) == 42
  expect params.list().is_complete
}

test "a loaded table's patrol goes on from where it was, even after a list" {
  var saved = ParamTable<21>.new()
  saved.patrol()
  var params = ParamTable<21>.load(image_of(edit saved, 1)).params
  _ = params.list()
  params.flip_bit(0)
  for repairs in [u64(0), 0, 1] {
    params.patrol()
    expect params.take_report() == Report { repairs }
  }
}
