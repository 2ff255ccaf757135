// The power fails while an image is being copied to flash.

import paramtable { ParamTable, Report, group_bits }
import ./helpers { flip, image_of, report_of, table_of, three_keys }

fn cut_copy(image: [u8], behind: [u8], cut: Size) -> List<u8> { image[..cut] + behind[cut..] }

// A cut inside a frame can look like damage to one of its slots, and count as a repair.
fn expect_save<n>(params: ParamTable<n>, saved: ParamTable<n>) {
  expect [Report {}, Report { repairs: 1 }].has(report_of(params))
  var loaded = copy params
  _ = loaded.take_report()
  expect loaded == saved
}

// Returns the number that was loaded, which has to come with just that save's table.
fn load_one_of<n>(bytes: [u8], saves: [(u64, ParamTable<n>)]) -> u64? {
  require n > 0

  loaded = ParamTable<n>.load(bytes) catch why {
    expect why == :not_whole
    return none
  }

  (_, saved) = saves.first_where(save => save.0 == loaded.number) else panic("it was never saved")
  expect_save(loaded.params, saved)
  loaded.number
}

fn earlier_and_later() -> (ParamTable<200>, ParamTable<200>) {
  earlier = table_of<200>(List.filled_by(150, index => (u32(index + 1), u64(index + 1))))
  var later = copy earlier
  for key in 1..=50 { _ = later.remove(u32(key)) }
  for key in 51..=200 {
    later.put(u32(key), u64(key + 1000)) catch _ { panic("the keys should fit") }
  }

  (earlier, later)
}

test "a copy that's cut short over an older image is refused, or is exactly one of the saves" {
  var (earlier, later) = earlier_and_later()
  six = image_of(edit earlier, 6)
  seven = image_of(edit earlier, 7)
  eight = image_of(edit later, 8)
  for cut in 0..=eight.size {
    flash = cut_copy(eight, six, cut)
    alone = load_one_of<200>(flash, [(6, earlier), (8, later)])
    if cut == 0 { expect alone == 6 }
    if cut == eight.size { expect alone == 8 }
    for chosen in [
      ParamTable<200>.load_newer(flash, seven),
      ParamTable<200>.load_newer(seven, flash),
    ] {
      expect chosen.number == (if alone == 8 { 8 } else { 7 })
      expect chosen.is_other_refused == (alone is none)
      expect_save(chosen.params, if alone == 8 { later } else { earlier })
    }
  }
}

test "a copy that's cut short over erased flash is refused, or is exactly that save" {
  var (_, later) = earlier_and_later()
  eight = image_of(edit later, 8)
  erased = List.filled(eight.size, u8(each(0x00, 0xff)))
  for cut in 0..=eight.size {
    _ = load_one_of<200>(cut_copy(eight, erased, cut), [(8, later)])
  }
}

test "any two numbers tell their saves apart" (number: u64, bit: u8, other: u64) {
  var earlier = three_keys(), later = table_of<7>([(1, 11), (4, 40)])
  image = image_of(edit later, number)
  for old_number in [number ^ (u64(1) << (bit % 64)), other].filter(
    each_one => each_one != number
  ) {
    behind = image_of(edit earlier, old_number)
    for cut in 0..=image.size {
      _ = load_one_of<7>(cut_copy(image, behind, cut), [(old_number, earlier), (number, later)])
    }
  }
}

// After a cut, a program loads its other image, and saves with the same number over the same flash.
test "a second try that's cut short too never mixes with the first" {
  var earlier = three_keys(), tried = table_of<7>([(1, 11)]), later = table_of<7>([(2, 22)])
  (six, first_try, second_try) =
    (image_of(edit earlier, 6), image_of(edit tried, 8), image_of(edit later, 8))
  for first_cut in 0..six.size by 7 {
    flash = cut_copy(first_try, six, first_cut)
    if load_one_of<7>(flash, [(6, earlier), (8, tried)]) == 8 { continue }
    for cut in 0..=six.size by 3 {
      _ = load_one_of<7>(cut_copy(second_try, flash, cut), [(6, earlier), (8, later)])
    }
  }
}

test "a flip in a frame doesn't let a cut through" {
  var earlier = three_keys(), later = table_of<7>([(1, 11)])
  (six, seven) = (image_of(edit earlier, 6), image_of(edit later, 7))
  frame = each(0, 3) * group_bits
  for cut in 128..=384 by 16 {
    for bit in frame..frame + group_bits {
      var flash = cut_copy(seven, six, cut)
      flip(edit flash, bit)
      expect ParamTable<7>.load(flash) fails :not_whole
    }
  }
}

test "a copy that's cut short over an image with another capacity never mixes with it" {
  var small = three_keys(), large = table_of<21>([(0x3149_5450, 8), (5, 7), (6, 8)])
  small_image = image_of(edit small, 8) + List.filled(256, u8(0xff))
  large_image = image_of(edit large, 6)
  (image, behind) = each((small_image, large_image), (large_image, small_image))
  for cut in 0..=image.size {
    flash = cut_copy(image, behind, cut)
    _ = {
      loaded = ParamTable<7>.load(flash)
      expect loaded.number == 8
      expect_save(loaded.params, small)
    } catch _ {}

    _ = {
      loaded = ParamTable<21>.load(flash)
      expect loaded.number == 6
      expect_save(loaded.params, large)
    } catch _ {}
  }
}

// This is the limit that README.md gives, and why a refused image should be erased.
test "a cut over a refused image with the same number can mix two saves" {
  var earlier = table_of<14>([(1, 10), (2, 20)]), later = table_of<14>([(1, 11), (2, 21)])
  var behind = image_of(edit earlier, 8)
  for bit in [0, 128] { flip(edit behind, bit) }
  expect ParamTable<14>.load(behind) fails :not_whole
  var mixed = ParamTable<14>.load(cut_copy(image_of(edit later, 8), behind, 256)).params
  expect mixed.get(1) == :found(10) and mixed.get(2) == :found(21)
}
