import paramtable { Chosen, ParamTable, Report, Source }
import ./helpers { answers, flip, flip_value, image_of, report_of, table_of, three_keys }

test "the image with the higher number is taken, even if it has losses" {
  var params = three_keys()
  older = image_of(edit params, 5)
  params.put(3, 31)
  var newer = image_of(edit params, 6)
  for key in [u32(1), 2] { flip_value(edit newer, params, key) }
  source = each(Source.first, :second)
  chosen = match source {
    :first => ParamTable<7>.load_newer(newer, older)
    :second => ParamTable<7>.load_newer(older, newer)
  }

  expect chosen.number == 6 and chosen.source == source and not chosen.is_other_refused
  expect answers(chosen.params)[1..4] == [:uncertain, :uncertain, :found(31)]
  expect report_of(chosen.params) == Report { losses: 2 }
}

test "numbers are compared whole, and the first image wins a tie" {
  var first = table_of<7>([(1, 10)]), second = table_of<7>([(2, 20)])
  numbers = [u64(0), 1, 1 << 32, 1 << 63, u64.max_value()]
  for a in numbers {
    for b in numbers {
      expect ParamTable<7>.load_newer(image_of(edit first, a), image_of(edit second, b))
        == if b > a {
          Chosen { params: second, number: b, source: :second, is_other_refused: false }
        } else {
          Chosen { params: first, number: a, source: :first, is_other_refused: false }
        }
    }
  }
}

test "damage to the other image isn't counted" {
  var params = three_keys(), older = image_of(edit params, 5)
  flip(edit older, each(0, 1024, 2048, 3072))
  chosen = ParamTable<7>.load_newer(older, image_of(edit params, 6))
  expect chosen == Chosen { params, number: 6, source: :second, is_other_refused: false }
}

test "if one image is refused, the other is taken, whatever their numbers" {
  var params = table_of<200>([(1, 10)]), smaller = three_keys()
  good = image_of(edit params, 0)
  cut_short = copy image_of(edit params, 9)[..4095]
  for bad in [List.filled(4096, u8(0xff)), cut_short, image_of(edit smaller, 9)] {
    expect ParamTable<200>.load_newer(bad, good)
      == Chosen { params, number: 0, source: :second, is_other_refused: true }
    expect ParamTable<200>.load_newer(good, bad)
      == Chosen { params, number: 0, source: :first, is_other_refused: true }
  }
}

test "if both images are refused, so is the load" {
  var smaller = three_keys()
  blank = List.filled(4096, u8(0xff))
  other = image_of(edit smaller, 1)
  expect ParamTable<200>.load_newer(blank, []) fails :not_whole
  expect ParamTable<200>.load_newer(blank, other) fails :other_capacity
  expect ParamTable<200>.load_newer(other, blank) fails :other_capacity
}

test "a page that wasn't written mixes two saves, which only reading the copy back shows" {
  var params = table_of<200>(List.filled_by(150, at => (u32(at + 1), u64(10 * at + 10))))
  save_6 = image_of(edit params, 6)
  save_7 = image_of(edit params, 7)
  for key in 1..=150 { _ = params.add(u32(key), 1000) }
  save_8 = image_of(edit params, 8)

  var flash = copy save_8
  flash[1024..1280].copy_from(save_6[1024..1280])
  var mixed = ParamTable<200>.load_newer(flash, save_7)
  listing = mixed.params.list()
  expect mixed.number == 8 and report_of(mixed.params) == Report {} and listing.is_complete
  expect listing.entries().count(entry => entry.value == 10 * u64(entry.key)) == 11

  // Once the copy that differs is erased, the save before it loads.
  expect flash != save_8
  flash.fill(0xff)
  expect ParamTable<200>.load_newer(flash, save_7).number == 7

  // Over erased flash, the same page is a loss.
  flash = copy save_8
  flash[1024..1280].fill(0xff)
  expect report_of(ParamTable<200>.load(flash).params) == Report { losses: 14 }
}
