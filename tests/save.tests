import codec
import paramtable { ParamTable, Report, ShortBuffer, UnreportedLoss, group_bits }
import ./helpers { destroy, image_of, table_of, three_keys }

test "an image's length depends only on the capacity" {
  expect ParamTable<200>.image_size() == 4096 and ParamTable<203>.image_size() == 4096
  expect ParamTable<1>.image_size() == 512 and ParamTable<7>.image_size() == 512
  expect ParamTable<8>.image_size() == 640
}

// These bytes were worked out from README.md by another program. Images outlive the code that wrote
// them, so they mustn't change unless the layout's version does.
test "an image has the layout that README.md gives" {
  frame = """
    080706050403020150544931a9db7611 0700000000000000505449314ef5bb4e
    000000000000000000000000d161e795 000000000000000000000000d161e795
    000000000000000000000000d161e795 000000000000000000000000d161e795
    000000000000000000000000d161e795 0f0706050403020100000000364f2aca
    """
  parameters = """
    000000000000000000000000d161e795 000000000000000000000000e185e4e1
    000000000000000000000000d161e795 000000000000000000000000d161e795
    887766554433221100030000063067c9 000000000000000000000000d161e795
    000000000000000000000000d161e795 88776655443322110003000036d464bd
    """
  counts = """
    01000000000000000000000053caa178 01000000000000000000000053caa178
    01000000000000000000000053caa178 000000000000000000000000d161e795
    000000000000000000000000d161e795 000000000000000000000000d161e795
    000000000000000000000000d161e795 01000000000000000000000053caa178
    """

  // One loss, one step of the patrol and one repair.
  var params = table_of<7>([(0x300, 0x1122_3344_5566_7788), (2, 20)])
  destroy(edit params, 2)
  params.patrol()
  params.flip_bit(0)
  written = image_of(edit params, 0x0102_0304_0506_0708).chunks(16).map(slot => codec.hex(slot))
  expect written.join(" ") == "{frame} {parameters} {counts} {frame}".replace("\n", " ")
}

test "a short buffer is refused, and nothing changes" {
  var params = three_keys(), buffer = List.filled(each(0, 1, 511), u8(0xa5))
  params.flip_bit(0)
  before = copy params
  expect params.save(edit buffer, 1) fails ShortBuffer {}
  expect buffer.all(byte => byte == 0xa5) and params == before
}

test "bytes beyond the image are left alone" {
  var params = three_keys(), buffer = List.filled(512 + 10, u8(0xa5))
  params.save(edit buffer, 1)
  expect buffer == image_of(edit params, 1) + List.filled(10, u8(0xa5))
}

test "saving repairs any flipped bit first, and counts it" {
  var repaired = table_of<21>([(1, 10), (2, 20), (3, 30)])
  original = copy repaired
  repaired.flip_bit(0)
  expected = image_of(edit repaired, 1)
  for bit in 0..original.bit_count() {
    var params = copy original
    params.flip_bit(bit)
    expect image_of(edit params, 1) == expected
    expect params.take_report() == Report { repairs: 1 }
    expect params == original
  }
}

test "saving takes no report, and forgets no loss" {
  var params = three_keys()
  destroy(edit params, 1)
  _ = image_of(edit params, 1)
  expect params.forget_losses() fails UnreportedLoss {}
  expect params.take_report() == Report { losses: 1 }
  _ = image_of(edit params, 2)
  expect params.get(1) == :uncertain and params.get(2) == :found(20)
}

test "saving doesn't move the patrol" {
  var params = ParamTable<21>.new()
  params.patrol()
  _ = image_of(edit params, 1)
  params.flip_bit(group_bits)
  params.patrol()
  expect params.take_report() == Report { repairs: 1 }
}
