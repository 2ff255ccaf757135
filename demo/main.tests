import system { FakeLog, FakeStdout }
import /tests/helpers { destroy }

test "the radio's frequency is repaired, lost, restored and loaded, and both boots are counted" {
  var stdout = FakeStdout.new()
  code = with Console = edit stdout, Log = FakeLog.new() { main() }
  expect code == 0
  printed = stdout.out.utf8_lossy()
  expect printed.lines().filter_map(line => line.strip_prefix("  ")) == [
    "this is boot 1",
    "radio_hz is 437425000",
    "repairs: 1, losses: 0",
    "repairs: 9, losses: 0",
    "beacon_seconds is 30",
    "heater_on_mv is 1850",
    "battery_low_mv is 6400",
    "radio_hz is uncertain",
    "a key that was never stored is absent",
    "repairs: 0, losses: 1",
    "radio_hz is 437425000",
    "save 2 is in the second image",
    "the other image was refused",
    "this is boot 2",
    "0x001 is 2",
    "0x100 is 30",
    "0x200 is 1850",
    "0x201 is 6400",
    "0x300 is 437500000",
    "the list is complete",
    "repairs: 1, losses: 0",
    "save 3 is in the first image",
  ]
}

// A table that has counted 41 boots, and has then lost a key.
fn table_without(key: u32) -> Params {
  var params = Params.new()
  params.put(boot_count, 41)
  for param in Param.all { params.put(param.key, param.at_launch + 1) }
  destroy(edit params, key)
  params
}

// Saves the table and starts again. Returns what the start-up saved, and what it printed.
fn restart(take params: Params) -> (Params, Text) {
  var flash = Flash {}, stdout = FakeStdout.new()
  params.save(edit flash.second, 2)
  with Console = edit stdout { start_after_reset(edit flash) }
  (Params.load_newer(flash.first, flash.second).params, stdout.out.utf8_lossy())
}

test "a boot count that was lost counts again, though the reset came after its report" {
  var params = table_without(boot_count)
  expect params.get(boot_count) == :uncertain and params.take_report().losses == 1
  (_, printed) = restart(params)
  expect printed.contains("the boot count was lost") and printed.contains("this is boot 1\n")
}

test "whichever key was lost, and wherever a reset cut its recovery, the start-up finishes it" {
  lost = each(boot_count, 0x100, 0x200, 0x201, 0x300)
  steps_done = each(0..4)
  var params = table_without(lost)
  if steps_done >= 1 { expect params.get(lost) == :uncertain }
  if steps_done >= 2 { _ = params.take_report() }
  if steps_done >= 3 { params.put(lost, 7) }

  var after = restart(params).0
  expect after.list().is_complete
  boots: u64 = if lost != boot_count { 42 } else if steps_done >= 3 { 8 } else { 1 }
  expect after.get(boot_count) == :found(boots)
  for param in Param.all {
    restored = if steps_done >= 3 { 7 } else { param.at_launch }
    expect after.get(param.key)
      == :found(if param.key == lost { restored } else { param.at_launch + 1 })
  }
}
