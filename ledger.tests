import ./group { group_bits }
import ./slot { slot_bits }

fn busy_ledger() -> Ledger {
  var ledger = Ledger.new()
  ledger.record(:repaired)
  ledger.record(:sound)
  ledger.record(:lost([true, false, false, true, false, false, true]))
  ledger.record(:repaired)
  ledger
}

test "a report has what happened since the last one" {
  var ledger = busy_ledger()
  expect ledger.take_report() == Report { repairs: 2, losses: 3 }
  expect ledger.take_report() == Report {}
}

test "a flip in the ledger is repaired, and counted" {
  for bit in 0..group_bits {
    var ledger = busy_ledger()
    ledger.flip(bit)
    ledger.record(:repaired)
    expect ledger.take_report() == Report { repairs: 4, losses: 3 }
  }
}

test "a report admits that a count was lost" {
  for (counter, repairs, losses) in [(repairs_slot, u64(1), u64(5)), (losses_slot, 3, 2)] {
    var ledger = busy_ledger()
    ledger.flip(counter * slot_bits)
    ledger.flip(6 * slot_bits)
    ledger.record(:repaired)
    expect ledger.take_report() == Report { repairs, losses, is_partial: true }
    expect ledger.take_report() == Report {}
  }
}

test "a count stops at its largest value" {
  var ledger = Ledger.new()
  ledger.add(repairs_slot, u64.max_value())
  ledger.record(:repaired)
  expect ledger.take_report().repairs == u64.max_value()
}

test "the patrol goes round in order, and starts over if its position is lost" {
  var ledger = Ledger.new()
  for turn in 0..7 { expect ledger.advance_patrol(3) == turn % 3 }
  ledger.flip(patrol_slot * slot_bits)
  ledger.flip(6 * slot_bits)
  expect ledger.advance_patrol(3) == 0
  expect ledger.take_report() == Report { losses: 2 }
}
