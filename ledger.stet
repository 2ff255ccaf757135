// The table's own state, which is its counts and the patrol's position. That's as exposed as the
// parameters are, so it's kept in the checked slots of one more group.

import ./group { DataIndex, Group, GroupBit, Health, Outcome, data_slots }
import ./slot { Slot }

// `repairs` counts the slots that were rebuilt exactly, and `losses` those that were beyond repair.
// A lost slot may have been empty, or one of the table's own. If the counts were themselves lost,
// they started again from that loss, and `is_partial` is true.
pub data Report { repairs: u64 = 0, losses: u64 = 0, is_partial: Bool = false }

pub type Ledger { pub readonly group: Group }

// Where each number is kept. A vacant slot reads as 0.
const repairs_slot = 0
const losses_slot = 1
const patrol_slot = 2

pub fn Ledger.new() -> Ledger {
  claim result.is_sound() and result.counts() == Counts {}

  Ledger { group: Group.new() }
}

// A ledger from its bits, which may be damaged.
pub fn Ledger.of(group: Group) -> Ledger { Ledger { group } }

// Counts what came of mending a group.
pub fn Ledger.record(edit self, outcome: Outcome) {
  claim @counts() == (old self).counts().plus(outcome.repairs(), outcome.losses())
  claim @position() == (old self).position()
  claim @is_sound() or self == old self

  if outcome is :sound { return }
  var ledger = @mended()
  ledger.count(outcome)
  @group.copy_from(ledger.group)
}

pub fn Ledger.take_report(edit self) -> Report {
  claim @is_sound() and @position() == (old self).position()
  claim result.counts() == (old self).counts() and @counts() == Counts {}

  var ledger = @mended()
  repairs = ledger.group.slots[repairs_slot]
  losses = ledger.group.slots[losses_slot]
  ledger.group.write_in_snapshot(repairs_slot, Slot.vacant(false))
  ledger.group.write_in_snapshot(losses_slot, Slot.vacant(false))
  @group.copy_from(ledger.group)
  Report {
    repairs: repairs.value,
    losses: losses.value,
    is_partial: repairs.state().is_doubted() or losses.state().is_doubted(),
  }
}

pub fn Ledger.has_unreported_losses(edit self) -> Bool {
  claim @is_sound() and @position() == (old self).position()
  claim @counts() == (old self).counts() and result == (@counts().losses > 0)

  ledger = @mended()
  @group.copy_from(ledger.group)
  ledger.group.slots[losses_slot].value > 0
}

// Returns the group whose turn it is, and moves on. If the position was lost, it starts over at 0.
pub fn Ledger.advance_patrol(edit self, group_count: Size) -> Size {
  require group_count > 0

  claim result < group_count
  claim result == (old self).position() % group_count
  claim @is_sound() and @position() == result + 1
  claim @counts() == (old self).counts()

  var ledger = @mended()
  index = ledger.group.slots[patrol_slot].value % u64(group_count)
  ledger.group.write_in_snapshot(patrol_slot, Slot.holding(0, index + 1, false))
  @group.copy_from(ledger.group)
  Size(index)
}

pub fn Ledger.flip(edit self, bit: GroupBit) {
  claim if (old self).is_sound() { @position() == (old self).position() }
  claim if (old self).is_sound() { @counts() == (old self).counts().plus(1, 0) }
  claim if (old self).passes_check_at(bit) { not @passes_check_at(bit) }

  // Damage can take the count of losses, but is then a loss itself.
  claim if (old self).health() is not :unbalanced and not @passes_check_at(bit) {
    @health() is not :unbalanced and if (old self).counts().losses > 0 { @counts().losses > 0 }
  }

  @group.flip(bit)
}

pub fn Ledger.mend(edit self) {
  claim @is_sound() and @position() == (old self).position()
  claim @counts() == (old self).counts()

  @group.copy_from(@mended().group)
}

// A sound copy, which has counted its own damage. Numbers are only read and changed in such a copy,
// which is then stored whole, so that a flip in between is just overwritten.
fn Ledger.mended(self) -> Ledger {
  claim result.is_sound() and result.position() == @position()
  claim result.counts() == @counts()

  var ledger = Ledger { group: @group.snapshot() }
  outcome = ledger.group.mend()
  ledger.count(outcome)
  ledger
}

fn Ledger.count(edit self, outcome: Outcome) {
  proved require @is_sound()

  claim @is_sound() and @position() == (old self).position()
  claim @counts() == (old self).counts().plus(outcome.repairs(), outcome.losses())

  match outcome {
    :sound => {}
    :repaired => @add(repairs_slot, 1)
    :lost(lost) => @add(losses_slot, u64(lost.count(is_lost => is_lost)))
  }
}

// Counting never reaches 2^64, but damage that passed its check could leave any number here, and
// that mustn't crash the satellite.
fn Ledger.add(edit self, index: DataIndex, amount: u64) {
  proved require @is_sound()

  claim @is_sound()
  claim every other in 0..data_slots {
    other == index or @group.slots[other] == old @group.slots[other]
  }

  counter = @group.slots[index]
  total = counter.value.saturating_add(amount)
  @group.write_in_snapshot(index, Slot.holding(0, total, counter.state().is_doubted()))
}

pub spec fn Ledger.health(self) -> Health { @group.health() }

pub spec fn Ledger.is_sound(self) -> Bool { @health() is :sound }

pub spec fn Ledger.passes_check_at(self, bit: GroupBit) -> Bool { @group.passes_check_at(bit) }

// Where the patrol has got to, as mending would leave it.
pub spec fn Ledger.position(self) -> Int {
  opaque

  claim result >= 0

  @group.mended_slot(patrol_slot).value
}

// A report's contents, in numbers that have no limit.
pub spec data Counts { repairs: Int = 0, losses: Int = 0, is_partial: Bool = false }

pub spec fn Report.counts(self) -> Counts {
  Counts { repairs: @repairs, losses: @losses, is_partial: @is_partial }
}

// A count stops at the largest u64.
pub spec fn Counts.plus(self, repairs: Int, losses: Int) -> Counts {
  Counts {
    repairs: min(@repairs + repairs, u64.max_value()),
    losses: min(@losses + losses, u64.max_value()),
    is_partial: @is_partial,
  }
}

// What's been counted since the last report, and any damage to the ledger itself. A count that's
// beyond repair starts again from 0, and is partial.
pub spec fn Ledger.counts(self) -> Counts {
  opaque

  claim 0 <= result.repairs <= u64.max_value() and 0 <= result.losses <= u64.max_value()

  repairs = @group.mended_slot(repairs_slot)
  losses = @group.mended_slot(losses_slot)
  kept = Counts {
    repairs: repairs.value,
    losses: losses.value,
    is_partial: repairs.state().is_doubted() or losses.state().is_doubted(),
  }

  kept.plus(@group.health().repairs(), @group.health().losses())
}

pub proof fn Ledger.flip_is_one_repair(self, after: Ledger, bit: GroupBit) {
  require @is_sound(), after.group == @group.flipped(bit)

  claim after.counts() == @counts().plus(1, 0)
}
