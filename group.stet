// A group of seven checked slots and their parity, which is an eighth slot that holds their XOR.

import ./slot { Slot, contents_decide_the_check, slot_bits, xor_of_three_is_intact }

part proofs/group

pub const data_slots = 7
pub const group_slots = 8
pub const group_bits = group_slots * slot_bits

const parity = 7

pub type DataIndex = Int where 0 <= it < data_slots
pub type GroupBit = Int where 0 <= it < group_bits

pub data Group { slots: [Slot; group_slots] }

// What mending a group came to. `lost` says which data slots were beyond repair.
pub type Outcome = sound | repaired | lost([Bool; data_slots])

// Seven equal slots XOR to that same slot, so the parity is an empty slot too.
pub fn Group.new() -> Group {
  claim result.is_sound()
  claim every index in 0..data_slots { result.slots[index].state() is :empty }

  Group { slots: [Slot.vacant(false); group_slots] }
}

// A bit of the table's memory can flip at any moment, or be stuck, so checking a slot there says
// nothing about the next read of it. So take a snapshot, check and change just that, and copy it
// back. These go field by field, or the compiler could drop the copy and work on the original.
pub fn Group.snapshot(self) -> Group {
  claim result == self

  var snapshot = Group.new()
  snapshot.copy_from(self)
  snapshot
}

pub fn Group.copy_from(edit self, snapshot: Group) {
  claim self == snapshot

  for index in 0..group_slots { @slots[index] = snapshot.slots[index].snapshot() }
}

// Replaces an intact slot of a snapshot, or of another group that isn't in the table. It reads the
// old slot without checking it, so it isn't safe on the table's own memory.
pub fn Group.write_in_snapshot(edit self, index: DataIndex, slot: Slot) {
  @write(index, @slots[index], slot)
}

// Replaces a slot that was `checked` when it was read. The parity takes only the difference between
// those two. So damage elsewhere in the group stays exactly as repairable as it was, and damage to
// this slot since it was read is overwritten.
pub fn Group.write(edit self, index: DataIndex, checked: Slot, slot: Slot) {
  claim @slots[index] == slot
  claim every other in 0..data_slots { other == index or @slots[other] == old @slots[other] }
  claim if checked == old @slots[index] { @imbalance() == (old self).imbalance() } by {
    edit_shows_in_imbalance(old self, parity, @slots[parity])
    edit_shows_in_imbalance((old self).with_slot(parity, @slots[parity]), index, slot)
    prove self == (old self).with_slot(parity, @slots[parity]).with_slot(index, slot)
    write_cancels((old self).imbalance(), old @slots[parity], checked, slot)
  }

  claim if checked.is_intact() and slot.is_intact() {
    @slots[parity].is_intact() == (old @slots)[parity].is_intact()
  } by {
    parity_keeps_its_check(old @slots[parity], checked, slot)
  }

  @slots[parity] = @slots[parity].xor(checked).xor(slot)
  @slots[index] = slot
}

pub fn Group.needs_mending(self) -> Bool {
  claim result == not @is_sound() by { parity_agrees(self) }

  not @slots.all(slot => slot.is_intact()) or @xor_of_data() != @slots[parity]
}

// Checks every slot, and leaves the group sound. One damaged slot is rebuilt from the other seven.
// Slots that can't be rebuilt become vacant and doubted, so the parity protects the rest again.
pub fn Group.mend(edit self) -> Outcome {
  claim @is_sound()
  claim (result is :sound) == (old self).is_sound()
  claim (result is :repaired) == (old self).has_one_damaged()
  claim if result is :sound { self == old self }
  claim if result is :repaired {
    every index in 0..group_slots { @slots[index] == (old self).restored(index) }
  }

  // An intact slot is only given up if the parity disagrees and no slot fails its check.
  claim if result is :lost(lost) and not (old @slots).all(slot => slot.is_intact()) {
    every index in 0..data_slots { lost[index] == not (old @slots)[index].is_intact() }
  }

  // A slot that isn't repaired is never guessed at, and never left looking empty.
  claim if result is :lost(lost) {
    every index in 0..data_slots {
      if lost[index] {
        @slots[index].state() is :doubted_vacant
      } else {
        @slots[index] == old @slots[index]
      }
    }
  }

  claim every index in 0..data_slots { @slots[index] == (old self).mended_slot(index) }
  claim result.repairs() == (old self).health().repairs()
  claim result.losses() == (old self).health().losses()

  var damaged_count = 0, damaged = 0
  for index, slot in @slots {
    invariant 0 <= damaged_count <= index and 0 <= damaged < group_slots
    invariant (damaged_count == 0) == every other in 0..index { @slots[other].is_intact() }
    invariant if damaged_count > 0 { damaged < index and not @slots[damaged].is_intact() }
    invariant (damaged_count <= 1)
      == every other in 0..index { other == damaged or @slots[other].is_intact() }

    if not slot.is_intact() {
      damaged_count += 1
      damaged = index
    }
  }

  expected = @xor_of_data()
  proof parity_agrees(self)
  if damaged_count == 0 and expected == @slots[parity] { return :sound }
  if damaged_count == 1 {
    proof rebuilding_is_sound(self, damaged)
    @slots[damaged] = @slots[damaged].xor(expected.xor(@slots[parity]))
    prove self == (old self).with_slot(damaged, (old self).restored(damaged))
    return :repaired
  }

  // If every slot passes its check and the parity still disagrees, one of them is wrong, and
  // nothing says which. Then none can be trusted.
  var lost = [false; data_slots]
  for index in 0..data_slots {
    invariant every other in 0..index {
      lost[other] == (damaged_count == 0 or not (old @slots)[other].is_intact())
    }

    invariant every other in index..group_slots { @slots[other] == old @slots[other] }
    invariant every other in 0..index {
      @slots[other].is_intact()
        and if lost[other] {
          @slots[other] == Slot.vacant(true)
        } else {
          @slots[other] == old @slots[other]
        }
    }

    lost[index] = damaged_count == 0 or not @slots[index].is_intact()
    if lost[index] { @slots[index] = Slot.vacant(true) }
  }

  proof rebuilding_is_sound(self, parity)
  proof parity_agrees(self)
  spec kept = self
  @slots[parity] = @xor_of_data()
  prove self == kept.with_slot(parity, kept.xor_of_data())
  :lost(lost)
}

fn Group.xor_of_data(self) -> Slot {
  [a, b, c, d, e, f, g, _] = @slots
  a.xor(b).xor(c).xor(d).xor(e).xor(f).xor(g)
}

pub fn Group.flip(edit self, bit: GroupBit) {
  claim if (old self).is_sound() {
    @has_one_damaged() and every index in 0..group_slots { @restored(index) == old @slots[index] }
  } by {
    flip_is_restorable(old self, bit / slot_bits, @slots[bit / slot_bits])
  }

  claim if (old self).passes_check_at(bit) { not @passes_check_at(bit) }
  claim if (old self).health() is not :unbalanced and not @passes_check_at(bit) {
    @is_damaged_from(old self)
  } by {
    damage_changes_no_reading(old self, bit / slot_bits, @slots[bit / slot_bits])
  }

  @slots[bit / slot_bits] = @slots[bit / slot_bits].flipped(bit % slot_bits)
}

// The XOR of all eight slots, which is zero if the parity agrees.
pub spec fn Group.imbalance(self) -> Slot {
  opaque

  s = @slots
  s[0].xor(s[1]).xor(s[2]).xor(s[3]).xor(s[4]).xor(s[5]).xor(s[6]).xor(s[7])
}

pub spec fn Group.is_sound(self) -> Bool {
  @imbalance() == Slot { value: 0, key: 0, check: 0 }
    and every index in 0..group_slots { @slots[index].is_intact() }
}

pub spec fn Group.has_one_damaged(self) -> Bool {
  any damaged in 0..group_slots {
    every index in 0..group_slots { @slots[index].is_intact() == (index != damaged) }
  }
}

// A slot as it stands if it's intact, and otherwise as the other seven say that it was.
pub spec fn Group.restored(self, index: Int) -> Slot {
  slot = @slots.get(index) else return @imbalance()
  if slot.is_intact() { slot } else { slot.xor(@imbalance()) }
}

// The most that can be known of a slot. It fails its check only if it's beyond repair.
pub spec fn Group.best_reading(self, index: Int) -> Slot {
  if @has_one_damaged() { @restored(index) } else { @slots.get(index) else @imbalance() }
}

// Whether a data slot is beyond repair. They all are if the parity disagrees and no slot says why.
pub spec fn Group.is_lost(self, index: DataIndex) -> Bool {
  not @is_sound()
    and not @has_one_damaged()
    and (not @slots[index].is_intact() or @passes_every_check())
}

pub spec fn Group.passes_every_check(self) -> Bool {
  every index in 0..group_slots { @slots[index].is_intact() }
}

// What a data slot will hold once its group is mended.
pub spec fn Group.mended_slot(self, index: DataIndex) -> Slot {
  if @is_lost(index) { Slot.vacant(true) } else { @best_reading(index) }
}

// `ruined` has the number of data slots that are beyond repair. A group is `unbalanced` if damage
// has slipped past a slot's check, and shows only in the parity.
pub spec type Health = sound | repairable | ruined(LostCount) | unbalanced

pub type LostCount = Int where 1 <= it <= data_slots

pub spec fn Group.health(self) -> Health {
  opaque

  claim (result is :sound) == @is_sound()
  claim (result is :repairable) == @has_one_damaged()
  claim (result is :unbalanced) == (@passes_every_check() and not @is_sound())

  if @is_sound() { return :sound }
  if @has_one_damaged() { return :repairable }
  if @passes_every_check() { return :unbalanced }
  :ruined(range_list(0, data_slots).count(index => not @slots[index].is_intact()))
}

// What a report has to count for a group.
pub spec fn Health.repairs(self) -> Int {
  if self is :repairable { 1 } else { 0 }
}

pub spec fn Health.losses(self) -> Int {
  match self {
    :sound | :repairable => 0
    :ruined(count) => count
    :unbalanced => data_slots
  }
}

pub spec fn Outcome.repairs(self) -> Int {
  if self is :repaired { 1 } else { 0 }
}

pub spec fn Outcome.losses(self) -> Int {
  if self is :lost(lost) { lost.count(is_lost => is_lost) } else { 0 }
}

// Whether the slot that has this bit passes its check.
pub spec fn Group.passes_check_at(self, bit: GroupBit) -> Bool {
  @slots[bit / slot_bits].is_intact()
}

// All that damage can do if it doesn't slip past the check. Either the parity makes up for it, or
// there's a loss to report, and each slot reads as it did or fails its check.
pub spec fn Group.is_damaged_from(self, before: Group) -> Bool {
  match @health() {
    :repairable => before.health() is :sound | :repairable
      and every index in 0..data_slots { @best_reading(index) == before.best_reading(index) }
    :ruined(_) => every index in 0..data_slots {
      @best_reading(index) == before.best_reading(index) or not @best_reading(index).is_intact()
    }
    :sound | :unbalanced => false
  }
}

// Each slot is as it was, or fails its check.
pub spec fn Group.has_no_slip_from(self, before: Group) -> Bool {
  every index in 0..group_slots {
    @slots[index] == before.slots[index] or not @slots[index].is_intact()
  }
}

// The group as `flip` would leave it.
pub spec fn Group.flipped(self, bit: GroupBit) -> Group {
  claim if @is_sound() {
    result.has_one_damaged()
      and every index in 0..group_slots { result.restored(index) == @slots[index] }
  } by {
    flip_is_restorable(self, bit / slot_bits, result.slots[bit / slot_bits])
  }

  @with_slot(bit / slot_bits, @slots[bit / slot_bits].flipped(bit % slot_bits))
}
