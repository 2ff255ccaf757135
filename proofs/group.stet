// The algebra of XOR parity, for group.stet's claims.

part of group

spec fn Group.with_slot(self, index: Int, slot: Slot) -> Group {
  require 0 <= index < group_slots

  var slots = @slots
  slots[index] = slot
  Group { slots }
}

proof fn parity_agrees(group: Group) {
  spec total = group.xor_of_data()

  claim group.imbalance() == total.xor(group.slots[parity])
  claim (group.imbalance() == Slot { value: 0, key: 0, check: 0 }) == (total == group.slots[parity])
  claim group.slots[parity].xor(group.imbalance()) == total

  xor_undoes(total, group.slots[parity])
}

proof fn xor_undoes(a: Slot, b: Slot) {
  claim (a.xor(b) == Slot { value: 0, key: 0, check: 0 }) == (a == b) by bits
  claim b.xor(a.xor(b)) == a by bits
  claim a.xor(a.xor(b)) == b by bits
}

proof fn write_cancels(total: Slot, check: Slot, before: Slot, after: Slot) {
  claim total.xor(check.xor(check.xor(before).xor(after))).xor(before.xor(after)) == total by bits
}

proof fn edit_shows_in_imbalance(group: Group, index: Int, slot: Slot) {
  require 0 <= index < group_slots

  claim group.with_slot(index, slot).imbalance()
      == group.imbalance().xor(group.slots[index].xor(slot)) by {
    unfold group.imbalance()
    unfold group.with_slot(index, slot).imbalance()
    cases index
  }
}

proof fn rebuilding_is_sound(group: Group, index: Int) {
  require 0 <= index < group_slots
  require every other in 0..group_slots { other == index or group.slots[other].is_intact() }

  claim group.with_slot(index, group.slots[index].xor(group.imbalance())).is_sound()

  // With any intact slot in the damaged one's place, the rebuilt slot is the XOR of nine intact
  // ones.
  spec damaged = group.slots[index]
  spec rebuilt = damaged.xor(group.imbalance())
  spec stand_in = Slot.vacant(false)
  spec patched = group.with_slot(index, stand_in)
  edit_shows_in_imbalance(group, index, stand_in)
  edit_shows_in_imbalance(group, index, rebuilt)
  xor_of_nine_is_intact(patched, stand_in)
  rebuild_cancels(group.imbalance(), damaged, stand_in)
}

proof fn rebuild_cancels(total: Slot, damaged: Slot, stand_in: Slot) {
  claim total.xor(damaged.xor(stand_in)).xor(stand_in) == damaged.xor(total) by bits
  claim total.xor(damaged.xor(damaged.xor(total))) == Slot { value: 0, key: 0, check: 0 } by bits
}

proof fn xor_of_nine_is_intact(group: Group, ninth: Slot) {
  require ninth.is_intact(), every index in 0..group_slots { group.slots[index].is_intact() }

  claim group.imbalance().xor(ninth).is_intact()

  spec s = group.slots
  spec three = s[0].xor(s[1]).xor(s[2])
  spec five = three.xor(s[3]).xor(s[4])
  spec seven = five.xor(s[5]).xor(s[6])

  // Start with three slots.
  xor_of_three_is_intact(s[0], s[1], s[2])

  // Take in two more slots at a time.
  xor_of_three_is_intact(three, s[3], s[4])
  xor_of_three_is_intact(five, s[5], s[6])
  xor_of_three_is_intact(seven, s[7], ninth)
}

// A flip leaves one damaged slot, and the other seven say what it was.
proof fn flip_is_restorable(original: Group, index: Int, flipped: Slot) {
  require 0 <= index < group_slots, original.is_sound(), not flipped.is_intact()

  spec damaged = original.with_slot(index, flipped)

  claim damaged.has_one_damaged()
  claim every other in 0..group_slots { damaged.restored(other) == original.slots[other] }

  edit_shows_in_imbalance(original, index, flipped)
  restore_cancels(original.slots[index], flipped)
  prove every other in 0..group_slots { damaged.slots[other].is_intact() == (other != index) }
}

// The groups are alike, apart from one slot that may fail its check.
pub proof fn one_failing_slot_is_restorable(original: Group, hit: Group, index: Int) {
  require 0 <= index < group_slots, original.is_sound()
  require every other in 0..group_slots {
    other == index or hit.slots[other] == original.slots[other]
  }

  require hit.slots[index] == original.slots[index] or not hit.slots[index].is_intact()

  claim hit == original
    or (hit.has_one_damaged()
      and every at in 0..group_slots { hit.restored(at) == original.slots[at] })

  if not hit.slots[index].is_intact() { flip_is_restorable(original, index, hit.slots[index]) }
}

proof fn restore_cancels(before: Slot, after: Slot) {
  claim after.xor(Slot { value: 0, key: 0, check: 0 }.xor(before.xor(after))) == before by bits
}

proof fn parity_keeps_its_check(check: Slot, before: Slot, after: Slot) {
  require before.is_intact(), after.is_intact()

  spec changed = check.xor(before).xor(after)

  claim changed.is_intact() == check.is_intact()

  prove changed.xor(before).xor(after) == check by bits
  if check.is_intact() { xor_of_three_is_intact(check, before, after) }
}

// Two sound groups with the same contents are the same in every bit, checks and parity included.
pub proof fn contents_decide_the_group(a: Group, b: Group) {
  require a.is_sound(), b.is_sound()
  require every index in 0..data_slots {
    a.slots[index].state() == b.slots[index].state()
      and a.slots[index].key == b.slots[index].key
      and a.slots[index].value == b.slots[index].value
  }

  claim a == b

  prove every index in 0..data_slots { a.slots[index] == b.slots[index] } by {
    contents_decide_the_check(a.slots[index], b.slots[index])
  }

  parity_agrees(a)
  parity_agrees(b)
}

proof fn damage_changes_no_reading(before: Group, index: Int, damaged: Slot) {
  require 0 <= index < group_slots, not damaged.is_intact(), before.health() is not :unbalanced

  spec after = before.with_slot(index, damaged)

  claim after.is_damaged_from(before)

  if every other in 0..group_slots { other == index or before.slots[other].is_intact() } {
    edit_shows_in_imbalance(before, index, damaged)
    more_damage_cancels(before.imbalance(), before.slots[index], damaged)
    if before.is_sound() {
      flip_is_restorable(before, index, damaged)
    } else {
      prove before.has_one_damaged()
    }
  }
}

proof fn more_damage_cancels(total: Slot, before: Slot, after: Slot) {
  claim after.xor(total.xor(before.xor(after))) == before.xor(total) by bits
}

// Any number of slots can be hit at once, so long as each of them fails its check.
pub proof fn failing_slots_are_only_damage(before: Group, after: Group) {
  require before.is_sound(), after.has_no_slip_from(before)

  claim after == before or after.is_damaged_from(before)

  if after.slots.find_where(slot => not slot.is_intact()) is some(index) {
    if after.has_one_damaged() {
      prove after == before.with_slot(index, after.slots[index])
      flip_is_restorable(before, index, after.slots[index])
    }
  }
}
