// Lemmas for the laws in proved.stet, which can't see the table's fields.

part of paramtable

internal proof fn ParamTable.mending_is_exact<n>(self, before: ParamTable<n>) {
  require before.is_undamaged(), @is_undamaged(), @keeps_all_of(before)

  claim @has_the_bits_of(before)

  // Sound groups are repairable, so mending them left their view as it was.
  health_shows_soundness(before.groups)
  health_shows_soundness(@groups)
  memory.view_decides_the_bits(before.groups, @groups)
}

internal proof fn ParamTable.image_is_whole<n>(self, bytes: [u8], number: u64) {
  require @is_saved_in(bytes, number)

  claim ParamTable<n>.number_in(bytes) == number and ParamTable<n>.in_image(bytes) == self
  claim image.frame_repairs(bytes, @groups.size) == 0
  claim image.ends_with_number(bytes, @groups.size) == number

  image.image_is_whole(bytes, @groups, @ledger, number)
}

internal proof fn ParamTable.damage_tells_no_lie<n>(self, before: ParamTable<n>) {
  require before.is_undamaged(), @has_no_slip_from(before)

  claim every key: u32 {
    if before.may_have(key) { @may_have(key) }
  }

  claim if before.is_consistent() {
    @is_consistent() and every key: u32 {
      @value_of(key) == before.value_of(key)
        or (@value_of(key) is none and @unreported().losses > 0)
    }
  }

  memory.failing_slots_show_in_view(before.groups, @groups)
  damage_hides_no_key(before.groups, @groups)
  if before.is_consistent() { damage_changes_no_value(before.groups, @groups) }
}

internal proof fn ParamTable.flip_in_image_is_repairable<n>(
  self,
  saved: [u8],
  hit: [u8],
  number: u64,
  bit: Size,
) {
  require @is_undamaged(), @is_saved_in(saved, number), image.is_flipped(saved, hit, bit)
  require bit < (@groups.size + 3) * group_bits

  spec stored = ParamTable<n>.in_image(hit)

  claim ParamTable<n>.number_in(hit) == number
  claim stored.is_repairable() and view(stored.groups) == view(@groups)
  claim stored.unreported().plus(image.frame_repairs(hit, @groups.size), 0) == @counted().plus(1, 0)

  spec index = bit / group_bits - 1

  @image_is_whole(saved, number)
  image.flip_shows_in_group(saved, hit, bit, @groups.size)
  image.flip_keeps_the_frames(saved, hit, bit, @groups.size)
  health_shows_soundness(@groups)
  sound_groups_owe_nothing(health_of(@groups))
  if 0 <= index < @groups.size {
    memory.flipped_group_is_repairable(@groups, stored.groups, index, bit % group_bits)
  } else if index == @groups.size {
    @ledger.flip_is_one_repair(stored.ledger, bit % group_bits)
  }
}
