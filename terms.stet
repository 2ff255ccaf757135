// The terms for claims about a whole ParamTable. They're never compiled.

part of paramtable

// No group of parameters has more damage than its parity can repair.
pub spec fn ParamTable.is_repairable<n>(self) -> Bool { is_repairable(@groups) }

// The group of parameters that has this bit, if any does, is undamaged.
pub spec fn ParamTable.is_sound_at<n>(self, bit: Size) -> Bool {
  if @groups.get(bit / group_bits) is some(hit) { hit.is_sound() }
}

// The key's probe leads to a slot that has it, and that's intact or can be repaired.
pub spec fn ParamTable.is_stored<n>(self, key: u32) -> Bool {
  is_stored(view(@groups), key, probe.home_of(key, @capacity()))
}

// A slot that's intact, or can be repaired, has this key and this value.
pub spec fn ParamTable.has_entry<n>(self, key: u32, value: u64) -> Bool {
  any cell in view(@groups) { holds(cell, key) and cell.value == value }
}

// An earlier loss could have taken the key.
pub spec fn ParamTable.is_doubted<n>(self, key: u32) -> Bool {
  view(@groups)[probe.home_of(key, @capacity())].state.is_doubted()
}

// The key is stored or doubted, or its probe leads to damage that's beyond repair.
pub spec fn ParamTable.may_have<n>(self, key: u32) -> Bool {
  may_have(view(@groups), key, probe.home_of(key, @capacity()))
}

// Each key is held once, where its probe will find it, and no damage shows only in a parity. A new
// table is consistent, and stays so until damage slips past a slot's check.
pub spec fn ParamTable.is_consistent<n>(self) -> Bool { is_consistent(@groups) }

// The key's value, if any slot that's intact or can be repaired has the key.
pub spec fn ParamTable.value_of<n>(self, key: u32) -> u64? {
  claim if @is_consistent() { (result is not none) == @is_stored(key) } by {
    held_is_stored(@groups, key)
  }

  value_of(layout(@groups), key)
}

pub spec fn ParamTable.has_the_doubts_of<n>(self, before: ParamTable<n>) -> Bool {
  has_same_doubts(view(before.groups), view(@groups))
}

// No key has been hidden, and no value has changed. If all the damage could be repaired, nothing
// has changed at all.
pub spec fn ParamTable.keeps_all_of<n>(self, before: ParamTable<n>) -> Bool {
  (every key: u32 {
    if before.may_have(key) { @may_have(key) }
  })
    and (if before.is_repairable() { @is_repairable() and view(@groups) == view(before.groups) })
    and if before.is_consistent() {
      @is_consistent() and layout(@groups) == layout(before.groups)
    }
}

// The index of the table's own group, which comes after those of the parameters.
internal spec fn ParamTable.own_group<n>(self) -> Int { @groups.size }

// The group at this index is undamaged.
pub spec fn ParamTable.is_sound_group<n>(self, index: Int) -> Bool {
  if 0 <= index < @groups.size { health_of(@groups)[index] is :sound } else { @ledger.is_sound() }
}

pub spec fn ParamTable.is_undamaged<n>(self) -> Bool {
  every index in 0..=@own_group() { @is_sound_group(index) }
}

// The slot that has this bit passes its check.
pub spec fn ParamTable.passes_check_at<n>(self, bit: Size) -> Bool {
  if @groups.get(bit / group_bits) is some(hit) {
    hit.passes_check_at(bit % group_bits)
  } else {
    @ledger.passes_check_at(bit % group_bits)
  }
}

// No group, not even the table's own, has damage that only its parity shows.
pub spec fn ParamTable.shows_its_damage<n>(self) -> Bool {
  shows_its_damage(@groups) and @ledger.health() is not :unbalanced
}

// Each group has been mended, or has just the damage that it had.
pub spec fn ParamTable.is_no_worse_than<n>(self, before: ParamTable<n>) -> Bool {
  is_no_worse(health_of(before.groups), health_of(@groups))
    and (@ledger.is_sound() or @ledger.health() == before.ledger.health())
}

// What the next report would say.
pub spec fn ParamTable.counted<n>(self) -> Counts { @ledger.counts() }

// That, and the repairs and losses that are due for damage which no call has met yet.
pub spec fn ParamTable.unreported<n>(self) -> Counts {
  claim if @is_undamaged() { result == @counted() } by {
    sound_groups_owe_nothing(health_of(@groups))
  }

  unreported(@groups, @ledger)
}

// The group that the next step of the patrol will check.
pub spec fn ParamTable.next_to_patrol<n>(self) -> Int { @ledger.position() % @groups.size }

// Every bit of every group of parameters is the same.
pub spec fn ParamTable.has_the_bits_of<n>(self, other: ParamTable<n>) -> Bool {
  @groups == other.groups
}

// The bytes start with an undamaged image of this table, with this number.
pub spec fn ParamTable.is_saved_in<n>(self, bytes: [u8], number: u64) -> Bool {
  image.is_image_of(bytes, @groups, @ledger, number)
}

// The number that both of an image's frames have once they're repaired, if they're for this
// capacity.
pub spec fn ParamTable.number_in<n>(bytes: [u8]) -> u64? {
  require n > 0

  image.number_in(bytes, group_count_for(n))
}

// The table whose memory has just the bits of an image's groups, damage and all.
pub spec fn ParamTable.in_image<n>(bytes: [u8]) -> ParamTable<n> {
  opaque

  require n > 0

  claim result.groups[..] == image.groups_in(bytes, result.groups.size)
  claim result.ledger.group == image.group_in(bytes, result.groups.size + 1)

  var groups: Groups<n> = filled(Group.new())
  for index in 0..groups.size {
    invariant every done in 0..index { groups[done] == image.group_in(bytes, done + 1) }

    groups[index] = image.group_in(bytes, index + 1)
  }

  ParamTable { groups, ledger: Ledger.of(image.group_in(bytes, groups.size + 1)) }
}

// Each slot in the groups of parameters is as it was, or fails its check.
pub spec fn ParamTable.has_no_slip_from<n>(self, before: ParamTable<n>) -> Bool {
  every index in 0..@groups.size { @groups[index].has_no_slip_from(before.groups[index]) }
}

// The table is the image's, mended as it would be in memory, and its report has each repair of a
// frame too.
pub spec fn ParamTable.is_loaded_from<n>(self, bytes: [u8]) -> Bool {
  stored = ParamTable<n>.in_image(bytes)
  @is_undamaged()
    and @keeps_all_of(stored)
    and @counted() == stored.unreported().plus(image.frame_repairs(bytes, @groups.size), 0)
    and @next_to_patrol() == stored.next_to_patrol()
}
