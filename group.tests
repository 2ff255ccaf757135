type Write { index: DataIndex, key: u32, value: u64, is_used: Bool, is_doubted: Bool }

fn Group.apply(edit self, write: Write) {
  Write { index, key, value, is_used, is_doubted } = write
  @write_in_snapshot(
    index,
    if is_used { Slot.holding(key, value, is_doubted) } else { Slot.vacant(is_doubted) },
  )
}

fn group_after(writes: [Write]) -> Group {
  var group = Group.new()
  for write in writes { group.apply(write) }
  group
}

test "an undamaged group is left alone" (writes: List<Write>) {
  var group = group_after(writes)
  expect group.mend() == :sound
  expect group == group_after(writes)
}

test "every single flipped bit is repaired exactly" (writes: List<Write>) {
  original = group_after(writes)
  for bit in 0..group_bits {
    var group = copy original
    group.flip(bit)
    expect group.mend() == :repaired
    expect group == original
  }
}

test "a wiped slot is rebuilt" (writes: List<Write>) {
  for index in 0..group_slots {
    var group = group_after(writes)
    group.slots[index] = Slot { value: 0, key: 0, check: 0 }
    expect group.mend() == :repaired
    expect group == group_after(writes)
  }
}

test "writes beside a damaged slot don't spoil its repair" (writes: List<Write>, bit: GroupBit) {
  others = writes.filter(write => write.index != bit / slot_bits)
  var group = Group.new()
  group.flip(bit)
  for write in others { group.apply(write) }
  expect group.mend() == :repaired
  expect group == group_after(others)
}

test "two damaged slots are lost, and the others are kept" (writes: List<Write>, bit: u8) {
  original = group_after(writes)
  for first in 0..group_slots {
    for second in 0..first {
      // The same bit of both slots is the hardest case, since the parity still agrees.
      var group = copy original
      group.flip(first * slot_bits + bit % 128)
      group.flip(second * slot_bits + bit % 128)
      :lost(lost) = group.mend() else panic("the damage should be beyond repair")
      for index in 0..data_slots {
        expect lost[index] == (index == first or index == second)
        expect group.slots[index]
          == if lost[index] { Slot.vacant(true) } else { original.slots[index] }
      }

      expect group.mend() == :sound
    }
  }
}

test "a wrong slot that passes its check costs the whole group" {
  var group = Group.new()
  group.write_in_snapshot(2, Slot.holding(5, 50, false))
  group.slots[2] = Slot.vacant(false)
  expect group.mend() == :lost([true; data_slots])
  expect group.slots.all(slot => slot.state() == :doubted_vacant)
}

test "a flip between a slot's check and a write over it is overwritten or repaired" (
  writes: List<Write>,
  index: DataIndex,
) {
  slot = Slot.holding(5, 50, false)
  var calm = group_after(writes)
  calm.write_in_snapshot(index, slot)
  for bit in 0..group_bits {
    var group = group_after(writes)
    checked = group.slots[index]
    group.flip(bit)
    group.write(index, checked, slot)
    expect group.mend() == if bit / slot_bits == index { :sound } else { :repaired }
    expect group == calm
  }
}
