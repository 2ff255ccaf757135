// Laws about several calls. This file is only here for its proofs, and users can't import it.

import ./group { Group, GroupBit }
import ./paramtable { Lookup, ParamTable }

// The code under the table's methods is proved for every size, and these laws for this one.
pub type Params = ParamTable<100>
pub type Call = get(u32) | put(u32, u64) | remove(u32) | patrol | take_report

// Any single flipped bit in a slot group is repaired exactly.
pub fn flip_then_mend(edit group: Group, bit: GroupBit) -> Bool {
  claim if (old group).is_sound() { result and group == old group }

  group.flip(bit)
  group.mend() is :repaired
}

// Such a flip doesn't hide a stored key, even before anything has repaired it.
pub fn flip_then_get(edit params: Params, bit: Size, key: u32) -> Lookup {
  require bit < params.bit_count()

  claim if (old params).is_repairable() and (old params).is_sound_at(bit) {
    if (old params).is_stored(key) {
      result is :found(value) and (old params).has_entry(key, value)
    } else {
      result is :absent or (result is :uncertain and (old params).is_doubted(key))
    }
  }

  params.flip_bit(bit)
  params.get(key)
}

// Whatever state the memory is in, a key that's stored, or that damage could be hiding, is never
// called absent. No other calls can change that, short of removing it or forgetting the loss.
pub fn calls_then_get(edit params: Params, calls: [Call], key: u32) -> Lookup {
  claim if (old params).may_have(key) { result != :absent }

  for call in calls {
    match call {
      :get(other) => _ = params.get(other)
      :put(other, value) => params.put(other, value) catch _ { continue }
      :remove(other) => if other != key { _ = params.remove(other) }
      :patrol => params.patrol()
      :take_report => _ = params.take_report()
    }
  }

  params.get(key)
}

// A generic method's `never allocates` is only checked if something calls it.
pub fn forget_losses(edit params: Params) { params.forget_losses() }
