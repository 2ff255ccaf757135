// Laws about several calls. This file is only here for its proofs, and users can't import it.

import ./group { Group, GroupBit }

// Any single flipped bit in a slot group is repaired exactly.
pub fn flip_then_mend(edit group: Group, bit: GroupBit) -> Bool {
  claim if (old group).is_sound() { result and group == old group }

  group.flip(bit)
  group.mend() is :repaired
}
