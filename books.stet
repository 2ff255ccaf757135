// The terms for claims about damage: which groups have it, and where the patrol has got to.

import ./group { Group, Health }
import ./ledger { Ledger }

pub spec fn health_of(groups: [Group]) -> [Health] {
  opaque

  claim result.size == groups.size

  groups.map(group => group.health())
}

// Each group has been mended, or has just the damage that it had.
pub spec fn is_no_worse(before: [Health], after: [Health]) -> Bool {
  after.size == before.size
    and every index in 0..before.size { after[index] is :sound or after[index] == before[index] }
}

// What every call owes: it adds no damage, and leaves the patrol where it was.
pub spec fn keeps_books(
  groups_before: [Group],
  ledger_before: Ledger,
  groups: [Group],
  ledger: Ledger,
) -> Bool {
  is_no_worse(health_of(groups_before), health_of(groups))
    and (if ledger_before.is_sound() { ledger.is_sound() })
    and ledger.position() == ledger_before.position()
}
