// The terms for claims about damage: which groups have it, and what a report has to say of it.

import ./group { Group, Health }
import ./ledger { Counts, Ledger }

part proofs/books

pub spec fn health_of(groups: [Group]) -> [Health] {
  opaque

  claim result.size == groups.size

  groups.map(group => group.health())
}

pub spec fn is_all_sound(groups: [Group]) -> Bool {
  every index in 0..groups.size { groups[index].is_sound() }
}

// Each group has been mended, or has just the damage that it had.
pub spec fn is_no_worse(before: [Health], after: [Health]) -> Bool {
  after.size == before.size
    and every index in 0..before.size { after[index] is :sound or after[index] == before[index] }
}

pub spec fn repairs_in(health: [Health]) -> Int {
  opaque

  claim result >= 0

  health.sum(group => group.repairs())
}

pub spec fn losses_in(health: [Health]) -> Int {
  opaque

  claim result >= 0

  health.sum(group => group.losses())
}

// What's been counted, and the damage that no call has met yet.
pub spec fn unreported(groups: [Group], ledger: Ledger) -> Counts {
  ledger.counts().plus(repairs_in(health_of(groups)), losses_in(health_of(groups)))
}

// What every call owes: it adds no damage, counts just what it mends, and leaves the patrol alone.
pub spec fn keeps_books(
  groups_before: [Group],
  ledger_before: Ledger,
  groups: [Group],
  ledger: Ledger,
) -> Bool {
  is_no_worse(health_of(groups_before), health_of(groups))
    and unreported(groups, ledger) == unreported(groups_before, ledger_before)
    and (ledger.is_sound() or ledger.health() == ledger_before.health())
    and ledger.position() == ledger_before.position()
}
