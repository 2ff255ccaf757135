// Lemmas about the terms in books.stet.

part of books

pub proof fn totals_follow_group(before: [Group], after: [Group], index: Int) {
  require after.size == before.size, 0 <= index < before.size
  require every other in 0..before.size { other == index or after[other] == before[other] }

  spec was = before[index].health()
  spec now = after[index].health()

  claim health_of(after) == health_of(before).with_item_at(index, now)
  claim repairs_in(health_of(after))
    == repairs_in(health_of(before)) - was.repairs() + now.repairs()
  claim losses_in(health_of(after)) == losses_in(health_of(before)) - was.losses() + now.losses()
}

pub proof fn health_shows_soundness(groups: [Group]) {
  claim is_all_sound(groups) == every index in 0..groups.size { health_of(groups)[index] is :sound }
}

pub proof fn sound_groups_owe_nothing(health: [Health]) {
  claim if (every group in health { group is :sound }) {
    repairs_in(health) == 0 and losses_in(health) == 0
  }
}

pub proof fn no_losses_means_repairable(health: [Health]) {
  claim if losses_in(health) == 0 {
    every group in health { group is :sound | :repairable }
  }
}

pub proof fn total_has_each_loss(health: [Health], index: Int) {
  require 0 <= index < health.size

  claim losses_in(health) >= health[index].losses()
}
