// Slots that pass their checks can be in any arrangement at all, in an image or after slips.

import random
import ../paramtable { Entry, ParamTable, group_at }
import ../slot { Slot }

fn jumbled_table(edit rng: random.Rng) -> (ParamTable<21>, List<u32>) {
  var params = ParamTable<21>.new()
  keys = List.filled_by(1 + rng.below(30), _ => u32(rng.below(4) << rng.below(31)))
  empty_percent = rng.below(4) * 10
  doubt_percent = rng.below(2) * 10
  for at in 0..21 {
    if rng.below(100) < empty_percent { continue }
    is_doubted = rng.below(100) < doubt_percent
    held = Slot.holding(keys[rng.below(keys.size)], u64(at), is_doubted)
    group_at(edit params, at / 7).write_in_snapshot(at % 7, held)
  }

  for _ in 0..rng.below(3) { params.flip_bit(rng.below(params.bit_count())) }
  (params, keys)
}

test "whatever the slots hold, the list has just what lookups find" (seed: u32) {
  var rng = random.new(seed)
  for _ in 0..50 {
    (jumbled, keys) = jumbled_table(edit rng)
    var params = copy jumbled
    entries = params.list().entries().sorted_by(entry => entry.key)
    expect entries == Set.of(keys).keys().sorted().filter_map(key => {
      if params.get(key) is :found(value) { Entry { key, value } } else { none }
    })
  }
}

test "whatever the slots hold, a lookup finds an addition's total, and no other value changes" (
  seed: u32,
) {
  var rng = random.new(seed)
  for _ in 0..50 {
    (jumbled, keys) = jumbled_table(edit rng)
    var params = copy jumbled

    // A slot is sometimes overwritten, so that only its group's parity shows the damage.
    has_slip = rng.below(2) == 0
    if has_slip {
      group_at(edit params, rng.below(3)).slots[rng.below(7)] = Slot.holding(keys[0], 99, false)
    }

    key = keys[rng.below(keys.size)]
    var looked_in = copy params
    before = looked_in.get(key)
    total = params.add(key, 1000) catch _ {
      expect before is not :found(_) and params == looked_in
      continue
    }

    expect before == :found(total - 1000) or (before == :absent and total == 1000)
    for at in 0..21 {
      was = group_at(looked_in, at / 7).slots[at % 7]
      now = group_at(params, at / 7).slots[at % 7]
      expect now == was or (now.key == key and (was.key == key or not was.state().is_used()))
    }

    var stored_in = copy looked_in
    stored_in.put(key, total)
    expect params == stored_in
    expect params.get(key) == :found(total)

    // The lookup of another key may itself meet a loss, and go on to give up a group with a slip.
    if has_slip { continue }
    for other in keys {
      var added_to = copy params, untouched = copy looked_in
      if other != key and untouched.get(other) is :found(value) {
        expect added_to.get(other) == :found(value)
      }
    }
  }
}
