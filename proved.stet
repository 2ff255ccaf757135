// Laws about several calls. This file is only here for its proofs, and users can't import it.

import ./group { DataIndex, Group, GroupBit, group_bits, one_failing_slot_is_restorable }
import ./image { cut_shows_in_frames, erased_bytes_have_no_frame, frame_repairs }
import ./ledger { Counts }
import ./paramtable { Loaded, Lookup, ParamTable, Report }
import ./slot { Slot, slot_bits }

// The code under the table's methods is proved for every size, and these laws for this one.
pub type Params = ParamTable<100>
const group_count = 15

pub type Call = get(u32) | put(u32, u64) | add(u32, u64) | remove(u32) | patrol | take_report

inline fn make(edit params: Params, call: Call) {
  match call {
    :get(key) => _ = params.get(key)
    :put(key, value) => params.put(key, value) catch _ { return }
    :add(key, amount) => _ = params.add(key, amount) catch _ { return }
    :remove(key) => _ = params.remove(key)
    :patrol => params.patrol()
    :take_report => _ = params.take_report()
  }
}

// Any single flipped bit in a slot group is repaired exactly.
pub fn flip_then_mend(edit group: Group, bit: GroupBit) -> Bool {
  claim if (old group).is_sound() { result and group == old group }

  group.flip(bit)
  group.mend() is :repaired
}

// So is one that comes between a slot's check and a write over it, unless the write covers it.
pub fn flip_during_write(edit group: Group, index: DataIndex, slot: Slot, bit: GroupBit) -> Bool {
  claim if (old group).is_sound() and slot.is_intact() { result }

  var calm = copy group
  calm.write_in_snapshot(index, slot)

  checked = group.slots[index].snapshot()
  group.flip(bit)
  group.write(index, checked, slot)
  proof if (old group).is_sound() and slot.is_intact() {
    one_failing_slot_is_restorable(calm, group, bit / slot_bits)
  }

  group.mend() is not :lost(_) and group == calm
}

// A flip between calls doesn't hide a stored key, even before anything has repaired it.
pub fn flip_then_get(edit params: Params, bit: Size, key: u32) -> Lookup {
  require bit < params.bit_count()

  claim if (old params).is_repairable() and (old params).is_sound_at(bit) {
    if (old params).is_stored(key) {
      result is :found(value) and (old params).has_entry(key, value)
    } else {
      result is :absent or (result is :uncertain and (old params).is_doubted(key))
    }
  }

  params.flip_bit(bit)
  params.get(key)
}

// Whatever state the memory is in, a key that's stored, or that damage could be hiding, is never
// called absent. No other calls can change that, short of removing it or forgetting the loss.
pub fn calls_then_get(edit params: Params, calls: [Call], key: u32) -> Lookup {
  claim if (old params).may_have(key) { result != :absent }

  for call in calls {
    if call != :remove(key) { make(edit params, call) }
  }

  params.get(key)
}

// A lookup straight after an addition finds the total that it gave, and a count never goes down.
pub fn add_then_get(edit params: Params, key: u32, amount: u64) -> (u64, Lookup) {
  claim if succeeds { result.1 != :absent }
  claim if succeeds and (old params).is_consistent() {
    result.1 == :found(result.0)
      and result.0 >= amount
      and if (old params).value_of(key) is some(count) { result.0 >= count }
  }

  total = params.add(key, amount)
  (total, params.get(key))
}

// Whatever state the memory is in, one round of the patrol leaves no damage anywhere. It doesn't
// matter what other calls come between its steps.
pub fn patrol_among_calls(edit params: Params, calls: [Call]) {
  spec steps = (old params).patrol_steps()
  spec start = (old params).next_to_patrol()

  claim if calls.count(call => call is :patrol) >= steps { params.is_undamaged() }

  for at, call in calls {
    spec done = calls[..at].count(made => made is :patrol)

    invariant has_patrolled(params, start, done)

    make(edit params, call)
  }
}

spec fn has_patrolled(params: Params, start: Int, done: Int) -> Bool {
  params.next_to_patrol() == (start + done) % group_count
    and (done == 0 or params.is_sound_group(params.own_group()))
    and every index in 0..group_count {
      if (index + group_count - start) % group_count < done { params.is_sound_group(index) }
    }
}

// A round of the patrol and a report account for all the damage, whatever it is.
pub fn patrol_then_report(edit params: Params) -> Report {
  claim result.counts() == (old params).unreported()
  claim params.is_undamaged() and params.unreported() == Counts {}
  claim params.keeps_all_of(old params)

  spec start = params.next_to_patrol()
  for done in 0..params.patrol_steps() {
    invariant has_patrolled(params, start, done)
    invariant params.keeps_all_of(old params) and params.unreported() == (old params).unreported()

    params.patrol()
  }

  params.take_report()
}

// Flip any bit of an undamaged table. The patrol restores every parameter, and reports one repair.
pub fn flip_then_patrol(edit params: Params, bit: Size) -> Report {
  require bit < params.bit_count()

  claim if (old params).is_undamaged() {
    params.has_the_bits_of(old params) and result.counts() == (old params).counted().plus(1, 0)
  } by {
    params.mending_is_exact(old params)
  }

  params.flip_bit(bit)
  patrol_then_report(edit params)
}

// Anything that can happen to a table.
pub type Event = call(Call) | forget_losses | flip(Bit)
pub type Bit = Int where 0 <= it < 16 * group_bits

pub proof fn any_bit_can_flip(params: Params) { claim params.bit_count() == 16 * group_bits }

// What a program knows of one key, from its own calls and their results alone.
data Diary {
  stored: u64? = none,

  // Since the key was stored: a report has had a loss, and after that the program has forgotten it.
  has_seen_loss: Bool = false,
  has_forgotten_loss: Bool = false,

  // An addition has given a total that doesn't follow from what was stored. Starting again from 0
  // is allowed once a loss has been forgotten.
  has_miscounted: Bool = false,
}

inline fn live_through(edit params: Params, edit diary: Diary, event: Event, key: u32) {
  match event {
    :call(:put(other, value)) => {
      params.put(other, value) catch _ { return }
      if other == key {
        diary = Diary { stored: value, has_miscounted: diary.has_miscounted }
      }
    }
    :call(:add(other, amount)) => {
      total = params.add(other, amount) catch _ { return }
      is_right = total == (diary.stored else 0).saturating_add(amount)
        or (diary.has_forgotten_loss and total == amount)
      if other == key {
        diary = Diary { stored: total, has_miscounted: diary.has_miscounted or not is_right }
      }
    }
    :call(:remove(other)) => {
      _ = params.remove(other)
      if other == key { diary = Diary { has_miscounted: diary.has_miscounted } }
    }
    :call(:take_report) => if params.take_report().losses > 0 { diary.has_seen_loss = true }
    :call(:get(other)) => _ = params.get(other)
    :call(:patrol) => params.patrol()
    :forget_losses => {
      params.forget_losses() catch _ { return }
      diary.has_forgotten_loss = diary.has_seen_loss
    }
    :flip(bit) => params.flip_bit(bit)
  }
}

// A table's whole life, in which no group of parameters is hit again before it's mended. It gives
// each key's last value, says that any other key is absent, and is never uncertain.
pub fn life_with_single_flips(events: [Event], key: u32) -> ProofOnly<Bool> {
  claim result

  var params = Params.new(), diary = Diary {}
  spec var is_light = true
  for event in events {
    invariant if is_light {
      params.is_consistent()
        and params.is_repairable()
        and not params.is_doubted(key)
        and params.value_of(key) == diary.stored
    }

    spec is_light = is_light and if event is :flip(bit) { params.is_sound_at(bit) }
    live_through(edit params, edit diary, event, key)
  }

  answer = params.get(key)
  proof_only(if is_light { answer != :uncertain and answer.value() == diary.stored })
}

// A table's whole life, with any damage at all, if each flip leaves its slot failing its check. It
// never gives a wrong or stale value, and never brings a removed key back. It only calls a stored
// key absent, or starts its count again, if the program has been told of a loss, and has then
// chosen to forget it.
pub fn life_with_any_flips(events: [Event], key: u32) -> ProofOnly<Bool> {
  claim result

  var params = Params.new(), diary = Diary {}
  spec var is_noticed = true
  for event in events {
    invariant if is_noticed { params.is_consistent() and params.shows_its_damage() }
    invariant if is_noticed { not diary.has_miscounted }
    invariant if is_noticed and params.value_of(key) != diary.stored {
      params.value_of(key) is none
        and (params.may_have(key) or diary.has_forgotten_loss)
        and (params.unreported().losses > 0 or diary.has_seen_loss)
    }

    live_through(edit params, edit diary, event, key)
    spec is_noticed = is_noticed and if event is :flip(bit) { not params.passes_check_at(bit) }
  }

  answer = params.get(key)
  proof_only(
    if is_noticed {
      not diary.has_miscounted and match answer {
        :found(value) => diary.stored == value
        :absent => diary.stored is none or diary.has_forgotten_loss
        :uncertain => true
      }
    }
  )
}

const image_size = 18 * 128

pub type Image = [u8; image_size]

// This is that save: its number, every bit of its parameters, and its counts with this many more
// repairs.
spec fn is_save(loaded: Loaded<100>, saved: Params, number: u64, repairs: Int) -> Bool {
  loaded.number == number
    and loaded.params.is_undamaged()
    and loaded.params.has_the_bits_of(saved)
    and loaded.params.counted() == saved.counted().plus(repairs, 0)
}

// Whatever is in memory, a save loads as the table that it left behind.
pub fn save_then_load(edit params: Params, edit buffer: [u8], number: u64) -> ProofOnly<Bool> {
  claim (old buffer).size < image_size or (succeeds and result)

  params.save(edit buffer, number)
  proof params.image_is_whole(buffer, number)
  loaded = Params.load(buffer)
  proof loaded.params.mending_is_exact(params)
  proof_only(is_save(loaded, params, number, 0))
}

// Flip any bit of an image. It loads as it was saved, with one more repair.
pub fn flip_then_load(edit params: Params, number: u64, bit: Size) -> ProofOnly<Bool> {
  require bit < image_size * 8

  claim succeeds and result

  var flash: Image = [0; image_size]
  params.save(edit flash, number)
  spec saved = flash
  flash[bit / 8] ^= u8(1) << (bit % 8)
  proof params.flip_in_image_is_repairable(saved, flash, number, bit)
  loaded = Params.load(flash)
  proof loaded.params.mending_is_exact(params)
  proof_only(is_save(loaded, params, number, 1))
}

// A save is copied over one with another number, and the power fails. What loads is one of the two.
pub fn cut_over_image(
  edit older: Params,
  older_number: u64,
  edit newer: Params,
  newer_number: u64,
  cut: Size,
) -> ProofOnly<Bool> {
  require older_number != newer_number, cut <= image_size

  claim succeeds and result

  var flash: Image = [0; image_size], buffer: Image = [0; image_size]
  older.save(edit flash, older_number)
  newer.save(edit buffer, newer_number)
  spec behind = flash
  flash[..cut].copy_from(buffer[..cut])
  loaded = Params.load(flash) catch _ { return proof_only(true) }
  proof {
    older.image_is_whole(behind, older_number)
    newer.image_is_whole(buffer, newer_number)
    cut_shows_in_frames(flash, buffer, behind, group_count, cut)

    // The number says which save's groups are between the frames.
    loaded.params.mending_is_exact(if loaded.number == newer_number { newer } else { older })
  }

  spec repairs = frame_repairs(flash, group_count)
  proof_only(
    is_save(loaded, older, older_number, repairs) or is_save(loaded, newer, newer_number, repairs)
  )
}

// The same over erased flash. What loads is the new save.
pub fn cut_over_erased(edit params: Params, number: u64, fill: u8, cut: Size) -> ProofOnly<Bool> {
  require fill is 0x00 | 0xff, cut <= image_size

  claim succeeds and result

  var flash: Image = [fill; image_size], buffer: Image = [0; image_size]
  params.save(edit buffer, number)
  spec behind = flash
  flash[..cut].copy_from(buffer[..cut])
  loaded = Params.load(flash) catch _ { return proof_only(true) }
  proof {
    erased_bytes_have_no_frame(behind, group_count, fill)
    params.image_is_whole(buffer, number)
    cut_shows_in_frames(flash, buffer, behind, group_count, cut)
    loaded.params.mending_is_exact(params)
  }

  proof_only(is_save(loaded, params, number, frame_repairs(flash, group_count)))
}

// Whatever becomes of the other image, a whole one is only passed over for a number that's as high.
pub fn load_beside(
  edit params: Params,
  number: u64,
  other: [u8],
  is_first: Bool,
) -> ProofOnly<Bool> {
  claim succeeds and result

  var flash: Image = [0; image_size]
  params.save(edit flash, number)
  proof params.image_is_whole(flash, number)
  chosen = if is_first { Params.load_newer(flash, other) } else { Params.load_newer(other, flash) }
  is_taken = (chosen.source is :first) == is_first
  proof if is_taken { chosen.params.mending_is_exact(params) }
  loaded = Loaded { params: chosen.params, number: chosen.number }
  proof_only(if is_taken { is_save(loaded, params, number, 0) } else { chosen.number >= number })
}

// Blank flash is refused, whatever its length.
pub fn load_erased(bytes: [u8], fill: u8) {
  claim if fill is 0x00 | 0xff and bytes.all(byte => byte == fill) { fails }

  proof if fill is 0x00 | 0xff and bytes.all(byte => byte == fill) {
    erased_bytes_have_no_frame(bytes, group_count, fill)
  }

  _ = Params.load(bytes)
}

// Any damage at all to an image, if each slot of parameters that's hit fails its check. The loaded
// table gives no value that the save didn't hold, and calls no key absent that the save wouldn't
// have. If a value is gone, the report has a loss.
pub fn load_damaged(saved: Params, bytes: [u8], key: u32) -> ProofOnly<Bool> {
  claim if saved.is_undamaged()
      and saved.is_consistent()
      and Params.in_image(bytes).has_no_slip_from(saved) {
    result
  }

  spec stored = Params.in_image(bytes)
  var loaded = Params.load(bytes) catch _ { return proof_only(true) }
  proof if saved.is_undamaged() and stored.has_no_slip_from(saved) {
    stored.damage_tells_no_lie(saved)
  }

  answer = loaded.params.get(key)
  report = loaded.params.take_report()
  proof_only(
    match answer {
      :found(value) => saved.value_of(key) == value
      :absent => not saved.may_have(key)
      :uncertain => saved.value_of(key) is none or report.losses > 0
    }
  )
}
