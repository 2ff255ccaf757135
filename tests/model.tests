// Compares the table with a plain Map, through its public calls alone.

import paramtable { Full, Lookup, ParamTable, Report, UnreportedLoss, group_bits, slot_bits }
import random

// There are more keys than slots, so the table fills up.
const key_count = 32

type Key = u32 where it < key_count
type Params = ParamTable<21>
type Call = put(Key, u64) | get(Key) | remove(Key) | patrol

fn random_call(edit rng: random.Rng, put_percent: Int) -> Call {
  key = Key(rng.below(key_count))
  if rng.below(100) < put_percent { return :put(key, u64(rng.below(1 << 60))) }
  match rng.below(4) {
    0 => :get(key)
    1 => :patrol
    else => :remove(key)
  }
}

// A whole round of the patrol.
fn sweep(edit params: Params) -> Report {
  for _ in 0..params.patrol_steps() { params.patrol() }
  params.take_report()
}

fn lookup_in(model: Map<u32, u64>, key: u32) -> Lookup {
  if model.get(key) is some(value) { :found(value) } else { :absent }
}

fn expect_exact(edit params: Params, edit model: Map<u32, u64>, call: Call) {
  match call {
    :put(key, value) => if model.has(key) or model.size < 21 {
      expect params.put(key, value) succeeds
      model[key] = value
    } else {
      expect params.put(key, value) fails Full {}
    }
    :get(key) => expect params.get(key) == lookup_in(model, key)
    :remove(key) => {
      expect params.remove(key) == lookup_in(model, key)
      _ = model.swap_remove(key)
    }
    :patrol => params.patrol()
  }
}

test "without damage, it's a Map" (calls: List<Call>) {
  var params = Params.new(), model = Map<u32, u64>()
  for call in calls { expect_exact(edit params, edit model, call) }
  for key in 0..key_count { expect params.get(u32(key)) == lookup_in(model, u32(key)) }
  expect sweep(edit params) == Report {}
}

test "with a flip in every group, it's still a Map, and reports each flip" (seed: u32) {
  var params = Params.new(), model = Map<u32, u64>(), rng = random.new(seed)
  put_percent = 20 + rng.below(70)
  for _ in 0..30 {
    for start in 0..params.bit_count() by group_bits {
      params.flip_bit(start + rng.below(group_bits))
    }

    for _ in 0..10 {
      expect_exact(edit params, edit model, random_call(edit rng, put_percent))
    }

    expect sweep(edit params) == Report { repairs: 4 }
  }

  for key in 0..key_count { expect params.get(u32(key)) == lookup_in(model, u32(key)) }
}

// Under heavier damage, an answer is either the Map's or "uncertain". Returns the keys of the Map
// that are missing. It looks in a copy, so that the damage in the real table stays unmet.
fn missing_keys(params: Params, model: Map<u32, u64>) -> List<u32> {
  var missing = List<u32>()
  for key in 0..key_count {
    var trial = copy params
    answer = trial.get(u32(key))
    if answer != :uncertain { expect answer == lookup_in(model, u32(key)) }
    if answer == :uncertain and model.has(u32(key)) { missing.push(u32(key)) }
  }

  missing
}

test "under heavy damage it never lies, and each missing key is a reported loss" (seed: u32) {
  var params = Params.new(), model = Map<u32, u64>(), rng = random.new(seed)
  put_percent = 20 + rng.below(70)
  var missing_before = List<u32>()
  for _ in 0..12 {
    // The last group is spared here, so that the counts are complete.
    for _ in 0..rng.below(6) { params.flip_bit(rng.below(3 * group_bits)) }
    for _ in 0..8 {
      match random_call(edit rng, put_percent) {
        :put(key, value) => {
          _ = params.put(key, value) catch _ {
            expect model.size - missing_keys(params, model).size == 21
            continue
          }

          model[key] = value
          expect params.get(key) == :found(value)
          missing_before.retain(other => other != key)
        }
        :get(key) => expect [lookup_in(model, key), :uncertain].has(params.get(key))
        :remove(key) => {
          expect [lookup_in(model, key), :uncertain].has(params.remove(key))
          _ = model.swap_remove(key)
        }
        :patrol => params.patrol()
      }
    }

    missing = missing_keys(params, model)
    report = sweep(edit params)
    expect missing.count(key => not missing_before.has(key)) <= Int(report.losses)
    expect missing_keys(params, model) == missing
    missing_before = copy missing

    if rng.below(4) == 0 {
      params.forget_losses()
      model.retain((key, _) => not missing.has(key))
      missing_before = []
      for key in 0..key_count { expect params.get(u32(key)) == lookup_in(model, u32(key)) }
    }
  }
}

test "a storm over every stored bit can't make it lie, crash or hang" (seed: u32) {
  var params = Params.new(), model = Map<u32, u64>(), rng = random.new(seed)
  for _ in 0..20 {
    for _ in 0..rng.below(30) {
      (key, value) = (u32(rng.below(key_count)), u64(rng.below(1000)))
      _ = params.put(key, value) catch _ { continue }
      model[key] = value
    }

    for _ in 0..rng.below(1 << rng.below(10)) { params.flip_bit(rng.below(params.bit_count())) }
    gone = u32(rng.below(key_count))
    expect [lookup_in(model, gone), :uncertain].has(params.remove(gone))
    _ = model.swap_remove(gone)
    _ = missing_keys(params, model)
    _ = sweep(edit params)
    expect sweep(edit params) == Report {}
  }
}
