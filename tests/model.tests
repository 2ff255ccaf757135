// Compares the table with a plain Map, through its public calls alone.

import paramtable {
  Full, Lookup, ParamTable, Report, Uncertain, UnreportedLoss, group_bits, slot_bits,
}
import random
import ./helpers { answers, flip, image_of, listed, patrol_and_report }

// Keys that differ only in their low bits, or only in their high bits, or at random.
type Keys = numbered | high_bits | largest | scattered

// A call names its key by its place in the trial's list.
type Call = put(u8, u64) | add(u8, u64) | get(u8) | remove(u8) | patrol

type Trial<n> { params: ParamTable<n>, model: Map<u32, u64>, keys: List<u32>, rng: random.Rng }
  where n > 0

// There are more keys than slots, so the table fills up.
fn Trial.new<n>(kind: Keys, seed: u32) -> Trial<n> {
  require n > 0

  params = ParamTable<n>.new()
  var rng = random.new(seed), keys = List<u32>()
  while keys.size <= params.capacity() * 3 / 2 {
    index = u32(keys.size)
    keys.push_unique(match kind {
      :numbered => index
      :high_bits => index << 24
      :largest => u32.max_value() - index
      :scattered => u32(rng.below(1 << 32))
    })
  }

  Trial { params, model: Map(), keys, rng }
}

fn Trial.key_at<n>(self, index: u8) -> u32 { @keys[index % @keys.size] }

fn Trial.random_call<n>(edit self, store_percent: Int) -> Call {
  index = u8(@rng.below(@keys.size))
  if @rng.below(100) < store_percent {
    // One store in four is an addition, and about half of those to a stored key reach the limit.
    value = (u64(@rng.below(1 << 32)) << 32) | u64(@rng.below(1 << 32))
    return if @rng.below(4) == 0 { :add(index, value) } else { :put(index, value) }
  }

  match @rng.below(4) {
    0 => :get(index)
    1 => :patrol
    else => :remove(index)
  }
}

fn Trial.expected<n>(self, key: u32) -> Lookup {
  if @model.get(key) is some(value) { :found(value) } else { :absent }
}

fn Trial.expected_total<n>(self, key: u32, amount: u64) -> u64 {
  sum = i128(@model.get(key) else 0) + i128(amount)
  u64(min(sum, 18_446_744_073_709_551_615))
}

fn Trial.expect_exact<n>(edit self, call: Call) {
  match call {
    :put(index, value) => {
      key = @key_at(index)
      if @model.has(key) or @model.size < (n + 6) / 7 * 7 {
        expect @params.put(key, value) succeeds
        @model[key] = value
      } else {
        expect @params.put(key, value) fails Full {}
      }
    }
    :add(index, amount) => {
      key = @key_at(index)
      if @model.has(key) or @model.size < (n + 6) / 7 * 7 {
        total = @expected_total(key, amount)
        expect @params.add(key, amount) == total
        @model[key] = total
      } else {
        expect @params.add(key, amount) fails Full {}
      }
    }
    :get(index) => expect @params.get(@key_at(index)) == @expected(@key_at(index))
    :remove(index) => {
      key = @key_at(index)
      expect @params.remove(key) == @expected(key)
      _ = @model.swap_remove(key)
    }
    :patrol => @params.patrol()
  }
}

fn Trial.expect_every_key_exact<n>(edit self) {
  for key in copy @keys { expect @params.get(key) == @expected(key) }
}

fn Trial.run_undamaged<n>(take self, calls: [Call]) {
  for call in calls { @expect_exact(call) }
  @expect_every_key_exact()
  expect patrol_and_report(edit @params) == Report {}
}

// The sizes are one group, two with the second rounded up, three that fit exactly, and ten.
test "without damage, it's a Map" (calls: List<Call>, kind: Keys, seed: u32) {
  Trial<1>.new(kind, seed).run_undamaged(calls)
  Trial<8>.new(kind, seed).run_undamaged(calls)
  Trial<21>.new(kind, seed).run_undamaged(calls)
  Trial<65>.new(kind, seed).run_undamaged(calls)
}

fn Trial.run_with_single_flips<n>(take self) {
  store_percent = 20 + @rng.below(70)
  for _ in 0..30 {
    for start in 0..@params.bit_count() by group_bits {
      @params.flip_bit(start + @rng.below(group_bits))
    }

    for _ in 0..10 { @expect_exact(@random_call(store_percent)) }
    expect patrol_and_report(edit @params) == Report { repairs: u64((n + 6) / 7 + 1) }
  }

  @expect_every_key_exact()
}

test "with a flip in every group, it's still a Map, and reports each flip" (kind: Keys, seed: u32) {
  Trial<1>.new(kind, seed).run_with_single_flips()
  Trial<8>.new(kind, seed).run_with_single_flips()
  Trial<21>.new(kind, seed).run_with_single_flips()
  Trial<65>.new(kind, seed).run_with_single_flips()
}

// Under heavier damage, an answer is either the Map's or "uncertain". Returns the keys of the Map
// that are missing. It looks in a copy, so that the damage in the real table stays unmet.
fn Trial.missing_keys<n>(self) -> List<u32> {
  var missing = List<u32>()
  for key in @keys {
    var params = copy @params
    answer = params.get(key)
    if answer != :uncertain { expect answer == @expected(key) }
    if answer == :uncertain and @model.has(key) { missing.push(key) }
  }

  missing
}

// Returns the key that was stored, if any.
fn Trial.expect_honest<n>(edit self, call: Call) -> u32? {
  match call {
    :put(index, value) => {
      key = @key_at(index)
      _ = @params.put(key, value) catch _ {
        expect @model.size - @missing_keys().size == @params.capacity()
        return none
      }

      @model[key] = value
      expect @params.get(key) == :found(value)
      return key
    }
    :add(index, amount) => {
      key = @key_at(index)
      var looked_in = copy @params
      is_uncertain = looked_in.get(key) == :uncertain
      total = @params.add(key, amount) catch refusal {
        expect @params == looked_in and (refusal is Uncertain(_)) == is_uncertain
        expect is_uncertain or @model.size - @missing_keys().size == @params.capacity()
        return none
      }

      expect not is_uncertain and total == @expected_total(key, amount)
      @model[key] = total
      expect @params.get(key) == :found(total)
      return key
    }
    :get(index) => expect [@expected(@key_at(index)), :uncertain].has(@params.get(@key_at(index)))
    :remove(index) => {
      key = @key_at(index)
      expect [@expected(key), :uncertain].has(@params.remove(key))
      _ = @model.swap_remove(key)
    }
    :patrol => @params.patrol()
  }

  none
}

fn Trial.run_with_losses<n>(take self) {
  var missing_before = List<u32>()
  store_percent = 20 + @rng.below(70)
  groups = @params.patrol_steps()
  for _ in 0..12 {
    // The last group is spared here, so that the counts are complete.
    for _ in 0..@rng.below(groups + 3) { @params.flip_bit(@rng.below(groups * group_bits)) }

    for _ in 0..3 * groups {
      if @expect_honest(@random_call(store_percent)) is some(stored) {
        missing_before.retain(other => other != stored)
      }
    }

    missing = @missing_keys()
    report = patrol_and_report(edit @params)
    expect missing.count(key => not missing_before.has(key)) <= Int(report.losses)
    expect @missing_keys() == missing
    missing_before = copy missing

    if @rng.below(4) == 0 {
      @params.forget_losses()
      @model.retain((key, _) => not missing.has(key))
      missing_before = []
      @expect_every_key_exact()
    }
  }
}

test "under heavy damage it never lies, and each missing key is a reported loss" (
  kind: Keys,
  seed: u32,
) {
  Trial<1>.new(kind, seed).run_with_losses()
  Trial<8>.new(kind, seed).run_with_losses()
  Trial<21>.new(kind, seed).run_with_losses()
  Trial<65>.new(kind, seed).run_with_losses()
}

fn Trial.run_in_storms<n>(take self) {
  for _ in 0..20 {
    for _ in 0..@rng.below(@keys.size) { _ = @expect_honest(@random_call(100)) }
    for _ in 0..@rng.below(1 << @rng.below(10)) {
      @params.flip_bit(@rng.below(@params.bit_count()))
    }

    _ = @expect_honest(:remove(u8(@rng.below(@keys.size))))
    _ = @missing_keys()
    _ = patrol_and_report(edit @params)
    expect patrol_and_report(edit @params) == Report {}
  }
}

test "a storm over every stored bit can't make it lie, crash or hang" (kind: Keys, seed: u32) {
  Trial<1>.new(kind, seed).run_in_storms()
  Trial<8>.new(kind, seed).run_in_storms()
  Trial<21>.new(kind, seed).run_in_storms()
  Trial<65>.new(kind, seed).run_in_storms()
}

// What a report has to say of these flips in an undamaged table, worked out from README.md's rules.
fn report_on(flips: Set<Int>, bit_count: Int) -> Report {
  hit_slots = Set.of(flips.keys().map(bit => bit / slot_bits))
  var report = Report {}
  for start in 0..bit_count by group_bits {
    hit = [0, 1, 2, 3, 4, 5, 6, 7].filter(index => hit_slots.has(start / slot_bits + index))
    if hit.size == 1 { report.repairs += 1 }
    if hit.size > 1 {
      report.losses += u64(hit.count(index => index < 7))

      // The two counts are in the first two slots of the last group.
      if start + group_bits == bit_count and hit[0] < 2 { report.is_partial = true }
    }
  }

  report
}

fn Trial.run_recoveries<n>(take self) {
  bit_count = @params.bit_count()
  for _ in 0..12 {
    for _ in 0..@rng.below(@keys.size) { @expect_exact(@random_call(80)) }

    // The table's own group gets up to three flips, besides its share of the rest.
    var flips = Set<Int>()
    for _ in 0..@rng.below(4) { flips.add(bit_count - 1 - @rng.below(group_bits)) }
    for _ in 0..@rng.below(2 * @params.patrol_steps() + 2) { flips.add(@rng.below(bit_count)) }
    for bit in flips { @params.flip_bit(bit) }
    report = report_on(flips, bit_count)

    // Some of the damage is met by other calls first, and the rest by forget_losses.
    for _ in 0..@rng.below(4) { _ = @expect_honest(@random_call(30)) }
    missing = @missing_keys()
    if report.losses > 0 {
      expect @params.forget_losses() fails UnreportedLoss {}
      expect @missing_keys() == missing
      expect @params.take_report() == report
      expect @params.forget_losses() succeeds
    } else {
      expect @params.forget_losses() succeeds
      expect @params.take_report() == report
    }

    expect missing.size <= Int(report.losses)
    @model.retain((key, _) => not missing.has(key))
    @expect_every_key_exact()
    expect patrol_and_report(edit @params) == Report {}
  }
}

test "it reports exactly and recovers, even if its own group is hit" (kind: Keys, seed: u32) {
  Trial<1>.new(kind, seed).run_recoveries()
  Trial<8>.new(kind, seed).run_recoveries()
  Trial<21>.new(kind, seed).run_recoveries()
  Trial<65>.new(kind, seed).run_recoveries()
}

// Each reset saves a table that may have unmet damage, and carries on with what it loads. The same
// bits flip in the image and in the table that was saved, so the two have to stay alike.
fn Trial.run_with_resets<n>(take self) {
  require n > 0

  bit_count = @params.bit_count()
  for number in 0..12 {
    for _ in 0..@rng.below(@keys.size) { _ = @expect_honest(@random_call(80)) }
    for _ in 0..@rng.below(@params.patrol_steps() + 2) { @params.flip_bit(@rng.below(bit_count)) }

    @expect_honest_list()
    var patrolled = copy @params, image = image_of(edit @params, u64(number))
    @expect_like(patrolled)

    for _ in 0..@rng.below(2 * @params.patrol_steps() + 2) {
      bit = @rng.below(bit_count)
      @params.flip_bit(bit)
      flip(edit image, group_bits + bit)
    }

    loaded = ParamTable<n>.load(image)
    expect loaded.number == u64(number)
    @expect_like(replace(edit @params, loaded.params))

    missing = @missing_keys()
    if @rng.below(3) == 0 {
      _ = @params.take_report()
      @params.forget_losses()
      @model.retain((key, _) => not missing.has(key))
      @expect_every_key_exact()
    }
  }
}

// The list has the Map's entries, less those that are lost, and listing is like a patrol.
fn Trial.expect_honest_list<n>(self) {
  var trial = copy self
  (entries, is_complete) = listed(edit trial.params)
  trial.expect_like(@params)
  missing = @missing_keys()
  expect entries
    == @model.map((key, value) => (key, value)).filter(entry => not missing.has(entry.0)).sorted()

  // These keys have every home, in a table of any of the sizes here.
  expect is_complete == not answers(trial.params).has(:uncertain)
}

// The table has the report and the answers that the other has after a round of the patrol.
fn Trial.expect_like<n>(self, take other: ParamTable<n>) {
  var params = copy @params
  expect params.take_report() == patrol_and_report(edit other)
  expect patrol_and_report(edit params) == Report {}
  for key in @keys { expect params.get(key) == other.get(key) }
}

test "through resets it never lies, and an image is damaged as memory is" (kind: Keys, seed: u32) {
  Trial<1>.new(kind, seed).run_with_resets()
  Trial<8>.new(kind, seed).run_with_resets()
  Trial<21>.new(kind, seed).run_with_resets()
  Trial<65>.new(kind, seed).run_with_resets()
}
