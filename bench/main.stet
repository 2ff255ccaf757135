// Times each call, on a table of a satellite's size and on a far larger one. A Map, which checks
// nothing, is the yardstick.
import paramtable { ParamTable, group_bits }
import random

const calls = 2_000_000

// The step returns a number that's printed, so that the compiler can't drop its work.
fn time_each(name: Str, count: Int, step: fn(Int) -> u64) {
  start = Clock.monotonic()
  var total: u64 = 0
  for turn in 0..count { total = total +% step(turn) }
  ns = (Clock.monotonic() - start).float_seconds() * 1e9 / F64(count)
  Console.print("  {name.pad_end(22)}{ns.to_fixed(1).pad_start(10)} ns  ({total % 1000})")
}

fn measure<n>(title: Str, keys: [u32]) {
  require n > 0, keys.size.is_power_of_two()

  var params = ParamTable<n>.new(), map = Map<u32, u64>(), rng = random.new(2)
  for key in keys {
    params.put(key, key)
    map[key] = key
  }

  Console.print("{keys.size} {title} in {params.capacity()} slots")
  order = List.filled_by(1 << 16, _ => keys[rng.below(keys.size)])
  time_each("Map.get", calls, turn => map.get(order[turn % 65536]) else 0)
  time_each("get, found", calls, turn => {
    if params.get(order[turn % 65536]) is :found(value) { value } else { 0 }
  })

  time_each("get, absent", calls, turn => u64(params.get(~order[turn % 65536]) is :absent))
  time_each("put, replacing", calls, turn => {
    params.put(order[turn % 65536], u64(turn)) catch _ { panic("the key has a slot") }
    1
  })

  time_each("get and put", calls, turn => {
    :found(count) = params.get(order[turn % 65536]) else panic("the key is stored")
    params.put(order[turn % 65536], count + 1) catch _ { panic("the key has a slot") }
    count + 1
  })

  time_each("add", calls, turn => {
    params.add(order[turn % 65536], 1) catch _ { panic("the key is stored") }
  })

  time_each("remove and put", calls, turn => {
    _ = params.remove(order[turn % 65536])
    params.put(order[turn % 65536], u64(turn)) catch _ { panic("a slot was just freed") }
    1
  })

  time_each("patrol", calls, _ => {
    params.patrol()
    1
  })

  time_each("patrol, repairing", calls, turn => {
    params.flip_bit(turn % params.patrol_steps() * group_bits + turn % group_bits)
    params.patrol()
    1
  })

  time_each("take_report", calls, _ => params.take_report().repairs)
  time_each("forget_losses", calls / params.patrol_steps(), _ => {
    params.forget_losses() catch _ { panic("nothing was lost") }
    1
  })

  var image = List.filled(ParamTable<n>.image_size(), u8(0))
  time_each("save", calls / params.patrol_steps(), turn => {
    params.save(edit image, u64(turn)) catch _ { panic("the image fits") }
    image[0]
  })

  time_each("load_newer", calls / params.patrol_steps(), _ => {
    var loaded = ParamTable<n>.load_newer(image, image) catch _ { panic("the image is whole") }
    loaded.params.take_report().repairs + loaded.number
  })

  time_each("list", calls / params.patrol_steps(), _ => {
    listing = params.list()
    listing.entries().sum(entry => entry.value % 2)
  })
}

fn main() {
  var rng = random.new(1)
  scattered = List.filled_by(1 << 16, _ => u32(rng.below(1 << 31)))
  measure<340>("numbered keys", List.filled_by(256, index => u32(index)))
  measure<340>(
    "keys by subsystem",
    List.filled_by(256, index => u32(index / 8 * 0x1_0000 + index % 8)),
  )
  measure<340>("random keys", scattered[..256])
  measure<87_000>("random keys", scattered)
}
