// A program that test/release.sh releases apart from this package. It fails at a wrong answer.
import paramtable { Entry, ParamTable, Report }

data Wrong { what: Text }

fn check(is_right: Bool, what: Str) {
  if not is_right { fail Wrong { what } }
}

fn list_save_and_load<n>() {
  require n > 0

  var params = ParamTable<n>.new()
  params.put(1, 10)
  listing = params.list()
  check(listing.entries() == [Entry { key: 1, value: 10 }] and listing.is_complete, "the list")

  var first = List.filled(ParamTable<n>.image_size(), u8(0)), second = copy first
  params.save(edit first, 1)
  params.put(1, 20)
  params.save(edit second, 2)

  var loaded = ParamTable<n>.load(first)
  check(loaded.number == 1 and loaded.params.get(1) == :found(10), "the first image")

  var newer = ParamTable<n>.load_newer(first, second)
  check(newer.number == 2 and newer.params.get(1) == :found(20), "the newer image")
}

fn make_the_other_calls<n>() {
  require n > 0

  var params = ParamTable<n>.new()
  check(params.capacity() >= n, "the capacity")
  check(params.add(1, 10) == 10, "the total")
  if params.first_bit_of(1) is some(bit) and bit < params.bit_count() { params.flip_bit(bit) }
  params.flip_bit(params.bit_count() - 1)
  for _ in 0..params.patrol_steps() { params.patrol() }
  check(params.take_report() == Report { repairs: 2 }, "the report")
  params.forget_losses()
  check(params.remove(1) == :found(10), "the removal")
}

fn make_every_call<n>() {
  require n > 0

  list_save_and_load<n>()
  make_the_other_calls<n>()
}

// A release proves each size by itself.
fn main() {
  make_every_call<1>()
  make_every_call<7>()
  make_every_call<56>()
  make_every_call<100>()
  make_every_call<200>()
  make_every_call<87_000>()
}
