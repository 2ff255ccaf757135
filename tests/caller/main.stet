// A program that test/release.sh releases apart from this package. It panics at a wrong answer.
import paramtable { Entry, ParamTable }

fn check(is_right: Bool, what: Str) {
  if not is_right { panic("{what} is wrong") }
}

fn list_save_and_load<n>() {
  require n > 0

  var params = ParamTable<n>.new()
  params.put(1, 10)
  listing = params.list()
  check(listing.entries() == [Entry { key: 1, value: 10 }] and listing.is_complete, "the list")

  var first = List.filled(ParamTable<n>.image_size(), u8(0)), second = copy first
  params.save(edit first, 1)
  params.put(1, 20)
  params.save(edit second, 2)

  var loaded = ParamTable<n>.load(first)
  check(loaded.number == 1 and loaded.params.get(1) == :found(10), "the first image")

  var newer = ParamTable<n>.load_newer(first, second)
  check(newer.number == 2 and newer.params.get(1) == :found(20), "the newer image")
}

fn main() {
  list_save_and_load<7>()
  list_save_and_load<200>()
}
