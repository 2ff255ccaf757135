// A day in orbit: one flipped bit that's repaired, damage that can't be, and then a reset.
import paramtable { Lookup, ParamTable, group_bits, slot_bits }

// Every parameter, with its key and the value that it has at launch.
table Param      | key: u32 | at_launch: u64 {
  beacon_seconds | 0x100    | 30
  heater_on_mv   | 0x200    | 1850
  battery_low_mv | 0x201    | 6400
  radio_hz       | 0x300    | 437_425_000
}

// A counter needs no value at launch.
const boot_count: u32 = 0x001

// This is only stored until the antenna has opened.
const antenna_tries_left: u32 = 0x400

type Params = ParamTable<56>

// This stands in for two pages of flash, which start out erased and outlast a reset.
const page_size = 2048
type Page = [u8; page_size]
type Flash { first: Page = [0xff; page_size], second: Page = [0xff; page_size] }

fn describe(answer: Lookup) -> Text {
  match answer {
    :found(value) => "{value}"
    :absent => "absent"
    :uncertain => "uncertain"
  }
}

fn print_report(edit params: Params) {
  report = params.take_report()
  Console.print("  repairs: {report.repairs}, losses: {report.losses}")
}

fn count_boot(edit params: Params) {
  boots = params.add(boot_count, 1) catch refusal {
    Console.print("  this boot wasn't counted: {refusal}")
    return
  }

  Console.print("  this is boot {boots}")
}

fn open_antenna(edit params: Params) {
  params.put(antenna_tries_left, 3)

  // It opens at the first try, so the parameter's slot can be freed.
  _ = params.remove(antenna_tries_left)
}

// Call this after taking the report.
fn recover(edit params: Params) {
  for param in Param.all {
    if params.get(param.key) is :uncertain { params.put(param.key, param.at_launch) }
  }

  if params.get(boot_count) is :uncertain { Console.print("  the boot count was lost") }
  params.forget_losses() catch refusal { Console.print("  recovery isn't finished: {refusal}") }
}

fn main() {
  var flash = Flash {}
  run_until_power_fails(edit flash)
  start_after_reset(edit flash)
}

fn run_until_power_fails(edit flash: Flash) {
  Console.print("The satellite starts for the first time.")
  var params = Params.new()
  count_boot(edit params)
  for param in Param.all { params.put(param.key, param.at_launch) }
  open_antenna(edit params)
  radio = Param.radio_hz.key
  radio_bit = params.first_bit_of(radio) else panic("it was just stored")

  Console.print("A bit flips in the radio's frequency, and the lookup repairs it.")
  params.flip_bit(radio_bit + 20)
  Console.print("  radio_hz is {describe(params.get(radio))}")
  print_report(edit params)

  Console.print("A bit flips in every group, and the patrol repairs them.")
  for start in 0..params.bit_count() by group_bits { params.flip_bit(start + 777) }
  for _ in 0..params.patrol_steps() { params.patrol() }
  print_report(edit params)

  Console.print("The radio's slot and its parity are both hit, which is beyond repair.")
  params.flip_bit(radio_bit)
  params.flip_bit(radio_bit - radio_bit % group_bits + 7 * slot_bits)
  for param in Param.all {
    Console.print("  {param.name} is {describe(params.get(param.key))}")
  }

  Console.print("  a key that was never stored is {describe(params.get(0x999))}")
  print_report(edit params)

  Console.print("The flight software restores what's uncertain, and forgets the loss.")
  recover(edit params)
  Console.print("  radio_hz is {describe(params.get(radio))}")

  Console.print("It saves to each image in turn, and the power fails halfway through save 3.")
  params.save(edit flash.first, 1)
  params.put(radio, 437_500_000)
  params.save(edit flash.second, 2)
  params.put(radio, 437_600_000)
  var buffer = [u8(0); page_size]
  params.save(edit buffer, 3)
  half = Params.image_size() / 2
  flash.first[..half].copy_from(buffer[..half])
}

fn start_after_reset(edit flash: Flash) {
  Console.print("A bit flips in the image that's whole. After the reset, it's loaded and listed.")
  flash.second[300] ^= 0x10
  var chosen = Params.load_newer(flash.first, flash.second)
  Console.print("  save {chosen.number} is in the {chosen.source.name} image")
  if chosen.is_other_refused { Console.print("  the other image was refused") }

  // A loss that was reported before the save isn't reported again, so only the list shows it.
  if not chosen.params.list().is_complete {
    Console.print("  some keys are uncertain, so they're restored")
    print_report(edit chosen.params)
    recover(edit chosen.params)
  }

  count_boot(edit chosen.params)
  listing = chosen.params.list()
  for entry in listing.entries() { Console.print("  0x{entry.key.hex(3)} is {entry.value}") }
  Console.print("  the list is {if listing.is_complete { "complete" } else { "incomplete" }}")
  print_report(edit chosen.params)

  Console.print("The next save goes over the image that wasn't taken.")
  edit spare = if chosen.source is :first { flash.second } else { flash.first }

  // What's left of a refused image may have the next number, which mustn't be behind a cut.
  if chosen.is_other_refused { spare.fill(0xff) }
  chosen.params.save(edit spare, chosen.number + 1)
  next = Params.load_newer(flash.first, flash.second)
  Console.print("  save {next.number} is in the {next.source.name} image")
}
