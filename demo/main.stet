// A day in orbit: one flipped bit that's repaired, and then damage that can't be.
import paramtable { Lookup, ParamTable, group_bits, slot_bits }

// Every parameter, with its key and the value that it has at launch.
table Param      | key: u32 | at_launch: u64 {
  beacon_seconds | 0x100    | 30
  heater_on_mv   | 0x200    | 1850
  battery_low_mv | 0x201    | 6400
  radio_hz       | 0x300    | 437_425_000
}

type Params = ParamTable<56>

fn describe(answer: Lookup) -> Text {
  match answer {
    :found(value) => "{value}"
    :absent => "absent"
    :uncertain => "uncertain"
  }
}

fn print_report(edit params: Params) {
  report = params.take_report()
  Console.print("  repairs: {report.repairs}, losses: {report.losses}")
}

fn main() {
  var params = Params.new()
  for param in Param.all { params.put(param.key, param.at_launch) }
  radio = Param.radio_hz.key
  radio_bit = params.first_bit_of(radio) else panic("it was just stored")

  Console.print("A bit flips in the radio's frequency, and the lookup repairs it.")
  params.flip_bit(radio_bit + 20)
  Console.print("  radio_hz is {describe(params.get(radio))}")
  print_report(edit params)

  Console.print("A bit flips in every group, and the patrol repairs them.")
  for start in 0..params.bit_count() by group_bits { params.flip_bit(start + 777) }
  for _ in 0..params.patrol_steps() { params.patrol() }
  print_report(edit params)

  Console.print("The radio's slot and its parity are both hit, which is beyond repair.")
  params.flip_bit(radio_bit)
  params.flip_bit(radio_bit - radio_bit % group_bits + 7 * slot_bits)
  for param in Param.all {
    Console.print("  {param.name} is {describe(params.get(param.key))}")
  }

  Console.print("  a key that was never stored is {describe(params.get(0x999))}")
  print_report(edit params)

  Console.print("The flight software restores what's uncertain, and forgets the loss.")
  for param in Param.all {
    if params.get(param.key) is :uncertain { params.put(param.key, param.at_launch) }
  }

  params.forget_losses()
  Console.print("  radio_hz is {describe(params.get(radio))}")
}
