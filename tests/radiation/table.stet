// The table as a C library, so that test/radiation.sh can damage its memory in the middle of a
// call.
import paramtable { Entry, Lookup, ParamTable, Report }

const size = 200

pub type Table { params: ParamTable<size> }

// `refused` is any failure that isn't for uncertainty.
pub type Kind = done | found | absent | uncertain | refused
pub data Answer { kind: Kind, value: u64 = 0 }
pub data Listed { count: Size, is_complete: Bool }

fn answer_of(lookup: Lookup) -> Answer {
  match lookup {
    :found(value) => Answer { kind: :found, value }
    :absent => Answer { kind: :absent }
    :uncertain => Answer { kind: :uncertain }
  }
}

export fn new() -> Table { Table { params: ParamTable.new() } }

export fn get(edit table: Table, key: u32) -> Answer { answer_of(table.params.get(key)) }

export fn remove(edit table: Table, key: u32) -> Answer { answer_of(table.params.remove(key)) }

export fn put(edit table: Table, key: u32, value: u64) -> Answer {
  table.params.put(key, value) catch _ { return Answer { kind: :refused } }
  Answer { kind: :done }
}

export fn add(edit table: Table, key: u32, amount: u64) -> Answer {
  total = table.params.add(key, amount) catch refusal {
    return Answer { kind: if refusal is paramtable.Uncertain(_) { :uncertain } else { :refused } }
  }

  Answer { kind: :found, value: total }
}

export fn patrol(edit table: Table) { table.params.patrol() }

export fn take_report(edit table: Table) -> Report { table.params.take_report() }

export fn forget_losses(edit table: Table) -> Answer {
  table.params.forget_losses() catch _ { return Answer { kind: :refused } }
  Answer { kind: :done }
}

export fn list(edit table: Table, edit room: [Entry]) -> Listed {
  listing = table.params.list()
  entries = listing.entries()
  room[..entries.size].copy_from(entries)
  Listed { count: entries.size, is_complete: listing.is_complete }
}

export fn save(edit table: Table, edit image: [u8]) {
  table.params.save(edit image, 1) catch _ { panic("the image should fit") }
}

export fn load(edit table: Table, image: [u8]) {
  loaded = ParamTable<size>.load(image) catch _ { panic("the image should be whole") }
  table.params = loaded.params
}

export fn flip_bit(edit table: Table, bit: Size) { table.params.flip_bit(bit) }

export fn first_bit_of(table: Table, key: u32) -> Size {
  table.params.first_bit_of(key) else panic("the key should be stored")
}
