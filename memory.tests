import ./ledger { Report }
import ./slot { slot_bits }

// In a picture, "." is empty, "u" is used, "U" is used and doubted, "?" is vacant and doubted, and
// "x" is damaged. A space comes between groups.
fn groups_from(picture: Str) -> List<Group> {
  picture.words().map(word => {
    var group = Group.new()
    for index, mark in word.bytes {
      if mark != '.' {
        group.write_in_snapshot(index, Slot.holding(u32(index), 1, false))
      }

      if mark == 'x' { group.flip(index * slot_bits) }
    }

    group
  })
}

fn picture_of(groups: [Group]) -> Text {
  groups
    .map(group => group.slots[..data_slots].map(slot => mark_of(slot.state())).join(""))
    .join(" ")
}

table mark_of(state: State) -> Str {
  :empty          => "."
  :used           => "u"
  :doubted_used   => "U"
  :doubted_vacant => "?"
  :damaged        => "x"
}

fn after_reading(picture: Str, at: Size) -> Text {
  var groups = groups_from(picture), ledger = Ledger.new()
  _ = read_checked(edit groups, edit ledger, at)
  picture_of(groups)
}

test "a read repairs the slot that it meets, and nothing else" {
  var groups = groups_from("uuxu... x......"), ledger = Ledger.new()
  expect read_checked(edit groups, edit ledger, 2) == (Slot.holding(2, 1, false), :used)
  expect picture_of(groups) == "uuuu... x......"
  expect ledger.take_report() == Report { repairs: 1 }
}

test "a loss casts doubt on just the run that leads to it" {
  expect after_reading("u.uxuxu u......", 3) == "u.U?U?u u......"
  expect after_reading("ux.u.ux .......", 1) == "U?.u.U? ......."
}

test "doubt crosses groups, and wraps around the table" {
  expect after_reading("uxx.... ....... u.uuuuu", 1) == "U??.... ....... u.UUUUU"
}

test "damage in that run is mended on the way" {
  expect after_reading("..u.uxu xx.....", 7) == "..u.UUU ??....."
  expect after_reading("ux.x.uu xx..... .....uu", 7) == "U?.?.UU ??..... .....UU"
}

test "a run that leaves its group has every group mended, and casts no doubt beyond itself" {
  expect after_reading("ux..uxx u.x...u xx..u..", 14) == "U?..U?? u.u...U ??..u.."
}

test "a run can lead all the way around" {
  expect after_reading("uuxxuuu uuuuuuu", 2) == "UU??UUU UUUUUUU"
  expect after_reading("xxuuuuu uuxx.uu", 0) == "??UUUUU UU??.UU"
}
