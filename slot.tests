test "a new slot is in the state that it was given" (key: u32, value: u64) {
  expect Slot.vacant(false).state() == :empty
  expect Slot.vacant(true).state() == :doubted_vacant
  expect Slot.holding(key, value, false).state() == :used
  expect Slot.holding(key, value, true).state() == :doubted_used
}

test "one flipped bit fails the check" (key: u32, value: u64, is_doubted: Bool) {
  for bit in 0..slot_bits {
    expect Slot.holding(key, value, is_doubted).flipped(bit).state() == :damaged
    expect Slot.vacant(is_doubted).flipped(bit).state() == :damaged
  }
}

test "memory that's wiped or filled with one byte fails the check" {
  for byte in 0..256 {
    word = u32(byte) * 0x0101_0101
    expect Slot { value: u64(word) * 0x1_0000_0001, key: word, check: word }.state() == :damaged
  }
}

test "the checksum is linear" (a: Slot, b: Slot) {
  expect a.xor(b).syndrome() == a.syndrome() ^ b.syndrome()
}

// By linearity, flips go unnoticed just if their syndromes XOR to the difference of two codes. Five
// flips are two and three, so this meets in the middle, and covers all 275 million cases.
test "no five flipped bits or fewer pass the check" {
  singles = List.filled_by(slot_bits, bit => {
    Slot { value: 0, key: 0, check: 0 }.flipped(bit).syndrome()
  })

  var up_to_two = Set.of(singles)
  up_to_two.add(0)
  for a in 0..slot_bits {
    for b in 0..a { up_to_two.add(singles[a] ^ singles[b]) }
  }

  // No two of these sets of flips cancel out.
  expect up_to_two.size == 1 + slot_bits + slot_bits * (slot_bits - 1) / 2

  changes = [used_code, doubted_vacant_code, doubted_used_code].map(code => code ^ empty_code)
  expect changes[0] ^ changes[1] == changes[2]
  for syndrome in up_to_two {
    expect not changes.any(change => up_to_two.has(syndrome ^ change))
  }

  var unnoticed = 0
  for a in 0..slot_bits {
    for b in 0..a {
      for c in 0..b {
        three = singles[a] ^ singles[b] ^ singles[c]
        if up_to_two.has(three) or changes.any(change => up_to_two.has(three ^ change)) {
          unnoticed += 1
        }
      }
    }
  }

  expect unnoticed == 0
}

// A fault in a bus or a row of memory is regular, so the odds for random damage don't apply to it.
// By linearity, whether flips pass the check doesn't depend on what the slot holds.
test "no unbroken run of flipped bits passes the check" {
  for first in 0..slot_bits {
    var slot = Slot.vacant(false)
    for bit in first..slot_bits {
      slot = slot.flipped(bit)
      expect slot.state() == :damaged
    }
  }
}

test "no 16-bit pattern of flips passes the check by repeating across words" {
  for words in 1..16 {
    for pattern in 1..1 << 16 {
      var masks = [u32(0); 4]
      for word in 0..4 {
        if (words >> word) & 1 == 1 { masks[word] = u32(pattern) * 0x1_0001 }
      }

      [low, high, key, check] = masks
      flips = Slot { value: (u64(high) << 32) | u64(low), key, check }
      expect Slot.vacant(false).xor(flips).state() == :damaged
    }
  }
}

test "a small value that's filled with zeros, ones or alternating bits fails the check" {
  fill = u64(each(0x00, 0xff, 0x55, 0xaa)) * 0x0101_0101_0101_0101
  for number in -100_000..=100_000 {
    slot = Slot.holding(1, u64.wrap(number), false)
    expect Slot { ..slot, value: fill }.is_intact() == (slot.value == fill)
  }
}
