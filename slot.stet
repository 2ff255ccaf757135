// A checked slot: 128 bits that hold one parameter, and show whether they've been damaged.
//
// A slot has no "occupied" bit for a flip to clear. Its check word is the checksum of its key and
// value, XORed with one of four codes, and which code it is gives the slot's state. Any other
// result means damage. Two intact slots differ in at least six bits, whatever their states.

pub const slot_bits = 128

pub type SlotBit = Int where 0 <= it < slot_bits

pub data Slot { value: u64, key: u32, check: u32 }

// A slot is doubted if a key whose probe starts there may have been lost. A probe only ends at a
// slot that's neither used nor doubted.
pub type State = empty | used | doubted_vacant | doubted_used | damaged

// The four codes XOR to zero, so the XOR of an odd number of intact slots is intact too. That is
// what gives a parity slot its check. They were found by a search, like the checksum's constants,
// and the tests confirm the distance of six bits.
const empty_code: u32 = 0x95e7_61d1
const used_code: u32 = 0x7981_c656
const doubted_vacant_code: u32 = 0xe1e4_85e1
const doubted_used_code: u32 = 0x0d82_2266

pub fn Slot.vacant(is_doubted: Bool) -> Slot {
  claim result.state() == (if is_doubted { State.doubted_vacant } else { State.empty }) by bits
  claim result.value == 0

  sealed(0, 0, if is_doubted { doubted_vacant_code } else { empty_code })
}

pub fn Slot.holding(key: u32, value: u64, is_doubted: Bool) -> Slot {
  claim result.state() == (if is_doubted { State.doubted_used } else { State.used }) by bits
  claim result.key == key and result.value == value

  sealed(key, value, if is_doubted { doubted_used_code } else { used_code })
}

fn sealed(key: u32, value: u64, code: u32) -> Slot {
  Slot { value, key, check: checksum(key, value) ^ code }
}

// A copy, for which each field is read once. A plain name for a slot, even with `copy`, lets the
// compiler read the original again after it's been checked, as a build with --min does.
pub inline fn Slot.snapshot(self) -> Slot { Slot { value: @value, key: @key, check: @check } }

fn Slot.syndrome(self) -> u32 { @check ^ checksum(@key, @value) }

pub fn Slot.state(self) -> State {
  match @syndrome() {
    slot.used_code => :used
    slot.empty_code => :empty
    slot.doubted_used_code => :doubted_used
    slot.doubted_vacant_code => :doubted_vacant
    else => :damaged
  }
}

pub fn Slot.is_intact(self) -> Bool { @state() is not :damaged }

pub fn State.is_used(self) -> Bool { self is :used | :doubted_used }

pub fn State.is_doubted(self) -> Bool { self is :doubted_vacant | :doubted_used }

pub fn Slot.xor(self, other: Slot) -> Slot {
  Slot { value: @value ^ other.value, key: @key ^ other.key, check: @check ^ other.check }
}

// Bits 0 to 63 are the value, 64 to 95 the key, and 96 to 127 the check.
pub fn Slot.flipped(self, bit: SlotBit) -> Slot {
  claim if @is_intact() { not result.is_intact() } by {
    syndrome_is_linear(self, only_bit(bit))
    one_bit_changes_no_code_to_another(@syndrome(), bit)
  }

  @xor(only_bit(bit))
}

fn only_bit(bit: SlotBit) -> Slot {
  Slot {
    value: if bit < 64 { u64(1) << bit } else { 0 },
    key: if 64 <= bit < 96 { u32(1) << (bit - 64) } else { 0 },
    check: if 96 <= bit { u32(1) << (bit - 96) } else { 0 },
  }
}

// A linear checksum. It's several times as fast as a CRC of the same bytes, and has no lookup table
// that could itself be damaged.
fn checksum(key: u32, value: u64) -> u32 {
  low = u32.wrap(value)
  high = u32.wrap(value >> 32)
  mixed = spread(key, 29, 8) ^ spread(low, 10, 4) ^ spread(high, 17, 6)
  mixed ^ mixed.rotate_left(11) ^ mixed.rotate_left(24)
}

// Rotations alone would leave a word of all ones as it is, so two inverted words would cancel out.
// Each word has a shift of its own to prevent that.
inline fn spread(word: u32, rotation: Int, shift: Int) -> u32 {
  word ^ word.rotate_left(rotation) ^ (word >> shift)
}

spec fn is_code(word: u32) -> Bool {
  word == empty_code
    or word == used_code
    or word == doubted_vacant_code
    or word == doubted_used_code
}

proof fn syndrome_is_linear(a: Slot, b: Slot) {
  claim a.xor(b).syndrome() == a.syndrome() ^ b.syndrome() by bits
}

proof fn one_bit_changes_no_code_to_another(code: u32, bit: SlotBit) {
  claim if is_code(code) { not is_code(code ^ only_bit(bit).syndrome()) } by bits
}

pub proof fn xor_of_three_is_intact(a: Slot, b: Slot, c: Slot) {
  require a.is_intact(), b.is_intact(), c.is_intact()

  claim a.xor(b).xor(c).is_intact()

  syndrome_is_linear(a, b)
  prove is_code(a.syndrome()) and is_code(b.syndrome()) and is_code(c.syndrome())
  prove is_code(a.syndrome() ^ b.syndrome() ^ c.syndrome()) by bits
}

pub proof fn contents_decide_the_check(a: Slot, b: Slot) {
  require a.is_intact(), a.state() == b.state(), a.key == b.key, a.value == b.value

  claim a == b
}
