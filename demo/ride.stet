// A ride, and how it's packed into one of the log's entries.

// An entry is a ride's dock and its minutes, in 10 bits each, and then its number in 8. That leaves
// 4 bits of a 4-byte slot for the log.
const field_bits = 10
pub const entry_bits = 2 * field_bits + 8

pub type Field = Int where 0 <= it < 1 << field_bits

pub data Ride { dock: Field, minutes: Field }

// The number tells a ride from an equal one before it.
pub data Entry { ride: Ride, number: u8 }

pub fn Entry.to_bytes(self) -> [u8; 4] {
  u32(@ride.dock | (@ride.minutes << field_bits) | (Int(@number) << (2 * field_bits))).le_bytes()
}

pub fn Entry.from_bytes(bytes: [u8]) -> Entry {
  require bytes.size == 4, bytes.load_le32(0) < 1 << entry_bits

  bits = Int(bytes.load_le32(0))
  ride = Ride { dock: bits % (1 << field_bits), minutes: (bits >> field_bits) % (1 << field_bits) }
  Entry { ride, number: u8(bits >> (2 * field_bits)) }
}
