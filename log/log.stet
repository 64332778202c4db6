// A circular log that survives a cut-off write or erase.

part of berger

// The largest Size, so no memory that a caller could pass is longer.
const max_memory_size = 1 << 56

// The shape of a log: a row of equal sectors, each a row of equal slots. It holds no state, and
// isn't stored in the memory, so a writer and its readers must agree on it.
pub type CircularLog { format: SlotFormat, slots_per_sector: Size, sectors: Size }

// Why sectors and slots can't make up a log.
pub type BadGeometry = too_few_sectors | no_slots | too_large

BadGeometry is Shown {
  fn text(self) -> Text {
    match self {
      :too_few_sectors => "a log needs at least two sectors"
      :no_slots => "a sector needs at least one slot"
      :too_large => "the log is larger than any memory can be"
    }
  }
}

// Sets up a log whose slots are `slot_size` bytes long.
pub fn CircularLog.new(
  entry_bits: EntryBits,
  slot_size: Size,
  slots_per_sector: Size,
  sectors: Size,
) -> CircularLog fails BadGeometry | SlotTooSmall {
  if sectors < 2 { fail BadGeometry.too_few_sectors }
  if slots_per_sector == 0 { fail BadGeometry.no_slots }

  format = SlotFormat.new(entry_bits, slot_size)
  if slots_per_sector > max_memory_size / slot_size / sectors { fail BadGeometry.too_large }
  CircularLog { format, slots_per_sector, sectors }
}

// The number of bytes that hold an entry.
pub fn CircularLog.entry_size(self) -> Size { @format.entry_size() }

// The number of bytes in a slot, with its padding.
pub fn CircularLog.slot_size(self) -> Size { @format.size }

// The number of bytes that one erase sets to ones.
pub fn CircularLog.sector_size(self) -> Size { @slots_per_sector * @slot_size() }

// The number of bytes in all of the sectors.
pub fn CircularLog.memory_size(self) -> Size { @sectors * @sector_size() }
