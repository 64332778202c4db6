// One slot of a circular log.
//
// A slot holds a record, and then ones to its end. The record's data is the entry, followed by one
// bit for the lap on which it was written.

part of berger

// One bit of a record's data is the log's own.
pub type EntryBits = Int where 0 <= it < max_data_bits

// A slot has no room for a record that catches every tear. `needed` is the fewest bytes that do.
pub data SlotTooSmall { needed: Size, available: Size }

SlotTooSmall is Shown {
  fn text(self) -> Text {
    "a slot needs {@needed.with_noun("byte", "bytes")}, but has {@available}"
  }
}

type SlotFormat { layout: Layout, size: Size }

fn SlotFormat.new(entry_bits: EntryBits, size: Size) -> SlotFormat fails SlotTooSmall {
  data_bits = entry_bits + 1

  // A huge slot has more bits than a Size can count, and no code has a use for more than these.
  spare_bits = (8 * size - data_bits).clamp(0, max_check_bits)
  layout = plan(data_bits, spare_bits, :every_tear) catch refusal {
    fail SlotTooSmall { needed: (data_bits + refusal.needed).ceil_div(8), available: size }
  }

  SlotFormat { layout, size }
}

fn SlotFormat.entry_bits(self) -> EntryBits { @layout.data_bits - 1 }

fn SlotFormat.entry_size(self) -> Size { (@entry_bits() + 7) / 8 }
