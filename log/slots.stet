// One slot of a circular log.
//
// A slot holds a record, and then ones to its end. The record's data is the entry, followed by one
// bit for the lap on which it was written.

part of berger

// One bit of a record's data is the log's own.
pub type EntryBits = Int where 0 <= it < max_data_bits

// A slot has no room for a record that catches every tear. `needed` is the fewest bytes that do.
pub data SlotTooSmall { needed: Size, available: Size }

SlotTooSmall is Shown {
  fn text(self) -> Text {
    "a slot needs {@needed.with_noun("byte", "bytes")}, but has {@available}"
  }
}

// The first time round the memory is an even lap, which is stored as a zero.
type Lap = even | odd

fn Lap.next(self) -> Lap {
  if self is :even { :odd } else { :even }
}

type SlotFormat { layout: Layout, size: Size }
  claim @layout.code != :modular and @layout.record_size() <= @size

fn SlotFormat.new(entry_bits: EntryBits, size: Size) -> SlotFormat fails SlotTooSmall {
  claim if succeeds { result.entry_bits() == entry_bits and result.size == size }
  claim fails == (size < slot_size_needed(entry_bits))
  claim if fails SlotTooSmall { needed, available } {
    needed == slot_size_needed(entry_bits) and available == size
  }

  data_bits = entry_bits + 1

  // A huge slot has more bits than a Size can count, and no code has a use for more than these.
  spare_bits = (8 * size - data_bits).clamp(0, max_check_bits)
  layout = plan(data_bits, spare_bits, :every_tear) catch refusal {
    fail SlotTooSmall { needed: (data_bits + refusal.needed).ceil_div(8), available: size }
  }

  SlotFormat { layout, size }
}

fn SlotFormat.entry_bits(self) -> EntryBits { @layout.data_bits - 1 }

fn SlotFormat.entry_size(self) -> Size { (@entry_bits() + 7) / 8 }

// Returns the lap of the slot's entry, and leaves the entry at the start of `scratch`. Returns none
// if the slot has no readable entry.
fn SlotFormat.read(self, slot: [u8], edit scratch: [u8]) -> Lap? {
  require slot.size == @size, scratch.size == @size
  claim result == @content(slot).lap
  claim if result is not none { scratch[..@entry_size()] == @content(slot).entry }

  if not is_blank(slot[@layout.record_size()..]) { return none }
  @layout.decode_into(slot[..@layout.record_size()], edit scratch[..@layout.data_size()]) catch _ {
    return none
  }

  proof decoded_data_is_content(self, slot, scratch[..@layout.data_size()])
  lap: Lap = if scratch[@lap_byte()] & @lap_mask() == 0 { :even } else { :odd }
  scratch[@lap_byte()] &= ~@lap_mask()
  lap
}

// Fills `slot` with the bytes to write for an entry that `check_entry` has accepted.
fn SlotFormat.write(self, entry: [u8], lap: Lap, edit slot: [u8], edit scratch: [u8]) {
  require slot.size == @size, scratch.size == @size
  proved require @fits(entry)
  claim succeeds
  claim @content(slot).lap == lap and @content(slot).entry == entry
  claim @is_safe_to_tear(slot)

  scratch[@lap_byte()] = 0
  scratch[..entry.size].copy_from(entry)
  if lap is :odd { scratch[@lap_byte()] |= @lap_mask() }
  proof entry_is_in_data(self, entry, scratch[..@layout.data_size()])
  @layout.encode_into(scratch[..@layout.data_size()], edit slot[..@layout.record_size()])
  slot[@layout.record_size()..].fill(0xff)
  proof decoded_data_is_content(self, slot, scratch[..@layout.data_size()])
  proof whole_slots_are_safe(self, slot)
}

fn SlotFormat.check_entry(self, entry: [u8]) {
  claim succeeds == @fits(entry)

  check_size(entry, @entry_size())
  if entry.get(@lap_byte()) is some(last) and last >= @lap_mask() {
    fail DataTooWide { data_bits: @entry_bits() }
  }
}

// The lap is in the data's last byte, which is past the entry's end if that fills its own.
fn SlotFormat.lap_byte(self) -> Size { @entry_bits() / 8 }

fn SlotFormat.lap_mask(self) -> u8 { u8(1) << (@entry_bits() % 8) }

fn is_blank(bytes: [u8]) -> Bool { bytes.all(byte => byte == 0xff) }

spec fn slot_size_needed(entry_bits: EntryBits) -> Int {
  (entry_bits + 1 + spare_bits_needed(entry_bits + 1, :every_tear) + 7) / 8
}

// Whether the entry is the right length, and has no ones beyond its bits.
spec fn SlotFormat.fits(self, entry: [u8]) -> Bool {
  bits_in_last = @entry_bits() % 8
  entry.size == (@entry_bits() + 7) / 8
    and (bits_in_last == 0 or Int(entry[entry.size - 1]) < 1 << bits_in_last)
}

// What a slot means to the log. It has a lap only if it has a readable entry.
spec data Content { is_blank: Bool, lap: Lap? = none, entry: List<u8> = [] }

spec fn SlotFormat.content(self, slot: [u8]) -> Content {
  opaque

  require slot.size == @size
  claim result.is_blank == every byte in slot { byte == 0xff }
  claim if result.is_blank { result.lap is none }

  record_size = @layout.record_size()
  if (every byte in slot[record_size..] { byte == 0xff })
      and @layout.decode(slot[..record_size]) returns data {
    return @content_of_data(data)
  }

  Content { is_blank: every byte in slot { byte == 0xff } }
}

spec fn SlotFormat.content_of_data(self, data: [u8]) -> Content {
  require data.size == @layout.data_size()

  last = data[data.size - 1]
  Content {
    is_blank: false,
    lap: if last & @lap_mask() == 0 { Lap.even } else { Lap.odd },
    entry: data.with_item_at(data.size - 1, last & ~@lap_mask())[..@entry_size()],
  }
}

// Whether setting any of the slot's zeros leaves it with no entry. That's what a cut-off write of
// these bytes leaves, and also a cut-off erase.
spec fn SlotFormat.is_safe_to_tear(self, slot: [u8]) -> Bool {
  opaque

  require slot.size == @size

  every torn: List<u8> {
    if is_unfinished_write(torn, slot) { @content(torn).lap is none }
  }
}
