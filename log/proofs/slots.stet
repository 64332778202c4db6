// Lemmas about the bytes of one slot.

part of berger

proof fn decoded_data_is_content(format: SlotFormat, slot: [u8], data: [u8]) {
  spec layout = format.layout
  spec record = slot[..layout.record_size()]

  require slot.size == format.size, data.size == layout.data_size()
  require every byte in slot[layout.record_size()..] { byte == 0xff }
  require layout.is_whole(record), layout.holds(record, data)

  claim format.content(slot) == format.content_of_data(data)

  if layout.decode(record) returns decoded { record_holds_one_value(layout, record, data, decoded) }
}

proof fn whole_slots_are_safe(format: SlotFormat, slot: [u8]) {
  require slot.size == format.size, format.content(slot).lap is not none
  claim format.is_safe_to_tear(slot)

  prove every torn: List<u8> {
    if is_unfinished_write(torn, slot) { format.content(torn).lap is none }
  } by {
    torn_slot_has_no_entry(format, slot, torn)
  }
}

proof fn torn_slot_has_no_entry(format: SlotFormat, slot: [u8], torn: [u8]) {
  require slot.size == format.size, format.content(slot).lap is not none
  require is_unfinished_write(torn, slot)
  claim format.content(torn).lap is none

  size = format.layout.record_size()
  every_tear_is_caught(format.layout, slot[..size], torn[..size])
}

proof fn entry_is_in_data(format: SlotFormat, entry: [u8], data: [u8]) {
  spec at = format.lap_byte()

  require format.fits(entry), data.size == at + 1, data[..at] == entry[..at]
  require if at < entry.size { data[at] & ~format.lap_mask() == entry[at] }

  claim format.content_of_data(data).entry == entry
}

// However often a slot is torn, it never gets an entry back.
proof fn torn_slots_stay_safe(format: SlotFormat, slot: [u8], torn: [u8]) {
  require slot.size == format.size, format.is_safe_to_tear(slot), bits.covers(torn, slot)
  claim format.is_safe_to_tear(torn)
  claim torn == slot or format.content(torn).lap is none
}
