// Lemmas that relate the code's sectors and offsets to a ring's slots.

part of berger

proof fn slot_is_in_ring(log: CircularLog, memory: [u8], slot: Int) {
  require memory.size == log.memory_size(), 0 <= slot < log.slot_count()

  spec start = slot * log.slot_size()
  claim 0 <= start and start + log.slot_size() <= memory.size
  claim log.bytes_at(memory, slot) == memory[start..start + log.slot_size()]
  claim log.ring(memory).slots[slot] == log.content_at(memory, slot)
}

proof fn sector_is_in_ring(ring: Ring, slot: Int) {
  require 0 <= slot < ring.slots.size

  spec length = ring.slots_per_sector
  spec start = sector_start(slot, length)
  spec end = start + length
  claim start == slot / length * length and 0 <= slot / length < ring.sectors
  claim 0 <= start <= slot < end and 2 * length <= ring.slots.size
  claim start == 0 or start >= length
  claim end == ring.slots.size or end + length <= ring.slots.size
}

proof fn last_slot_ends_its_sector(ring: Ring, slot: Int, slot_size: Int) {
  require slot >= 0, slot_size >= 1

  spec length = ring.slots_per_sector
  claim if slot + 1 == ring.sector_end(slot) {
    (slot * slot_size + slot_size) % (length * slot_size) == 0
  }
}

// Whether the next append erases this slot.
spec fn Ring.erases(self, slot: Int) -> Bool {
  @needs_erase(@next_slot()) and @next_slot() <= slot < @next_slot() + @slots_per_sector
}

// The next slot is in the latest entry's sector, or starts the one after it once that's full.
proof fn next_slot_follows_latest(ring: Ring) {
  spec next = ring.next_slot()
  spec start = sector_start(next, ring.slots_per_sector)
  claim 0 <= start <= next < ring.sector_end(next) <= ring.slots.size
  claim if ring.latest() is some(latest) {
    if ring.after_used(latest) == ring.sector_end(latest) {
      next == start
    } else {
      next > start and ring.sector_end(next) == ring.sector_end(latest)
    }
  } else {
    next == start
  }
}

proof fn next_slot_has_room(ring: Ring) {
  spec next = ring.next_slot()
  claim 0 <= next < ring.sector_end(next) <= ring.slots.size
  claim every slot in next..ring.sector_end(next) { ring.erases(slot) or ring.slots[slot].is_blank }
}

proof fn entries_end_with_latest(ring: Ring) { claim ring.entries().last() == ring.latest_entry() }
