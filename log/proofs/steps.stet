// Lemmas about what the steps of an append do to each slot's bytes.

part of berger

spec fn CircularLog.gives(self, memory: [u8], entry: [u8], steps: AppendSteps) -> Bool {
  memory.size == @memory_size()
    and @are_steps_for(memory, entry, steps.erase_sector, steps.offset, steps.bytes)
}

proof fn slot_after_erase(
  log: CircularLog,
  memory: [u8],
  entry: [u8],
  steps: AppendSteps,
  slot: Int,
) {
  require log.gives(memory, entry, steps), 0 <= slot < log.slot_count()

  spec ring = log.ring(memory)
  spec bytes = log.bytes_at(log.erased(memory, steps), slot)
  claim if ring.erases(slot) {
    every byte in bytes { byte == 0xff }
  } else {
    bytes == log.bytes_at(memory, slot)
  }

  slot_is_in_ring(log, memory, slot)
  slot_is_in_ring(log, log.erased(memory, steps), slot)
  if steps.erase_sector is some(sector) {
    first = ring.next_slot()
    prove sector * log.sector_size() == first * log.slot_size()
    slot_is_inside_or_apart(slot, first, log.slots_per_sector, log.slot_size())
  }
}

proof fn slot_is_inside_or_apart(slot: Int, first: Int, count: Int, size: Int) {
  require size >= 1
  claim if slot < first { slot * size + size <= first * size }
  claim if slot >= first { slot * size >= first * size }
  claim if slot < first + count { slot * size + size <= first * size + count * size }
  claim if slot >= first + count { slot * size >= first * size + count * size }
}

// After the erase, the next slot is blank, and so is the rest of its sector.
proof fn room_after_erase(
  log: CircularLog,
  memory: [u8],
  entry: [u8],
  steps: AppendSteps,
  slot: Int,
) {
  require log.gives(memory, entry, steps)

  spec ring = log.ring(memory)

  require ring.next_slot() <= slot < ring.sector_end(ring.next_slot())

  claim 0 <= slot < log.slot_count() and log.content_at(log.erased(memory, steps), slot).is_blank

  next_slot_has_room(ring)
  slot_after_erase(log, memory, entry, steps, slot)
  slot_is_in_ring(log, memory, slot)
}

proof fn target_is_blank(log: CircularLog, memory: [u8], entry: [u8], steps: AppendSteps) {
  require log.gives(memory, entry, steps)

  spec end = steps.offset + log.slot_size()
  claim steps.offset % log.slot_size() == 0 and end <= memory.size
  claim every at in steps.offset..end { log.erased(memory, steps)[at] == 0xff }

  slot = log.ring(memory).next_slot()
  next_slot_has_room(log.ring(memory))
  room_after_erase(log, memory, entry, steps, slot)
  slot_is_in_ring(log, log.erased(memory, steps), slot)
  index_splits(slot, 0, log.slot_size())
}
