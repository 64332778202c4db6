// Lemmas that relate the code's sectors and offsets to a ring's slots.

part of berger

proof fn slot_is_in_ring(log: CircularLog, memory: [u8], slot: Int) {
  require memory.size == log.memory_size(), 0 <= slot < log.slot_count()

  spec start = slot * log.slot_size()
  claim 0 <= start and start + log.slot_size() <= memory.size
  claim log.bytes_at(memory, slot) == memory[start..start + log.slot_size()]
  claim log.ring(memory).slots[slot] == log.content_at(memory, slot)

  unfold log.ring(memory)
  unfold log.bytes_at(memory, slot)
}

proof fn sector_is_in_ring(ring: Ring, slot: Int) {
  require 0 <= slot < ring.slots.size

  spec length = ring.slots_per_sector
  spec start = sector_start(slot, length)
  spec end = start + length
  claim start == slot / length * length and 0 <= slot / length < ring.sectors
  claim 0 <= start <= slot < end and 2 * length <= ring.slots.size
  claim start == 0 or start >= length
  claim end == ring.slots.size or end + length <= ring.slots.size

  unfold sector_start(slot, length)
}

// For a ring in which the lap first changes at `change`, or doesn't if that's its end.
proof fn latest_is_before_change(ring: Ring, latest: Int, change: Int) {
  require 0 <= latest < change <= ring.slots.size

  spec lap = ring.slots[latest].lap

  require lap is not none
  require every slot in 0..latest { ring.slots[slot].lap is none or ring.slots[slot].lap == lap }
  require every slot in latest + 1..change { ring.slots[slot].lap is none }
  require if change < ring.slots.size {
    ring.slots[change].lap is not none and ring.slots[change].lap != lap
  }

  claim ring.latest() == latest

  unfold ring.latest()
}
