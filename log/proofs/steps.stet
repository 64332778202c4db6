// Lemmas about what the steps of an append do to each slot's bytes.

part of berger

proof fn slot_after_erase(
  log: CircularLog,
  memory: [u8],
  entry: [u8],
  steps: AppendSteps,
  slot: Int,
) {
  require log.are_steps_for(memory, entry, steps), 0 <= slot < log.slot_count()

  spec ring = log.ring(memory)
  spec bytes = log.bytes_at(log.erased(memory, steps), slot)
  claim if ring.erases(slot) {
    every byte in bytes { byte == 0xff }
  } else {
    bytes == log.bytes_at(memory, slot)
  }

  if steps.erase_sector is some(sector) {
    first = ring.next_slot()
    slot_is_inside_or_apart(slot, first, log.slots_per_sector, log.slot_size())
  }
}

proof fn slot_is_inside_or_apart(slot: Int, first: Int, count: Int, size: Int) {
  require size >= 1
  claim if slot < first { slot * size + size <= first * size }
  claim if slot >= first { slot * size >= first * size }
  claim if slot < first + count { slot * size + size <= first * size + count * size }
  claim if slot >= first + count { slot * size >= first * size + count * size }
}

proof fn target_is_blank(log: CircularLog, memory: [u8], entry: [u8], steps: AppendSteps) {
  require log.are_steps_for(memory, entry, steps)

  spec end = steps.offset + log.slot_size()
  claim steps.offset % log.slot_size() == 0 and end <= memory.size
  claim every at in steps.offset..end { log.erased(memory, steps)[at] == 0xff }

  next_slot_has_room(log.ring(memory))
  slot_after_erase(log, memory, entry, steps, log.ring(memory).next_slot())
}

proof fn slot_after_write(
  log: CircularLog,
  memory: [u8],
  entry: [u8],
  steps: AppendSteps,
  slot: Int,
) {
  require log.are_steps_for(memory, entry, steps), 0 <= slot < log.slot_count()

  spec next = log.ring(memory).next_slot()
  claim log.bytes_at(log.written(memory, steps), slot)
    == if slot == next { steps.bytes } else { log.bytes_at(log.erased(memory, steps), slot) }

  target_is_blank(log, memory, entry, steps)
  slot_is_in_ring(log, log.written(memory, steps), slot)
  slot_is_inside_or_apart(slot, next, 1, log.slot_size())
}

proof fn slot_is_between(log: CircularLog, lower: [u8], memory: [u8], upper: [u8], slot: Int) {
  require memory.size == log.memory_size(), 0 <= slot < log.slot_count()
  require bits.covers(memory, lower), bits.covers(upper, memory)

  spec bytes = log.bytes_at(memory, slot)
  claim bits.covers(bytes, log.bytes_at(lower, slot))
  claim if log.bytes_at(lower, slot) == log.bytes_at(upper, slot) {
    bytes == log.bytes_at(lower, slot)
  }
}

proof fn only_the_slot_can_differ(log: CircularLog, before: [u8], steps: AppendSteps, after: [u8]) {
  spec written = log.written(before, steps)
  spec end = steps.offset + steps.bytes.size

  require bits.covers(after, written),
    bits.covers(log.erased(before, steps), after),
    end <= after.size

  claim if after[steps.offset..end] == written[steps.offset..end] { after == written }
}

// What an erase does to each slot, in any memory, whether it was cut off or finished.
proof fn erase_changes_only_its_sector(
  log: CircularLog,
  before: [u8],
  entry: [u8],
  steps: AppendSteps,
  after: [u8],
) {
  spec erased = log.erased(before, steps)

  require log.are_steps_for(before, entry, steps)
  require bits.covers(after, before), bits.covers(erased, after)

  spec was = log.ring(before)
  spec now = log.ring(after)
  claim every slot in 0..log.slot_count() {
    if was.erases(slot) {
      after != erased or now.slots[slot].is_blank
    } else {
      now.slots[slot] == was.slots[slot]
    }
  } by {
    slot_after_erase(log, before, entry, steps, slot)
    slot_is_between(log, before, after, erased, slot)
  }
}

// What a write does to each slot, in any memory, whether it was cut off or finished.
proof fn write_changes_only_its_slot(
  log: CircularLog,
  before: [u8],
  entry: [u8],
  steps: AppendSteps,
  after: [u8],
) {
  spec erased = log.erased(before, steps)
  spec written = log.written(before, steps)

  require log.are_steps_for(before, entry, steps)
  require bits.covers(after, written), bits.covers(erased, after)

  spec next = log.ring(before).next_slot()
  spec was = log.ring(erased)
  spec now = log.ring(after)
  claim every slot in 0..log.slot_count() {
    slot == next
      or (log.bytes_at(after, slot) == log.bytes_at(erased, slot)
        and now.slots[slot] == was.slots[slot])
  } by {
    slot_after_write(log, before, entry, steps, slot)

    // A slot that the finished write leaves alone is left alone by one that's cut off.
    slot_is_between(log, written, after, erased, slot)
    slot_is_in_ring(log, erased, slot)
    slot_is_in_ring(log, after, slot)
  }

  spec bytes = log.bytes_at(after, next)
  claim 0 <= next < log.slot_count() and now.slots[next] == log.format.content(bytes)
  claim bits.covers(bytes, steps.bytes) and (bytes == steps.bytes) == (after == written)

  slot_after_write(log, before, entry, steps, next)
  slot_is_in_ring(log, after, next)
  only_the_slot_can_differ(log, before, steps, after)
}

// Steps that finish tear nothing, so this doesn't need the log to have written the memory.
proof fn finished_append_is_latest(
  log: CircularLog,
  before: [u8],
  entry: [u8],
  steps: AppendSteps,
) {
  spec erased = log.erased(before, steps)
  spec written = log.written(before, steps)
  spec was = log.ring(before)
  spec now = log.ring(written)

  require log.are_steps_for(before, entry, steps), was.is_in_order()

  claim now.is_in_order() and now.latest_entry() == entry

  erase_changes_only_its_sector(log, before, entry, steps, erased)
  erase_only_drops_oldest(was, log.ring(erased))
  next_slot_has_room(was)
  write_changes_only_its_slot(log, before, entry, steps, written)
  finished_write_adds_its_entry(log.ring(erased), now)
}

// Whether the memory is one that the log could have left.
spec fn CircularLog.is_sound(self, memory: [u8]) -> Bool {
  memory.size == @memory_size()
    and @ring(memory).is_in_order()
    and every slot in 0..@slot_count() { @format.is_safe_to_tear(@bytes_at(memory, slot)) }
}

proof fn blank_memory_is_sound(log: CircularLog, memory: [u8]) {
  require memory.size == log.memory_size(), every byte in memory { byte == 0xff }
  claim log.is_sound(memory) and log.ring(memory).entries().is_empty()

  prove every slot in 0..log.slot_count() {
    log.ring(memory).slots[slot].is_blank and log.format.is_safe_to_tear(log.bytes_at(memory, slot))
  }
}

// In sound memory, an erase costs only the oldest entries, whether it was cut off or finished.
proof fn erase_is_harmless(
  log: CircularLog,
  before: [u8],
  entry: [u8],
  steps: AppendSteps,
  after: [u8],
) {
  require log.is_sound(before), log.are_steps_for(before, entry, steps)
  require bits.covers(after, before), bits.covers(log.erased(before, steps), after)

  spec was = log.ring(before)
  spec now = log.ring(after)
  claim log.is_sound(after) and now.latest() == was.latest()
  claim is_end_of(now.entries(), was.entries()) and now.safe_entries() == was.safe_entries()
  claim now.next_slot() == was.next_slot() and now.next_lap() == was.next_lap()

  // The memory is sound, so a slot that the erase changed has no entry.
  prove every slot in 0..log.slot_count() {
    log.format.is_safe_to_tear(log.bytes_at(after, slot))
      and (now.slots[slot] == was.slots[slot] or now.slots[slot].lap is none)
  } by {
    torn_slots_stay_safe(log.format, log.bytes_at(before, slot), log.bytes_at(after, slot))
    slot_is_in_ring(log, before, slot)
    slot_is_in_ring(log, after, slot)
  }

  erase_changes_only_its_sector(log, before, entry, steps, after)
  erase_only_drops_oldest(was, now)
}

// In sound memory, a write leaves its entry in the next slot if it finished, and otherwise none.
proof fn write_fills_next_slot(
  log: CircularLog,
  before: [u8],
  entry: [u8],
  steps: AppendSteps,
  after: [u8],
) {
  spec erased = log.erased(before, steps)
  spec written = log.written(before, steps)

  require log.is_sound(before), log.are_steps_for(before, entry, steps)
  require bits.covers(after, written), bits.covers(erased, after)

  spec next = log.ring(before).next_slot()
  spec was = log.ring(erased)
  spec now = log.ring(after)
  claim was.is_in_order() and was.next_slot() == next
  claim was.is_written_as(now)
  claim every slot in 0..log.slot_count() { log.format.is_safe_to_tear(log.bytes_at(after, slot)) }
  claim if after == written {
    now.slots[next].lap == was.next_lap() and now.slots[next].entry == entry
  } else {
    now.slots[next].lap is none
  }

  erase_is_harmless(log, before, entry, steps, erased)
  erase_changes_only_its_sector(log, before, entry, steps, erased)
  next_slot_has_room(log.ring(before))
  write_changes_only_its_slot(log, before, entry, steps, after)
  torn_slots_stay_safe(log.format, steps.bytes, log.bytes_at(after, next))
}

proof fn append_keeps_the_log(
  log: CircularLog,
  before: [u8],
  entry: [u8],
  steps: AppendSteps,
  is_finished: Bool,
  after: [u8],
) {
  require log.is_sound(before), log.are_steps_for(before, entry, steps)
  require log.could_leave(before, steps, is_finished, after)

  spec was = log.ring(before)
  spec now = log.ring(after)
  spec entries = if is_finished { was.entries() + [entry] } else { was.entries() }
  claim log.is_sound(after) and is_end_of(now.entries(), entries)
  claim now.entries().is_empty() == entries.is_empty()
  claim if steps.erase_sector is none and not was.write_could_hide_entries() {
    now.entries() == entries
  }

  claim if was.next_slot() + 1 < was.sector_end(was.next_slot()) {
    is_end_of(
      if is_finished { was.safe_entries() + [entry] } else { was.safe_entries() },
      now.entries(),
    )
  }

  erased = log.erased(before, steps)
  entries_end_with_latest(now)
  if not is_finished and bits.covers(after, before) {
    erase_is_harmless(log, before, entry, steps, after)
    prove if steps.erase_sector is none { after == before }
    if now.latest() is some(latest) { listed_entries_are_stored(now, latest) }
  } else {
    erase_is_harmless(log, before, entry, steps, erased)
    if was.latest() is some(latest) { listed_entries_are_stored(log.ring(erased), latest) }
    write_fills_next_slot(log, before, entry, steps, after)
    if is_finished {
      finished_write_adds_its_entry(log.ring(erased), now)
    } else {
      torn_write_adds_nothing(log.ring(erased), now)
    }
  }
}

proof fn history_is_kept(log: CircularLog, visits: [Visit], memory: [u8]) {
  require log.is_history(visits, memory)

  spec entries = log.ring(memory).entries()
  claim log.is_sound(memory) and is_end_of(entries, finished_entries(visits))
  claim entries.is_empty() == finished_entries(visits).is_empty()

  decreases visits.size

  if visits.last() is some(visit) {
    history_is_kept(log, visits[..visits.size - 1], visit.found)
    if log.append(visit.found, visit.entry) returns steps {
      append_keeps_the_log(log, visit.found, visit.entry, steps, visit.is_finished, memory)
    }
  } else {
    blank_memory_is_sound(log, memory)
  }
}
