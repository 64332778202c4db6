// The log's promises, stated about its public calls. Nothing here is compiled.
//
// The terms come first, then the promises that need the log's own memory, and last those that hold
// for any memory. The log's own memory began all blank, and only its appends have changed it,
// however many were cut off. `is_history` says so.

part of berger

// ---- Terms ----

// The memory once the steps' erase, if they have one, has finished.
pub spec fn CircularLog.erased(self, memory: [u8], steps: AppendSteps) -> [u8] {
  claim result.size == memory.size

  sector = steps.erase_sector else return memory
  start = sector * @sector_size()
  range_list(0, memory.size)
    .map(at => if start <= at < start + @sector_size() { u8(0xff) } else { memory[at] })
}

// The memory once the steps' erase and write have both finished. A write can only clear bits.
pub spec fn CircularLog.written(self, memory: [u8], steps: AppendSteps) -> [u8] {
  claim result.size == memory.size

  erased = @erased(memory, steps)
  range_list(0, memory.size).map(at => erased[at] & (steps.bytes.get(at - steps.offset) else 0xff))
}

// Whether taking the steps could leave `after`. If they didn't finish, then the erase set any of
// its bits, or else it finished and the write cleared any of its bits but not all.
pub spec fn CircularLog.could_leave(
  self,
  before: [u8],
  steps: AppendSteps,
  is_finished: Bool,
  after: [u8],
) -> Bool {
  written = @written(before, steps)
  if is_finished { return after == written }

  bits.covers(@erased(before, steps), after)
    and (bits.covers(after, before) or is_unfinished_write(after, written))
}

// One try at an append, with the memory as the dock found it.
pub spec data Visit { found: List<u8>, entry: List<u8>, is_finished: Bool }
  where found.size <= Size.max_items() and entry.size <= Size.max_items()

// Whether the memory began all blank, and only these visits have changed it.
pub spec fn CircularLog.is_history(self, visits: [Visit], memory: [u8]) -> Bool {
  claim if result { memory.size == @memory_size() }

  visit = visits.last()
    else return memory.size == @memory_size() and every byte in memory { byte == 0xff }

  @is_history(visits[..visits.size - 1], visit.found)
    and @append(visit.found, visit.entry) returns steps
    and @could_leave(visit.found, steps, visit.is_finished, memory)
}

// The entries that were completely written, oldest first.
pub spec fn finished_entries(visits: [Visit]) -> [List<u8>] {
  visit = visits.last() else return []
  earlier = finished_entries(visits[..visits.size - 1])
  if visit.is_finished { earlier + [visit.entry] } else { earlier }
}

// Whether `newer` is `older` without some of its first items, or all of it.
pub spec fn is_end_of(newer: [List<u8>], older: [List<u8>]) -> Bool {
  newer.size <= older.size and older[older.size - newer.size..] == newer
}

// ---- Promises that need the log's own memory ----

// The log never refuses its own memory.
pub proof fn the_logs_own_memory_is_never_refused(
  log: CircularLog,
  visits: [Visit],
  memory: [u8],
  entry: [u8],
) {
  require log.is_history(visits, memory)
  claim log.entries(memory) succeeds and log.latest(memory) succeeds
  claim if log.format.fits(entry) { log.append(memory, entry) succeeds }

  history_is_kept(log, visits, memory)
  only_rings_in_order_are_accepted(log.ring(memory))
}

// In the log's own memory, the latest entry is the last one that was completely written.
pub proof fn the_latest_entry_survives_any_pulls(log: CircularLog, visits: [Visit], memory: [u8]) {
  require log.is_history(visits, memory)
  claim log.latest(memory) == finished_entries(visits).last()

  history_is_kept(log, visits, memory)
  entries_end_with_latest(log.ring(memory))
}

// In the log's own memory, the entries are the most recent ones that were completely written, in
// order and with no hole.
pub proof fn entries_are_an_unbroken_run(log: CircularLog, visits: [Visit], memory: [u8]) {
  require log.is_history(visits, memory)
  claim if log.entries(memory) returns entries { is_end_of(entries, finished_entries(visits)) }

  history_is_kept(log, visits, memory)
}

// In the log's own memory, an append that asks for no erase drops no entry, unless it fills a
// sector and the next has a gap. Without this promise, a log could keep only its latest entry.
pub proof fn appends_drop_only_what_they_must(
  log: CircularLog,
  visits: [Visit],
  visit: Visit,
  steps: AppendSteps,
  after: [u8],
) {
  require log.is_history(visits, visit.found), log.append(visit.found, visit.entry) returns steps
  require log.could_leave(visit.found, steps, visit.is_finished, after)

  spec ring = log.ring(visit.found)
  spec fills_sector = (steps.offset + log.slot_size()) % log.sector_size() == 0
  spec could_hide = fills_sector and ring.has_gap_in_next_sector(ring.next_slot())
  claim if log.entries(visit.found) returns earlier and log.entries(after) returns entries {
    steps.erase_sector is not none or could_hide or entries == earlier + finished_entries([visit])
  }

  // An erase only costs its own sector's entries.
  claim if log.entries(after) returns entries {
    fills_sector or is_end_of(ring.safe_entries() + finished_entries([visit]), entries)
  }

  history_is_kept(log, visits, visit.found)
  append_keeps_the_log(log, visit.found, visit.entry, steps, visit.is_finished, after)
  last_slot_ends_its_sector(
    log.ring(visit.found),
    log.ring(visit.found).next_slot(),
    log.slot_size(),
  )
  next_slot_has_room(log.ring(visit.found))
}

// In the log's own memory, if no append was cut off, the entries are the most recent ones in order,
// and there's one for every slot that isn't blank.
pub proof fn an_unpulled_fob_gives_every_entry(log: CircularLog, visits: [Visit], memory: [u8]) {
  require log.is_history(visits, memory), every visit in visits { visit.is_finished }

  spec used_slots = log.ring(memory).slots.count(slot => not slot.is_blank)
  claim if log.entries(memory) returns entries {
    entries.size == used_slots and is_end_of(entries, finished_entries(visits))
  }

  history_is_kept(log, visits, memory)
  unpulled_fob_is_packed(log, visits, memory)
  packed_ring_lists_every_entry(log.ring(memory))
}

// ---- Promises that hold for any memory, whoever wrote it ----

// In any memory that's accepted, every readable entry is listed, unless the latest entry's sector
// is full and the next has a gap. Even then, only that next sector's entries can be left out.
pub proof fn only_a_gap_in_the_next_sector_hides_entries(log: CircularLog, memory: [u8]) {
  require memory.size == log.memory_size()

  spec ring = log.ring(memory)
  spec could_have_hole = ring.latest() is some(latest)
    and ring.is_latest_sector_full(latest)
    and ring.has_gap_in_next_sector(latest)
  claim if log.entries(memory) returns entries {
    is_end_of(ring.safe_entries(), entries)
      and (could_have_hole or entries == ring.stored_entries())
  }

  if ring.latest() is some(latest) { listed_entries_are_stored(ring, latest) }
}

// In any memory that's accepted, an append writes one slot, which is blank once its erase is done.
pub proof fn writes_go_to_a_blank_slot(log: CircularLog, memory: [u8], entry: [u8]) {
  claim if log.append(memory, entry) returns steps {
    steps.bytes.size == log.slot_size()
      and steps.offset % log.slot_size() == 0
      and steps.offset + log.slot_size() <= memory.size
      and every at in steps.offset..steps.offset + log.slot_size() {
        log.erased(memory, steps)[at] == 0xff
      }
  }

  if log.append(memory, entry) returns steps { target_is_blank(log, memory, entry, steps) }
}

// In any memory that's accepted, the latest entry is the last of the entries.
pub proof fn the_latest_entry_is_the_last(log: CircularLog, memory: [u8]) {
  claim if log.entries(memory) returns entries { log.latest(memory) == entries.last() }
}

// In any memory that's accepted, a dock that finishes an append's steps has stored its entry, and
// the memory is still accepted.
pub proof fn a_finished_append_becomes_the_latest(log: CircularLog, memory: [u8], entry: [u8]) {
  claim if log.append(memory, entry) returns steps {
    log.latest(log.written(memory, steps)) returns latest and latest == entry
  }

  if log.append(memory, entry) returns steps {
    // The memory was accepted, so it's in order, and a finished append keeps it so.
    only_rings_in_order_are_accepted(log.ring(memory))
    finished_append_is_latest(log, memory, entry, steps)
    only_rings_in_order_are_accepted(log.ring(log.written(memory, steps)))
  }
}
