// The log's promises, stated about its public calls. Nothing here is compiled.

part of berger

// The memory once the steps' erase, if they have one, has finished.
pub spec fn CircularLog.erased(self, memory: [u8], steps: AppendSteps) -> [u8] {
  claim result.size == memory.size

  sector = steps.erase_sector else return memory
  start = sector * @sector_size()
  range_list(0, memory.size)
    .map(at => if start <= at < start + @sector_size() { u8(0xff) } else { memory[at] })
}

// This holds whatever is in the memory, and whoever wrote it.
pub proof fn writes_go_to_a_blank_slot(log: CircularLog, memory: [u8], entry: [u8]) {
  claim if log.append(memory, entry) returns steps {
    steps.bytes.size == log.slot_size()
      and steps.offset % log.slot_size() == 0
      and steps.offset + log.slot_size() <= memory.size
      and every at in steps.offset..steps.offset + log.slot_size() {
        log.erased(memory, steps)[at] == 0xff
      }
  }

  if log.append(memory, entry) returns steps { target_is_blank(log, memory, entry, steps) }
}

// So does this.
pub proof fn the_latest_entry_is_the_last(log: CircularLog, memory: [u8]) {
  claim if log.entries(memory) returns entries { log.latest(memory) == entries.last() }

  if memory.size == log.memory_size() { entries_end_with_latest(log.ring(memory)) }
}
