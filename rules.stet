// The package's promises, stated about its public calls. Nothing here is compiled.

part of berger

// Whether a write of the record to blank memory could have left this, by missing one or more bits.
pub spec fn is_unfinished_write(memory: [u8], record: [u8]) -> Bool {
  memory.size == record.size
    and memory != record
    and every at in 0..record.size { memory[at] & record[at] == record[at] }
}

pub proof fn only_blank_memory_is_blank(layout: Layout, memory: [u8]) {
  require memory.size == layout.record_size()
  claim (layout.check(memory) == :blank) == every byte in memory { byte == 0xff }
}

pub proof fn every_tear_is_caught(layout: Layout, record: [u8], memory: [u8]) {
  require layout.code is :full or layout.guarantee() is :every_tear
  require record.size == layout.record_size(), is_unfinished_write(memory, record)
  claim if layout.check(record) == :whole { layout.check(memory) != :whole }

  tears_lean_one_way(layout, record, memory)
}

pub proof fn promised_tears_are_caught(layout: Layout, record: [u8], memory: [u8]) {
  require record.size == layout.record_size(), is_unfinished_write(memory, record)
  require layout.guarantee() is :up_to(limit)
    and bits.ones_in(memory) - bits.ones_in(record) <= limit
  claim if layout.check(record) == :whole { layout.check(memory) != :whole }

  if layout.check(record) == :whole and layout.check(memory) == :whole {
    hidden_tear_is_large(layout, record, memory)
  }
}

pub proof fn counted_records_read_back(layout: Layout, data: [u8]) {
  require layout.code != :balanced, layout.fits(data)
  claim layout.check(layout.encode(data)) == :whole
  claim layout.decode(layout.encode(data)) == data
}
