// Lemmas about what a check sees in blank and torn memory.

part of berger

fn Layout.tail_of(self, record: [u8]) -> u64 {
  require record.size == @record_size()

  record[@tail.start..].load_le64_padded()
}

proof fn blank_means_all_ones(layout: Layout, memory: [u8]) {
  require memory.size == layout.record_size()

  spec start = layout.tail.start
  claim (every byte in memory { byte == 0xff })
    == (layout.count_zeros(memory[..start], layout.tail_of(memory)) == 0
      and layout.tail_of(memory) == layout.tail.blank)

  masks_fit(layout)
  bits.all_ones(memory[..start])
  bits.word_of_all_ones(layout.tail_of(memory), memory[start..])
}

// A tear lowers the count of zeros or raises the trailer, and never does the reverse.
proof fn tears_lean_one_way(layout: Layout, record: [u8], memory: [u8]) {
  require record.size == layout.record_size(), is_unfinished_write(memory, record)

  spec start = layout.tail.start
  spec counted = layout.tail.counted
  spec meant = layout.tail_of(record)
  spec left = layout.tail_of(memory)
  spec zeros_lost =
    layout.count_zeros(record[..start], meant) - layout.count_zeros(memory[..start], left)
  claim zeros_lost >= 0 and left & ~counted >= meant & ~counted
  claim zeros_lost > 0 or left & ~counted > meant & ~counted

  bits.covering_has_more_ones(memory[..start], record[..start])
  bits.covering_word(left, memory[start..], meant, record[start..])
  word_tear(meant, left, counted)
}

proof fn word_tear(meant: u64, left: u64, counted: u64) {
  require left & meant == meant
  claim (~meant & counted).count_ones()
    == (~left & counted).count_ones() + ((left ^ meant) & counted).count_ones()
  claim left & ~counted >= meant & ~counted
  claim left == meant
    or ((left ^ meant) & counted).count_ones() > 0
    or left & ~counted != meant & ~counted by bits
}

proof fn masked_has_fewer_ones(word: u64, mask: u64) {
  claim (word & mask).count_ones() + (~word & mask).count_ones() == mask.count_ones()
}

proof fn masks_fit(layout: Layout) {
  spec tail = layout.tail
  claim ~tail.blank & tail.counted == 0
  claim if layout.code != :balanced {
    tail.counted.count_ones() == layout.data_bits - 8 * tail.start
  }

  masks_by_width(
    layout.data_bits - 8 * tail.start,
    layout.check_bits,
    8 * (layout.record_size() - tail.start),
    0,
  )
}

proof fn count_fits(layout: Layout, count: u64) {
  require layout.code is :balanced or Int(count) < 1 << layout.check_bits

  spec tail = layout.tail
  claim count * tail.count_unit + tail.padding <= tail.blank

  masks_by_width(
    layout.data_bits - 8 * tail.start,
    layout.check_bits,
    8 * (layout.record_size() - tail.start),
    if layout.code is :balanced { 0 } else { count },
  )
}

proof fn masks_by_width(data_bits: Int, check_bits: Int, tail_bits: Int, count: u64) {
  require 1 <= data_bits, 1 <= check_bits, data_bits + check_bits <= tail_bits <= 64
  require Int(count) < 1 << check_bits

  spec data = bits.low_mask(data_bits)
  spec used = bits.low_mask(data_bits + check_bits)
  spec blank = bits.low_mask(tail_bits)
  claim ~blank & data == 0 and ~blank & used == 0
  claim data.count_ones() == data_bits
  claim count * (data + 1) + (blank & ~used) <= blank

  prove data + 1 == 1 << data_bits
  prove used + 1 == 1 << (data_bits + check_bits)
  prove blank & ~used == blank - used
  prove count * (data + 1) <= used
}
