// Lemmas about what a check sees in blank and torn memory.

part of berger

fn Layout.tail_of(self, record: [u8]) -> u64 {
  require record.size == @record_size()

  record[@tail.start..].load_le64_padded()
}

proof fn blank_means_all_ones(layout: Layout, memory: [u8]) {
  require memory.size == layout.record_size()

  spec start = layout.tail.start
  claim (every byte in memory { byte == 0xff })
    == (layout.count_zeros(memory[..start], layout.tail_of(memory)) == 0
      and layout.tail_of(memory) == layout.tail.blank)

  masks_fit(layout)
  bits.all_ones(memory[..start])
  bits.word_of_all_ones(layout.tail_of(memory), memory[start..])
}

// A tear lowers the count of zeros or raises the trailer, and never does the reverse.
proof fn tears_lean_one_way(layout: Layout, record: [u8], memory: [u8]) {
  require record.size == layout.record_size(), is_unfinished_write(memory, record)

  spec start = layout.tail.start
  spec counted = layout.tail.counted
  spec meant = layout.tail_of(record)
  spec left = layout.tail_of(memory)
  spec zeros_lost =
    layout.count_zeros(record[..start], meant) - layout.count_zeros(memory[..start], left)
  claim zeros_lost >= 0 and left & ~counted >= meant & ~counted
  claim zeros_lost > 0 or left & ~counted > meant & ~counted

  bits.covering_has_more_ones(memory[..start], record[..start])
  bits.covering_word(left, memory[start..], meant, record[start..])
  word_tear(meant, left, counted)
}

proof fn word_tear(meant: u64, left: u64, counted: u64) {
  require left & meant == meant
  claim (~meant & counted).count_ones()
    == (~left & counted).count_ones() + ((left ^ meant) & counted).count_ones()
  claim left & ~counted >= meant & ~counted
  claim left == meant
    or ((left ^ meant) & counted).count_ones() > 0
    or left & ~counted != meant & ~counted by bits
}

proof fn masks_fit(layout: Layout) {
  spec tail = layout.tail
  claim ~tail.blank & tail.counted == 0
  claim if layout.code != :balanced {
    tail.counted.count_ones() == layout.data_bits - 8 * tail.start
  }
}

proof fn count_fits(layout: Layout, count: u64) {
  require layout.code is :balanced or Int(count) < 1 << layout.check_bits

  spec tail = layout.tail
  claim count * tail.count_unit + tail.padding <= tail.blank

  masks_by_width(
    layout.data_bits - 8 * tail.start,
    layout.check_bits,
    8 * (layout.record_size() - tail.start),
    if layout.code is :balanced { 0 } else { count },
  )
}

proof fn masks_by_width(data_bits: Int, check_bits: Int, tail_bits: Int, count: u64) {
  require 1 <= data_bits, 1 <= check_bits, data_bits + check_bits <= tail_bits <= 64
  require Int(count) < 1 << check_bits

  spec data = bits.low_mask(data_bits)
  spec used = bits.low_mask(data_bits + check_bits)
  spec blank = bits.low_mask(tail_bits)
  claim ~blank & data == 0 and ~blank & used == 0
  claim data.count_ones() == data_bits
  claim count * (data + 1) + (blank & ~used) <= blank

  prove blank & ~used == blank - used
  prove count * (data + 1) <= used
}

proof fn hidden_tear_is_large(layout: Layout, record: [u8], memory: [u8]) {
  require layout.code is :modular,
    record.size == layout.record_size(),
    is_unfinished_write(memory, record)

  spec start = layout.tail.start
  spec counted = layout.tail.counted
  spec meant = layout.tail_of(record)
  spec left = layout.tail_of(memory)
  spec meant_zeros = layout.count_zeros(record[..start], meant)
  spec left_zeros = layout.count_zeros(memory[..start], left)

  require meant & ~counted == layout.trailer_for(meant_zeros)
  require left & ~counted == layout.trailer_for(left_zeros)

  claim bits.ones_in(memory) - bits.ones_in(record) > modular.missed_bits_caught(layout.check_bits)

  meant_check = modular.check_for(meant_zeros, layout.check_bits)
  left_check = modular.check_for(left_zeros, layout.check_bits)
  shift = layout.data_bits - 8 * start
  tears_lean_one_way(layout, record, memory)
  bits.covering_word(left, memory[start..], meant, record[start..])
  trailer_has_count(layout, meant_check, meant & ~counted)
  trailer_has_count(layout, left_check, left & ~counted)
  field_tear(meant & ~counted, left & ~counted, shift, bits.low_mask(layout.check_bits))
  modular.hidden_tear_is_large(meant_zeros, left_zeros, layout.check_bits)
  ones_in_parts(layout, record)
  ones_in_parts(layout, memory)
}

proof fn ones_in_parts(layout: Layout, record: [u8]) {
  require record.size == layout.record_size()

  spec start = layout.tail.start
  spec counted = layout.tail.counted
  spec tail = layout.tail_of(record)
  claim bits.ones_in(record)
    == 8 * start
      + counted.count_ones()
      - layout.count_zeros(record[..start], tail)
      + (tail & ~counted).count_ones()

  bits.word_has_ones_of_bytes(tail, record[start..])
}

proof fn field_tear(meant: u64, left: u64, shift: Int, mask: u64) {
  require left & meant == meant, 0 <= shift < 64

  spec meant_field = (meant >> shift) & mask
  spec left_field = (left >> shift) & mask
  claim left_field & meant_field == meant_field
  claim left.count_ones() - meant.count_ones() >= (left_field ^ meant_field).count_ones()

  missed = left ^ meant
  prove left.count_ones() == meant.count_ones() + missed.count_ones() by bits
  prove left_field ^ meant_field == (missed >> shift) & mask by bits
  prove (missed >> shift).count_ones() <= missed.count_ones()
}

proof fn trailer_has_count(layout: Layout, count: u64, trailer: u64) {
  require layout.code != :balanced, Int(count) < 1 << layout.check_bits

  spec tail = layout.tail

  require trailer == count * tail.count_unit + tail.padding

  claim (trailer >> (layout.data_bits - 8 * tail.start)) & bits.low_mask(layout.check_bits) == count
  claim trailer & tail.counted == 0

  count_by_width(layout.data_bits - 8 * tail.start, layout.check_bits, tail.blank, count, trailer)
}

proof fn count_by_width(data_bits: Int, check_bits: Int, blank: u64, count: u64, trailer: u64) {
  require 1 <= data_bits,
    1 <= check_bits,
    data_bits + check_bits <= 64,
    Int(count) < 1 << check_bits

  spec data = bits.low_mask(data_bits)
  spec padding = blank & ~bits.low_mask(data_bits + check_bits)

  require trailer == count * (data + 1) + padding

  claim (trailer >> data_bits) & bits.low_mask(check_bits) == count
  claim trailer & data == 0

  prove data + 1 == 1 << data_bits
  prove count * (data + 1) == count <<% data_bits
  fields_are_apart(data_bits, check_bits, blank, count)
  sum_is_union(count <<% data_bits, padding)
}

proof fn fields_are_apart(data_bits: Int, check_bits: Int, blank: u64, count: u64) {
  require 1 <= data_bits < 64, 1 <= check_bits <= 64 - data_bits, count <= bits.low_mask(check_bits)

  spec field = count <<% data_bits
  spec padding = blank & ~bits.low_mask(data_bits + check_bits)
  claim field & padding == 0 by { cases data_bits }
  claim ((field | padding) >> data_bits) & bits.low_mask(check_bits) == count
  claim (field | padding) & bits.low_mask(data_bits) == 0
}

proof fn sum_is_union(a: u64, b: u64) {
  require a & b == 0
  claim a + b == a | b
}
