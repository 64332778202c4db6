// Lemmas about a record that has just been encoded.

part of berger

proof fn written_record_is_whole(layout: Layout, data: [u8], record: [u8]) {
  require layout.code != :balanced, layout.fits(data), record.size == layout.record_size()

  spec start = layout.tail.start
  spec tail = data[start..].load_le64_padded()
  spec zeros = layout.count_zeros(data[..start], tail)
  spec trailer = layout.trailer_for(zeros)

  require record[..start] == data[..start]
  require every k in 0..record.size - start {
    record[start..][k] == u8.wrap((tail | trailer) >> (8 * k))
  }

  claim layout.label(record) == :whole and layout.starts_with(record, data)

  width = layout.data_bits - 8 * start
  count = if layout.code is :modular {
    modular.check_for(zeros, layout.check_bits)
  } else {
    u64(zeros)
  }

  masks_fit(layout)
  count_fits(layout, count)
  trailer_has_count(layout, count, trailer)
  data_is_below_trailer(data[start..], width, tail, trailer)
  union_splits(tail, trailer, layout.tail.counted)
  stored_word_loads(record[start..], tail, trailer, layout.tail_of(record))
  right_trailer_is_whole(layout, record)
  stored_bytes_match(data[start..], tail, record[start..], tail | trailer)
}

proof fn right_trailer_is_whole(layout: Layout, record: [u8]) {
  require layout.code != :balanced, record.size == layout.record_size()

  spec tail = layout.tail_of(record)
  spec zeros = layout.count_zeros(record[..layout.tail.start], tail)

  require tail & ~layout.tail.counted == layout.trailer_for(zeros)

  claim layout.label(record) == :whole

  blank_trailer_is_wrong(layout)
}

// Data that's all ones has a count that isn't.
proof fn blank_trailer_is_wrong(layout: Layout) {
  require layout.code != :balanced
  claim layout.trailer_for(0) != layout.tail.blank & ~layout.tail.counted

  start = layout.tail.start
  count = if layout.code is :modular { modular.check_for(0, layout.check_bits) } else { 0 }
  trailer_has_count(layout, count, layout.trailer_for(0))
  blank_count(layout.data_bits - 8 * start, layout.check_bits, 8 * (layout.record_size() - start))
}

proof fn blank_count(data_bits: Int, check_bits: Int, tail_bits: Int) {
  require 1 <= data_bits < 64, 1 <= check_bits < 64, data_bits + check_bits <= tail_bits <= 64

  spec trailer = bits.low_mask(tail_bits) & ~bits.low_mask(data_bits)
  claim (trailer >> data_bits) & bits.low_mask(check_bits) == bits.low_mask(check_bits) by bits
}

proof fn stored_bytes_match(data: [u8], data_word: u64, record: [u8], word: u64) {
  require bits.is_word_of(data_word, data), 1 <= data.size <= record.size <= 8

  spec last = data.size - 1

  require every k in 0..record.size { record[k] == u8.wrap(word >> (8 * k)) }
  require every k in 0..8 {
    k >= last or u8.wrap(word >> (8 * k)) == u8.wrap(data_word >> (8 * k))
  }

  claim data[..last] == record[..last] and record[last] == u8.wrap(word >> (8 * last))
}

proof fn data_is_below_trailer(data: [u8], width: Int, word: u64, trailer: u64) {
  require bits.is_word_of(word, data), 1 <= width, 8 * data.size - 8 < width <= 8 * data.size

  spec last = data.size - 1
  spec last_mask = u8(0xff) >> (8 * data.size - width)

  require data[last] <= last_mask, trailer & bits.low_mask(width) == 0

  claim word & ~bits.low_mask(width) == 0
  claim every k in 0..8 {
    k >= last or u8.wrap((word | trailer) >> (8 * k)) == u8.wrap(word >> (8 * k))
  }

  claim u8.wrap((word | trailer) >> (8 * last)) & last_mask == data[last]
}

proof fn union_splits(inside: u64, outside: u64, mask: u64) {
  require inside & ~mask == 0, outside & mask == 0
  claim ~(inside | outside) & mask == ~inside & mask and (inside | outside) & ~mask == outside
}

proof fn stored_word_loads(bytes: [u8], low: u64, high: u64, loaded: u64) {
  require bits.is_word_of(loaded, bytes), bytes.size >= 1
  require max(low, high) <= bits.low_mask(8 * bytes.size)
  require every k in 0..bytes.size { bytes[k] == u8.wrap((low | high) >> (8 * k)) }
  claim loaded == low | high

  prove every k in 0..8 {
    u8.wrap(loaded >> (8 * k)) == u8.wrap((low | high) >> (8 * k))
  }
}

proof fn whole_means_balanced(layout: Layout, record: [u8]) {
  require layout.code is :balanced, record.size == layout.record_size()
  claim (layout.label(record) == :whole) == balanced.is_balanced(record, layout.record_bits())

  start = layout.tail.start
  tail = layout.tail_of(record)
  ones_in_parts(layout, record)
  padding_is_in_last_byte(record[start..], tail, layout.record_bits() - 8 * start)
}

proof fn padding_is_in_last_byte(bytes: [u8], word: u64, width: Int) {
  require bits.is_word_of(word, bytes), 1 <= width, 8 * bytes.size - 8 < width <= 8 * bytes.size

  spec last = bytes.size - 1
  spec used = bits.low_mask(width)
  spec padding = bits.low_mask(8 * bytes.size) & ~used
  claim (word & ~used == padding) == (Int(~bytes[last]) < 1 << (width - 8 * last))
  claim used.count_ones() + padding.count_ones() == 8 * bytes.size
}

proof fn record_holds_one_value(layout: Layout, record: [u8], a: [u8], b: [u8]) {
  require a.size == b.size, layout.holds(record, a), layout.holds(record, b)
  claim a == b

  little_endian_same(a, b)
}
