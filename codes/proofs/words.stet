// Lemmas that tie the coder's variables, and the bits of its word, to an Interval.

part of balanced

// What's left of the interval after the word's first bits.
spec fn Interval.after(self, word: [u8], count: Int) -> Interval {
  decreases count

  if count <= 0 { return self }
  @after(word, count - 1).filled().part(bits.is_zero_at(word, count - 1))
}

spec fn Interval.is_held_in(self, range: Int, low_size: Int, zeros: Int, bits_left: Int) -> Bool {
  @range == range and @low_size == low_size and @zeros == zeros and @zeros + @ones == bits_left
}

// Whether the data lies in the interval, `offset` whole units from its start.
spec fn Interval.has_data(self, data: [u8], offset: Int) -> Bool {
  0 <= offset < @range
    and 0 <= @low_size < data.size
    and little_endian(data)
      == @start + offset * pow256(@low_size) + little_endian(data[..@low_size])
}

proof fn later_bits_are_ignored(first: Interval, a: [u8], b: [u8], count: Int) {
  require every at in 0..count { bits.is_zero_at(a, at) == bits.is_zero_at(b, at) }
  claim first.after(a, count) == first.after(b, count)
  decreases count

  if count > 0 { later_bits_are_ignored(first, a, b, count - 1) }
}

proof fn zeros_are_counted_down(first: Interval, word: [u8], count: Int) {
  claim first.after(word, count).zeros == first.zeros - bits.zeros_before(word, count)
  decreases count

  if count > 0 { zeros_are_counted_down(first, word, count - 1) }
}

proof fn balanced_by_bits(word: [u8], word_bits: Size) {
  require word_bits >= 1, word.size == (word_bits + 7) / 8
  claim is_balanced(word, word_bits)
    == (bits.zeros_before(word, word_bits) == word_bits / 2 and bits.is_blank_from(word, word_bits))

  bits.blank_end(word, word_bits - 8 * (word.size - 1))
  bits.zeros_by_bytes(word, word.size)
  bits.zeros_between(word, word_bits, 8 * word.size)
}

proof fn top_byte_is_offset(data: [u8], word_bits: Int, data_bits: Int) {
  require data_bits >= 1, data.size == (data_bits + 7) / 8

  spec last = data.size - 1

  require Int(data[last]) < 1 << (data_bits - 8 * last)

  claim Interval.first(word_bits, data_bits).has_data(data, data[last])
  claim Interval.first(word_bits, data_bits).range == 1 << (data_bits - 8 * last)

  pow2_is_shift(data_bits - 8 * last)
  little_endian_push(data[..last], data[last])
  prove data[..last] + [data[last]] == data
}

proof fn next_byte_joins_offset(interval: Interval, data: [u8], offset: Int) {
  require interval.has_data(data, offset), interval.low_size > 0

  spec next = interval.low_size - 1
  claim interval.finer().has_data(data, 256 * offset + data[next])

  little_endian_push(data[..next], data[next])
  prove data[..next] + [data[next]] == data[..next + 1]
}

proof fn offset_picks_part(interval: Interval, data: [u8], offset: Int) {
  require interval.has_data(data, offset)

  spec is_zero = offset < interval.split()
  claim interval.part(is_zero)
    .has_data(data, if is_zero { offset } else { offset - interval.split() })
}
