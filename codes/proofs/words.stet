// Lemmas that tie the coder's variables, and the bits of its word, to an Interval.

part of balanced

// What's left of the interval after the word's first bits.
spec fn Interval.after(self, word: [u8], count: Int) -> Interval {
  decreases count

  if count <= 0 { return self }
  @after(word, count - 1).filled().part(bits.is_zero_at(word, count - 1))
}

spec fn Interval.is_held_in(self, range: Int, low_size: Int, zeros: Int, bits_left: Int) -> Bool {
  @range == range and @low_size == low_size and @zeros == zeros and @zeros + @ones == bits_left
}

// Whether the data lies in the interval, `offset` whole units from its start.
spec fn Interval.has_data(self, data: [u8], offset: Int) -> Bool {
  0 <= offset < @range
    and 0 <= @low_size < data.size
    and little_endian(data)
      == @start + offset * pow256(@low_size) + little_endian(data[..@low_size])
}

proof fn later_bits_are_ignored(first: Interval, a: [u8], b: [u8], count: Int) {
  require every at in 0..count { bits.is_zero_at(a, at) == bits.is_zero_at(b, at) }
  claim first.after(a, count) == first.after(b, count)
  decreases count

  if count > 0 { later_bits_are_ignored(first, a, b, count - 1) }
}

proof fn zeros_are_counted_down(first: Interval, word: [u8], count: Int) {
  claim first.after(word, count).zeros == first.zeros - bits.zeros_before(word, count)
  claim first.after(word, count).ones
    == first.ones - (max(count, 0) - bits.zeros_before(word, count))
  decreases count

  if count > 0 { zeros_are_counted_down(first, word, count - 1) }
}

proof fn balanced_by_bits(word: [u8], word_bits: Size) {
  require word_bits >= 1, word.size == (word_bits + 7) / 8, word.size <= Size.max_items()
  claim is_balanced(word, word_bits)
    == (bits.zeros_before(word, word_bits) == word_bits / 2 and bits.is_blank_from(word, word_bits))

  bits.blank_end(word, word_bits - 8 * (word.size - 1))
  bits.zeros_by_bytes(word, word.size)
}

proof fn top_byte_is_offset(data: [u8], word_bits: Int, data_bits: Int) {
  require data_bits >= 1, data.size == (data_bits + 7) / 8

  spec last = data.size - 1

  require Int(data[last]) < 1 << (data_bits - 8 * last)

  claim Interval.first(word_bits, data_bits).has_data(data, data[last])
  claim Interval.first(word_bits, data_bits).range == 1 << (data_bits - 8 * last)

  pow2_is_shift(data_bits - 8 * last)
  little_endian_push(data[..last], data[last])
}

proof fn next_byte_joins_offset(interval: Interval, data: [u8], offset: Int) {
  require interval.has_data(data, offset), interval.low_size > 0

  spec next = interval.low_size - 1
  claim interval.finer().has_data(data, 256 * offset + data[next])

  little_endian_push(data[..next], data[next])
}

// Whatever balanced word is decoded, the counts never run out and the sum never outgrows the data.
proof fn interval_stays_in_data(word: [u8], word_bits: Size, data_bits: Size, count: Int) {
  require data_bits >= 1, word.size == (word_bits + 7) / 8, word.size <= Size.max_items()
  require is_balanced(word, word_bits), 0 <= count <= word_bits

  spec first = Interval.first(word_bits, data_bits)
  claim first.after(word, count).is_below(pow256((data_bits + 7) / 8))

  decreases count

  balanced_by_bits(word, word_bits)
  zeros_are_counted_down(first, word, count)
  bits.zeros_between(word, count, word_bits)
  if count == 0 {
    first_holds_all_data(word_bits, data_bits)
    bytes_to_bits((data_bits + 7) / 8)
    pow2_grows(data_bits, 8 * ((data_bits + 7) / 8))
  } else {
    interval_stays_in_data(word, word_bits, data_bits, count - 1)
    part_stays_below(
      first.after(word, count - 1).filled(),
      bits.is_zero_at(word, count - 1),
      pow256((data_bits + 7) / 8),
    )
  }
}

spec fn Interval.is_below(self, limit: Int) -> Bool {
  @zeros >= 0 and @ones >= 0 and @width() >= 0 and @start + max(@width(), 1) <= limit
}

proof fn part_stays_below(interval: Interval, is_zero: Bool, limit: Int) {
  spec part = interval.part(is_zero)

  require interval.is_below(limit), part.zeros >= 0, part.ones >= 0

  claim part.is_below(limit)
}

proof fn zero_bytes_are_zero(bytes: [u8]) {
  require every byte in bytes { byte == 0 }
  claim little_endian(bytes) == 0

  if bytes.size > 0 { zero_bytes_are_zero(bytes[1..]) }
}

proof fn one_byte_changes(bytes: [u8], at: Int, byte: u8) {
  require 0 <= at < bytes.size
  claim little_endian(bytes.with_item_at(at, byte))
    == little_endian(bytes) + (Int(byte) - Int(bytes[at])) * pow256(at)
  decreases at

  if at > 0 { one_byte_changes(bytes[1..], at - 1, byte) }
}

proof fn carry_moves_up(carry: u64, byte: u8, at: Size) {
  spec sum = (carry & 0xff) + byte
  claim (carry + byte) * pow256(at)
    == u8.wrap(sum) * pow256(at) + ((carry >> 8) + (sum >> 8)) * pow256(at + 1)
}

proof fn carry_is_inside(carry: Int, at: Size, size: Size) {
  require carry >= 1, carry * pow256(at) < pow256(size)
  claim at < size
}
