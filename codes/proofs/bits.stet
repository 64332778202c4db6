// Lemmas that relate bytes to the word that was loaded from them, and to their single bits.

part of bits

pub spec fn is_word_of(word: u64, bytes: [u8]) -> Bool {
  bytes.size <= 8 and every k in 0..8 { u8.wrap(word >> (8 * k)) == (bytes.get(k) else 0) }
}

pub proof fn word_has_ones_of_bytes(word: u64, bytes: [u8]) {
  require is_word_of(word, bytes)
  claim word.count_ones() == ones_in(bytes)
  decreases bytes.size

  if bytes.size > 0 {
    word_has_ones_of_bytes(word >> 8, bytes[1..])
    prove word.count_ones() == u8.wrap(word).count_ones() + (word >> 8).count_ones() by bits
  }
}

pub proof fn all_ones(bytes: [u8]) {
  claim (ones_in(bytes) == 8 * bytes.size) == every byte in bytes { byte == 0xff }

  if bytes.size > 0 { all_ones(bytes[1..]) }
}

pub proof fn word_of_all_ones(word: u64, bytes: [u8]) {
  require is_word_of(word, bytes), bytes.size >= 1
  claim (word == low_mask(8 * bytes.size)) == (every byte in bytes { byte == 0xff })
}

// Whether `upper` has a one wherever `lower` has.
pub spec fn covers(upper: [u8], lower: [u8]) -> Bool {
  upper.size == lower.size and every at in 0..lower.size { upper[at] & lower[at] == lower[at] }
}

pub proof fn covering_has_more_ones(upper: [u8], lower: [u8]) {
  require covers(upper, lower)
  claim ones_in(upper) >= ones_in(lower)
  claim upper == lower or ones_in(upper) > ones_in(lower)

  if lower.size > 0 {
    covering_has_more_ones(upper[1..], lower[1..])
    prove upper[0] == lower[0] or upper[0].count_ones() > lower[0].count_ones()
  }
}

pub proof fn covering_word(upper_word: u64, upper: [u8], lower_word: u64, lower: [u8]) {
  require covers(upper, lower), is_word_of(upper_word, upper), is_word_of(lower_word, lower)
  claim upper_word & lower_word == lower_word
  claim if upper_word == lower_word { upper == lower }

  prove every k in 0..8 {
    u8.wrap(upper_word >> (8 * k)) & u8.wrap(lower_word >> (8 * k))
      == u8.wrap(lower_word >> (8 * k))
  }
}

pub proof fn ones_split(word: u64, mask: u64) {
  claim (word & mask).count_ones() + (~word & mask).count_ones() == mask.count_ones()
}

pub spec fn is_zero_at(bytes: [u8], at: Int) -> Bool {
  0 <= at < 8 * bytes.size and (bytes[at / 8] >> (at % 8)) & 1 == 0
}

pub spec fn is_blank_from(bytes: [u8], start: Int) -> Bool {
  every at in start..8 * bytes.size { not is_zero_at(bytes, at) }
}

pub spec fn zeros_before(bytes: [u8], end: Int) -> Int {
  claim 0 <= result <= max(end, 0)

  if end <= 0 {
    0
  } else {
    zeros_before(bytes, end - 1) + Int(is_zero_at(bytes, end - 1))
  }
}

pub proof fn zeros_between(bytes: [u8], start: Int, end: Int) {
  require 0 <= start <= end

  spec zeros = zeros_before(bytes, end) - zeros_before(bytes, start)
  claim 0 <= zeros <= end - start
  claim if every at in start..end { not is_zero_at(bytes, at) } { zeros == 0 }

  decreases end

  if start < end { zeros_between(bytes, start, end - 1) }
}

pub proof fn zeros_by_bytes(bytes: [u8], size: Int) {
  require 0 <= size <= bytes.size
  claim zeros_before(bytes, 8 * size) == 8 * size - ones_in(bytes[..size])
  decreases size

  if size > 0 {
    zeros_by_bytes(bytes, size - 1)
    zeros_of_byte(bytes, size - 1)
  }
}

proof fn zeros_of_byte(bytes: [u8], at: Int) {
  require 0 <= at < bytes.size
  claim zeros_before(bytes, 8 * at + 8) == zeros_before(bytes, 8 * at) + 8 - bytes[at].count_ones()
}

// Whether the last byte is all ones after its lowest `used` bits.
pub proof fn blank_end(bytes: [u8], used: Int) {
  require bytes.size >= 1, 1 <= used <= 8

  spec last = bytes.size - 1
  claim is_blank_from(bytes, 8 * last + used) == (Int(~bytes[last]) < 1 << used)

  prove (Int(~bytes[last]) < 1 << used)
    == every k in 0..8 { k < used or (bytes[last] >> k) & 1 == 1 }
}

pub proof fn one_bit_is_written(before: [u8], after: [u8], at: Int, is_zero: Bool) {
  require 0 <= at < 8 * before.size, is_blank_from(before, at)
  require after == before.with_item_at(at / 8, before[at / 8] ^ (u8(is_zero) << (at % 8)))
  claim every other in 0..at { is_zero_at(after, other) == is_zero_at(before, other) }
  claim is_zero_at(after, at) == is_zero and is_blank_from(after, at + 1)
}
