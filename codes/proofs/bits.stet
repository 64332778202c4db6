// Lemmas that relate a word to the bytes that it was loaded from.

part of bits

pub spec fn is_word_of(word: u64, bytes: [u8]) -> Bool {
  bytes.size <= 8 and every k in 0..8 { u8.wrap(word >> (8 * k)) == (bytes.get(k) else 0) }
}

pub proof fn word_has_ones_of_bytes(word: u64, bytes: [u8]) {
  require is_word_of(word, bytes)
  claim word.count_ones() == ones_in(bytes)
  decreases bytes.size

  if bytes.size > 0 {
    word_has_ones_of_bytes(word >> 8, bytes[1..])
    prove word.count_ones() == u8.wrap(word).count_ones() + (word >> 8).count_ones() by bits
  }
}

pub proof fn all_ones(bytes: [u8]) {
  claim (ones_in(bytes) == 8 * bytes.size) == every byte in bytes { byte == 0xff }

  if bytes.size > 0 { all_ones(bytes[1..]) }
}

pub proof fn word_of_all_ones(word: u64, bytes: [u8]) {
  require is_word_of(word, bytes), bytes.size >= 1
  claim (word == low_mask(8 * bytes.size)) == (every byte in bytes { byte == 0xff })
}

// Whether `upper` has a one wherever `lower` has.
pub spec fn covers(upper: [u8], lower: [u8]) -> Bool {
  upper.size == lower.size and every at in 0..lower.size { upper[at] & lower[at] == lower[at] }
}

pub proof fn covering_has_more_ones(upper: [u8], lower: [u8]) {
  require covers(upper, lower)
  claim ones_in(upper) >= ones_in(lower)
  claim upper == lower or ones_in(upper) > ones_in(lower)

  if lower.size > 0 {
    covering_has_more_ones(upper[1..], lower[1..])
    prove upper[0] == lower[0] or upper[0].count_ones() > lower[0].count_ones()
  }
}

pub proof fn covering_word(upper_word: u64, upper: [u8], lower_word: u64, lower: [u8]) {
  require covers(upper, lower), is_word_of(upper_word, upper), is_word_of(lower_word, lower)
  claim upper_word & lower_word == lower_word
  claim if upper_word == lower_word { upper == lower }

  prove every k in 0..8 {
    u8.wrap(upper_word >> (8 * k)) & u8.wrap(lower_word >> (8 * k))
      == u8.wrap(lower_word >> (8 * k))
  }
}

pub proof fn ones_split(word: u64, mask: u64) {
  claim (word & mask).count_ones() + (~word & mask).count_ones() == mask.count_ones()
}
