// Lemmas that relate a word to the bytes that it was loaded from.

part of bits

pub spec fn is_word_of(word: u64, bytes: [u8]) -> Bool {
  bytes.size <= 8 and every k in 0..8 { u8.wrap(word >> (8 * k)) == (bytes.get(k) else 0) }
}

pub proof fn word_has_ones_of_bytes(word: u64, bytes: [u8]) {
  require is_word_of(word, bytes)
  claim word.count_ones() == ones_in(bytes)
  decreases bytes.size

  if bytes.size == 0 {
    prove word == 0
  } else {
    prove every k in 0..7 {
      u8.wrap((word >> 8) >> (8 * k)) == u8.wrap(word >> (8 * (k + 1)))
    } by bits

    word_has_ones_of_bytes(word >> 8, bytes[1..])
    prove word.count_ones() == u8.wrap(word).count_ones() + (word >> 8).count_ones() by bits
    prove u8.wrap(word >> (8 * 0)) == bytes[0]
    ones_add_up(bytes, 1)
  }
}

pub proof fn ones_add_up(bytes: [u8], at: Int) {
  require 0 <= at <= bytes.size
  claim ones_in(bytes) == ones_in(bytes[..at]) + ones_in(bytes[at..])
}
