// Counts and stores bits a word at a time. Bit i of a run of bytes is bit i % 8 of byte i / 8.

part proofs/bits

// Below this many bytes, calling the vector code takes longer than it saves.
const vector_threshold = 96

// Returns a number whose lowest `width` bits are ones.
pub inline fn low_mask(width: Int) -> u64 {
  require 1 <= width <= 64

  u64.max_value() >> (64 - width)
}

// Fills up to eight bytes with the low bytes of a word.
pub inline fn store(edit bytes: [u8], word: u64) {
  require bytes.size <= 8
  claim every at in 0..bytes.size { bytes[at] == u8.wrap(word >> (8 * at)) }

  if bytes.size >= 4 {
    // The two stores overlap unless there are eight bytes.
    bytes.store_le32(0, u32.wrap(word))
    bytes.store_le32(bytes.size - 4, u32.wrap(word >> (8 * (bytes.size - 4))))
  } else {
    for at in 0..bytes.size { bytes[at] = u8.wrap(word >> (8 * at)) }
  }
}

pub spec fn ones_in(bytes: [u8]) -> Int {
  claim 0 <= result <= 8 * bytes.size

  bytes.sum(byte => byte.count_ones())
}

pub inline fn count_zeros(bytes: [u8]) -> Size {
  claim result == 8 * bytes.size - ones_in(bytes)

  if bytes.is_empty() { return 0 }
  ones = if bytes.size < vector_threshold {
    count_ones(bytes)
  } else {
    count_ones_by_vectors(bytes)
  }

  8 * bytes.size - ones
}

simd fn count_ones_by_vectors(bytes: [u8]) -> Size {
  claim result == ones_in(bytes)

  count_ones(bytes)
}

inline fn count_ones(bytes: [u8]) -> Size {
  claim result == ones_in(bytes)

  words = bytes.size / 8
  var ones = 0
  for word in 0..words {
    invariant ones == ones_in(bytes[..8 * word])

    proof word_has_ones_of_bytes(bytes.load_le64(8 * word), bytes[8 * word..8 * word + 8])
    ones += bytes.load_le64(8 * word).count_ones()
  }

  rest = bytes[8 * words..].load_le64_padded()
  proof word_has_ones_of_bytes(rest, bytes[8 * words..])
  ones + rest.count_ones()
}
