// Counts and stores bits a word at a time. Bit i of a run of bytes is bit i % 8 of byte i / 8.

// Below this many bytes, calling the vector code takes longer than it saves.
const vector_threshold = 96

pub inline fn count_zeros(bytes: [u8]) -> Size {
  ones = if bytes.size < vector_threshold {
    count_ones(bytes)
  } else {
    count_ones_by_vectors(bytes)
  }

  8 * bytes.size - ones
}

simd fn count_ones_by_vectors(bytes: [u8]) -> Size {
  claim result <= 8 * bytes.size

  count_ones(bytes)
}

inline fn count_ones(bytes: [u8]) -> Size {
  claim result <= 8 * bytes.size

  words = bytes.size / 8
  var ones = 0
  for word in 0..words {
    invariant 0 <= ones <= 64 * word

    ones += bytes.load_le64(8 * word).count_ones()
  }

  ones + bytes[8 * words..].load_le64_padded().count_ones()
}
