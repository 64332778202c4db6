// Counts and stores bits a word at a time. Bit i of a run of bytes is bit i % 8 of byte i / 8.

// Below this many bytes, calling the vector code takes longer than it saves.
const vector_threshold = 96

// Returns a number whose lowest `width` bits are ones.
pub inline fn low_mask(width: Int) -> u64 {
  require 0 <= width < 64

  (u64(1) << width) - 1
}

// Counts the zeros that come before bit `end`.
pub inline fn count_zeros_before(bytes: [u8], end: Size) -> Size {
  require end <= 8 * bytes.size
  claim result <= end

  zeros = count_zeros(bytes[..end / 8])
  if end % 8 == 0 { return zeros }
  zeros + (~bytes[end / 8] & u8(low_mask(end % 8))).count_ones()
}

// Returns the bits from `start` to the end of the bytes, as a number.
pub inline fn load_from(bytes: [u8], start: Size) -> u64 {
  require 0 <= bytes.size - start / 8 <= 8

  bytes[start / 8..].load_le64_padded() >> (start % 8)
}

// Replaces the bits from `start` to the end of the bytes with the low bits of a number.
pub inline fn store_from(edit bytes: [u8], start: Size, value: u64) {
  require 0 <= bytes.size - start / 8 <= 8

  first = bytes.get(start / 8) else return
  var word = (u64(first) & low_mask(start % 8)) | (value <<% (start % 8))
  for edit byte in bytes[start / 8..] {
    byte = u8.wrap(word)
    word >>= 8
  }
}

inline fn count_zeros(bytes: [u8]) -> Size {
  ones = if bytes.size < vector_threshold {
    count_ones(bytes)
  } else {
    count_ones_by_vectors(bytes)
  }

  8 * bytes.size - ones
}

simd fn count_ones_by_vectors(bytes: [u8]) -> Size {
  claim result <= 8 * bytes.size

  count_ones(bytes)
}

inline fn count_ones(bytes: [u8]) -> Size {
  claim result <= 8 * bytes.size

  words = bytes.size / 8
  var ones = 0
  for word in 0..words {
    invariant 0 <= ones <= 64 * word

    ones += bytes.load_le64(8 * word).count_ones()
  }

  ones + bytes[8 * words..].load_le64_padded().count_ones()
}
