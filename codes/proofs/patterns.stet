// Why a word that's no longer than `longest_word` has enough balanced patterns for its data, and
// a longer one has few or none to spare.

part of balanced

// The patterns that begin with a zero, or with a one, are in proportion to how many there are.
proof fn first_bit_shares(zeros: Int, ones: Int) {
  require zeros >= 0, ones >= 0
  claim zeros == 0 or patterns(zeros - 1, ones) * (zeros + ones) == patterns(zeros, ones) * zeros
  claim ones == 0 or patterns(zeros, ones - 1) * (zeros + ones) == patterns(zeros, ones) * ones
  decreases zeros + ones

  if zeros > 0 and ones > 0 {
    first_bit_shares(zeros - 1, ones)
    first_bit_shares(zeros, ones - 1)
  }
}

proof fn next_even_word(half: Int) {
  require half >= 0
  claim patterns(half + 1, half + 1) * (half + 1) == patterns(half, half) * (4 * half + 2)

  first_bit_shares(half + 1, half + 1)
  first_bit_shares(half, half + 1)
}

// So the share of all words that are balanced never rises with their length.
proof fn each_bit_at_most_doubles(word_bits: Int, more: Int) {
  require word_bits >= 0, more >= 0
  claim word_count(word_bits + more) <= word_count(word_bits) * pow2(more)
  decreases more

  if more > 0 {
    each_bit_at_most_doubles(word_bits, more - 1)
    one_bit_at_most_doubles(word_bits + more - 1)
  }
}

proof fn one_bit_at_most_doubles(word_bits: Int) {
  require word_bits >= 0
  claim word_count(word_bits + 1) <= 2 * word_count(word_bits)

  half = word_bits / 2
  first_bit_shares(half + 1, half + 1)
  first_bit_shares(half, half + 1)
}

// Wallis's product. If p is the share of the words of 2m bits that are balanced, p^2 * (4m + 1)
// rises with m, toward 4 / pi. By m = 20 it has passed 1.2731.
proof fn wallis_lower_bound(half: Int) {
  require half >= 20
  claim 12_731 * square(pow2(2 * half)) <= 10_000 * square(patterns(half, half)) * (4 * half + 1)
  decreases half

  if half > 20 {
    wallis_lower_bound(half - 1)
    next_even_word(half - 1)
    wallis_rises(half, patterns(half - 1, half - 1), patterns(half, half))
  }
}

spec fn square(n: Int) -> Int { n * n }

proof fn wallis_rises(half: Int, before: Int, after: Int) {
  require half >= 1, after * half == before * (4 * half - 2)
  claim square(after) * (4 * half + 1) >= 16 * square(before) * (4 * half - 3)

  // Scaled by the square of `half`, the two sides differ by a square.
  prove square(after) * (4 * half + 1) * square(half)
    == 16 * square(before) * (4 * half - 3) * square(half) + 4 * square(before)
}

proof fn longest_word_has_room(extra: Int) {
  require 2 <= extra <= 19

  spec longest = longest_word(extra)
  claim 8192 * pow2(longest) <= 8191 * word_count(longest) * pow2(extra)

  half = longest / 2

  // With two extra bits, the word is short enough for the prover to count its patterns.
  if extra > 2 {
    wallis_lower_bound(half)
    take_roots(pow2(longest), word_count(longest), 4 * half + 1, pow2(extra))
  }
}

proof fn take_roots(all: Int, balanced: Int, length: Int, scale: Int) {
  require balanced >= 0, scale >= 0
  require 12_731 * square(all) <= 10_000 * square(balanced) * length,
    11 * length <= 14 * square(scale)
  claim 8192 * all <= 8191 * balanced * scale

  mul_monotonic(11 * length, 14 * square(scale), square(balanced))
}

proof fn short_word_has_room(data_bits: Int, extra: Int) {
  require data_bits >= 0, 1 <= extra <= 19, data_bits + extra <= longest_word(extra)
  claim has_room(data_bits + extra, data_bits)

  if extra > 1 {
    word_bits = data_bits + extra
    more = longest_word(extra) - word_bits
    longest_word_has_room(extra)
    each_bit_at_most_doubles(word_bits, more)
    pow2_of_sum(data_bits, extra)
    pow2_of_sum(word_bits, more)

    // Dividing by the powers of two takes the longest word's margin down to this word.
    mul_monotonic(word_count(word_bits + more), word_count(word_bits) * pow2(more), pow2(extra))

    // Both sides now have those powers as a factor.
    cancel(8192 * pow2(data_bits), 8191 * word_count(word_bits), pow2(extra) * pow2(more))
  }
}

// With 1/80 added to the length, the product falls with m instead, so that bounds it from above.
proof fn wallis_upper_bound(half: Int) {
  require half >= 20
  claim 10 * square(patterns(half, half)) * (320 * half + 81) <= 1019 * square(pow2(2 * half))
  decreases half

  if half > 20 {
    wallis_upper_bound(half - 1)
    next_even_word(half - 1)
    wallis_falls(half, patterns(half - 1, half - 1), patterns(half, half))
  }
}

proof fn wallis_falls(half: Int, before: Int, after: Int) {
  require half >= 21, after * half == before * (4 * half - 2)
  claim square(after) * (320 * half + 81) <= 16 * square(before) * (320 * half - 239)

  // Scaled by the square of `half`, the sides differ by a term that's positive once `half` is 21.
  prove square(after) * (320 * half + 81) * square(half)
    == 16 * square(before) * (320 * half - 239) * square(half) - square(before) * (16 * half - 324)
}

proof fn too_long_word_lacks_room(extra: Int) {
  require 1 <= extra <= 19

  spec word_bits = longest_word(extra) + 1
  claim 1000 * word_count(word_bits) * pow2(extra) < 1001 * pow2(word_bits)

  half = (word_bits + 1) / 2
  first_bit_shares(half, half)
  prove patterns(half, half) == 2 * word_count(word_bits)
  if extra <= 2 {
    pow2_is_shift(word_bits)
  } else {
    prove half >= 20 and 11 * (320 * half + 81) >= 1120 * square(pow2(extra)) by { cases extra }
    wallis_upper_bound(half)
    take_upper_roots(pow2(2 * half), patterns(half, half), 320 * half + 81, pow2(extra))
  }
}

proof fn take_upper_roots(all: Int, balanced: Int, length: Int, scale: Int) {
  require all >= 1,
    10 * square(balanced) * length <= 1019 * square(all),
    11 * length >= 1120 * square(scale)
  claim 1000 * balanced * scale < 1001 * all

  prove square(1000 * balanced * scale) < square(1001 * all)
}

proof fn long_word_lacks_room(data_bits: Int, extra: Int) {
  require data_bits >= 0, 0 <= extra <= 19, extra == 0 or data_bits + extra > longest_word(extra)

  spec word_bits = data_bits + extra
  claim not has_plenty_of_room(word_bits, data_bits)

  if extra == 0 {
    each_bit_at_most_doubles(0, data_bits)
  } else {
    shortest = longest_word(extra) + 1
    more = word_bits - shortest
    too_long_word_lacks_room(extra)
    each_bit_at_most_doubles(shortest, more)
    pow2_of_sum(data_bits, extra)
    pow2_of_sum(shortest, more)
    mul_monotonic(word_count(word_bits), word_count(shortest) * pow2(more), pow2(extra))
    prove 1000 * word_count(word_bits) * pow2(extra) < 1001 * pow2(data_bits) * pow2(extra)
  }
}

proof fn cancel(a: Int, b: Int, factor: Int) {
  require factor > 0, a * factor <= b * factor
  claim a <= b
}
