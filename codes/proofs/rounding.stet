// The coder's steps in exact arithmetic, and why its rounding never wastes the room that it has.

part of balanced

// The numbers that are still possible: `range` units of 256^low_size, from `start` on. They share
// the words that end with these zeros and ones.
spec data Interval { start: Int, range: Int, low_size: Int, zeros: Int, ones: Int }

spec fn Interval.first(word_bits: Int, data_bits: Int) -> Interval {
  low_size = (data_bits - 1) / 8
  zeros = word_bits / 2
  Interval {
    start: 0,
    range: pow2(data_bits - 8 * low_size),
    low_size,
    zeros,
    ones: word_bits - zeros,
  }
}

spec fn Interval.width(self) -> Int { @range * pow256(@low_size) }

spec fn Interval.is_filled(self) -> Bool { @range >= min_range or @low_size <= 0 }

// The same numbers, in units that are small enough to split.
spec fn Interval.filled(self) -> Interval {
  decreases @low_size
  claim result.is_filled() and result.width() == @width()
  claim result.start == @start and result.zeros == @zeros and result.ones == @ones
  claim if @low_size >= 0 { 0 <= result.low_size <= @low_size }

  if @is_filled() { self } else { @finer().filled() }
}

spec fn Interval.finer(self) -> Interval {
  Interval { ..self, range: 256 * @range, low_size: @low_size - 1 }
}

spec fn Interval.split(self) -> Int { @range * @zeros / max(@zeros + @ones, 1) }

// The numbers whose next bit is a zero, or those whose next bit is a one.
spec fn Interval.part(self, is_zero: Bool) -> Interval {
  if is_zero {
    return Interval { ..self, range: @split(), zeros: @zeros - 1 }
  }

  start = @start + @split() * pow256(@low_size)
  Interval { ..self, start, range: @range - @split(), ones: @ones - 1 }
}

// Whether there's a word for each of the numbers, even after all the rounding that's to come.
spec fn Interval.has_room(self) -> Bool {
  words = patterns(@zeros, @ones)
  0 <= @zeros <= 1 << 36
    and 0 <= @ones <= 1 << 36
    and @low_size >= 0
    and @range >= 1
    and @width() <= words
    and (@low_size == 0 or @width() * min_range <= words * (min_range - waste(@ones)))
}

// The most that rounding can waste in placing this many ones, in parts per `min_range`. Only a one
// is rounded up, and by less than a unit.
spec fn waste(ones: Int) -> Int {
  claim result >= 0

  if ones <= 0 { 0 } else { waste(ones - 1) + (1 << 37) / ones + 1 }
}

proof fn waste_between(few: Int, many: Int) {
  require 1 <= few <= many
  claim waste(many) <= waste(few) + (many - few) * ((1 << 37) / few + 1)
  decreases many

  if many > few { waste_between(few, many - 1) }
}

// The waste is a harmonic series, so each doubling of the ones adds about the same.
proof fn waste_is_logarithmic(ones: Int, doublings: Int) {
  require doublings >= 0, ones <= pow2(doublings)
  claim waste(ones) <= (doublings + 1) * (1 << 37) + pow2(doublings)
  decreases doublings

  if doublings > 0 {
    half = pow2(doublings - 1)
    waste_is_logarithmic(min(ones, half), doublings - 1)
    if ones > half { waste_between(half, ones) }
  }
}

proof fn first_has_room(word_bits: Int, data_bits: Int) {
  require 1 <= data_bits, 0 <= word_bits <= 1 << 37, has_room(word_bits, data_bits)

  spec first = Interval.first(word_bits, data_bits)
  claim first.has_room()

  first_holds_all_data(word_bits, data_bits)
  waste_is_logarithmic(first.ones, 36)
  mul_monotonic(waste(first.ones), 1 << 43, word_count(word_bits))
}

proof fn first_holds_all_data(word_bits: Int, data_bits: Int) {
  require data_bits >= 1
  claim Interval.first(word_bits, data_bits).width() == pow2(data_bits)

  low_size = (data_bits - 1) / 8
  bytes_to_bits(low_size)
  pow2_of_sum(data_bits - 8 * low_size, 8 * low_size)
}

proof fn bytes_to_bits(size: Int) {
  require size >= 0
  claim pow256(size) == pow2(8 * size)
  decreases size

  if size > 0 { bytes_to_bits(size - 1) }
}

proof fn parts_keep_room(interval: Interval, is_zero: Bool) {
  require interval.has_room(), interval.is_filled(), interval.zeros + interval.ones >= 1
  require interval.part(is_zero).range >= 1
  claim interval.part(is_zero).has_room()

  if is_zero { zero_keeps_room(interval) } else { one_keeps_room(interval) }
}

proof fn zero_keeps_room(interval: Interval) {
  require interval.has_room(), interval.zeros + interval.ones >= 1, interval.split() >= 1

  spec part = interval.part(true)
  claim part.has_room()

  Interval { zeros, ones, range, low_size, .. } = interval
  left = zeros + ones
  words = patterns(zeros, ones)
  part_words = patterns(zeros - 1, ones)
  prove zeros >= 1
  first_bit_shares(zeros, ones)
  mul_monotonic(part.range * left, range * zeros, pow256(low_size))
  prove part.width() * left <= interval.width() * zeros
  if low_size > 0 {
    usable = min_range - waste(ones)
    mul_monotonic(interval.width() * min_range, words * usable, zeros)
    cancel(part.width() * min_range, part_words * usable, left)
  }
}

proof fn one_keeps_room(interval: Interval) {
  require interval.has_room(), interval.is_filled(), interval.zeros + interval.ones >= 1
  require interval.split() < interval.range

  spec part = interval.part(false)
  claim part.has_room()

  Interval { zeros, ones, range, low_size, .. } = interval
  left = zeros + ones
  words = patterns(zeros, ones)
  part_words = patterns(zeros, ones - 1)
  prove ones >= 1
  first_bit_shares(zeros, ones)
  prove part.range * left < range * ones + left
  if low_size == 0 {
    // The exact share of the words is a whole number, so rounding up can't pass it.
    mul_monotonic(range, words, ones)
  } else {
    unit = pow256(low_size)
    usable = min_range - waste(ones)
    step = (1 << 37) / ones + 1
    mul_monotonic(part.range * left, range * ones + left, unit)
    mul_monotonic(interval.width() * min_range, words * usable, ones)
    mul_monotonic(min_range, range, unit)
    mul_monotonic(unit * min_range, words, left)
    mul_monotonic(left, step * ones, words)
    prove words * ones * (usable + step) == part_words * (usable + step) * left
    cancel(part.width() * min_range, part_words * (usable + step), left)
    mul_nonnegative(part_words, waste(ones - 1))
  }
}
