// Balanced words, in which half of the bits are zeros, rounding down. A tear leaves too few.
//
// The data is a little-endian number, and an arithmetic coder turns it into a word. At each bit,
// the numbers that are still possible are split between a zero and a one, in proportion to how many
// of each are left to place. That takes linear time and no table, whatever the word's length.

part proofs/patterns, proofs/rounding, proofs/words

import ./bits

// The coder works on the top of the number, and takes in another byte when its range is below this.
const min_range: u64 = 1 << 56

// Returns how many bits longer than its data a word has to be.
pub fn extra_bits(data_bits: Size) -> Size {
  require data_bits <= 1 << 36
  claim 1 <= result <= 19
  claim has_room(data_bits + result, data_bits)
  claim every fewer in 0..result { not has_plenty_of_room(data_bits + fewer, data_bits) }
  claim never panics
  claim terminates

  proof long_word_lacks_room(data_bits, 0)
  var extra = 1
  while data_bits + extra > longest_word(extra) {
    decreases 19 - extra

    proof long_word_lacks_room(data_bits, extra)
    extra += 1
  }

  proof short_word_has_room(data_bits, extra)
  extra
}

// Whether there's a balanced word for each value of the data. Unless the data is one byte, which
// the coder splits exactly, one word in 8192 has to be left over for its rounding to waste.
pub spec fn has_room(word_bits: Int, data_bits: Int) -> Bool {
  pow2(data_bits) <= word_count(word_bits)
    and (data_bits <= 8 or 8192 * pow2(data_bits) <= 8191 * word_count(word_bits))
}

// Whether the balanced words outnumber the values of the data by at least 0.1%.
pub spec fn has_plenty_of_room(word_bits: Int, data_bits: Int) -> Bool {
  1000 * word_count(word_bits) >= 1001 * pow2(data_bits)
}

// The number of balanced words of this length.
pub spec fn word_count(word_bits: Int) -> Int { patterns(word_bits / 2, word_bits - word_bits / 2) }

// The number of ways to put so many zeros and ones in a row.
spec fn patterns(zeros: Int, ones: Int) -> Int {
  decreases zeros + ones
  claim result >= 1

  if zeros <= 0 or ones <= 0 { 1 } else { patterns(zeros - 1, ones) + patterns(zeros, ones - 1) }
}

// About one in sqrt(pi * (m + 1/4)) of the words of 2m bits is balanced, so m can be as large as
// 4^extra / pi - 1/4. Taking pi as 22/7 gives the exact limit for up to six extra bits. It also
// leaves 0.02% of a long word's patterns unused, which is the margin that `has_room` asks for.
fn longest_word(extra: Int) -> Size {
  require 1 <= extra <= 19

  2 * ((14 * (1 << (2 * extra)) - 11) / 44)
}

// Fills `word` with the balanced word for the data, padded with ones.
pub fn encode(data: [u8], data_bits: Size, edit word: [u8], word_bits: Size) {
  require data_bits >= 1, data.size == (data_bits + 7) / 8, word.size == (word_bits + 7) / 8
  require Int(data[data.size - 1]) < 1 << (data_bits - 8 * (data.size - 1))
  proved require word_bits <= 1 << 37, has_room(word_bits, data_bits)
  claim is_balanced(word, word_bits)
  claim number_for(word, word_bits, data_bits) == little_endian(data)
  claim never panics
  claim terminates

  spec first = Interval.first(word_bits, data_bits)
  proof first_has_room(word_bits, data_bits)
  proof top_byte_is_offset(data, word_bits, data_bits)

  // `range` numbers are still possible, and the data is the one at `offset` among them. Both leave
  // out the data's lowest `low_size` bytes.
  var low_size: Size = data.size - 1
  var range = u64(1) << (data_bits - 8 * low_size), offset = u64(data[low_size])
  var zeros_left = u64(word_bits / 2)
  word.fill(0xff)
  for at in 0..word_bits {
    invariant first.after(word, at).is_held_in(range, low_size, zeros_left, word_bits - at)
    invariant first.after(word, at).has_room() and first.after(word, at).has_data(data, offset)

    // So flipping the next bit clears it, and the padding is left as ones.
    invariant bits.is_blank_from(word, at)

    spec before = word
    spec interval = first.after(word, at)
    spec var filling = interval
    while range < min_range and low_size > 0 {
      invariant filling.is_held_in(range, low_size, zeros_left, word_bits - at)
      invariant filling.filled() == interval.filled() and filling.has_data(data, offset)

      proof next_byte_joins_offset(filling, data, offset)
      spec filling = filling.finer()
      low_size -= 1
      range <<= 8
      offset = (offset << 8) | data[low_size]
    }

    split = share(range, zeros_left, u64(word_bits - at))
    is_zero = offset < split
    word[at / 8] ^= u8(is_zero) << (at % 8)
    proof bits.one_bit_is_written(before, word, at, is_zero)
    proof later_bits_are_ignored(first, before, word, at)
    proof parts_keep_room(filling, is_zero)
    offset -= choose(is_zero, 0, split)
    range = choose(is_zero, split, range - split)
    zeros_left -= u64(is_zero)
  }

  proof zeros_are_counted_down(first, word, word_bits)
  proof balanced_by_bits(word, word_bits)

  // One word is left for the interval, so it has just one number, and this never panics.
  prove range == 1 and low_size == 0
  if range != 1 or low_size > 0 { panic("the word is too short to tell all data apart") }
}

// Recovers the data from a balanced word. There are more such words than values of the data, and
// for one that encode never makes, this returns false and leaves rubbish in `data`.
pub fn decode(word: [u8], word_bits: Size, edit data: [u8], data_bits: Size) -> Bool {
  require data_bits >= 1, data.size == (data_bits + 7) / 8, word.size == (word_bits + 7) / 8
  require is_balanced(word, word_bits)
  claim number_for(word, word_bits, data_bits) == if result { little_endian(data) } else { none }
  claim never panics
  claim terminates

  spec first = Interval.first(word_bits, data_bits)
  proof pow2_is_shift(data_bits - 8 * (data.size - 1))

  // The data is the sum of the splits that encode skipped. `skipped` has those not yet added to it.
  var low_size: Size = data.size - 1
  var range = u64(1) << (data_bits - 8 * low_size), skipped = u64(0)
  var zeros_left = u64(word_bits / 2)
  data.fill(0)
  proof zero_bytes_are_zero(data)
  for at in 0..word_bits {
    invariant first.after(word, at).is_held_in(range, low_size, zeros_left, word_bits - at)
    invariant first.after(word, at).start == little_endian(data) + skipped * pow256(low_size)

    spec interval = first.after(word, at)
    spec var filling = interval
    proof interval_stays_in_data(word, word_bits, data_bits, at)
    while range < min_range and low_size > 0 {
      invariant filling.is_held_in(range, low_size, zeros_left, word_bits - at)
      invariant filling.filled() == interval.filled()
      invariant interval.start == little_endian(data) + skipped * pow256(low_size)
      invariant skipped + range <= u64.max_value()

      spec filling = filling.finer()
      add(edit data, low_size, skipped)
      skipped = 0
      low_size -= 1
      range <<= 8
    }

    proof interval_stays_in_data(word, word_bits, data_bits, at + 1)
    split = share(range, zeros_left, u64(word_bits - at))
    is_zero = (word[at / 8] >> (at % 8)) & 1 == 0
    skipped += choose(is_zero, 0, split)
    range = choose(is_zero, split, range - split)
    zeros_left -= u64(is_zero)
  }

  proof interval_stays_in_data(word, word_bits, data_bits, word_bits)
  add(edit data, low_size, skipped)
  range > 0
}

// The value of the data that a word stands for, or none if its bits rule out every value.
pub spec fn number_for(word: [u8], word_bits: Int, data_bits: Int) -> Int? {
  last = Interval.first(word_bits, data_bits).after(word, word_bits)
  if last.range > 0 { last.start } else { none }
}

pub fn is_balanced(word: [u8], word_bits: Size) -> Bool {
  require word.size == (word_bits + 7) / 8

  last = word.last() else return false
  is_padded = Int(~last) < 1 << (word_bits - 8 * (word.size - 1))
  is_padded and bits.count_zeros(word) == word_bits / 2
}

// Returns range * part / whole, rounded down.
inline fn share(range: u64, part: u64, whole: u64) -> u64 {
  proved require part <= whole, whole >= 1
  claim result == range * part / whole
  claim never panics

  range.mul_high(part).div_wide(range *% part, whole).0
}

// An `if` on a word's bits would be mispredicted half of the time.
inline fn choose(condition: Bool, if_true: u64, if_false: u64) -> u64 {
  claim result == if condition { if_true } else { if_false }

  if_false ^ ((if_true ^ if_false) & (u64(0) -% u64(condition)))
}

// Adds to a little-endian number, from its byte `start` up.
inline fn add(edit number: [u8], start: Size, amount: u64) {
  spec total = little_endian(old number) + amount * pow256(start)
  proved require little_endian(number) + amount * pow256(start) < pow256(number.size)
  claim little_endian(number) == total
  claim never panics
  claim terminates

  var carry = amount, at = start
  while carry > 0 {
    invariant little_endian(number) + carry * pow256(at) == total

    proof carry_is_inside(carry, at, number.size)
    sum = (carry & 0xff) + number[at]
    proof one_byte_changes(number, at, u8.wrap(sum))
    proof carry_moves_up(carry, number[at], at)
    number[at] = u8.wrap(sum)
    carry = (carry >> 8) + (sum >> 8)
    at += 1
  }
}
