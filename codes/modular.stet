// Bose-Lin codes, which keep a count of zeros in fewer bits than it needs (B. Bose and D. J. Lin,
// "Systematic Unidirectional Error-Detecting Codes", 1985).
//
// If just the count's low bits were stored, one missed bit at their top could make up for many in
// the data. So the top of a wider check is a tag, one of a few patterns with equally many ones,
// which a tear can't turn into each other.

part proofs/modular

import ./bits

// The tags for a check of five bits or more.
const tags: [u8; 6] = [0b0011, 0b0101, 0b0110, 0b1001, 0b1010, 0b1100]

// Returns the check of this width for data with this many zeros.
pub inline fn check_for(zeros: Size, width: Int) -> u64 {
  require 1 <= width <= 56
  claim Int(result) < 1 << width

  if width <= 3 { return u64(zeros) & bits.low_mask(width) }
  if width == 4 {
    return (if zeros % 8 < 4 { 0b01_00 } else { 0b10_00 }) + u64(zeros % 4)
  }

  low_width = width - 4
  tag = tags[(zeros >> low_width) % tags.size]
  (u64(tag) << low_width) + (u64(zeros) & bits.low_mask(low_width))
}

// Returns the most bits that a write can miss and still be sure to be caught.
pub fn missed_bits_caught(width: Int) -> Size {
  require 1 <= width <= 56

  match width {
    1..=3 => width
    4 => 6
    else => 5 * (1 << (width - 4)) + width - 4
  }
}

// A tear takes the data from `meant` zeros to `left`. If it can also turn the check into the right
// one, this is how many bits it misses in all.
pub spec fn hidden_tear(meant: Size, left: Size, width: Int) -> Int? {
  require 1 <= width <= 56

  meant_check = check_for(meant, width)
  left_check = check_for(left, width)
  if left_check & meant_check != meant_check { return none }
  meant - left + (left_check ^ meant_check).count_ones()
}
