// Why a tear that a modular count doesn't catch has to be large, and that it needs to be no larger.

part of modular

// A tear took the data from `meant` zeros to `left`, and also turned the check into the right one.
pub proof fn hidden_tear_is_large(meant: Size, left: Size, width: Int) {
  require 1 <= width <= 56, left < meant

  spec meant_check = check_for(meant, width)
  spec left_check = check_for(left, width)

  require left_check & meant_check == meant_check

  claim meant - left + (left_check ^ meant_check).count_ones() > missed_bits_caught(width)

  if width > 4 {
    low_width = width - 4
    meant_high = meant >> low_width
    left_high = left >> low_width
    meant_low = u64(meant) & bits.low_mask(low_width)
    left_low = u64(left) & bits.low_mask(low_width)
    parts_of_check(tags[meant_high % 6], meant_low, tags[left_high % 6], left_low, low_width)

    // The tag can't have changed, so the count went at least once around all six.
    tags_are_unordered(meant_high % 6, left_high % 6)
    parts_of_count(meant, low_width)
    parts_of_count(left, low_width)
    a_lap_is_lost(meant_high, meant_low, left_high, left_low, 1 << low_width)
  }
}

// The count has just wrapped around, and the tear takes it back to the last one with the same tag.
pub proof fn smallest_hidden_tear(width: Int, data_bits: Size) {
  require 1 <= width <= 56, data_bits >= 1 << width
  claim any meant in 0..=data_bits {
    any left in 0..meant {
      hidden_tear(meant, left, width) == missed_bits_caught(width) + 1
    }
  }

  (tag_count, low_width) = if width <= 3 {
    (1, width)
  } else if width == 4 {
    (2, 2)
  } else {
    (6, width - 4)
  }

  lap = tag_count * (1 << low_width)
  last = (1 << low_width) - 1
  prove last < lap <= data_bits and hidden_tear(lap, last, width) == missed_bits_caught(width) + 1
}

proof fn tags_are_unordered(a: Int, b: Int) {
  require 0 <= a < 6, 0 <= b < 6
  claim if tags[b] & tags[a] == tags[a] { a == b }
}

proof fn parts_of_count(count: Size, low_width: Int) {
  require 1 <= low_width <= 52
  claim count == (count >> low_width) * (1 << low_width) + (u64(count) & bits.low_mask(low_width))
}

// Each low bit that the tear left alone is one more zero that the data has to lose.
proof fn parts_of_check(
  meant_tag: u8,
  meant_low: u64,
  left_tag: u8,
  left_low: u64,
  low_width: Int,
) {
  require 1 <= low_width <= 52, meant_tag < 16, left_tag < 16

  spec mask = bits.low_mask(low_width)

  require meant_low <= mask, left_low <= mask

  spec meant = (u64(meant_tag) <<% low_width) +% meant_low
  spec left = (u64(left_tag) <<% low_width) +% left_low

  require left & meant == meant

  claim left_tag & meant_tag == meant_tag and left_low >= meant_low by bits
  claim (left ^ meant).count_ones() + (1 << low_width) - (left_low - meant_low) > low_width

  missed = left ^ meant
  kept = ~missed & mask
  prove kept + left_low == mask + meant_low by bits
  prove kept.count_ones() <= kept by bits
  prove mask.count_ones() == low_width and mask + 1 == 1 << low_width
  bits.ones_split(missed, mask)
}

proof fn a_lap_is_lost(meant_high: Int, meant_low: Int, left_high: Int, left_low: Int, unit: Int) {
  require unit >= 1, meant_high >= 0, left_high >= 0, meant_high % 6 == left_high % 6
  require left_low >= meant_low, left_high * unit + left_low < meant_high * unit + meant_low
  claim meant_high * unit - left_high * unit >= 6 * unit
}
