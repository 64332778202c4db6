import berger { DataTooWide, Layout, Unreadable }
import codec
import random
import ./helpers { blank, each_tear, number_data, random_data, to_bytes, zero_positions }

type SomeBits = Int where 1 <= it <= 1100

fn expect_round_trip(layout: Layout, data: [u8]) {
  record = layout.encode(data)
  zeros = zero_positions(record)
  expect zeros.size == layout.record_bits() / 2 and zeros.all(i => i < layout.record_bits())
  expect layout.check(record) == :whole and layout.decode(record) == data
}

test "balanced words, worked by hand" {
  // The first bit splits the four numbers in half. Each later split is rounded in favor of a one.
  words = [0, 1, 2, 3].map(n => Layout.balanced(2).encode([u8(n)])[0])
  expect words == [0b1111_1010, 0b1111_0110, 0b1111_0101, 0b1111_0011]
}

// Stored records depend on just how the coder rounds, which a round trip wouldn't notice.
test "the format of a long word stays the same" {
  expect codec.hex(Layout.balanced(128).encode("dock 42, bike 17"))
    == "ecd3f992f7b0a7309227011d1f42ee4cf9"
}

test "a balanced word needs fewer check bits than a full count" {
  sizes = [8, 32, 64, 124, 256, 4096]
  expect sizes.map(n => Layout.balanced(n).check_bits) == [3, 3, 4, 4, 5, 7]
  expect sizes.map(n => Layout.full(n).check_bits) == [4, 6, 7, 7, 9, 13]
}

// The proofs leave a little freedom here, but stored records depend on each of these.
test "a balanced word takes another check bit at just these sizes" {
  largest = [
    1, 6, 37, 158, 645, 2600, 10_417, 41_696, 166_809, 667_264, 2_669_091, 10_676_396, 42_705_627,
    170_822_548, 683_290_235, 2_733_160_990, 10_932_644_007, 43_730_576_086,
  ]
  for fewer, data_bits in largest {
    expect Layout.balanced(data_bits).check_bits == fewer + 1
    expect Layout.balanced(data_bits + 1).check_bits == fewer + 2
  }
}

test "a balanced word is half zeros, and reads back" (data_bits: SomeBits, seed: u32) {
  layout = Layout.balanced(data_bits)
  expect_round_trip(layout, random_data(data_bits, seed))
  expect layout.check(blank(layout.record_size())) == :blank
}

test "data reads back from the words that have the least room to spare" {
  layout = Layout.balanced(each(1, 6, 37, 158, 645, 2600, 10_417))
  expect Layout.balanced(layout.data_bits + 1).check_bits == layout.check_bits + 1
  for seed in 0..10 {
    expect_round_trip(layout, random_data(layout.data_bits, u32(seed)))
  }

  for bit in [false, true] {
    expect_round_trip(layout, to_bytes(List.filled(layout.data_bits, bit), false))
  }
}

test "a balanced word catches every tear of every small record" {
  data_bits = each(1..=9)
  layout = Layout.balanced(data_bits)
  for number in 0..1 << data_bits {
    record = layout.encode(number_data(number, data_bits))
    each_tear(record, (memory, _) => { expect layout.check(memory) == :torn })
  }
}

test "a balanced word decodes only to data that encodes to it" (data_bits: SomeBits, seed: u32) {
  layout = Layout.balanced(data_bits)
  var word = List.filled_by(layout.record_bits(), i => i >= layout.record_bits() / 2)
  var rng = random.new(seed)
  if rng.below(2) == 0 { word.reverse() }
  start = rng.below(word.size)
  rng.shuffle(edit word[start..])

  record = to_bytes(word, true)
  data = layout.decode(record) catch Unreadable.unused_word { return }
  expect layout.encode(data) == record
}

test "a word that stands for no data isn't decoded" {
  expect Layout.balanced(2).decode([0b1111_1100]) fails Unreadable.unused_word
}

test "zeros in the padding don't make up for those that a word lacks" {
  expect Layout.balanced(2).check([each(0b0111_0111, 0b0111_0011)]) == :torn
}

test "data that's too wide and words that aren't balanced never reach the coder" {
  layout = Layout.balanced(1)
  expect layout.encode([0xfd]) fails DataTooWide { data_bits: 1 }
  expect layout.decode([0x00]) fails Unreadable.torn
}
