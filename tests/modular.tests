import berger { CheckBits, Layout }
import ./helpers {
  binary, blank, each_tear, number_data, random_data, to_bits, to_bytes, with_missed,
  zero_positions,
}

type SomeBits = Int where 1 <= it <= 1100

fn plain_record(data: [Bool], check_bits: Int) -> List<u8> {
  tag_width = if check_bits <= 3 { 0 } else if check_bits == 4 { 2 } else { 4 }
  tags = List.filled_by(1 << tag_width, n => n).filter(n => 2 * n.count_ones() == tag_width)
  low_width = check_bits - tag_width
  count = data.count(bit => not bit) % (tags.size << low_width)
  to_bytes(data + binary(count, low_width) + binary(tags[count >> low_width], tag_width), true)
}

// Returns the fewest missed bits that turn one whole record into another. A check depends only on
// how many zeros the data has, so one record for each number stands for them all.
fn smallest_hidden_tear(layout: Layout) -> Int? {
  checks = List.filled_by(layout.data_bits + 1, zeros => {
    data = to_bytes(List.filled_by(layout.data_bits, i => i >= zeros), false)
    layout.encode(data)[data.size..].load_le64_padded()
  })

  var sizes = List<Int>()
  for meant, meant_check in checks {
    for left, left_check in checks[..meant] {
      if left_check & meant_check == meant_check {
        sizes.push(meant - left + (left_check ^ meant_check).count_ones())
      }
    }
  }

  sizes.min()
}

test "a modular count, worked by hand" {
  data: [u8; 2] = [0b0000_0111, 0]  // 13 zeros
  expect Layout.modular(16, 1).encode(data) == [7, 0, 0b1111111_1]
  expect Layout.modular(16, 3).encode(data) == [7, 0, 0b11111_101]
  expect Layout.modular(16, 4).encode(data) == [7, 0, 0b1111_10_01]
  expect Layout.modular(16, 6).encode(data) == [7, 0, 0b11_1001_01]
}

test "a record that was stored under a modular plan still reads back" {
  layout = Layout.modular(29, 3)
  expect layout.encode([0x5b, 0x2d, 0x1e, 0x1b]) == [0x5b, 0x2d, 0x1e, 0x9b]
  expect layout.decode([0x5b, 0x2d, 0x1e, 0x9b]) == [0x5b, 0x2d, 0x1e, 0x1b]
}

test "a modular count matches a plain version, and reads back" (
  data_bits: SomeBits,
  check_bits: CheckBits,
  seed: u32,
) {
  layout = Layout.modular(data_bits, check_bits)
  data = random_data(data_bits, seed)
  record = layout.encode(data)
  expect record == plain_record(to_bits(data)[..data_bits], check_bits)
  expect layout.check(record) == :whole and layout.decode(record) == data
  expect layout.check(blank(record.size)) == :blank
}

test "each width catches exactly as many missed bits as it promises" {
  (check_bits, caught) =
    each([(1, 1), (2, 2), (3, 3), (4, 6), (5, 11), (6, 22), (7, 43), (8, 84), (9, 165)])
  layout = Layout.modular(512, check_bits)
  expect layout.guarantee() == :up_to(caught)
  expect smallest_hidden_tear(layout) == caught + 1
}

test "every width promises what Bose and Lin's codes do" {
  promises = [
    1, 2, 3, 6, 11, 22, 43, 84, 165, 326, 647, 1288, 2569, 5130, 10_251, 20_492, 40_973, 81_934,
    163_855, 327_696, 655_377, 1_310_738, 2_621_459, 5_242_900, 10_485_781, 20_971_542, 41_943_063,
    83_886_104, 167_772_185, 335_544_346, 671_088_667, 1_342_177_308, 2_684_354_589, 5_368_709_150,
    10_737_418_271, 21_474_836_512, 42_949_672_993,
  ]
  expect CheckBits.of(promises.size + 1) is none
  for fewer, caught in promises {
    expect Layout.modular(512, fewer + 1).guarantee() == :up_to(caught)
  }
}

test "a tear of one more bit than was promised can pass as whole" {
  check_bits = each(5..=18)
  layout = Layout.modular(1 << check_bits, check_bits)
  :up_to(caught) = layout.guarantee() else panic("a modular count has a limit")
  records = [6 << (check_bits - 4), (1 << (check_bits - 4)) - 1].map(zeros => {
    layout.encode(to_bytes(List.filled_by(layout.data_bits, i => i >= zeros), false))
  })

  is_cleared = to_bits(records[1]).map(bit => not bit)
  missed = zero_positions(records[0]).filter(i => not is_cleared[i])
  expect missed.size == caught + 1
  expect layout.check(with_missed(records[0], missed)) == :whole
}

test "a modular count catches every promised tear of every small record" {
  layout = Layout.modular(8, each(1..=4))
  :up_to(caught) = layout.guarantee() else panic("a modular count has a limit")
  for number in 0..256 {
    each_tear(layout.encode(number_data(number, 8)), (memory, missed) => {
      if missed <= caught { expect layout.check(memory) == :torn }
    })
  }
}
