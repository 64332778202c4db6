import berger { CheckBits, Layout }
import ./helpers { binary, blank, each_tear, number_data, random_data, to_bits, to_bytes }

type SomeBits = Int where 1 <= it <= 1100

fn plain_record(data: [Bool], check_bits: Int) -> List<u8> {
  tag_width = if check_bits <= 3 { 0 } else if check_bits == 4 { 2 } else { 4 }
  tags = List.filled_by(1 << tag_width, n => n).filter(n => 2 * n.count_ones() == tag_width)
  low_width = check_bits - tag_width
  count = data.count(bit => not bit) % (tags.size << low_width)
  to_bytes(data + binary(count, low_width) + binary(tags[count >> low_width], tag_width), true)
}

// Returns the fewest missed bits that turn one whole record into another. A check depends only on
// how many zeros the data has, so one record for each number stands for them all.
fn smallest_hidden_tear(layout: Layout) -> Int? {
  checks = List.filled_by(layout.data_bits + 1, zeros => {
    data = to_bytes(List.filled_by(layout.data_bits, i => i >= zeros), false)
    layout.encode(data)[data.size..].load_le64_padded()
  })

  var sizes = List<Int>()
  for meant, meant_check in checks {
    for left, left_check in checks[..meant] {
      if left_check & meant_check == meant_check {
        sizes.push(meant - left + (left_check ^ meant_check).count_ones())
      }
    }
  }

  sizes.min()
}

test "a modular count, worked by hand" {
  data: [u8; 2] = [0b0000_0111, 0]  // 13 zeros
  expect Layout.modular(16, 1).encode(data) == [7, 0, 0b1111111_1]
  expect Layout.modular(16, 3).encode(data) == [7, 0, 0b11111_101]
  expect Layout.modular(16, 4).encode(data) == [7, 0, 0b1111_10_01]
  expect Layout.modular(16, 6).encode(data) == [7, 0, 0b11_1001_01]
}

test "a modular count matches a plain version, and reads back" (
  data_bits: SomeBits,
  check_bits: CheckBits,
  seed: u32,
) {
  layout = Layout.modular(data_bits, check_bits)
  data = random_data(data_bits, seed)
  record = layout.encode(data)
  expect record == plain_record(to_bits(data)[..data_bits], check_bits)
  expect layout.check(record) == :whole and layout.decode(record) == data
  expect layout.check(blank(record.size)) == :blank
}

test "each width catches exactly as many missed bits as it promises" {
  (check_bits, caught) =
    each([(1, 1), (2, 2), (3, 3), (4, 6), (5, 11), (6, 22), (7, 43), (8, 84), (9, 165)])
  layout = Layout.modular(512, check_bits)
  expect layout.guarantee() == :up_to(caught)
  expect smallest_hidden_tear(layout) == caught + 1
}

test "a modular count catches every promised tear of every small record" {
  layout = Layout.modular(8, each(1..=4))
  :up_to(caught) = layout.guarantee() else panic("a modular count has a limit")
  for number in 0..256 {
    each_tear(layout.encode(number_data(number, 8)), (memory, missed) => {
      if missed <= caught { expect layout.check(memory) == :torn }
    })
  }
}
