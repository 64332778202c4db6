import berger { DataTooWide, Layout, Unreadable, WrongSize }
import ./helpers { binary, blank, each_tear, number_data, random_data, to_bits, to_bytes }

type SomeBits = Int where 1 <= it <= 1100

fn plain_record(data: [Bool]) -> List<u8> {
  var width = 1
  while 1 << width <= data.size { width += 1 }
  to_bytes(data + binary(data.count(bit => not bit), width), true)
}

test "a full count, worked by hand" {
  // Five zeros take four bits to count, and four bits of padding follow.
  expect Layout.full(8).encode([0b0010_0101]) == [0b0010_0101, 0b1111_0101]

  // The count starts right after the data, even in the middle of a byte.
  expect Layout.full(5).encode([0b10001]) == [0b011_10001]
  expect Layout.full(7).encode([0b000_0001]) == [0b0_000_0001, 0b111111_11]
}

test "a full count matches a plain version, and reads back" (data_bits: SomeBits, seed: u32) {
  layout = Layout.full(data_bits)
  data = random_data(data_bits, seed)
  record = layout.encode(data)
  expect record == plain_record(to_bits(data)[..data_bits])
  expect layout.check(record) == :whole and layout.decode(record) == data
}

test "a full count catches every tear of every small record" {
  data_bits = each(1..=9)
  layout = Layout.full(data_bits)
  for number in 0..1 << data_bits {
    record = layout.encode(number_data(number, data_bits))
    each_tear(record, (memory, _) => { expect layout.check(memory) == :torn })
  }
}

test "data that's all zeros still has room for its count" {
  data_bits = (1 << each(1..=13)) + each(-1, 0, 1)
  layout = Layout.full(data_bits)
  data = List.filled(layout.data_size(), u8(0))
  expect layout.encode(data) == plain_record(List.filled(data_bits, false))
  expect layout.decode(layout.encode(data)) == data
}

test "data that's all ones isn't mistaken for blank memory" {
  layout = Layout.full(each(1..=130))
  ones = to_bytes(List.filled(layout.data_bits, true), false)
  expect layout.check(layout.encode(ones)) == :whole
  expect layout.check(blank(layout.record_size())) == :blank
}

// The README warns of this.
test "two unfinished writes with no erase between can add up to a record that nobody wrote" {
  layout = Layout.full(8)
  expect layout.encode([0x0f]) == [0x0f, 0xf4] and layout.encode([0xf0]) == [0xf0, 0xf4]

  first = [u8(0x3f), 0xf4]
  second = [u8(0xfc), 0xf4]
  expect layout.check(first) == :torn and layout.check(second) == :torn

  both = [first[0] & second[0], first[1] & second[1]]
  expect both == [0x3c, 0xf4]
  expect layout.check(both) == :whole and layout.decode(both) == [0x3c]
}

test "only a whole record can be decoded" {
  layout = Layout.full(8)
  expect layout.decode([0xff, 0xff]) fails Unreadable.blank
  expect layout.decode([0x25, 0xff]) fails Unreadable.torn

  // The count is right, but something has cleared a bit of the padding.
  expect layout.decode([0x25, 0x75]) fails Unreadable.torn
}

test "bytes that don't fit the layout are refused" {
  layout = Layout.full(13)
  expect layout.encode([1]) fails WrongSize { expected: 2, actual: 1 }
  expect layout.check([]) fails WrongSize { expected: 3, actual: 0 }
  expect layout.decode(blank(4)) fails WrongSize { expected: 3, actual: 4 }

  var buffer = [u8(7); 3]
  expect layout.encode_into([0, 0x20], edit buffer) fails DataTooWide { data_bits: 13 }
  expect layout.encode_into([0, 0], edit buffer[..2]) fails WrongSize { expected: 3, actual: 2 }
  expect layout.decode_into(blank(3), edit buffer) fails WrongSize { expected: 2, actual: 3 }
  expect buffer == [7, 7, 7]
}
