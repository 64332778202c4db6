import berger { Code, DataBits, Layout, Unreadable, WrongSize }
import tasks
import ./helpers { blank, number_data, random_data, with_missed, zero_positions }

fn layout_of(code: Code, data_bits: Int) -> Layout {
  match code {
    :full => Layout.full(data_bits)
    :modular => Layout.modular(data_bits, 4)
    :balanced => Layout.balanced(data_bits)
  }
}

test "each record in a memory gets its own label" {
  layout = layout_of(each(Code.all), each(2..=70))
  whole = layout.encode(List.filled(layout.data_size(), u8(0)))
  torn = with_missed(whole, zero_positions(whole)[..1])
  memory = concat([whole, torn, blank(whole.size), whole])
  expect layout.check_all(memory) == [:whole, :torn, :blank, :whole]
}

test "decode tells a torn record from a blank one" {
  layout = layout_of(each(Code.all), each(2..=70))
  whole = layout.encode(List.filled(layout.data_size(), u8(0)))
  expect layout.decode(with_missed(whole, zero_positions(whole)[..1])) fails Unreadable.torn
  expect layout.decode(blank(whole.size)) fails Unreadable.blank
}

test "a memory has to hold a whole number of records" {
  layout = Layout.full(16)
  expect layout.check_all([]) == []
  expect layout.check_all(blank(7)) fails WrongSize { expected: 9, actual: 7 }
}

test "what a buffer held before doesn't matter" {
  layout = layout_of(each(Code.all), each(1..=70))
  data = random_data(layout.data_bits, u32(layout.data_bits))
  var record = List.filled(layout.record_size(), u8(0xa5)), decoded = blank(data.size)
  layout.encode_into(data, edit record)
  layout.decode_into(record, edit decoded)
  expect record == layout.encode(data) and decoded == data
}

// A length that's read from blank memory is all ones, so a layout can be far larger than its input.
test "a few bytes are refused without making room for a huge record" {
  layout = layout_of(each(Code.all), 0xffff_ffff)
  limits = tasks.Limits { memory: 1 << 20 }
  expect tasks.isolated(limits: limits, () => layout.encode([1, 2, 3])) fails WrongSize {
    expected: layout.data_size(),
    actual: 3,
  }

  expect tasks.isolated(limits: limits, () => layout.decode([1, 2, 3])) fails WrongSize {
    expected: layout.record_size(),
    actual: 3,
  }
}

test "the memory that a call takes is limited by its input, however large the layout is" (
  code: Code,
  data_bits: DataBits,
  bytes: List<u8>,
) {
  layout = layout_of(code, data_bits)
  call = each("encode", "decode", "check_all")

  // The test fails if the call is stopped. Other tests say which bytes should be refused.
  tasks.isolated(limits: tasks.Limits { memory: (1 << 20) + 4 * bytes.size }, () => {
    match call {
      "encode" => {
        _ = layout.encode(bytes) catch _ { return }
      }
      "decode" => {
        _ = layout.decode(bytes) catch _ { return }
      }
      else => {
        _ = layout.check_all(bytes) catch _ { return }
      }
    }
  })
}

test "of all that a short memory can hold, only what encode makes is decoded" {
  layout = layout_of(each(Code.all), each(1, 4, 9))
  var decoded = 0
  for number in 0..1 << (8 * layout.record_size()) {
    memory = number_data(number, 8 * layout.record_size())
    data = layout.decode(memory) catch Unreadable(_) { continue }
    expect layout.encode(data) == memory
    decoded += 1
  }

  expect decoded == 1 << layout.data_bits
}

fn refusal_to_encode(layout: Layout, data: [u8]) -> Text? {
  _ = layout.encode(data) catch refusal { return "{refusal}" }
  none
}

fn refusal_to_decode(layout: Layout, record: [u8]) -> Text? {
  _ = layout.decode(record) catch refusal { return "{refusal}" }
  none
}

test "a refusal to encode or decode says what's wrong" {
  expect refusal_to_encode(Layout.full(1), [0x02]) == "the data doesn't fit in 1 bit"
  expect refusal_to_encode(Layout.full(1), []) == "expected 1 byte, but got 0"
  expect refusal_to_decode(Layout.full(8), [0xff, 0xff]) == "the record is blank"
  expect refusal_to_decode(Layout.full(8), [0x25, 0xff]) == "the record is torn"
  expect refusal_to_decode(Layout.balanced(2), [0xfc])
    == "the record is a balanced word that stands for no data"
}
