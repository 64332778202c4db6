// Writes, tears and reads back long records with each code. An argument gives one size, in data
// bits.
import berger { DataBits, Layout }

// The longest data for 8 to 13 check bits, where a balanced word has the least room to spare.
const tight_sizes: List<DataBits> = [41_696, 166_809, 667_264, 2_669_091, 10_676_396, 42_705_627]

// The lowest and the highest number take the coder furthest from an even split.
type Filling = zeros | ones | mixed

fn Filling.byte(self, layout: Layout, at: Size) -> u8 {
  byte: u8 = match self {
    :zeros => 0
    :ones => 0xff
    :mixed => u8.wrap((u64(at) *% u64(at) *% 0x9e37_79b9_7f4a_7c15) >> 56)
  }

  byte >> max(8 * (at + 1) - layout.data_bits, 0)
}

fn try_record(layout: Layout, filling: Filling) {
  name = "{layout.code}, {layout.data_bits} bits, {filling}"
  var data = List.filled_by(layout.data_size(), at => filling.byte(layout, at))
  var record = layout.encode(data)
  if layout.check(record) != :whole { panic("{name}: the record isn't whole") }

  data.fill(0xa5)
  layout.decode_into(record, edit data)
  for at, byte in data {
    if byte != filling.byte(layout, at) { panic("{name}: byte {at} didn't read back") }
  }

  at = record.find_last_where(byte => byte != 0xff) else panic("{name}: the record is blank")
  record[at] |= record[at] + 1
  if layout.check(record) != :torn { panic("{name}: a missed bit wasn't caught") }
  Console.print("{name}: ok")
}

fn try_codes(data_bits: DataBits, filling: Filling) {
  try_record(Layout.full(data_bits), filling)
  try_record(Layout.modular(data_bits, 16), filling)
  try_record(Layout.balanced(data_bits), filling)
}

fn main() {
  if Env.args() is [arg] {
    data_bits = DataBits.of(arg.to_int() else 0) else panic("that isn't a number of data bits")
    return try_codes(data_bits, :mixed)
  }

  for data_bits in tight_sizes {
    for filling in Filling.all { try_codes(data_bits, filling) }
  }
}
