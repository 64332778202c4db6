import berger { Code, DataBits, Guarantee, Layout, TooFewSpareBits, plan, spare_bits_needed }
import random
import ./helpers { blank, random_data, with_missed, zero_positions }

type SomeBits = Int where 1 <= it <= 300
type FewBits = Int where 0 <= it <= 10

test "a full count is chosen whenever it fits" {
  expect plan(120, each(7, 8, 1 << 56), each(Guarantee.every_tear, :up_to(1))) == Layout.full(120)
  expect Layout.full(120).check_bits == 7
}

test "a balanced word is chosen if it fits and a full count doesn't, however little was asked for" {
  (spare_bits, limit) = each([(4, 3), (5, 0), (5, 3), (5, 11), (5, 12), (6, 22), (6, 0)])
  layout = plan(120, spare_bits, :up_to(limit))
  expect layout == Layout.balanced(120) and layout == plan(120, spare_bits)
  expect layout.check_bits == 4 and layout.record_size() == 16
}

test "a modular count is chosen only if nothing stronger fits, and it's enough" {
  expect plan(120, 3, :up_to(each(0, 3))) == Layout.modular(120, 3)
  expect plan(120, 3, :up_to(4)) fails TooFewSpareBits { needed: 4, available: 3 }
  expect plan(4096, 5, :up_to(each(0, 3, 11))) == Layout.modular(4096, 5)
  expect plan(4096, 5, :up_to(12)) fails TooFewSpareBits { needed: 6, available: 5 }
}

test "a plan turns modular at the size where a balanced word takes another bit" {
  (data_bits, spare_bits, code) = each([
    (37, 3, Code.balanced),
    (38, 3, :modular),
    (38, 4, :balanced),
    (10_417, 7, :balanced),
    (10_418, 7, :modular),
    (10_418, 8, :balanced),
  ])

  layout = plan(data_bits, spare_bits, :up_to(3))
  expect layout.code == code and layout.check_bits == spare_bits
}

expect plan(10_418, 7, :up_to(3)).guarantee() == :up_to(43)

test "a write that's cut between bytes is torn, though only three missed bits were asked about" {
  layout = plan(29, 3, :up_to(3))
  expect layout.code == :balanced and layout.check_bits == 3 and layout.guarantee() == :every_tear

  record = layout.encode([0x5b, 0x2d, 0x1e, 0x1b])
  written = each(1..=3)
  expect layout.check(record[..written] + blank(record.size - written)) == :torn
}

// The README warns of this.
test "a modular record can decode as wrong data under a plan that's balanced" {
  record = Layout.modular(28, 3).encode([0x12, 0x34, 0x7f, 0x03])
  expect record == [0x12, 0x34, 0x7f, 0xe3]
  expect plan(28, 3, :up_to(3)).decode(record) == [0xe0, 0xf2, 0x06, 0x04]
}

test "a request that no code meets is refused, with the bits that it needs" {
  expect plan(120, 3) fails TooFewSpareBits { needed: 4, available: 3 }
  expect plan(4096, 4, :up_to(7)) fails TooFewSpareBits { needed: 5, available: 4 }
  expect plan(8, 0, :up_to(0)) fails TooFewSpareBits { needed: 1, available: 0 }
}

test "the smallest and the largest record can be planned" {
  expect plan(1, 1) == Layout.full(1)
  expect plan(berger.max_data_bits, 64).check_bits == 37
  expect plan(berger.max_data_bits, 36, each(Guarantee.every_tear, :up_to(3))).check_bits == 19
  expect plan(berger.max_data_bits, 18, :up_to(3)) == Layout.modular(berger.max_data_bits, 18)
}

test "the spare bits needed are just enough" (data_bits: DataBits, required: Guarantee) {
  needed = spare_bits_needed(data_bits, required)
  expect plan(data_bits, needed, required).check_bits == needed
  expect plan(data_bits, needed - 1, required) fails TooFewSpareBits { .. }
}

test "a planned record catches the tears that were asked about" (
  data_bits: SomeBits,
  more_bits: FewBits,
  limit: u8?,
  seed: u32,
) {
  required: Guarantee = if limit is some(n) { :up_to(n) } else { :every_tear }
  layout = plan(data_bits, spare_bits_needed(data_bits, required) + more_bits, required)
  record = layout.encode(random_data(data_bits, seed))
  var zeros = zero_positions(record), rng = random.new(seed)
  rng.shuffle(edit zeros)
  for missed in 1..zeros.size {
    if limit is some(n) and missed > n { break }
    expect layout.check(with_missed(record, zeros[..missed])) == :torn
  }
}
