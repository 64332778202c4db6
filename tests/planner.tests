import berger { DataBits, Guarantee, Layout, TooFewSpareBits, plan, spare_bits_needed }
import random
import ./helpers { random_data, with_missed, zero_positions }

type SomeBits = Int where 1 <= it <= 300
type FewBits = Int where 0 <= it <= 10

test "a full count is chosen whenever it fits" {
  expect plan(120, each(7, 8, 1 << 56), each(Guarantee.every_tear, :up_to(1))) == Layout.full(120)
}

test "a modular count is chosen only if it's enough" {
  expect plan(120, 5, :up_to(each(0, 3, 11))) == Layout.modular(120, 5)
  expect plan(120, 5, :up_to(12)) == Layout.balanced(120)
  expect plan(120, 5) == Layout.balanced(120)
}

test "a request that no code meets is refused, with the bits that it needs" {
  expect plan(120, 3) fails TooFewSpareBits { needed: 4, available: 3 }
  expect plan(4096, 4, :up_to(7)) fails TooFewSpareBits { needed: 5, available: 4 }
  expect plan(8, 0, :up_to(0)) fails TooFewSpareBits { needed: 1, available: 0 }
}

test "the smallest and the largest record can be planned" {
  expect plan(1, 1) == Layout.full(1)
  expect plan(berger.max_data_bits, 64).check_bits == 37
  expect plan(berger.max_data_bits, 36).check_bits == 19
}

test "the spare bits needed are just enough" (data_bits: DataBits, required: Guarantee) {
  needed = spare_bits_needed(data_bits, required)
  expect plan(data_bits, needed, required).check_bits == needed
  expect plan(data_bits, needed - 1, required) fails TooFewSpareBits { .. }
}

test "a planned record catches the tears that were asked about" (
  data_bits: SomeBits,
  more_bits: FewBits,
  limit: u8?,
  seed: u32,
) {
  required: Guarantee = if limit is some(n) { :up_to(n) } else { :every_tear }
  layout = plan(data_bits, spare_bits_needed(data_bits, required) + more_bits, required)
  record = layout.encode(random_data(data_bits, seed))
  var zeros = zero_positions(record), rng = random.new(seed)
  rng.shuffle(edit zeros)
  for missed in 1..zeros.size {
    if limit is some(n) and missed > n { break }
    expect layout.check(with_missed(record, zeros[..missed])) == :torn
  }
}
