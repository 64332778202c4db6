// Chooses a code from the spare bits and the protection that's required.

part of berger

// No code gives the guarantee in so few bits. `needed` is the fewest with which one does.
pub data TooFewSpareBits { needed: CheckBits, available: Size }

TooFewSpareBits is Shown {
  fn text(self) -> Text {
    "the guarantee needs {@needed.with_noun("spare bit", "spare bits")}, but the record has {@available}"
  }
}

// Whether this guarantee promises all that the other does.
pub fn Guarantee.covers(self, other: Guarantee) -> Bool {
  match self {
    :every_tear => true
    :up_to(caught) => other is :up_to(required) and required <= caught
  }
}

// Returns the first of these that fits in the spare bits: a full count, a balanced word, or a
// modular count in all of the spare bits. The required guarantee is the least that the caller will
// accept, and only a modular count can fall short of it.
pub fn plan(data_bits: DataBits, spare_bits: Size, required: Guarantee = :every_tear) -> Layout
    fails TooFewSpareBits {
  claim if succeeds {
    result.data_bits == data_bits and result.check_bits <= spare_bits
  }

  claim if succeeds { result.guarantee().covers(required) }
  claim fails == (spare_bits < spare_bits_needed(data_bits, required))
  claim if spare_bits >= Layout.full(data_bits).check_bits { succeeds and result.code == :full }
  claim if Layout.balanced(data_bits).check_bits <= spare_bits < Layout.full(data_bits).check_bits {
    succeeds and result == Layout.balanced(data_bits)
  }

  claim if succeeds and result.code == :modular { result.check_bits == spare_bits }
  claim if fails TooFewSpareBits { needed, available } {
    needed == spare_bits_needed(data_bits, required) and available == spare_bits
  }

  claim never panics
  claim terminates

  full_count = Layout.full(data_bits)
  if full_count.check_bits <= spare_bits { return full_count }

  balanced_word = Layout.balanced(data_bits)
  if balanced_word.check_bits <= spare_bits { return balanced_word }

  if spare_bits > 0 {
    modular_count = Layout.modular(data_bits, spare_bits)
    if modular_count.guarantee().covers(required) { return modular_count }
  }

  fail TooFewSpareBits { needed: spare_bits_needed(data_bits, required), available: spare_bits }
}

// Returns the fewest spare bits with which plan succeeds. It's never 0, since data that's all ones
// has to differ from blank memory.
pub fn spare_bits_needed(data_bits: DataBits, required: Guarantee = :every_tear) -> CheckBits {
  claim never panics
  claim terminates

  for_every_tear = min(Layout.full(data_bits).check_bits, Layout.balanced(data_bits).check_bits)
  for width in 1..for_every_tear {
    if Layout.modular(data_bits, width).guarantee().covers(required) { return width }
  }

  for_every_tear
}
