import big { Nat }

fn nat(n: Int) -> Nat { Nat.from_u64(u64(n)) }

fn scaled(n: Nat, part: Int, whole: Int) -> Nat {
  n.mul(nat(part)).div_rem(nat(whole))?.quotient else panic("whole isn't 0")
}

test "a word has enough balanced patterns, and up to 10,000 bits no shorter one has" {
  var patterns = nat(1), data_bits = 1
  for word_bits in 1..=10_500 {
    // This is the number of ways to place word_bits / 2 zeros.
    patterns = scaled(patterns, word_bits, (word_bits + 1) / 2)
    if patterns.bit_length() > data_bits {
      expect data_bits + extra_bits(data_bits) >= word_bits
      if word_bits <= 10_000 { expect data_bits + extra_bits(data_bits) == word_bits }
      data_bits += 1
    }
  }
}

test "each small number has one word, and the other balanced words are refused" {
  data_bits = each(1..=12)
  word_bits = data_bits + extra_bits(data_bits)
  var data = List.filled((data_bits + 7) / 8, u8(0)), numbers = List<u64>()
  var encoded = List.filled((word_bits + 7) / 8, u8(0))
  for zeros in 0..1 << word_bits {
    if zeros.count_ones() != word_bits / 2 { continue }
    bytes = (~u64(zeros)).le_bytes()
    word = bytes[..encoded.size]
    if decode(word, word_bits, edit data, data_bits) {
      encode(data, data_bits, edit encoded, word_bits)
      expect encoded == word
      numbers.push(data.load_le64_padded())
    }
  }

  expect numbers.sorted() == List.filled_by(1 << data_bits, n => u64(n))
}

test "a sum carries through every byte" {
  var number = List.filled(12, u8(0xff)) + [0]
  add(edit number, 0, 1)
  expect number == List.filled(12, u8(0)) + [1]
}
