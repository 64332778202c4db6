// Plain bit-by-bit tools for the tests. They share no code with the package.

import codec
import random

pub fn to_bits(bytes: [u8]) -> List<Bool> {
  List.filled_by(8 * bytes.size, i => (bytes[i / 8] >> (i % 8)) & 1 == 1)
}

// Packs bits into bytes, and fills out the last byte with `padding`.
pub fn to_bytes(bits: [Bool], padding: Bool) -> List<u8> {
  var bytes = List.filled(bits.size.ceil_div(8), u8(0))
  for i in 0..8 * bytes.size {
    if bits.get(i) else padding { bytes[i / 8] |= u8(1) << (i % 8) }
  }

  bytes
}

// A number's bits, lowest first.
pub fn binary(number: Int, width: Size) -> List<Bool> {
  List.filled_by(width, i => (number >> i) & 1 == 1)
}

pub fn number_data(number: Int, data_bits: Size) -> List<u8> {
  to_bytes(binary(number, data_bits), false)
}

// Makes data whose share of zeros depends on the seed, so that all zeros and all ones both come up.
pub fn random_data(data_bits: Size, seed: u32) -> List<u8> {
  var rng = random.new(seed)
  eighths = rng.below(9)
  to_bytes(List.filled_by(data_bits, _ => rng.below(8) < eighths), false)
}

// Spaces are ignored, so that they can set slots apart.
pub fn from_hex(hex: Str) -> List<u8> {
  codec.from_hex(hex.replace(" ", "")) else panic("that isn't hex")
}

pub fn blank(size: Size) -> List<u8> { List.filled(size, u8(0xff)) }

// The bits that a write of this record has to clear.
pub fn zero_positions(record: [u8]) -> List<Int> {
  bits = to_bits(record)
  List.filled_by(bits.size, i => i).filter(i => not bits[i])
}

// What a write of the record leaves in blank memory if it misses these bits.
pub fn with_missed(record: [u8], missed: [Int]) -> List<u8> {
  var memory = copy record
  for i in missed { memory[i / 8] |= u8(1) << (i % 8) }
  memory
}

// Visits every write that cleared some of the record's zeros but not all, with how many it missed.
pub fn each_tear(record: [u8], visit: fn([u8], Int)) {
  zeros = zero_positions(record)
  var memory = copy record
  for subset in 1..(1 << zeros.size) - 1 {
    memory.copy_from(record)
    for nth, i in zeros { memory[i / 8] |= u8((subset >> nth) & 1) << (i % 8) }
    visit(memory, subset.count_ones())
  }
}
