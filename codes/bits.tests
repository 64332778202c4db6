fn plain_count_zeros(bytes: [u8]) -> Int {
  var zeros = 0
  for byte in bytes {
    for bit in 0..8 { zeros += Int((byte >> bit) & 1 == 0) }
  }

  zeros
}

test "counting by words matches counting by bits" (bytes: List<u8>) {
  expect count_zeros(bytes) == plain_count_zeros(bytes)
}

test "every length is counted, on both sides of the vector threshold" {
  bytes = List.filled_by(600, i => u8.wrap(i * i * 37 + i))
  for size in 0..bytes.size {
    expect count_zeros(bytes[1..1 + size]) == plain_count_zeros(bytes[1..1 + size])
    expect count_zeros(List.filled(size, u8(0))) == 8 * size
    expect count_zeros(List.filled(size, u8(0xff))) == 0
  }
}
