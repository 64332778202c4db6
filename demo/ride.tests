test "an entry is the dock, the minutes and the number, from the lowest bit up" {
  entry = Entry { ride: Ride { dock: 412, minutes: 23 }, number: 0xa5 }
  expect entry.to_bytes() == [0x9c, 0x5d, 0x50, 0x0a]
}

test "an entry fits in its bits, and reads back the same" (entry: Entry) {
  expect entry.to_bytes().load_le32(0) < 1 << entry_bits
  expect Entry.from_bytes(entry.to_bytes()) == entry
}
