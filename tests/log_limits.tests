// Faults that the bytes can't reveal. The README warns docks of each.

import berger { AppendSteps }
import ./fob { Fob }
import ./helpers { from_hex }

test "a wipe that's cut off can read as a good log, with an old latest entry" {
  var fob = Fob.new()
  fob.append_up_to(8)
  fob.memory[..8].fill(0xff)
  expect fob.latest() == 6 and fob.entries() == [3, 4, 5, 6]
}

test "a read that's cut off can look like a good log, with an old latest entry" {
  var fob = Fob.new()
  fob.append_up_to(5)
  fob.memory[4..].fill(0xff)
  expect fob.latest() == 1
}

test "a bit that's stuck in a sector's first slot jams the log, which reading back shows" {
  var fob = Fob.new()
  fob.append_up_to(2)
  for erase_sector in [none, 1, 1, 1] {
    expect fob.append(3) == (erase_sector, 8)
    fob.memory[8] |= 1
    expect fob.latest() == 2 and fob.entries() == [1, 2]
  }
}

test "a bit that fades in the latest entry brings back the one before it" {
  var fob = Fob.new()
  fob.append_up_to(5)
  fob.memory[16] |= 1
  expect fob.latest() == 4 and fob.entries() == [1, 2, 3, 4]
  expect fob.steps_for(6)
    == AppendSteps { erase_sector: 2, offset: 16, bytes: from_hex("00807fff") }
}

test "a bit that fades in an older entry leaves a hole in the history" {
  var fob = Fob.new()
  fob.append_up_to(5)
  fob.memory[8] |= 1
  expect fob.entries() == [1, 2, 4, 5]
}

test "two appends whose steps came from the same memory lose both entries" {
  var fob = Fob.new()
  fob.append_up_to(3)
  (first, second) = (fob.steps_for(4), fob.steps_for(5))
  expect first == AppendSteps { erase_sector: none, offset: 12, bytes: from_hex("0080dfff") }
  expect second == AppendSteps { erase_sector: none, offset: 12, bytes: from_hex("0080bfff") }

  // Fob refuses to write over a slot, which in real memory clears the zeros of both writes.
  fob.take_steps(first)
  for at, byte in second.bytes { fob.memory[second.offset + at] &= byte }
  expect fob.memory[12..16] == from_hex("00809fff")
  expect fob.entries() == [1, 2, 3]
}
